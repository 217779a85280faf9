// Common labels whose records have rarer ones too, and so are placed in those labels' turns. The
// common labels are the negative numbers.

import stratify { Count, Split }
import ./records { Scan, split_scans }

fn actuals(counts: [Count]) -> List<Int> { counts.map(count => count.actual) }

fn are_within(limit: Int, counts: [Count]) -> Bool {
  counts.all(count => count.excess().abs() <= F64(limit))
}

fn has_common_within(limit: Int, split: Split<Int>) -> Bool {
  split.balance.labels.all((label, counts) => label >= 0 or are_within(limit, counts))
}

fn trains_on_every_label(split: Split<Int>) -> Bool {
  split.balance.labels.all((_, counts) => counts[0].actual > 0)
}

fn photo(labels: [Int]) -> Scan { Scan { labels, patient: none } }

// Each genus has 100 species of two photos.
fn genera(count: Size) -> List<Scan> {
  List.filled_by(200 * count, at => photo([at / 2, -1 - at / 200]))
}

fn blanks(count: Size) -> List<Scan> { List.filled(count, photo([])) }

test "a genus's commonest species doesn't make up for all its rare ones" {
  split = split_scans(genera(1) + List.filled(50, photo([100, -1])), [80, 20], each(0..100))
  expect actuals(split.balance.labels[100]) == [40, 10]
  expect actuals(split.balance.sizes) == [200, 50]

  // The second fold's other 40 photos have to come from the pairs.
  expect split.balance.labels.count((_, counts) => actuals(counts) == [1, 1]) == 40
  expect split.balance.labels.count((_, counts) => actuals(counts) == [2, 0]) == 60
}

test "a genus gets its share of the test fold, though no species wants a whole photo there" {
  split = split_scans(genera(5) + blanks(2000), [80, 20], each(0..10))
  for genus in 1..=5 { expect actuals(split.balance.labels[-genus]) == [160, 40] }
  expect actuals(split.balance.sizes) == [2400, 600]
  expect trains_on_every_label(split)
}

test "a genus gets its share of two small folds" {
  split = split_scans(genera(5) + blanks(2000), [80, 10, 10], each(0..10))
  expect has_common_within(2, split) and are_within(2, split.balance.sizes)
  expect trains_on_every_label(split)
}

test "a genus is spread over five equal folds, and so are its species" {
  split = split_scans(genera(5) + blanks(2000), [1; 5], each(0..10))
  expect has_common_within(4, split) and are_within(4, split.balance.sizes)
  expect split.balance.labels.all((label, counts) => label < 0 or actuals(counts).max() == 1)
}

test "a label that cuts across the species gets its share" {
  photos = List.filled_by(1000, at => photo(if at % 2 == 0 { [at / 2, -1] } else { [at / 2] }))
  split = split_scans(photos + blanks(2000), [80, 20], each(0..10))
  expect has_common_within(2, split) and are_within(2, split.balance.sizes)
  expect trains_on_every_label(split)
}

test "a chapter gets its share when its diagnoses are grouped by patient" {
  scans = List.filled_by(6000, at => Scan {
    labels: if at < 2000 { [at / 4, -1 - at / 400] } else { [] },
    patient: at / 2,
  })

  split = split_scans(scans, [80, 20], each(0..10))
  expect has_common_within(4, split) and are_within(4, split.balance.sizes)
  expect trains_on_every_label(split)
}
