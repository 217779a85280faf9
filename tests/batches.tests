// Batches that arrive one after another. The common labels are the negative numbers.

import stratify { Split }
import ./records { Saved, actuals, are_within, extend_scans, saved }

// Extends the split with a batch, and saves every scan's fold for the next.
fn add_batch(edit scans: List<Saved>, batch: [Saved], shares: [Int], seed: Int) -> Split<Int> {
  scans.extend(batch)
  split = extend_scans(scans, shares, seed)
  for at, fold in split.fold_of { scans[at].fold = fold }

  split
}

// New classes of one size, which are numbered from `first` and all have the `common` labels too.
fn classes(first: Int, count: Size, size: Size, common: [Int]) -> List<Saved> {
  List.filled_by(count, at => saved(size, [first + at] + common, none)).join([])
}

test "small classes keep the sizes exact, batch after batch" {
  seed = each(0..5)
  var scans = List<Saved>()
  for n in 1..=50 {
    balance = add_batch(edit scans, classes(5 * n, 5, 4, []), [90, 10], seed).balance
    expect actuals(balance.sizes) == [18 * n, 2 * n]
    expect balance.labels.all((_, counts) => actuals(counts) is [4, 0] | [3, 1])
  }
}

test "genera keep their shares as their species arrive" {
  seed = each(0..5)
  var scans = List<Saved>()
  for n in 1..=10 {
    species = [1, 2, 3, 4, 5].flat_map(genus => classes(50 * n + 10 * genus, 10, 2, [-genus]))
    balance = add_batch(edit scans, saved(200, [], none) + species, [80, 20], seed).balance
    expect are_within(2, balance.sizes)
    expect balance.labels.all((label, counts) => {
      if label < 0 { are_within(2, counts) } else { counts[0].actual > 0 }
    })
  }
}

// In these tests, 240 classes arrive in batches of this many.
fn each_batch_size() -> Size { each(1, 3, 40) }

test "a genus doesn't drift to pay for sizes that were chosen by hand" {
  count = each_batch_size()
  var scans = saved(500, [], 1)
  for first in 0..240 by count {
    balance = add_batch(edit scans, classes(first, count, 2, [-1]), [80, 20], first).balance
    expect are_within(3, balance.labels[-1]) and are_within(401, balance.sizes)
  }
}

// Each diagnosis has four patients with two scans, which all have the common label.
fn diagnoses(first: Int, count: Size) -> List<Saved> {
  List.filled_by(4 * count, at => saved(2, [first + at / 4, -1], none, 4 * first + at)).join([])
}

test "the sizes don't drift to make up a common label that was placed by hand" {
  count = each_batch_size()
  var scans = saved(900, [], 0) + saved(100, [-1], 1)
  for first in 0..240 by count {
    balance = add_batch(edit scans, diagnoses(first, count), [90, 10], first).balance
    expect are_within(2, balance.sizes) and are_within(92, balance.labels[-1])
  }
}

test "a label's own groups make it up, even if the sizes were even" {
  patients = List.filled_by(10, patient => saved(2, [0], none, patient)).join([])
  split = extend_scans(saved(160, [0], 0) + saved(40, [1], 1) + patients, [80, 20], each(0..5))
  expect actuals(split.balance.labels[0]) == [160, 20]
}

test "if a batch has to make the sizes or a genus drift, it's the genus" {
  var scans = List<Saved>()
  for n in 0..20 {
    // The test fold has to take one patient of every five, which fills it.
    patients = List.filled_by(10, at => saved(2, [100 * n + at / 5], none, 10 * n + at)).join([])
    batch = patients + classes(100 * n + 10, 10, 2, [-1])
    expect are_within(2, add_batch(edit scans, batch, [90, 10], n).balance.sizes)
  }
}
