// The folds' sizes, when many labels have few examples.

import random
import stratify { Split }

data Scan { labels: List<Int>, patient: Int? }

fn split_scans(scans: [Scan], shares: [Int], seed: Int) -> Split<Int> {
  var rng = random.new(seed)
  stratify.split_grouped(scans, scan => scan.labels, scan => scan.patient, shares, edit rng)
}

fn sizes_of(split: Split<Int>) -> List<Int> { split.folds.map(members => members.size) }

// Ungrouped records with one label each. `sizes` has the number of records in each class.
fn classes(sizes: [Int]) -> List<Scan> {
  var scans = List<Scan>()
  for label, size in sizes { scans.grow_by(size, Scan { labels: [label], patient: none }) }

  scans
}

test "250 classes of four give a tenth of their records to testing" {
  split = split_scans(classes([4; 250]), [90, 10], each(0..5))
  expect sizes_of(split) == [900, 100]
  expect split.balance.labels.count((_, counts) => counts[1].actual == 1) == 100
  expect split.balance.labels.count((_, counts) => counts[1].actual == 0) == 150
}

test "250 diagnoses of four patients each give a tenth of their scans to testing" {
  scans = List.filled_by(2000, scan => Scan { labels: [scan / 8], patient: scan / 2 })
  split = split_scans(scans, [90, 10], each(0..5))
  expect 198 <= split.folds[1].size <= 202
  expect split.balance.labels.all((_, counts) => counts[1].actual <= 2)
}

test "a label that every record shares doesn't keep the test fold small" {
  scans = classes([4; 250]).map(scan => Scan { ..scan, labels: scan.labels + [-1] })
  expect 99 <= split_scans(scans, [90, 10], each(0..5)).folds[1].size <= 101
}

test "100 classes of seven don't overfill two small folds" {
  split = split_scans(classes([7; 100]), [80, 10, 10], each(0..5))
  for fold, wanted in [560, 70, 70] { expect (split.folds[fold].size - wanted).abs() <= 2 }
  for _, counts in split.balance.labels {
    expect 5 <= counts[0].actual <= 6 and counts[1].actual <= 1 and counts[2].actual <= 1
  }
}

test "a long tail of classes gives a tenth of its records to testing" {
  scans = classes(List.filled_by(500, at => max(200 / (at + 1), 1)))
  expect scans.size == 1398
  expect 139 <= split_scans(scans, [90, 10], each(0..5)).folds[1].size <= 140
}
