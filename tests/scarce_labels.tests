// Labels that have too few groups for all the folds that want a whole example.

import ./records { OpenShare, Saved, actuals, are_within, extend_scans, saved }
import /test/helpers/scans { Scan, blanks, split_scans }

// Each patient has a diagnosis of their own.
fn lone_patients(count: Size, scans_each: Size) -> List<Scan> {
  List.filled_by(count * scans_each, at => Scan {
    labels: [at / scans_each],
    patient: at / scans_each,
  })
}

test "no fold is left empty when each label is held by one group" {
  shares: List<Int> = each([60, 40], [51, 49], [3, 3, 2, 1])
  split = split_scans(lone_patients(20, 10), shares, each(0..20))
  expect split.balance.sizes.all(size => size.excess().abs() <= 10.0)
}

test "a label's only group stays in training if other records can fill the test fold" {
  split = split_scans(lone_patients(20, 10) + blanks(800), [80, 20], each(0..20))
  expect split.folds.map(members => members.size) == [800, 200]
  expect split.fold_of[..200].all(fold => fold == 0)
}

test "only as many lone groups move as the other records can't make up for" {
  split = split_scans(lone_patients(20, 10) + blanks(25), [80, 20], each(0..5))
  expect split.folds[1].size == 45 and split.fold_of[..200].count(fold => fold == 1) == 20
}

test "a label's two groups can move, but never into one fold" {
  scans = List.filled_by(400, at => Scan { labels: [at / 20], patient: at / 10 })
  split = split_scans(scans, [3, 3, 2, 1], each(0..5))
  expect split.balance.sizes.all(size => size.excess().abs() <= 10.0)
  expect split.balance.labels.all((_, counts) => counts.count(count => count.actual > 0) == 2)
}

test "a label's only group doesn't leave training for a commoner label's sake" {
  scans = lone_patients(20, 10).map(scan => Scan { ..scan, labels: scan.labels + [-1] })
  split = split_scans(scans + blanks(800), [80, 20], each(0..5))

  // The one that's tested on was placed there, so that testing has the common label at all.
  expect split.balance.labels[-1][1].actual == 10
}

test "a label's only group can move between equal folds for a commoner label's sake" {
  scans = List.filled_by(10_000, at => Scan { labels: [at / 5, -1 - at / 2000], patient: at / 5 })
  split = split_scans(scans, [1; 5], each(0..5))
  expect split.balance.sizes.all(size => size.excess().abs() <= 5.0)
  for chapter in 1..=5 {
    expect split.balance.labels[-chapter].all(count => count.excess().abs() <= 5.0)
  }
}

type PatientCount = Int where 1 <= it <= 40
type OpenShares = List<OpenShare> where 2 <= it.size <= 5

// In these tests a patient has enough scans for every fold to want a whole one.
test "labels with one group each leave every fold within a group of its share" (
  count: PatientCount,
  shares: OpenShares,
  seed: Int,
) {
  scans_each = shares.sum()
  split = split_scans(lone_patients(count, scans_each), shares, seed)
  expect split.balance.sizes.all(size => size.excess().abs() <= F64(scans_each))
}

test "a label's only group doesn't move while other groups could, even at a cost to their labels" (
  count: PatientCount,
  training: OpenShare,
  seed: Int,
) {
  // Each of the other diagnoses can give testing two patients, where it wants one.
  shares = [training + 1, 1]
  scans_each = shares.sum()
  others = List.filled_by(count * scans_each * scans_each, at => Scan {
    labels: [-1 - at / (scans_each * scans_each)],
    patient: -1 - at / scans_each,
  })

  lone = lone_patients(count, scans_each)
  split = split_scans(lone + others, shares, seed)
  expect split.fold_of[..lone.size].all(fold => fold == 0)
  expect split.balance.sizes.all(size => size.excess().abs() <= F64(scans_each))
}

// Each hospital is a group of scans of pneumonia, of which `findings` also show something that only
// it has.
fn hospitals(sizes: [Size], findings: [Size]) -> List<Scan> {
  var scans = List<Scan>()
  for patient, size in sizes {
    scans.grow_by(findings[patient], Scan { labels: [-1, patient], patient })
    scans.grow_by(size - findings[patient], Scan { labels: [-1], patient })
  }

  scans
}

test "a few scans with rare findings don't empty the test fold" {
  split = split_scans(hospitals([1000; 10], List.filled(10, each(1..=5))), [80, 20], each(0..5))
  expect actuals(split.balance.sizes) == [8000, 2000]
}

test "rare findings don't empty the test fold when one hospital is larger than its whole share" {
  split =
    split_scans(hospitals([300, 100, 100, 100, 100, 100, 100, 100], [2; 8]), [80, 20], each(0..5))
  expect 100 <= split.folds[1].size <= 200
}

test "the test fold is left empty if over half of each hospital's scans have its own finding" {
  (findings, sizes) = each((50, [900, 100]), (51, [1000, 0]))
  scans = hospitals([300, 100, 100, 100, 100, 100, 100, 100], List.filled(8, findings))
    .map(scan => Scan { ..scan, labels: scan.labels.filter(label => label >= 0) })
  expect actuals(split_scans(scans, [80, 20], each(0..20)).balance.sizes) == sizes
}

test "hospitals with no rare findings fill the test fold first" {
  scans = hospitals([1000; 10], [2, 0, 2, 2, 0, 2, 0, 2, 2, 0])
  split = split_scans(scans, [80, 20], each(0..10))
  expect actuals(split.balance.sizes) == [8000, 2000]
  expect split.balance.labels.all((label, counts) => label < 0 or actuals(counts) == [2, 0])
}

test "patients with a diagnosis of their own fill a test fold that wants less than one scan of it" {
  expect 18 <= split_scans(lone_patients(100, 2), [90, 10], each(0..20)).folds[1].size <= 22
}

test "a label's only group stays in training if no fold is a whole group from its share" {
  split = split_scans(hospitals([1000; 4], [2; 4]), [80, 20], each(0..5))
  expect actuals(split.balance.sizes) == [4000, 0]
}

test "a label's only group stays in training if a scarce label's can go to a fold that wants it" {
  split = split_scans(hospitals([1000; 10], [2, 5, 2, 2, 5, 2, 2, 2, 2, 2]), [80, 20], each(0..10))
  expect actuals(split.balance.sizes) == [8000, 2000]
  expect split.balance.missing().all(gap => gap.fold == 1 or gap.label is 1 | 4)
}

test "a new group isn't its label's only one if a closed fold has another" {
  published = List.filled_by(100, label => saved(1, [label], 2)).join([])
  arrived = lone_patients(100, 2).map(scan => Saved { scan, fold: none })
  expect actuals(extend_scans(published + arrived, [90, 10, 0], 1).balance.sizes) == [200, 0, 100]
  expect actuals(extend_scans(arrived, [90, 10, 0], 1).balance.sizes) == [180, 20, 0]
}

type Findings = Int where 1 <= it <= 12

test "every fold is near its share of hospitals, however few scans have their findings" (
  count: PatientCount,
  findings: Findings,
  shares: OpenShares,
  seed: Int,
) {
  var scans = hospitals(List.filled(count, 12), List.filled(count, findings))

  // A fold that wants less than a hospital would have to take one anyway, for its pneumonia.
  if count < shares.sum() {
    for edit scan in scans { scan.labels.retain(label => label >= 0) }
  }

  // If no fold wants a whole example, there's no last resort, and a gap of under two groups is
  // left.
  is_wanted = shares.any(share => findings * share >= shares.sum())
  expect are_within(if is_wanted { 12 } else { 24 }, split_scans(scans, shares, seed).balance.sizes)
}

// Training wants a whole example of a finding that's in this many scans, and it's in no more than
// half of a hospital's.
type SeveralFindings = Int where 2 <= it <= 6
type HospitalSize = Int where 12 <= it <= 200
type HospitalSizes = List<HospitalSize> where it.size <= 12

test "a large hospital doesn't keep the test fold under half its share, if a smaller one would fit" (
  sizes: HospitalSizes,
  findings: SeveralFindings,
  training: OpenShare,
  seed: Int,
) {
  scans = hospitals(sizes.map(size => Size(size)), List.filled(sizes.size, findings))
  split = split_scans(scans, [training, 1], seed)
  testing = split.balance.sizes[1]
  if F64(2 * testing.actual) >= testing.wanted { return }

  for scan in split.folds[0] {
    expect F64(sizes[scans[scan].patient else never]) > -testing.excess()
  }
}
