// The folds' sizes, when many labels have few examples.

import random
import stratify { Split }
import ./records { OpenShare, Percent, is_closer_than }
import /test/helpers/scans { Patient, Scan, add_diagnoses, add_diagnosis, split_scans }

fn sizes_of(split: Split<Int>) -> List<Int> { split.folds.map(members => members.size) }

// Ungrouped records with one label each. `sizes` has the number of records in each class.
fn classes(sizes: [Int]) -> List<Scan> {
  var scans = List<Scan>()
  for label, size in sizes { scans.grow_by(size, Scan { labels: [label], patient: none }) }

  scans
}

fn diagnoses(count: Size, patients: [Patient]) -> List<Scan> {
  var scans = List<Scan>()
  add_diagnoses(edit scans, count, patients)
  scans
}

test "250 classes of four give a tenth of their records to testing" {
  split = split_scans(classes([4; 250]), [90, 10], each(0..5))
  expect sizes_of(split) == [900, 100]
  expect split.balance.labels.count((_, counts) => counts[1].actual == 1) == 100
  expect split.balance.labels.count((_, counts) => counts[1].actual == 0) == 150
}

test "250 diagnoses of four patients each give a tenth of their scans to testing" {
  scans = List.filled_by(2000, scan => Scan { labels: [scan / 8], patient: scan / 2 })
  split = split_scans(scans, [90, 10], each(0..5))
  expect 198 <= split.folds[1].size <= 202
  expect split.balance.labels.all((_, counts) => counts[1].actual <= 2)
}

test "a label that every record shares doesn't keep the test fold small" {
  scans = classes([4; 250]).map(scan => Scan { ..scan, labels: scan.labels + [-1] })
  expect 99 <= split_scans(scans, [90, 10], each(0..5)).folds[1].size <= 101
}

test "100 classes of seven don't overfill two small folds" {
  split = split_scans(classes([7; 100]), [80, 10, 10], each(0..5))
  for fold, wanted in [560, 70, 70] { expect (split.folds[fold].size - wanted).abs() <= 2 }
  for _, counts in split.balance.labels {
    expect 5 <= counts[0].actual <= 6 and counts[1].actual <= 1 and counts[2].actual <= 1
  }
}

test "a long tail of classes gives a tenth of its records to testing" {
  scans = classes(List.filled_by(500, at => max(200 / (at + 1), 1)))
  expect scans.size == 1398
  expect 139 <= split_scans(scans, [90, 10], each(0..5)).folds[1].size <= 140
}

test "the seed chooses which classes are tested on" {
  scans = classes([4; 250])
  tested = [1, 2].map(seed => split_scans(scans, [90, 10], seed).folds[1].map(scan => scan / 4))
  expect tested[0] != tested[1]
}

test "having a label comes before the sizes" {
  // Fold 1 wants one scan of each diagnosis, and can only have a patient's two.
  scans = diagnoses(100, List.filled(5, Patient { examples: 2, others: 0 }))
  split = split_scans(scans, [90, 10], each(0..5))
  expect split.balance.missing().is_empty() and sizes_of(split) == [800, 200]
}

test "patients of differing sizes don't make three folds drift" {
  count = each(100, 800)
  patients = List.filled_by(10, at => Patient { examples: 1, others: at % 4 })
  split = split_scans(diagnoses(count, patients), [80, 10, 10], 1)
  expect split.balance.sizes.all(size => size.excess().abs() < 4.0)
  expect split.balance.labels.all((_, counts) => counts.all(examples => examples.excess() == 0.0))
}

test "one giant group doesn't keep a long tail out of the test fold" {
  scans = List.filled(600, Scan { labels: [-1], patient: 0 }) + classes([4; 100])

  // Three average groups come to seven records.
  expect (split_scans(scans, [90, 10], each(0..5)).folds[1].size - 100).abs() < 7
}

test "records with two rare labels each don't make the sizes drift" {
  count = each(400, 4000)
  var rng = random.new(each(0..3)), second = List.filled_by(count, scan => count + scan / 4)
  rng.shuffle(edit second)
  scans = List.filled_by(count, scan => Scan { labels: [scan / 4, second[scan]], patient: none })
  expect split_scans(scans, [90, 10], 1).folds[1].size == count / 10
}

// Labels of one size all round the same way, so each size that's drawn is used many times.
type ClassSize = Int where 1 <= it <= 25
type Repeats = Int where 1 <= it <= 40
type ClassSizes = List<(ClassSize, Repeats)> where it.size <= 5
type Percents = List<Percent> where 1 <= it.size <= 8 and it.any(share => share > 0)

test "with no groups and one label each, labels and sizes are close to their shares" (
  drawn: ClassSizes,
  shares: Percents,
  seed: Int,
) {
  sizes = drawn.flat_map(((size, repeats)) => List<Int>.filled(repeats, size))
  scans = classes(sizes)
  limit = if shares.size == 2 { 1 } else { shares.size }
  for fold, members in split_scans(scans, shares, seed).folds {
    expect is_closer_than(limit, members.size, scans.size, shares, fold)

    var examples = List.filled(sizes.size, 0)
    for record in members { examples[scans[record].labels[0]] += 1 }
    for label, size in sizes {
      expect is_closer_than(1, examples[label], size, shares, fold)
    }
  }
}

type Examples = Int where 1 <= it <= 3
type Others = Int where 0 <= it <= 3
type Patients = List<(Examples, Others)> where 1 <= it.size <= 5

fn patients_of(drawn: [(Examples, Others)]) -> List<Patient> {
  drawn.map(((examples, others)) => Patient { examples, others })
}

// Whether fold 1 may have `held` of a diagnosis's examples, and fold 0 the rest.
fn is_fair(held: Int, patients: [Patient], shares: [Int]) -> Bool {
  total = patients.sum(patient => patient.examples)
  heaviest = patients.map(patient => patient.examples).max() else 0
  (held * shares.sum() - total * shares[1]).abs() <= heaviest * shares.sum()
    and (held > 0 or total * shares[1] < shares.sum())
    and (held < total or total * shares[0] < shares.sum())
}

// Tries every fair way to divide one diagnosis. If one gives fold 1 too little and another too
// much, a mix of the two gives it its share.
fn can_be_even(patients: [Patient], shares: [Int]) -> Bool {
  var subsets: List<List<Patient>> = [[]]
  for patient in patients { subsets.append(subsets.map(subset => subset + [patient])) }

  fair =
    subsets.filter(subset => is_fair(subset.sum(patient => patient.examples), patients, shares))
  sizes = fair.map(subset => subset.sum(patient => patient.size()) * shares.sum())
  wanted = patients.sum(patient => patient.size()) * shares[1]
  sizes.any(size => size <= wanted) and sizes.any(size => size >= wanted)
}

test "small groups don't make the sizes drift, if the labels leave any way to avoid it" (
  drawn: Patients,
  first: OpenShare,
  second: OpenShare,
  seed: Int,
) {
  patients = patients_of(drawn)
  shares = [first, second].map(share => Int(share))
  if not can_be_even(patients, shares) { return }

  scans = diagnoses(60, patients)
  split = split_scans(scans, shares, seed)
  largest = patients.map(patient => patient.size()).max() else 0
  expect is_closer_than(2 * largest, split.folds[1].size, scans.size, shares, 1)
  expect split.balance.labels.all((_, counts) => is_fair(counts[1].actual, patients, shares))
}

// One diagnosis that's common, with `patients` many times over, and as many that are like `rare`.
fn common_and_rare(count: Size, patients: [Patient], rare: [Patient]) -> List<Scan> {
  var scans = List<Scan>()
  for _ in 0..count { add_diagnosis(edit scans, -1, patients) }
  add_diagnoses(edit scans, count, rare)
  scans
}

test "a fold's smallest patient doesn't stop its others from being swapped for larger ones" {
  // Training takes every rare diagnosis whole. Testing can make that up at no cost to the common
  // one, by swapping its patients with three scans for those with six.
  patients = patients_of([(1, 0), (3, 0), (3, 3)])
  scans = common_and_rare(each(100, 800), patients, [Patient { examples: 2, others: 0 }])
  split = split_scans(scans, [80, 20], each(0..3))
  expect split.balance.sizes.all(size => size.excess().abs() < 3.0)
  expect split.balance.labels[-1].all(examples => examples.excess().abs() < 3.0)
}

type FewPercents = List<Percent> where 2 <= it.size <= 3 and it.all(share => share > 0)

test "the sizes don't drift while patients with the same examples could be swapped to even them" (
  drawn: Patients,
  drawn_rare: Patients,
  shares: FewPercents,
  seed: Int,
) {
  (patients, rare) = (patients_of(drawn), patients_of(drawn_rare))
  scans = common_and_rare(100, patients, rare)
  split = split_scans(scans, shares, seed)
  largest = (patients + rare).map(patient => patient.size()).max() else 0

  // The common diagnosis's patients in each fold, with one of each sort. Its scans come first.
  sort_of = List.filled(100, patients.flat_map(it => List.filled(it.size(), it))).join([])
  sorts_in = split.folds.map(members => {
    Set.of(members.filter(scan => scan < sort_of.size).map(scan => sort_of[scan])).keys()
  })

  for giver, over in split.balance.sizes {
    for taker, under in split.balance.sizes {
      if over.excess() - under.excess() <= F64(2 * largest * shares.size) { continue }

      for sent in sorts_in[giver] {
        expect not sorts_in[taker].any(
          it => it.examples == sent.examples and it.size() < sent.size()
        )
      }
    }
  }
}
