// Common labels whose records have rarer ones too, and so are placed in those labels' turns. The
// common labels are the negative numbers.

import random { Rng }
import stratify { Split }
import ./records { Percent, actuals, are_within }
import /test/helpers/scans { Patient, Scan, add_diagnoses, blanks, split_scans }

fn has_common_within(limit: Int, split: Split<Int>) -> Bool {
  split.balance.labels.all((label, counts) => label >= 0 or are_within(limit, counts))
}

fn trains_on_every_label(split: Split<Int>) -> Bool {
  split.balance.labels.all((_, counts) => counts[0].actual > 0)
}

fn photo(labels: [Int]) -> Scan { Scan { labels, patient: none } }

// Each genus has 100 species of two photos.
fn genera(count: Size) -> List<Scan> {
  List.filled_by(200 * count, at => photo([at / 2, -1 - at / 200]))
}

test "a genus's commonest species doesn't make up for all its rare ones" {
  split = split_scans(genera(1) + List.filled(50, photo([100, -1])), [80, 20], each(0..100))
  expect actuals(split.balance.labels[100]) == [40, 10]
  expect actuals(split.balance.sizes) == [200, 50]

  // The second fold's other 40 photos have to come from the pairs.
  expect split.balance.labels.count((_, counts) => actuals(counts) == [1, 1]) == 40
  expect split.balance.labels.count((_, counts) => actuals(counts) == [2, 0]) == 60
}

test "a genus gets its share of the test fold, though no species wants a whole photo there" {
  split = split_scans(genera(5) + blanks(2000), [80, 20], each(0..10))
  for genus in 1..=5 { expect actuals(split.balance.labels[-genus]) == [160, 40] }
  expect actuals(split.balance.sizes) == [2400, 600]
  expect trains_on_every_label(split)
}

test "a genus gets its share of two small folds" {
  split = split_scans(genera(5) + blanks(2000), [80, 10, 10], each(0..10))
  expect has_common_within(2, split) and are_within(2, split.balance.sizes)
  expect trains_on_every_label(split)
}

// With these seeds, a genus's last two photos are placed in the two small folds, which lack it.
test "a species that was placed for its genus's sake gets back into training" {
  split = split_scans(genera(5) + blanks(2000), [80, 10, 10], each(31, 82, 100))
  expect has_common_within(2, split) and are_within(2, split.balance.sizes)
  expect trains_on_every_label(split)
}

test "training has every species, unless each photo is a small fold's only one of the genus" {
  var rng = random.new(each(0..300))
  (small_folds, species_size) = (rng.between(2, 5), rng.between(2, 4))
  photos = List.filled_by(rng.between(1, 4) * 40 * species_size, at => {
    photo([at / species_size, -1 - at / (40 * species_size)])
  })

  shares = [rng.between(4, 9) * small_folds].list() + List.filled(small_folds, 1)
  split = split_scans(photos + blanks(rng.below(500)), shares, rng.below(1000))
  expect has_common_within(2, split)
  for at, each_photo in photos {
    [species, genus] = each_photo.labels.map(label => split.balance.labels[label]) else never
    expect species[0].actual > 0 or genus[split.fold_of[at]].actual == 1
  }
}

test "a genus is spread over five equal folds, and so are its species" {
  split = split_scans(genera(5) + blanks(2000), [1; 5], each(0..10))
  expect has_common_within(4, split) and are_within(4, split.balance.sizes)
  expect split.balance.labels.all((label, counts) => label < 0 or actuals(counts).max() == 1)
}

test "a label that cuts across the species gets its share" {
  photos = List.filled_by(1000, at => photo(if at % 2 == 0 { [at / 2, -1] } else { [at / 2] }))
  split = split_scans(photos + blanks(2000), [80, 20], each(0..10))
  expect has_common_within(2, split) and are_within(2, split.balance.sizes)
  expect trains_on_every_label(split)
}

test "a chapter gets its share when its diagnoses are grouped by patient" {
  scans = List.filled_by(6000, at => Scan {
    labels: if at < 2000 { [at / 4, -1 - at / 400] } else { [] },
    patient: at / 2,
  })

  split = split_scans(scans, [80, 20], each(0..10))
  expect has_common_within(4, split) and are_within(4, split.balance.sizes)
  expect trains_on_every_label(split)
}

test "a label isn't evened out if the sizes would drift for it" {
  // The test fold has to take one patient of every five, which fills it.
  count = each(1, 10)
  patients = List.filled_by(200 * count, at => Scan { labels: [10_000 + at / 10], patient: at / 2 })
  genus = List.filled_by(200 * count, at => photo([at / 2, -1]))
  split = split_scans(patients + genus, [90, 10], each(0..3))
  expect are_within(4, split.balance.sizes)
}

// Adds the photos of a branch whose labels are `path`. Some stop there, and the rest go further.
// Twigs of one size all round the same way, so there may be many of them.
fn grow_branch(path: List<Int>, edit photos: List<Scan>, edit last_label: Int, edit rng: Rng) {
  photos.grow_by(rng.below([1, 4, 60][rng.below(3)]), photo(path))

  twig_size = rng.between(1, 7)
  for _ in 0..rng.below([1, 4, 30][rng.below(3)]) {
    last_label += 1
    photos.grow_by(twig_size, photo(path + [last_label]))
  }

  for _ in 0..rng.below(5 - path.size) {
    last_label += 1
    grow_branch(path + [last_label], edit photos, edit last_label, edit rng)
  }
}

test "with two folds and a tree of labels, every count is its share rounded up or down" (
  percent: Percent,
  seed: Int,
) {
  var rng = random.new(seed), photos = List<Scan>(), last_label = 0
  grow_branch([], edit photos, edit last_label, edit rng)
  rng.shuffle(edit photos)
  for edit each_photo in photos { rng.shuffle(edit each_photo.labels) }

  // How far the first fold is over its share, in hundredths. None stands for all the records.
  var excess = Map<Int?, Int>()
  for record, fold in split_scans(photos, [percent, 100 - percent], seed).fold_of {
    over = 100 * Int(fold == 0) - percent
    excess.get_or_insert(none, 0) += over
    for label in photos[record].labels { excess.get_or_insert(label, 0) += over }
  }

  expect excess.all((_, over) => over.abs() < 100)
}

fn draw_patients(edit rng: Rng) -> List<Patient> {
  (examples, most_others) = (rng.between(1, 2), rng.below(2))
  List.filled_by(rng.between(1, 7), _ => Patient {
    examples,
    others: rng.between(0, most_others),
    common: [-1, -2].filter(_ => rng.chance(0.5)),
  })
}

// Whether a fold wants a whole example but not a whole patient, and so has to take too much.
fn is_overfilled(patients: [Patient], shares: [Int]) -> Bool {
  examples = patients.sum(patient => patient.examples)
  shares.any(share => patients.size * share < shares.sum() <= examples * share)
}

const share_lists: List<List<Int>> = [
  [90, 10],
  [80, 20],
  [60, 40],
  [50, 50],
  [80, 10, 10],
  [70, 20, 10],
  [1, 1, 1, 1, 1],
]

test "common labels don't drift with the rare ones, whatever the groups and folds" {
  var rng = random.new(each(0..150))
  patients = draw_patients(edit rng)
  shares = share_lists[rng.below(share_lists.size)]
  if is_overfilled(patients, shares) { return }

  var scans = blanks(3000)
  add_diagnoses(edit scans, 1000, patients)
  split = split_scans(scans, shares, 1)
  largest = patients.map(patient => patient.size()).max() else 0
  expect has_common_within(2 * largest * shares.size, split)
  expect are_within(largest, split.balance.sizes)
}
