// Common labels that cut across each other, on records that have rarer labels too. The common
// labels are the negative numbers.

import random { Rng }
import stratify { Split }
import ./records { are_within }
import /test/helpers/scans { Scan, split_scans }

const bird = -1
const outdoors = -2
const dog = -3
const fern = -4

// Adds `count` photos that have the `common` labels and no others.
fn add_plain(edit photos: List<Scan>, count: Size, common: [Int]) {
  photos.grow_by(count, Scan { labels: common, patient: none })
}

// Adds `count` species of `size` photos each, which have the `common` labels too.
fn add_species(edit photos: List<Scan>, count: Size, size: Size, common: [Int]) {
  for _ in 0..count { add_plain(edit photos, size, [photos.size] + common) }
}

// An odd seed shuffles the records too.
fn split_photos(take photos: List<Scan>, shares: [Int], seed: Int) -> Split<Int> {
  var rng = random.new(seed)
  if seed % 2 == 1 { rng.shuffle(edit photos) }
  split_scans(photos, shares, seed)
}

// Expects the sizes and the common labels within `limit` of their shares, and every label in
// training.
fn expect_even(limit: Int, split: Split<Int>) {
  expect are_within(limit, split.balance.sizes)
  for label, counts in split.balance.labels {
    expect counts[0].actual > 0 and (label >= 0 or are_within(limit, counts))
  }
}

fn birds_and_dogs(times: Size) -> List<Scan> {
  var photos = List<Scan>()
  add_species(edit photos, 1000 * times, 2, [bird, outdoors])
  add_plain(edit photos, 500 * times, [bird])
  add_plain(edit photos, 1000 * times, [dog, outdoors])
  photos
}

test "outdoor photos get their share, though most are birds of rare species" {
  expect_even(10, split_photos(birds_and_dogs(each(1, 10)), [80, 20], each(0..4)))
}

test "outdoor photos get their share of two small folds" {
  expect_even(10, split_photos(birds_and_dogs(1), [80, 10, 10], each(0..10)))
}

test "outdoor photos get their share when each is taken twice" {
  photos = birds_and_dogs(1)
  pairs = List.filled_by(2 * photos.size, at => Scan { ..photos[at / 2], patient: at / 2 })
  expect_even(20, split_photos(pairs, [80, 20], each(0..10)))
}

test "ferns get their share, though it's two other labels that cross" {
  times = each(1, 10)
  var photos = List<Scan>()
  add_species(edit photos, 200 * times, 6, [bird])
  add_plain(edit photos, 1000 * times, [outdoors])
  add_species(edit photos, 100 * times, 2, [fern])
  add_species(edit photos, 1000 * times, 2, [bird, outdoors])
  expect_even(10, split_photos(photos, [80, 20], each(0..4)))
}

test "the test fold isn't filled with two labels by too few records that have both" {
  times = each(1, 10)
  var photos = List<Scan>()
  add_plain(edit photos, 1000 * times, [bird, outdoors])
  add_species(edit photos, 500 * times, 2, [bird])
  add_species(edit photos, 500 * times, 2, [outdoors])
  expect_even(10, split_photos(photos, [80, 20], each(0..4)))
}

fn draw_common(edit rng: Rng) -> List<Int> {
  [bird, outdoors, dog, fern].filter(_ => rng.chance(0.45))
}

// A few sorts of photo, in any amounts. The species of one sort are alike, so they all round the
// same way, but a species's photos may differ in their common labels.
fn draw_photos(edit rng: Rng) -> List<Scan> {
  var photos = List<Scan>()
  for _ in 0..rng.between(2, 5) {
    (count, usual) = (rng.between(100, 2000), draw_common(edit rng))
    if rng.chance(0.3) {
      add_plain(edit photos, count, usual)
      continue
    }

    sorts = List.filled_by([2, 2, 3, 4, 6][rng.below(5)], _ => {
      if rng.chance(0.8) { usual } else { draw_common(edit rng) }
    })

    for _ in 0..count / sorts.size {
      species = photos.size
      for common in sorts { add_plain(edit photos, 1, [species] + common) }
    }
  }

  photos
}

const share_lists: List<List<Int>> = [[90, 10], [80, 20], [60, 40], [80, 10, 10], [70, 20, 10]]

// With no groups, dealing out each sort of photo in turn would round every count.
test "with no groups, neither the sizes nor a common label drifts, however the labels cross" {
  set_time_limit(120s)
  seed = each(0..200)
  var rng = random.new(seed)
  split = split_photos(draw_photos(edit rng), share_lists[seed % share_lists.size], seed)
  expect are_within(10, split.balance.sizes)
  expect split.balance.labels.all((_, counts) => are_within(10, counts))
}
