// Common labels that cut across each other, on records that have rarer labels too. The common
// labels are the negative numbers.

import random
import stratify { Split }
import ./records { Scan, are_within, split_scans }

const bird = -1
const outdoors = -2
const dog = -3
const fern = -4

// Adds `count` photos that have the `common` labels and no others.
fn add_plain(edit photos: List<Scan>, count: Size, common: [Int]) {
  photos.grow_by(count, Scan { labels: common, patient: none })
}

// Adds `count` species of `size` photos each, which have the `common` labels too.
fn add_species(edit photos: List<Scan>, count: Size, size: Size, common: [Int]) {
  for _ in 0..count { add_plain(edit photos, size, [photos.size] + common) }
}

// An odd seed shuffles the records too.
fn split_photos(take photos: List<Scan>, shares: [Int], seed: Int) -> Split<Int> {
  var rng = random.new(seed)
  if seed % 2 == 1 { rng.shuffle(edit photos) }
  split_scans(photos, shares, seed)
}

// Expects the sizes and the common labels within `limit` of their shares, and every label in
// training.
fn expect_even(limit: Int, split: Split<Int>) {
  expect are_within(limit, split.balance.sizes)
  for label, counts in split.balance.labels {
    expect counts[0].actual > 0 and (label >= 0 or are_within(limit, counts))
  }
}

fn birds_and_dogs(times: Size) -> List<Scan> {
  var photos = List<Scan>()
  add_species(edit photos, 1000 * times, 2, [bird, outdoors])
  add_plain(edit photos, 500 * times, [bird])
  add_plain(edit photos, 1000 * times, [dog, outdoors])
  photos
}

test "outdoor photos get their share, though most are birds of rare species" {
  expect_even(10, split_photos(birds_and_dogs(each(1, 10)), [80, 20], each(0..4)))
}

test "outdoor photos get their share of two small folds" {
  expect_even(10, split_photos(birds_and_dogs(1), [80, 10, 10], each(0..10)))
}

test "outdoor photos get their share when each is taken twice" {
  photos = birds_and_dogs(1)
  pairs = List.filled_by(2 * photos.size, at => Scan { ..photos[at / 2], patient: at / 2 })
  expect_even(20, split_photos(pairs, [80, 20], each(0..10)))
}

test "ferns get their share, though it's two other labels that cross" {
  times = each(1, 10)
  var photos = List<Scan>()
  add_species(edit photos, 200 * times, 6, [bird])
  add_plain(edit photos, 1000 * times, [outdoors])
  add_species(edit photos, 100 * times, 2, [fern])
  add_species(edit photos, 1000 * times, 2, [bird, outdoors])
  expect_even(10, split_photos(photos, [80, 20], each(0..4)))
}

test "the test fold isn't filled with two labels by too few records that have both" {
  times = each(1, 10)
  var photos = List<Scan>()
  add_plain(edit photos, 1000 * times, [bird, outdoors])
  add_species(edit photos, 500 * times, 2, [bird])
  add_species(edit photos, 500 * times, 2, [outdoors])
  expect_even(10, split_photos(photos, [80, 20], each(0..4)))
}
