// How close the counts are with kept records, no groups and one label on each record.

import random { Rng }
import stratify { Count, Gap }
import ./records { Saved, Share, actuals, extend_scans, saved }

test "a new label isn't put off for the sizes that kept records left uneven" {
  (a, b) = (0, 1)
  scans = saved(10, [a], 0) + saved(10, [a], 1) + saved(5, [a], none) + saved(10, [b], none)
  balance = extend_scans(scans, [80, 20], each(0..20)).balance
  expect actuals(balance.labels[a]) == [15, 10] and actuals(balance.labels[b]) == [8, 2]
  expect actuals(balance.sizes) == [23, 12]
  expect balance.largest_gap()
    == Gap { label: a, fold: 0, count: Count { wanted: 20.0, actual: 15 } }
}

// A label's records. `kept` has how many are in each fold already.
data Class { kept: List<Int>, new: Int }

// Kept counts are either near their shares, or anything at all.
fn draw_class(shares: [Int], edit rng: Rng) -> Class {
  (size, noise) = (rng.below(15), [1, 2, 2, 12][rng.below(4)])
  Class {
    kept: shares.map(share => size * share / shares.sum() + rng.below(noise)),
    new: rng.below(7),
  }
}

// Classes that are alike round the same way, so each is used several times.
fn draw_classes(shares: [Int], edit rng: Rng) -> List<Class> {
  List
    .filled_by(rng.between(1, 6), _ => draw_class(shares, edit rng))
    .flat_map(class => List.filled(rng.between(1, 6), class))
}

fn scans_of(classes: [Class], edit rng: Rng) -> List<Saved> {
  var scans = List<Saved>()
  for label, class in classes {
    for fold, count in class.kept { scans.append(saved(count, [label], fold)) }
    scans.append(saved(class.new, [label], none))
  }

  rng.shuffle(edit scans)
  scans
}

// How far the fold is over what it wants, multiplied by the total of the shares.
fn excess(counts: [Int], shares: [Int], fold: Int) -> Int {
  rest = folds_of(shares).sum(other => if shares[other] > 0 { counts[other] } else { 0 })
  if shares[fold] == 0 { 0 } else { counts[fold] * shares.sum() - rest * shares[fold] }
}

fn folds_of(shares: [Int]) -> List<Int> { List.filled_by(shares.size, fold => fold) }

fn is_rounded(counts: [Int], shares: [Int]) -> Bool {
  folds_of(shares).all(fold => excess(counts, shares, fold).abs() < shares.sum())
}

// The counts that every placing of the new records gives.
fn Class.placings(self, shares: [Int]) -> List<List<Int>> {
  var reached = Set.of([@kept])
  for _ in 0..@new {
    var next = Set<List<Int>>()
    for counts in reached {
      for fold in folds_of(shares).filter(fold => shares[fold] > 0) {
        var more = copy counts
        more[fold] += 1
        next.add(more)
      }
    }

    reached = next
  }

  reached.keys()
}

// The placings that round the label, or if there are none, those that overfill no fold.
fn Class.allowed(self, shares: [Int]) -> List<List<Int>> {
  all = @placings(shares)
  if all.any(counts => is_rounded(counts, shares)) {
    return all.filter(counts => is_rounded(counts, shares))
  }

  all.filter(counts => folds_of(shares).all(fold => {
    counts[fold] == @kept[fold] or excess(counts, shares, fold) < shares.sum()
  }))
}

type FewShares = List<Share> where 2 <= it.size <= 4 and it.any(share => share > 0)

test "a label is rounded if any placing allows it, and no new example overfills a fold" (
  shares: FewShares,
  seed: Int,
) {
  var rng = random.new(seed)
  classes = draw_classes(shares, edit rng)
  balance = extend_scans(scans_of(classes, edit rng), shares, seed).balance
  for label, counts in balance.labels { expect classes[label].allowed(shares).has(actuals(counts)) }
}

test "two folds' sizes are rounded if the labels' bounds allow it" {
  var rng = random.new(each(0..500))
  shares = [rng.between(1, 9), rng.between(1, 9)]
  classes = draw_classes(shares, edit rng)

  var possible = Set.of([(0, 0)])
  for class in classes {
    allowed = class.allowed(shares)
    possible = Set.of(possible.keys().flat_map(((first, second)) => {
      allowed.map(counts => (first + counts[0], second + counts[1]))
    }))
  }

  sizes = actuals(extend_scans(scans_of(classes, edit rng), shares, 1).balance.sizes)
  expect is_rounded(sizes, shares)
    == possible.any(((first, second)) => is_rounded([first, second], shares))
}
