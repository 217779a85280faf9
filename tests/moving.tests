// Moving a record to another fold by hand.

import random
import stratify { BadMove, Count, Gap, Round, Split }
import ./records { Drawn, Saved, ShareList, acceptable, actuals, are_related, extend_scans, saved }
import /test/helpers/scans { Scan, split_scans }

const a = 0
const b = 1
const ann = 0
const bob = 1

fn wanted(counts: [Count]) -> List<F64> { counts.map(count => count.wanted) }

fn six_essays() -> Split<Int> {
  extend_scans(saved(2, [a], 0) + saved(2, [a], 1) + saved(1, [b], 0) + saved(1, [b], 1), [1, 1], 1)
}

test "a move gives a new split, and leaves the first as it was" {
  start = six_essays()
  split = start.moved(2, 0)
  expect split.folds == [[0, 1, 2, 4], [3, 5]] and split.fold_of == [0, 0, 0, 1, 0, 1]
  expect wanted(split.balance.sizes) == [3.0, 3.0]
  expect split.balance.largest_gap()
    == Gap { label: a, fold: 0, count: Count { wanted: 2.0, actual: 3 } }
  expect start.folds[0] == [0, 1, 4] and start == six_essays()
}

test "a move can leave a fold without a label, and moving back undoes it" {
  split = six_essays().moved(5, 0)
  expect split.balance.missing()
    == [Gap { label: b, fold: 1, count: Count { wanted: 1.0, actual: 0 } }]
  expect split.round(1) == Round { training: [0, 1, 4, 5], testing: [2, 3] }

  back = split.moved(5, 1)
  expect back == six_essays() and back.balance.missing().is_empty()
}

test "moving a record to its own fold changes nothing" {
  expect six_essays().moved(0, 0) == six_essays()
}

test "each of a record's labels moves once, and a fold can be left empty" {
  scans = saved(1, [a, b], 0) + saved(1, [a, a], 0) + saved(1, [], 1) + saved(1, [b], 2)
  split = extend_scans(scans, [2, 1, 1], 1).moved(0, 1).moved(1, 2)
  expect split.folds == [[], [0, 2], [1, 3]]

  counts = split.balance.labels[each(a, b)]
  expect actuals(counts) == [0, 1, 1] and wanted(counts) == [1.0, 0.5, 0.5]

  none_of_one = Count { wanted: 1.0, actual: 0 }
  expect split.balance.missing() == [a, b].map(label => Gap { label, fold: 0, count: none_of_one })
  expect split.balance.largest_gap() == Gap { label: a, fold: 0, count: none_of_one }
}

fn with_closed_fold() -> Split<Int> {
  extend_scans(saved(2, [a], 0) + saved(1, [a], 1) + saved(1, [a], 2), [1, 1, 0], 1)
}

test "a closed fold still wants what it holds, and its record can be told to stay" {
  sizes = with_closed_fold().moved(1, 1).balance.sizes
  expect actuals(sizes) == [1, 2, 1] and wanted(sizes) == [1.5, 1.5, 1.0]
  expect with_closed_fold().moved(3, 2) == with_closed_fold()
}

test "a move is refused for its position, then for its fold, and then for a closed one" {
  split = with_closed_fold()
  expect split.moved(4, each(0, 3)) fails :no_such_record(4)
  expect split.moved(each(0, 3), 3) fails :no_such_fold(3)
  expect split.moved(0, 2) fails :closed_fold(2)
  expect split.moved(3, 0) fails :closed_fold(2)
}

test "any number that's out of range is refused, and doesn't panic" {
  number = each(-1, Int.min_value(), Int.max_value())
  expect refusal(six_essays(), number, number) == :no_such_record(number)
  expect refusal(six_essays(), 0, number) == :no_such_fold(number)
  expect refusal(split_scans([], [1], 1), 0, 0) == :no_such_record(0)
}

fn refusal(split: Split<Int>, position: Int, fold: Int) -> BadMove? {
  _ = split.moved(position, fold) catch stratify.BadMove(e) { return e }
  none
}

test "a move between two closed folds is refused for the one that it would leave" {
  expect extend_scans(saved(1, [a], 2), [1, 0, 0], 1).moved(0, 1) fails :closed_fold(2)
}

test "a refusal is a plain sentence" {
  expect "{BadMove.no_such_record(4)}" == "there's no record at position 4"
  expect "{BadMove.no_such_fold(3)}" == "fold 3 doesn't exist"
  expect "{BadMove.closed_fold(2)}" == "fold 2 is closed, so no record can enter or leave it"
}

test "a split can be extended from the folds that a move left" {
  seed = each(0..20)
  var rng = random.new(seed)
  start = stratify.split([a; 10], label => [label].list(), [80, 20], edit rng)
  split = start.moved(start.folds[1][0], 0)
  expect actuals(split.balance.sizes) == [9, 1]

  scans = split.fold_of.flat_map(fold => saved(1, [a], fold)) + saved(5, [a], none)
  grown = extend_scans(scans, [80, 20], seed)
  expect grown.fold_of[10..].sorted() == [0, 0, 0, 1, 1]
  expect actuals(grown.balance.sizes) == [12, 3]
}

test "a record's whole group goes with it, in this move and the next" {
  scans =
    saved(1, [a], 1, ann) + saved(1, [a], 1, bob) + saved(1, [b], none, ann) + saved(2, [a], 1)
  start = extend_scans(scans, [1, 1], 1)
  split = start.moved(each(0, 2), 0)
  expect split.fold_of == [0, 1, 0, 1, 1]
  expect actuals(split.balance.labels[a]) == [1, 3] and actuals(split.balance.labels[b]) == [1, 0]
  expect split.moved(each(0, 2), 1) == start
}

test "records that have no group move alone" {
  split = split_scans(List.filled(3, Scan { labels: [a], patient: none }), [1, 1, 1], each(0..5))
  expect split.moved(0, split.fold_of[1]).fold_of == [1, 1, 2].map(at => split.fold_of[at])
}

// The first reason that applies, in the order that they're promised.
fn reason_to_refuse(fold_of: [Size], shares: [Int], position: Int, fold: Int) -> BadMove? {
  if position < 0 or position >= fold_of.size { return :no_such_record(position) }
  if fold < 0 or fold >= shares.size { return :no_such_fold(fold) }
  if fold == fold_of[position] { return none }

  [fold_of[position], Size(fold)]
    .first_where(it => shares[it] == 0)
    .map(it => BadMove.closed_fold(it))
}

// What a move should give: an extension in which every record has a fold, and the group its new
// one.
fn written_out(
  scans: [Scan],
  fold_of: [Size],
  shares: [Int],
  position: Int,
  fold: Int,
) -> Split<Int> {
  placed = List.filled_by(scans.size, at => Saved {
    scan: scans[at],
    fold: if at == position or are_related(scans[at], scans[position]) {
      fold
    } else {
      fold_of[at]
    },
  })

  extend_scans(placed, shares, 1)
}

test "any series of moves gives what extending does with every fold written out" (
  drawn: List<Drawn>,
  shares: ShareList,
  seed: Int,
  is_extended: Bool,
  moves: List<(u8, u8)>,
) {
  earlier = acceptable(drawn, shares.size)
  scans = earlier.map(it => it.scan)
  start = if is_extended {
    extend_scans(earlier, shares, seed)
  } else {
    split_scans(scans, shares, seed)
  }

  var split = start
  for (drawn_position, drawn_fold) in moves {
    // Each can be just outside its range, at either end.
    position = Int(drawn_position) % (scans.size + 2) - 1
    fold = Int(drawn_fold) % (shares.size + 2) - 1
    reason = reason_to_refuse(split.fold_of, shares, position, fold)
    expect refusal(split, position, fold) == reason
    if reason is not none { continue }

    expected = written_out(scans, split.fold_of, shares, position, fold)
    split = split.moved(position, fold)
    expect split == expected
    expect wanted(split.balance.sizes) == wanted(start.balance.sizes)
    expect split.balance.labels.map((label, counts) => (label, wanted(counts)))
      == start.balance.labels.map((label, counts) => (label, wanted(counts)))
  }
}
