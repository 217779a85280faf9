// Replays whole splits in the slow model in replay/, which must reach exactly the same folds. It's
// told how ties were broken. So unlike model.tests it has nothing to search for, and can take
// inputs that are large enough to need evening out.

import random
import ./stratify
import ./groups { Dataset, Grouping }
import ./kept
import ./order
import ./placement
import ./replay/evening_out {
  LabelStep, Move, Reason, SizeStep, even_out, first_size_steps, last_resorts,
}
import ./replay/model { Model, Record, members_of, upto }
import ./replay/placing { place }
import ./replay/samples {
  draw_crossing, draw_extension, draw_overlapping, draw_records, draw_shares,
}
import ./shares { Shares }

// Expects the finished split to be exactly the model's, and returns the moves that evened it out.
fn replay(records: [Record], shares: [Int], seed: Int) -> List<Move> {
  var rng = random.new(seed)
  split = if records.any(record => record.earlier is not none) {
    stratify.extend(records, it => it.labels, it => it.group, it => it.earlier, shares, edit rng)
  } else {
    stratify.split_grouped(records, it => it.labels, it => it.group, shares, edit rng)
  }

  // The same seed shows how that call broke its ties.
  rng = random.new(seed)
  proportions = Shares.new(shares)
  grouping = Grouping.new(records.map(record => record.group))
  var dataset = Dataset.new(grouping, records.map(record => Set.of(record.labels)))
  kept_in = kept.folds_of_groups(grouping, records.map(record => record.earlier), shares.size)
  dataset.keep(kept_in, proportions)
  turns = order.turns(dataset, edit rng)
  (first, _) = placement.place_in_turn(dataset, turns, proportions, edit rng)

  var model = Model.new(records, shares)
  place(edit model, turns, first)
  moves = even_out(edit model, turns)
  for group, members in members_of(records) {
    expect members.all(record => split.fold_of[record] == model.home(group))
  }

  moves
}

fn replay_sample(seed: Int) -> List<Move> {
  var rng = random.new(seed)
  replay(draw_records(edit rng), draw_shares(edit rng), seed)
}

// Whether a move was made for this reason both outright and as a swap.
fn has_both_ways(moves: Set<Move>, reason: Reason) -> Bool {
  [false, true].all(is_swap => moves.has(Move { reason, is_swap }))
}

test "the finished split is exactly the slow model's" (seed: Int) {
  set_time_limit(120s)
  _ = replay_sample(seed)
}

// Some moves are rare, so these seeds make sure that they're compared on every run.
test "the model agrees on samples that need every kind of move, both outright and as a swap" {
  set_time_limit(120s)
  moves = Set.of(upto(150).flat_map(replay_sample))
  for kind in first_size_steps { expect has_both_ways(moves, :sizes(kind)) }
  for kind in last_resorts + [:any_gap] { expect moves.any(move => move.reason == :sizes(kind)) }
}

fn replay_overlapping(seed: Int) -> List<Move> {
  var rng = random.new(seed)
  replay(draw_overlapping(edit rng), draw_shares(edit rng), seed)
}

test "the finished split is exactly the slow model's when labels need evening out" (seed: Int) {
  set_time_limit(120s)
  _ = replay_overlapping(seed)
}

test "the model agrees on samples that need every kind of move for a label" {
  set_time_limit(120s)
  moves = Set.of(upto(150).flat_map(replay_overlapping))

  for step in LabelStep.all {
    expect moves.has(Move { reason: :label(step), is_swap: false })
    expect moves.has(Move { reason: :label(step), is_swap: true }) == (step != :outright)
  }

  expect moves.has(Move { reason: :sizes(:undoing), is_swap: true })
}

test "the model agrees when a label's moves are undone for the sizes" {
  patients = List.filled_by(100, at => Record { labels: [100 + at / 10], group: at / 2 })
  pairs = List.filled_by(100, at => Record { labels: [at / 2, -1], group: none })
  expect replay(patients + pairs, [9, 1], 1).has(Move { reason: :sizes(:undoing), is_swap: false })
}

test "the model agrees on samples that need every kind of move for all the counts together" {
  set_time_limit(120s)
  moves = Set.of(upto(150).flat_map(seed => {
    var rng = random.new(seed)
    shares: List<Int> = if seed % 3 == 0 { [7, 2, 1] } else { [4 * (seed % 3), 1] }
    replay(draw_crossing(edit rng), shares, seed)
  }))

  expect has_both_ways(moves, :sharing) and has_both_ways(moves, :paying_back)
}

fn replay_extending(seed: Int) -> List<Move> {
  var rng = random.new(seed)
  (records, shares) = draw_extension(edit rng)
  replay(records, shares, seed)
}

test "an extended split is exactly the slow model's" (seed: Int) {
  set_time_limit(120s)
  _ = replay_extending(seed)
}

// Only about one extended sample in fifty makes an `:any_gap` move, and this one is known to.
const seed_with_any_gap = 361

test "the model agrees on extended samples that need every kind of move for the sizes" {
  set_time_limit(120s)
  chosen = replay_extending(seed_with_any_gap)
  expect chosen.any(move => move.reason == :sizes(:any_gap))

  moves = upto(100).flat_map(replay_extending) + chosen
  expect SizeStep.all.all(kind => moves.any(move => move.reason == :sizes(kind)))
}

test "the model agrees when the sizes and a common label were both left uneven by hand" {
  set_time_limit(120s)
  (too_many, count) = (each(0, 3, 30), each(2, 3, 8))
  by_hand = List.filled(90 + too_many, Record { labels: [], group: none, earlier: 0 })
    + List.filled(10, Record { labels: [-1], group: none, earlier: 1 })
  patients = List.filled_by(8 * count, at => Record { labels: [at / 8, -1], group: at / 2 })
  expect replay(by_hand + patients, [9, 1], 1) succeeds
}
