// Evens out the folds once every group has one. This file has the exchanges that are made for the
// sizes, label_evening.stet has those that are made for a label, and joint_evening.stet has those
// that are made for all the counts together.
//
// Placement rounds each label by itself, so labels that are alike round toward the same fold, and
// the errors add up. They can't be made up as they arise without spoiling labels for nothing, since
// later labels often cancel them.

part label_evening, joint_evening, specs/evening, specs/label_evening

import random
import ./specs/closeness { are_close, is_settled, is_stuck, size_limit }
import ./specs/counting { amount, amount_at, held, is_free, moving, total_in }
import ./groups { Dataset, Group }
import ./specs/left_out {
  has_one_group, is_left_out, is_scarce, keeps_examples, keeps_label, keeps_shared_examples,
  trading_places, wants_whole,
}
import ./order { Turn, are_turns, turns_of }
import ./specs/rounding { are_rounded, is_label_rounded, is_simple, is_ungrouped, rounds_other_way }
import ./shares { Shares }
import ./specs/spread { is_complete, kept_folds, lack_of, moving_to }
import ./tallies { Tallies, Tally, place_kept }
import ./specs/trees {
  are_nested, has_bounds, is_pinned, is_rarer, is_tree, lies_in, meet, pinned_are_wanted,
  rarer_lies_in, settling, two_lacks_cancel,
}
import ./specs/unevenness { passing_evens, unevenness }

// What an exchange may cost each label. The cheaper kinds are used up first.
type Leeway =
  // The label is spread no worse than before.
  | nothing
  // Its examples go from a fold that has too many to one that has too few.
  | rounding
  // Neither fold is put further off than the label's heaviest group.
  | one_group
  // Or else the fold's count goes back toward what it was before the labels were evened, or
  // toward where the kept records left it.
  | undoing
  // Like `one_group` for a rare label. Any other may be put off further, and paid back later.
  | giving_way
  // Like `one_group`, but for a gap of any size. It's only used to avoid the last resort.
  | any_gap
  // Like `one_group`, but a scarce label may also leave one fold for another that's left out of it.
  | last_resort
  // Like `last_resort`, but a label's only group may also go to a fold that doesn't want it.
  | only_group

// A group goes to `taker`, and `partner`, if there is one, goes from there to the group's old fold.
type Exchange { taker: Size, partner: Size? }

// Groups that were placed for one label and may be swapped for one another, largest first. A gap
// between two folds is measured in groups of `unit` records, to see if it's worth a cost to a
// label.
type Batch { groups: List<Size>, unit: Size }

// `heaviest` has, for each label, the most examples of it in a group that isn't kept. `must_round`
// says that there are no groups and each record has one label, so no label may pay more than its
// rounding. `kept` counts the kept groups as if there were no others, and `earlier` has each
// label's counts from before the labels were evened. `is_too_tangled` says that they turned out to
// be too much work to even one at a time.
type Layout {
  dataset: read Dataset,
  shares: read Shares,
  heaviest: List<Size>,
  is_scarce: List<Bool>,
  must_round: Bool,
  is_too_tangled: Bool = false,
  kept: Tallies,
  earlier: List<Tally>,
  tallies: Tallies,
  fold_of: List<Size>,
}
  claim is_complete(@dataset.groups, @shares, @fold_of)
  claim @tallies.are_recounts(@dataset, @shares, @fold_of)
  claim @heaviest.size == @dataset.label_totals.size and @earlier.size == @heaviest.size
  claim every tally in @earlier { tally.placed.size == @shares.of_fold.size }
  claim @kept.has_shape(@dataset, @shares) and if is_ungrouped(@dataset) { @kept.are_empty() }
  claim @is_scarce.size == @heaviest.size and every label, scarce in @is_scarce {
    if scarce { is_scarce(@dataset.groups, @shares, label) }
  }

fn Layout.new(
  dataset: Dataset,
  shares: Shares,
  take tallies: Tallies,
  take fold_of: List<Size>,
) -> Layout {
  proved require is_complete(dataset.groups, shares, fold_of)
  proved require tallies.are_recounts(dataset, shares, fold_of)

  claim identical(result.dataset, dataset) and identical(result.shares, shares)
  claim result.fold_of == fold_of and not result.is_too_tangled

  var (_, kept) = place_kept(dataset, shares)
  is_scarce = scarce_labels(dataset, shares, kept)
  kept.forget_unplaced()
  Layout {
    dataset,
    shares,
    heaviest: heaviest_groups(dataset),
    is_scarce,
    must_round: dataset.groups.all(group => group.size <= 1 and group.examples.size == group.size),
    kept,
    earlier: tallies.examples,
    tallies,
    fold_of,
  }
}

// `fold_of` has the fold of each group, and `tallies` has counted them. Returns the groups' new
// folds.
internal fn even_out(
  dataset: Dataset,
  turns: [Turn],
  shares: Shares,
  take tallies: Tallies,
  take fold_of: List<Size>,
) -> List<Size> {
  proved require are_turns(turns, dataset.groups)
  proved require is_complete(dataset.groups, shares, fold_of)
  proved require tallies.are_recounts(dataset, shares, fold_of)

  claim terminates
  claim is_complete(dataset.groups, shares, result)
  claim keeps_shared_examples(dataset.groups, shares, fold_of, result)
  claim if is_tree(dataset, shares)
      or (is_simple(dataset) and are_rounded(dataset, shares, fold_of)) {
    are_rounded(dataset, shares, result) and are_close(dataset.groups, shares, result)
  }

  var layout = Layout.new(dataset, shares, tallies, fold_of)
  if layout.are_sizes_even() and layout.are_labels_even() { return take layout.fold_of }

  batches = batches_of(dataset, turns)
  pieces = mixed_pieces(dataset, batches)

  layout.even_all(turns, batches, pieces)
  layout.resort_to(:only_group, batches, pieces)
  take layout.fold_of
}

// Does all that can be done without leaving any more folds out of a label.
fn Layout.even_all(edit self, turns: [Turn], batches: [Batch], pieces: [Batch]) {
  proved require every turn in turns { turn.group < @fold_of.size }
  proved require not @is_too_tangled
  proved require are_batches(batches, @dataset) and are_batches(pieces, @dataset)
  proved require have_every_group(batches, @dataset)

  claim identical(@dataset, old @dataset) and identical(@shares, old @shares)
  claim keeps_examples(@dataset.groups, @shares, old @fold_of, @fold_of)
  claim if @is_tree() or (is_simple(@dataset) and (old self).is_rounded()) {
    @is_rounded() and @is_close()
  }

  // The sizes go first, since labels that are even have little to spare for them.
  @even_sizes(batches, pieces)

  // A label that kept records left uneven may have nothing to move, and yet hold up the sizes.
  if not @are_labels_even() or @kept.records.total > 0 {
    @even_labels(turns)
    if not @is_too_tangled { @even_sizes(batches, pieces) }
    @use_up(batches, pieces, :undoing)
  }

  if @is_too_tangled or @is_far_off() { @even_jointly(turns, batches, pieces) }
  @resort_to(:last_resort, batches, pieces)
}

// Takes labels from folds that want them, but only for what other groups can't make up.
fn Layout.resort_to(edit self, resort: Leeway, batches: [Batch], pieces: [Batch]) {
  proved require are_batches(batches, @dataset) and are_batches(pieces, @dataset)
  proved require have_every_group(batches, @dataset)

  claim keeps_shared_examples(@dataset.groups, @shares, old @fold_of, @fold_of)
  claim if resort != :only_group {
    keeps_examples(@dataset.groups, @shares, old @fold_of, @fold_of)
  }

  claim if (old self).is_rounded() { @fold_of == old @fold_of }

  if @needs_resort(resort, batches) {
    @use_up(batches, pieces, :any_gap)
    @use_up(batches, pieces, resort)
  }
}

// Whether there's now a move that only the resort allows.
fn Layout.needs_resort(self, resort: Leeway, batches: [Batch]) -> Bool {
  proved require are_batches(batches, @dataset)

  claim if @is_rounded() { not result }

  if @are_sizes_even() { return false }

  no_partners = List.filled(@shares.fold_count(), List<Size>())
  for batch in batches {
    least = least_gap(resort, batch.unit, @shares)
    for group in batch.groups {
      exchange = @best_exchange(group, no_partners, least, resort) else continue
      for label, count in @dataset.groups[group].examples {
        if @can_give_up(label, count, @fold_of[group], exchange.taker, resort) { return true }
      }
    }
  }

  false
}

fn Layout.even_sizes(edit self, batches: [Batch], pieces: [Batch]) {
  proved require are_batches(batches, @dataset) and are_batches(pieces, @dataset)
  proved require have_every_group(batches, @dataset)

  claim keeps_examples(@dataset.groups, @shares, old @fold_of, @fold_of)
  claim if has_bounds(@dataset, @shares) { @is_close() }
  claim if has_bounds(@dataset, @shares) and (old self).is_rounded() { @is_rounded() }

  @use_up(batches, pieces, :nothing)
  @use_up(batches, pieces, :rounding)
  @use_up(batches, pieces, :one_group)
}

// Exchanges take a dozen sweeps at most on every mix that's been tried. But only the whole of a
// large batch has all its swaps, so this limit is what keeps the time from growing with the square
// of the groups. With no groups there are no swaps, and the exact bounds need every sweep.
const most_sweeps = 30

// Makes exchanges of one kind, until there are none left or the sizes are even.
fn Layout.use_up(edit self, batches: [Batch], pieces: [Batch], leeway: Leeway) {
  proved require are_batches(batches, @dataset) and are_batches(pieces, @dataset)
  proved require have_every_group(batches, @dataset)

  claim keeps_shared_examples(@dataset.groups, @shares, old @fold_of, @fold_of)
  claim if leeway != :only_group {
    keeps_examples(@dataset.groups, @shares, old @fold_of, @fold_of)
  }

  claim if (old self).is_rounded() and is_cheap(leeway) { @is_rounded() }
  claim if has_bounds(@dataset, @shares) and leeway == :rounding { @is_close() }
  claim if is_ungrouped(@dataset) and needs_wide_gap(leeway, @shares) and (old self).is_close() {
    @fold_of == old @fold_of
  }

  is_limited = @dataset.groups.any(group => group.size > 1)
  var has_changed = true, sweeps_left = most_sweeps
  while has_changed and sweeps_left > 0 and not @are_sizes_even() {
    decreases @unevenness() + Int(has_changed)
    invariant is_limited or sweeps_left > 0
    invariant if is_ungrouped(@dataset) and leeway == :rounding and not has_changed {
      is_settled(@dataset.groups, @shares, @fold_of)
    }

    has_changed = @sweep(batches, leeway)
    if has_changed { _ = @sweep(pieces, leeway) }
    if is_limited { sweeps_left -= 1 }
  }

  proof if has_bounds(@dataset, @shares) and leeway == :rounding and not has_changed {
    settling(@dataset, @shares, @fold_of)
  }
}

// Offers every group once, and returns whether any was taken.
fn Layout.sweep(edit self, batches: [Batch], leeway: Leeway) -> Bool {
  proved require are_batches(batches, @dataset)

  claim @unevenness() + Int(result) <= (old self).unevenness()
  claim keeps_shared_examples(@dataset.groups, @shares, old @fold_of, @fold_of)
  claim if leeway != :only_group {
    keeps_examples(@dataset.groups, @shares, old @fold_of, @fold_of)
  }

  claim result or @fold_of == old @fold_of
  claim if (old self).is_rounded() and is_cheap(leeway) { @is_rounded() }
  claim if is_ungrouped(@dataset) and leeway == :rounding and not result {
    every batch in batches {
      every group in batch.groups { @is_stuck(group) }
    }
  }

  claim if is_ungrouped(@dataset) and needs_wide_gap(leeway, @shares) and (old self).is_close() {
    not result
  }

  var has_changed = false
  for at, batch in batches {
    // Each exchange lowers a whole number that's never negative, which is why the sweeps end.
    invariant @unevenness() + Int(has_changed) <= (old self).unevenness()
    invariant has_changed or @fold_of == old @fold_of
    invariant if is_ungrouped(@dataset) and leeway == :rounding and not has_changed {
      every done in 0..at {
        every group in batches[done].groups { (old self).is_stuck(group) }
      }
    }

    if not @improve(batch.groups, least_gap(leeway, batch.unit, @shares), leeway) { continue }
    if @are_sizes_even() { return true }

    has_changed = true
  }

  has_changed
}

// Each label has a batch of all the groups that were placed for it, and then its twins. The rarest
// label comes last, so that it's only disturbed if the others aren't enough.
fn batches_of(dataset: Dataset, turns: [Turn]) -> List<Batch> {
  proved require every turn in turns { is_free(dataset.groups, turn.group) }

  claim are_batches(result, dataset)
  claim every turn in turns {
    any batch in result { batch.groups.has(turn.group) }
  }

  runs = turns.chunks_by(turn => turn.label)
  proof runs_cover(turns)

  usual = usual_largest(dataset)
  var batches = List<Batch>()
  for at, run in reverse runs {
    // An importer has to find this proof without proofs/found, so it's spelled out.
    invariant are_batches(batches, dataset)

    // Each run that's done has all of its groups in a batch.
    invariant every done in at..runs.size {
      every turn in runs[done] {
        any batch in batches { batch.groups.has(turn.group) }
      }
    }

    groups = largest_first(dataset, run)
    whole = Batch { unit: max(usual, dataset.groups[groups[0]].size), groups }
    twins = twins_in(dataset, whole)
    batches.push(whole)
    batches.append(twins)
  }

  batches
}

// Twins have just the same examples, so swapping them costs no label anything. They get batches of
// their own because a fold only offers its smallest group of a batch, which may not be a twin.
fn twins_in(dataset: Dataset, whole: Batch) -> List<Batch> {
  proved require is_batch(whole, dataset)

  claim are_batches(result, dataset)

  var twins = List<Batch>()
  if not differ_in_size(dataset, whole.groups) { return twins }

  for _, groups in whole.groups.group_by(group => sorted_examples(dataset.groups[group])) {
    if groups.size < whole.groups.size and differ_in_size(dataset, groups) {
      twins.push(Batch { groups, unit: whole.unit })
    }
  }

  twins
}

fn sorted_examples(group: Group) -> List<(Size, Size)> {
  group.examples.map((label, count) => (label, count)).sorted()
}

fn differ_in_size(dataset: Dataset, groups: [Size]) -> Bool {
  proved require every group in groups { group < dataset.groups.size }

  groups.any(group => dataset.groups[group].size != dataset.groups[groups[0]].size)
}

// Smaller pieces give more turns, but a swap needs both of its groups in one piece.
const piece_size = 4

// Two batches may have to take turns, when one's exchanges use up what a label can spare and the
// other's give it back. A sweep of whole batches gives each just one turn, so the sweeps would grow
// in number with the groups. A sweep of these gives them a turn for every few pieces.
fn mixed_pieces(dataset: Dataset, batches: [Batch]) -> List<Batch> {
  proved require are_batches(batches, dataset)

  claim are_batches(result, dataset)

  var pieces = List<Batch>()
  for batch in batches {
    pieces.append(pieces_of(dataset, batch))

    // Its pieces may divide the only pair that can be swapped, so the whole batch gets a turn too.
    if batch.groups.size > piece_size and differ_in_size(dataset, batch.groups) {
      pieces.push(batch)
    }
  }

  // Any thorough mix will do, so it doesn't need the caller's random numbers.
  var rng = random.new(0)
  rng.shuffle(edit pieces)
  pieces
}

// Dealing the groups out gives each piece a range of sizes.
fn pieces_of(dataset: Dataset, batch: Batch) -> List<Batch> {
  proved require is_batch(batch, dataset)

  claim are_batches(result, dataset)

  var dealt = List.filled(batch.groups.size.ceil_div(piece_size), List<Size>())
  for at, group in batch.groups {
    invariant every groups in dealt { are_free(dataset, groups) }

    dealt[at % dealt.size].push(group)
  }

  dealt.map(groups => Batch { groups, unit: batch.unit })
}

fn largest_first(dataset: Dataset, run: [Turn]) -> List<Size> {
  proved require every turn in run { is_free(dataset.groups, turn.group) }

  claim result.size == run.size and are_free(dataset, result)
  claim every turn in run { result.has(turn.group) }

  var sized = run.map(turn => (turn.group, dataset.groups[turn.group].size))
  sized.sort_by(((_, size)) => -size)
  sized.map(((group, _)) => group)
}

// Whether the sizes are so close that moving one record couldn't help.
fn Layout.are_sizes_even(self) -> Bool {
  claim if result and has_bounds(@dataset, @shares) { @is_close() }

  widest = widest_gap(@tallies.records, @kept.records, @shares)
  proof if widest <= @shares.total and has_bounds(@dataset, @shares) {
    even_is_close(@dataset, @shares, @tallies, @fold_of)
  }

  widest <= @shares.total
}

// The most that any fold lacks beyond one that has something to give. A fold that's too full of
// kept records would otherwise have every group offered again and again, to no end.
fn widest_gap(tally: Tally, kept: Tally, shares: Shares) -> i128 {
  proved require tally.placed.size == shares.of_fold.size and kept.placed.size == tally.placed.size

  claim every giver in 0..shares.of_fold.size {
    every taker in 0..shares.of_fold.size {
      if tally.placed[giver] > kept.placed[giver] {
        tally.lack(shares, taker) - tally.lack(shares, giver) <= result
      }
    }
  }

  claim any giver in 0..shares.of_fold.size {
    any taker in 0..shares.of_fold.size {
      tally.lack(shares, taker) - tally.lack(shares, giver) == result
    }
  }

  shortfalls = List.filled_by(shares.fold_count(), fold => tally.shortfall(shares, fold))
  prove every fold in 0..shares.of_fold.size { shortfalls[fold] == tally.lack(shares, fold) }
  most = shortfalls.max() else never
  var widest: i128 = 0
  for giver, shortfall in shortfalls {
    invariant every done in 0..giver {
      if tally.placed[done] > kept.placed[done] { most - shortfalls[done] <= widest }
    }

    if tally.placed[giver] > kept.placed[giver] { widest = max(widest, most - shortfall) }
  }

  widest
}

// How many more records one fold must lack than another, before a label pays to bring them closer.
// It's measured in the largest group, so that labels don't pay for what a few large groups do.
fn least_gap(leeway: Leeway, largest: Size, shares: Shares) -> Int {
  match leeway {
    :nothing | :giving_way | :any_gap => 0
    :rounding | :undoing | :last_resort | :only_group => 2 * largest
    // With no groups and one label each, `rounding` leaves less than two records between each fold
    // and the next shortest. So this gap is never reached, and every label stays rounded.
    // Nor is one that's too large for an Int, so it does no harm to saturate.
    :one_group => (2 * largest).saturating_mul(shares.fold_count())
  }
}

// The size of the largest group that isn't kept, but at most three times their average. Otherwise
// one giant would stop a long tail of small groups from being evened out.
fn usual_largest(dataset: Dataset) -> Size {
  claim if is_ungrouped(dataset) { result <= 1 }

  sizes = dataset.groups.map(group => if group.is_free() { group.size } else { 0 })
  prove sizes.sum() <= dataset.record_count by {
    spec numbers = range_list(0, sizes.size)
    prove sizes == numbers.map(group => sizes[group])
    sum_le(numbers, group => sizes[group], group => amount(dataset.groups, group, none))
  }

  count = dataset.groups.count(group => group.is_free())
  if count == 0 { 0 } else { min(sizes.max() else never, 3 * sizes.sum() / count) }
}

fn heaviest_groups(dataset: Dataset) -> List<Size> {
  claim result.size == dataset.label_totals.size

  var heaviest = List<Size>.filled(dataset.label_totals.size, 0)
  for group in dataset.groups {
    if not group.is_free() { continue }

    for label, count in group.examples { heaviest[label] = max(heaviest[label], count) }
  }

  heaviest
}

// A label is scarce if it has too few groups for all the folds that want a whole example of it.
// `kept` has just the kept groups placed, since those only count for the folds that they're in.
fn scarce_labels(dataset: Dataset, shares: Shares, kept: Tallies) -> List<Bool> {
  proved require kept.are_recounts(dataset, shares, kept_folds(dataset.groups, shares))

  claim result.size == dataset.label_totals.size
  claim every label, scarce in result { scarce == is_scarce(dataset.groups, shares, label) }

  var group_counts = List<Size>.filled(dataset.label_totals.size, 0)
  for at, group in dataset.groups {
    invariant every label, count in group_counts {
      count == dataset.groups[..at].count(done => done.is_free() and done.examples.has(label))
    }

    if not group.is_free() { continue }

    spec before = group_counts
    for label, _ in group.examples {
      invariant every other, count in group_counts {
        count == before[other] + Int(group.examples.has(other) and not _rest.has(other))
      }

      group_counts[label] += 1
    }
  }

  List.filled_by(group_counts.size, label => {
    group_counts[label] < kept.examples[label].count_awaiting(shares)
  })
}

// Offers each of the batch's groups to the other folds, and returns whether any was taken.
fn Layout.improve(edit self, batch: [Size], least: Int, leeway: Leeway) -> Bool {
  proved require are_free(@dataset, batch)

  claim @unevenness() + Int(result) <= (old self).unevenness()
  claim keeps_shared_examples(@dataset.groups, @shares, old @fold_of, @fold_of)
  claim if leeway != :only_group {
    keeps_examples(@dataset.groups, @shares, old @fold_of, @fold_of)
  }

  claim result or @fold_of == old @fold_of
  claim if (old self).is_rounded() and is_cheap(leeway) { @is_rounded() }
  claim if is_ungrouped(@dataset) and leeway == :rounding and least <= 2 and not result {
    every group in batch { @is_stuck(group) }
  }

  claim if (old self).is_close()
      and least >= 2 * size_limit(@shares.of_fold.size)
      and leeway != :only_group {
    not result
  }

  // Each fold's groups of the batch that it hasn't yet given in exchange, with the smallest last.
  var partners = List.filled(@shares.fold_count(), List<Size>())
  for group in batch { partners[@fold_of[group]].push(group) }

  var has_changed = false
  for at, group in batch {
    invariant has_changed or @fold_of == old @fold_of
    invariant if is_ungrouped(@dataset) and leeway == :rounding and least <= 2 and not has_changed {
      every done in 0..at { (old self).is_stuck(batch[done]) }
    }

    exchange = @best_exchange(group, partners, least, leeway) else continue
    @make(group, exchange)
    if exchange.partner is not none { _ = partners[exchange.taker].pop() }
    has_changed = true
  }

  has_changed
}

// Finds the shortest fold that can take the group, either outright or for its smallest of the
// batch.
fn Layout.best_exchange(
  self,
  group: Size,
  partners: [List<Size>],
  least: Int,
  leeway: Leeway,
) -> Exchange? {
  proved require is_free(@dataset.groups, group) and partners.size == @shares.of_fold.size
  proved require every listed in partners { are_free(@dataset, listed) }

  claim if result is some(exchange) {
    @is_possible(group, exchange)
      and @narrows_gap(group, exchange)
      and @leaves_enough(group, exchange, leeway)
  }

  claim if result is some(exchange) and @is_rounded() and is_cheap(leeway) {
    @spares_all(group, exchange)
  }

  claim if result is none and is_ungrouped(@dataset) and leeway == :rounding and least <= 2 {
    @is_stuck(group)
  }

  claim if @is_close() and least >= 2 * size_limit(@shares.of_fold.size) and leeway != :only_group {
    result is none
  }

  prove if least <= 2 { least * @shares.total <= 2 * @shares.total }

  giver = @fold_of[group]
  giver_shortfall = @tallies.records.shortfall(@shares, giver)
  var best: Exchange? = none, widest: i128 = 0
  for taker, share in @shares.of_fold {
    invariant if best is none { widest == 0 }

    shortfall = @tallies.records.shortfall(@shares, taker)
    gap = shortfall - giver_shortfall

    // A last resort goes by the fold that's further off, which may be empty while several others
    // are each only a little too full.
    urgency = if leeway is :last_resort | :only_group {
      2 * max(shortfall, -giver_shortfall)
    } else {
      gap
    }

    is_urgent = urgency >= i128(least) * @shares.total
      or (leeway == :only_group and @is_starved_of(taker, @dataset.groups[group]))
    if share == 0 or gap <= max(widest, @shares.total) or not is_urgent { continue }

    // Otherwise a common label would pay for the kept records' gap again in every batch.
    if leeway == :undoing and @tallies.records.inherits_gap(@kept.records, @shares, giver, taker) {
      continue
    }

    for partner in [none, partners[taker].last()] {
      if @is_allowed(group, Exchange { taker, partner }, gap, leeway) {
        best = Exchange { taker, partner }
        widest = gap
        break
      }
    }
  }

  best
}

// Whether the fold has under half its share of records, and room for a group that's no more than
// half examples of a label of its own. One large group would otherwise let a trace of such labels
// keep the fold empty, by making its whole share too small a gap to count.
fn Layout.is_starved_of(self, fold: Size, group: Group) -> Bool {
  proved require fold < @shares.of_fold.size and group.has_labels_below(@dataset.label_totals.size)

  shortfall = @tallies.records.shortfall(@shares, fold)
  shortfall > i128(@tallies.records.placed[fold]) * @shares.total
    and shortfall >= i128(group.size) * @shares.total
    and group.examples.any(
      (label, count) => count == @dataset.label_totals[label] and 2 * count <= group.size
    )
}

const no_group = Group { size: 0, examples: Map() }

// Whether the exchange narrows the `gap` between the two folds' sizes, at a cost that's allowed.
fn Layout.is_allowed(self, group: Size, exchange: Exchange, gap: i128, leeway: Leeway) -> Bool {
  proved require group < @fold_of.size and exchange.taker < @shares.of_fold.size
  proved require if exchange.partner is some(partner) { partner < @fold_of.size }

  claim if result { @leaves_enough(group, exchange, leeway) }
  claim if result and @is_rounded() and is_cheap(leeway) { @spares_all(group, exchange) }
  claim if is_ungrouped(@dataset)
      and leeway == :rounding
      and gap > @shares.total
      and exchange.partner is none
      and @spares_all(group, exchange) {
    result
  }

  if exchange.partner is some(partner) and @fold_of[partner] != exchange.taker { return false }

  sent = @dataset.groups[group]
  returned = if exchange.partner is some(partner) { @dataset.groups[partner] } else { no_group }
  prove every label: Int {
    @passed(group, exchange, label)
      == (sent.examples.get(label) else 0) - (returned.examples.get(label) else 0)
  }

  0 < i128(sent.size - returned.size) * @shares.total < gap
    and @can_spare(sent, returned, @fold_of[group], exchange.taker, leeway)
    and @can_spare(returned, sent, exchange.taker, @fold_of[group], leeway)
}

// Whether `giver` can spare each label that `sent` has more of than `returned`.
fn Layout.can_spare(
  self,
  sent: Group,
  returned: Group,
  giver: Size,
  taker: Size,
  leeway: Leeway,
) -> Bool {
  proved require giver < @shares.of_fold.size and taker < @shares.of_fold.size
  proved require sent.has_labels_below(@dataset.label_totals.size)

  claim if result {
    every label: Int {
      @may_lose(
        giver,
        taker,
        label,
        (sent.examples.get(label) else 0) - (returned.examples.get(label) else 0),
        leeway,
      )
    }
  }

  claim if @is_rounded() and is_cheap(leeway) and result {
    every label, count in sent.examples {
      if count > (returned.examples.get(label) else 0) { @goes_to_shorter(label, giver, taker) }
    }
  }

  claim if leeway == :rounding
      and (every label, count in sent.examples {
        count == 1 and @goes_to_shorter(label, giver, taker)
      }) {
    result
  }

  for label, count in sent.examples {
    lost = count - (returned.examples.get(label) else 0)
    if lost <= 0 or @can_pass(label, lost, giver, taker, leeway) { continue }
    if leeway != :undoing or not @can_wait(sent, label, lost, giver, taker) { return false }
  }

  true
}

// Whether `lost` examples of the label may go from `giver` to `taker`.
fn Layout.can_pass(
  self,
  label: Size,
  lost: Size,
  giver: Size,
  taker: Size,
  leeway: Leeway,
) -> Bool {
  proved require giver < @shares.of_fold.size and taker < @shares.of_fold.size
  proved require label < @dataset.label_totals.size

  claim if result { @may_lose(giver, taker, label, lost, leeway) }
  claim if result and @has_rounded(label) and is_cheap(leeway) and lost > 0 {
    @goes_to_shorter(label, giver, taker)
  }

  claim if leeway == :rounding and lost == 1 and @goes_to_shorter(label, giver, taker) { result }

  if @would_leave_out(label, lost, giver) { return @can_give_up(label, lost, giver, taker, leeway) }

  tally = @tallies.examples[label]
  prove tally.is_recount(@dataset.groups, @shares, @fold_of, label)
  surplus = -tally.shortfall(@shares, giver)
  shortfall = tally.shortfall(@shares, taker)
  prove surplus == -@lack(giver, label) and shortfall == @lack(taker, label)
  least = i128(lost - @heaviest[label]) * @shares.total
  match leeway {
    :nothing => surplus + shortfall >= i128(lost) * @shares.total
    _ if @must_round => surplus > 0 and shortfall > 0
    :rounding => surplus > 0 and shortfall > 0
    :one_group | :any_gap | :last_resort | :only_group => min(surplus, shortfall) >= least
    :giving_way => min(surplus, shortfall) >= least or not @is_rare(label)
    :undoing => {
      was = @earlier[label]
      (surplus >= least or tally.placed[giver] - lost >= was.placed[giver])
        and (shortfall >= least or tally.placed[taker] + lost <= was.placed[taker])
    }
  }
}

// Whether the label may stay as far off as the kept records left it. Otherwise the sizes would
// drift with each rarer label that `sent` is like, until this one had been made up.
fn Layout.can_wait(self, sent: Group, label: Size, lost: Size, giver: Size, taker: Size) -> Bool {
  proved require giver < @shares.of_fold.size and taker < @shares.of_fold.size
  proved require label < @dataset.label_totals.size
  proved require sent.has_labels_below(@dataset.label_totals.size)

  claim if result { @can_lose(giver, taker, label, lost) }

  tally = @tallies.examples[label]
  kept = @kept.examples[label]
  surplus = max(kept.shortfall(@shares, giver), 0) - tally.shortfall(@shares, giver)
  shortfall = tally.shortfall(@shares, taker) - min(kept.shortfall(@shares, taker), 0)

  // A small batch has to round for the sizes or for the label, and the one that's closer wins.
  is_further = kept.gap(@shares, taker, giver) > @kept.records.gap(@shares, giver, taker)
  spare = if is_further { @heaviest[label] } else { 0 }
  min(surplus, shortfall) >= i128(lost - spare) * @shares.total
    and not @would_leave_out(label, lost, giver)
    and sent.examples.any((other, _) => rarity(@dataset, other) < rarity(@dataset, label))
}

// Whether the fold wants a whole example of the label, and has none but those that it would lose.
fn Layout.would_leave_out(self, label: Size, lost: Size, fold: Size) -> Bool {
  proved require label < @dataset.label_totals.size and fold < @shares.of_fold.size

  claim result
    == (lost == held(@dataset.groups, @fold_of, fold, label)
      and wants_whole(@dataset.groups, @shares, fold, label))

  tally = @tallies.examples[label]
  tally.placed[fold] == lost and @shares.shortfall(fold, tally.total, 1) >= 0
}

// A fold that wants a whole example keeps one, except as a last resort. Then it may give the label
// up if some fold goes without either way, or if it can't be both trained on and tested.
fn Layout.can_give_up(
  self,
  label: Size,
  lost: Size,
  giver: Size,
  taker: Size,
  leeway: Leeway,
) -> Bool {
  proved require giver < @shares.of_fold.size and taker < @shares.of_fold.size
  proved require label < @dataset.label_totals.size

  claim if result { @may_lose(giver, taker, label, lost, leeway) }
  claim if result and @has_rounded(label) { leeway == :only_group and lost > 1 }

  // One example is only wanted whole by a fold that has every share, so that needs no exception.
  is_only_group =
    lost > 1 and lost == @dataset.label_totals[label] and not @dataset.in_closed_folds.has(label)
  (leeway is :last_resort | :only_group and @can_take_over(label, taker))
    or (leeway == :only_group and is_only_group and @would_leave_out(label, lost, giver))
}

fn Layout.can_take_over(self, label: Size, fold: Size) -> Bool {
  proved require label < @dataset.label_totals.size and fold < @shares.of_fold.size

  claim if result {
    is_scarce(@dataset.groups, @shares, label)
      and is_left_out(@dataset.groups, @shares, @fold_of, fold, label)
  }

  claim if @has_rounded(label) { not result }

  @is_scarce[label] and @tallies.examples[label].awaits_first(@shares, fold)
}

fn Layout.make(edit self, group: Size, exchange: Exchange) {
  proved require @is_possible(group, exchange) and @leaves_enough(group, exchange, :only_group)

  claim if (old self).narrows_gap(group, exchange) { @unevenness() < (old self).unevenness() }
  claim keeps_shared_examples(@dataset.groups, @shares, old @fold_of, @fold_of)
  claim if (old self).leaves_examples(group, exchange) {
    keeps_examples(@dataset.groups, @shares, old @fold_of, @fold_of)
  }

  claim (old self).gives(group, exchange, @fold_of)
  claim if exchange.partner is none {
    @fold_of == (old @fold_of).with_item_at(group, exchange.taker)
  }

  claim every label: Int {
    if is_ungrouped(@dataset)
        and (old self).has_rounded(label)
        and (old self).spares(group, exchange, label) {
      @has_rounded(label)
    }
  }

  giver = @fold_of[group]
  spec before = @tallies.records
  if exchange.partner is some(partner) { @move(partner, giver) }
  @move(group, exchange.taker)
  proof {
    exchanging(old self, @fold_of, group, exchange)
    exchanging_keeps_examples(old self, @fold_of, group, exchange)
    exchanging_keeps_rounding(old self, @fold_of, group, exchange)
    if (old self).narrows_gap(group, exchange) {
      passing_evens(before, @tallies.records, @shares, giver, exchange.taker)
    }
  }
}

fn Layout.move(edit self, group: Size, fold: Size) {
  proved require is_free(@dataset.groups, group) and fold != @fold_of[group]
  proved require fold < @shares.of_fold.size and @shares.of_fold[fold] > 0

  claim @fold_of == (old @fold_of).with_item_at(group, fold)
  claim every other in 0..@shares.of_fold.size {
    passed = @dataset.groups[group].size * @shares.total
    @tallies.records.lack(@shares, other)
      == (old @tallies).records.lack(@shares, other)
        + (if other == (old @fold_of)[group] { passed } else { 0 })
        - (if other == fold { passed } else { 0 })
  }

  @tallies.move(@dataset, @shares, edit @fold_of, group, fold)
  proof moving_to(@dataset.groups, old @fold_of, @fold_of, group, fold)
}
