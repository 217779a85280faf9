// Evens out the folds' sizes, once every group has a fold.
//
// Placement rounds each label by itself, so labels that are alike round toward the same fold, and
// the errors add up. They can't be made up as they arise without spoiling labels for nothing, since
// later labels often cancel them.

import ./counting { amount, held }
import ./groups { Dataset, Group }
import ./left_out { keeps_examples, wants_whole }
import ./order { Turn, are_turns }
import ./shares { Shares }
import ./spread { is_complete, moving_to }
import ./tallies { Tallies, Tally }
import ./unevenness { passing_evens, unevenness }

// What an exchange may cost each label. The cheaper kinds are used up first.
type Leeway =
  // The label is spread no worse than before.
  | nothing
  // Its examples go from a fold that has too many to one that has too few.
  | rounding
  // Neither fold is put further off than the label's heaviest group.
  | one_group

// A group goes to `taker`, and `partner`, if there is one, goes from there to the group's old fold.
type Exchange { taker: Size, partner: Size? }

// `heaviest` has, for each label, the most examples of it that any one group has.
type Layout {
  dataset: read Dataset,
  shares: read Shares,
  heaviest: List<Size>,
  tallies: Tallies,
  fold_of: List<Size>,
}
  claim is_complete(@dataset.groups, @shares, @fold_of)
  claim @tallies.are_recounts(@dataset, @shares, @fold_of)
  claim @heaviest.size == @dataset.label_totals.size

// It's lowered by every exchange, which is why they come to an end.
spec fn Layout.unevenness(self) -> Int { unevenness(@tallies.records, @shares) }

// `fold_of` has the fold of each group, and `tallies` has counted them. Returns the groups' new
// folds.
pub fn even_out(
  dataset: Dataset,
  turns: [Turn],
  shares: Shares,
  take tallies: Tallies,
  take fold_of: List<Size>,
) -> List<Size> {
  proved require are_turns(turns, dataset.groups)
  proved require is_complete(dataset.groups, shares, fold_of)
  proved require tallies.are_recounts(dataset, shares, fold_of)

  claim terminates
  claim is_complete(dataset.groups, shares, result)
  claim keeps_examples(dataset.groups, shares, fold_of, result)

  if is_even(tallies.records, shares) { return fold_of }

  batches = batches_of(dataset, turns)
  usual = usual_largest(dataset)
  spec first = fold_of
  var layout = Layout { dataset, shares, heaviest: heaviest_groups(dataset), tallies, fold_of }
  for leeway in Leeway.all {
    invariant keeps_examples(dataset.groups, shares, first, layout.fold_of)

    var has_changed = true
    while has_changed and not is_even(layout.tallies.records, shares) {
      decreases layout.unevenness() + Int(has_changed)
      invariant keeps_examples(dataset.groups, shares, first, layout.fold_of)

      has_changed = false
      for batch in batches {
        invariant keeps_examples(dataset.groups, shares, first, layout.fold_of)

        least = least_gap(leeway, max(usual, dataset.groups[batch[0]].size), shares)
        if layout.improve(batch, least, leeway) { has_changed = true }
      }
    }
  }

  take layout.fold_of
}

// A batch has the groups that were placed for one label, largest first. The rarest label's comes
// last, so that it's only disturbed if the others aren't enough.
fn batches_of(dataset: Dataset, turns: [Turn]) -> List<List<Size>> {
  proved require every turn in turns { turn.group < dataset.groups.size }

  claim every batch in result {
    batch.size > 0 and every group in batch { group < dataset.groups.size }
  }

  claim every turn in turns {
    any batch in result { batch.has(turn.group) }
  }

  runs = turns.chunks_by(turn => turn.label).reversed()
  proof runs_cover(turns)
  runs.map(run => largest_first(dataset, run))
}

proof fn runs_cover(turns: [Turn]) {
  decreases turns.size
  claim every turn in turns {
    any run in turns.chunks_by(it => it.label) { run.has(turn) }
  }

  claim every run in turns.chunks_by(it => it.label) {
    every turn in run { turns.has(turn) }
  }

  if turns.size > 0 { runs_cover(turns[turns.chunks_by(it => it.label)[0].size..]) }
}

fn largest_first(dataset: Dataset, run: [Turn]) -> List<Size> {
  proved require every turn in run { turn.group < dataset.groups.size }

  claim result.size == run.size and every group in result { group < dataset.groups.size }
  claim every turn in run { result.has(turn.group) }

  var sized = run.map(turn => (turn.group, dataset.groups[turn.group].size))
  sized.sort_by(((_, size)) => -size)
  sized.map(((group, _)) => group)
}

// Whether the sizes are so close that moving one record couldn't help.
fn is_even(records: Tally, shares: Shares) -> Bool {
  proved require records.placed.size == shares.of_fold.size

  shortfalls = List.filled_by(shares.fold_count(), fold => records.shortfall(shares, fold)).sorted()
  shortfalls[shortfalls.size - 1] - shortfalls[0] <= shares.total
}

// How many more records one fold must lack than another, before a label pays to bring them closer.
// It's measured in the largest group, so that labels don't pay for what a few large groups do.
fn least_gap(leeway: Leeway, largest: Size, shares: Shares) -> Int {
  match leeway {
    :nothing => 0
    :rounding => 2 * largest
    // With no groups and one label each, `rounding` leaves less than two records between each fold
    // and the next shortest. So this gap is never reached, and every label stays rounded.
    // Nor is one that's too large for an Int, so it does no harm to saturate.
    :one_group => (2 * largest).saturating_mul(shares.fold_count())
  }
}

// The largest group's size, but at most three times the average. Otherwise one giant would stop a
// long tail of small groups from being evened out.
fn usual_largest(dataset: Dataset) -> Int {
  largest = dataset.groups.map(group => group.size).max() else return 0
  min(largest, 3 * dataset.record_count / dataset.groups.size)
}

fn heaviest_groups(dataset: Dataset) -> List<Size> {
  claim result.size == dataset.label_totals.size

  var heaviest = List<Size>.filled(dataset.label_totals.size, 0)
  for group in dataset.groups {
    for label, count in group.examples { heaviest[label] = max(heaviest[label], count) }
  }

  heaviest
}

// Offers each of the batch's groups to the other folds, and returns whether any was taken.
fn Layout.improve(edit self, batch: [Size], least: Int, leeway: Leeway) -> Bool {
  proved require every group in batch { group < @fold_of.size }

  claim @unevenness() + Int(result) <= (old self).unevenness()
  claim keeps_examples(@dataset.groups, @shares, old @fold_of, @fold_of)

  var smallest_in = List<Size?>.filled(@shares.fold_count(), none)
  for group in batch { smallest_in[@fold_of[group]] = group }

  var has_changed = false
  for group in batch {
    invariant keeps_examples(@dataset.groups, @shares, old @fold_of, @fold_of)

    exchange = @best_exchange(group, smallest_in, least, leeway) else continue
    @make(group, exchange)
    has_changed = true
  }

  has_changed
}

// Finds the shortest fold that can take the group, either outright or for its smallest of the
// batch.
fn Layout.best_exchange(
  self,
  group: Size,
  smallest_in: [Size?],
  least: Int,
  leeway: Leeway,
) -> Exchange? {
  proved require group < @fold_of.size and smallest_in.size == @shares.of_fold.size
  proved require every smallest in smallest_in {
    if smallest is some(partner) { partner < @fold_of.size }
  }

  claim if result is some(exchange) {
    @narrows_gap(group, exchange) and @leaves_examples(group, exchange)
  }

  giver = @fold_of[group]
  giver_shortfall = @tallies.records.shortfall(@shares, giver)
  var best: Exchange? = none, widest: i128 = 0
  for taker, share in @shares.of_fold {
    invariant if best is some(exchange) {
      @narrows_gap(group, exchange) and @leaves_examples(group, exchange)
    }

    gap = @tallies.records.shortfall(@shares, taker) - giver_shortfall
    if share == 0 or gap <= widest or gap < i128(least) * @shares.total { continue }

    for partner in [none, smallest_in[taker]] {
      if @is_allowed(group, Exchange { taker, partner }, gap, leeway) {
        best = Exchange { taker, partner }
        widest = gap
        break
      }
    }
  }

  best
}

const no_group = Group { size: 0, examples: Map() }

// Whether the exchange narrows the `gap` between the two folds' sizes, at a cost that's allowed.
fn Layout.is_allowed(self, group: Size, exchange: Exchange, gap: i128, leeway: Leeway) -> Bool {
  proved require group < @fold_of.size and exchange.taker < @shares.of_fold.size
  proved require if exchange.partner is some(partner) { partner < @fold_of.size }

  claim if result { @leaves_examples(group, exchange) }

  if exchange.partner is some(partner) and @fold_of[partner] != exchange.taker { return false }

  sent = @dataset.groups[group]
  returned = if exchange.partner is some(partner) { @dataset.groups[partner] } else { no_group }
  0 < i128(sent.size - returned.size) * @shares.total < gap
    and @can_spare(sent, returned, @fold_of[group], exchange.taker, leeway)
    and @can_spare(returned, sent, exchange.taker, @fold_of[group], leeway)
}

// Whether `giver` can spare each label that `sent` has more of than `returned`.
fn Layout.can_spare(
  self,
  sent: Group,
  returned: Group,
  giver: Size,
  taker: Size,
  leeway: Leeway,
) -> Bool {
  proved require giver < @shares.of_fold.size and taker < @shares.of_fold.size
  proved require sent.has_labels_below(@dataset.label_totals.size)

  claim if result {
    every label: Int {
      @can_lose(
        giver,
        label,
        (sent.examples.get(label) else 0) - (returned.examples.get(label) else 0),
      )
    }
  }

  for label, count in sent.examples {
    invariant every done: Int {
      _rest.has(done)
        or @can_lose(
          giver,
          done,
          (sent.examples.get(done) else 0) - (returned.examples.get(done) else 0),
        )
    }

    lost = count - (returned.examples.get(label) else 0)
    if lost > 0 and not @can_pass(label, lost, giver, taker, leeway) { return false }
  }

  true
}

// Whether `lost` examples of the label may go from `giver` to `taker`.
fn Layout.can_pass(
  self,
  label: Size,
  lost: Size,
  giver: Size,
  taker: Size,
  leeway: Leeway,
) -> Bool {
  proved require giver < @shares.of_fold.size and taker < @shares.of_fold.size
  proved require label < @dataset.label_totals.size

  claim if result { @can_lose(giver, label, lost) }

  // A fold that wants a whole example keeps one, whatever that does to the sizes.
  tally = @tallies.examples[label]
  prove tally.is_recount(@dataset.groups, @shares, @fold_of, label)
  if tally.placed[giver] == lost and @shares.shortfall(giver, tally.total, 1) >= 0 { return false }

  surplus = -tally.shortfall(@shares, giver)
  shortfall = tally.shortfall(@shares, taker)
  match leeway {
    :nothing => surplus + shortfall >= i128(lost) * @shares.total
    :rounding => surplus > 0 and shortfall > 0
    :one_group => min(surplus, shortfall) >= i128(lost - @heaviest[label]) * @shares.total
  }
}

// Whether the fold would still have an example if it lost this many, or doesn't want a whole one.
spec fn Layout.can_lose(self, fold: Int, label: Int, lost: Int) -> Bool {
  lost <= 0
    or lost != held(@dataset.groups, @fold_of, fold, label)
    or not wants_whole(@dataset.groups, @shares, fold, label)
}

// How many more examples of the label the exchange sends than it returns.
spec fn Layout.passed(self, group: Int, exchange: Exchange, label: Int?) -> Int {
  returned = if exchange.partner is some(partner) {
    amount(@dataset.groups, partner, label)
  } else {
    0
  }

  amount(@dataset.groups, group, label) - returned
}

spec fn Layout.leaves_examples(self, group: Int, exchange: Exchange) -> Bool {
  giver = @fold_of.get(group) else return false
  every label: Int {
    @can_lose(giver, label, @passed(group, exchange, label))
      and @can_lose(exchange.taker, label, -@passed(group, exchange, label))
  }
}

spec fn Layout.narrows_gap(self, group: Int, exchange: Exchange) -> Bool {
  giver = @fold_of.get(group) else return false
  if (@shares.of_fold.get(exchange.taker) else 0) == 0 { return false }
  if exchange.partner is some(partner) and @fold_of.get(partner) != exchange.taker { return false }

  returned = if exchange.partner is some(partner) { @dataset.groups[partner].size } else { 0 }
  gap = @tallies.records.lack(@shares, exchange.taker) - @tallies.records.lack(@shares, giver)
  0 < (@dataset.groups[group].size - returned) * @shares.total < gap
}

fn Layout.make(edit self, group: Size, exchange: Exchange) {
  proved require @narrows_gap(group, exchange) and @leaves_examples(group, exchange)

  claim @unevenness() < (old self).unevenness()
  claim keeps_examples(@dataset.groups, @shares, old @fold_of, @fold_of)

  giver = @fold_of[group]
  spec before = @tallies.records
  if exchange.partner is some(partner) { @move(partner, giver) }
  @move(group, exchange.taker)
  prove every fold in 0..@shares.of_fold.size {
    every label: Int {
      passed = (old self).passed(group, exchange, label)
      held(@dataset.groups, @fold_of, fold, label)
        == held(@dataset.groups, old @fold_of, fold, label)
          + (if fold == exchange.taker { passed } else { 0 })
          - (if fold == giver { passed } else { 0 })
    }
  }

  prove every fold in 0..@shares.of_fold.size {
    every label: Int {
      if wants_whole(@dataset.groups, @shares, fold, label)
          and held(@dataset.groups, old @fold_of, fold, label) > 0 {
        held(@dataset.groups, @fold_of, fold, label) > 0
      }
    }
  }

  proof passing_evens(before, @tallies.records, @shares, giver, exchange.taker)
}

fn Layout.move(edit self, group: Size, fold: Size) {
  proved require group < @fold_of.size and fold != @fold_of[group]
  proved require fold < @shares.of_fold.size and @shares.of_fold[fold] > 0

  claim @fold_of == (old @fold_of).with_item_at(group, fold)
  claim every other in 0..@shares.of_fold.size {
    every label: Int {
      passed = amount(@dataset.groups, group, label)
      held(@dataset.groups, @fold_of, other, label)
        == held(@dataset.groups, old @fold_of, other, label)
          + (if other == fold { passed } else { 0 })
          - (if other == (old @fold_of)[group] { passed } else { 0 })
    }
  }

  claim every other in 0..@shares.of_fold.size {
    passed = @dataset.groups[group].size * @shares.total
    @tallies.records.lack(@shares, other)
      == (old @tallies).records.lack(@shares, other)
        + (if other == (old @fold_of)[group] { passed } else { 0 })
        - (if other == fold { passed } else { 0 })
  }

  @tallies.move(@dataset, @shares, edit @fold_of, group, fold)
  proof moving_to(@dataset.groups, old @fold_of, @fold_of, group, fold)
}
