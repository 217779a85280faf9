// Evens out the folds' sizes, once every group has a fold.
//
// Placement rounds each label by itself, so labels that are alike round toward the same fold, and
// the errors add up. They can't be made up as they arise without spoiling labels for nothing, since
// later labels often cancel them.

import ./groups { Dataset, Group }
import ./order { Turn }
import ./shares { Shares }
import ./tallies { Tallies, Tally }
import ./unevenness { lack, passing_evens, unevenness }

// What an exchange may cost each label. The cheaper kinds are used up first.
type Leeway =
  // The label is spread no worse than before.
  | nothing
  // Its examples go from a fold that has too many to one that has too few.
  | rounding
  // Neither fold is put further off than the label's heaviest group.
  | one_group

// A group goes to `taker`, and `partner`, if there is one, goes from there to the group's old fold.
type Exchange { taker: Size, partner: Size? }

// `heaviest` has, for each label, the most examples of it that any one group has.
type Layout {
  dataset: read Dataset,
  shares: read Shares,
  heaviest: List<Size>,
  tallies: Tallies,
  fold_of: List<Size>,
}
  claim @fold_of.size == @dataset.groups.size
  claim every fold in @fold_of { fold < @shares.fold_count() }

// It's lowered by every exchange, which is why they come to an end.
spec fn Layout.unevenness(self) -> Int { unevenness(@tallies.records, @shares) }

// `fold_of` has the fold of each group, and `tallies` has counted them. Returns the groups' new
// folds.
pub fn even_out(
  dataset: Dataset,
  turns: [Turn],
  shares: Shares,
  take tallies: Tallies,
  take fold_of: List<Size>,
) -> List<Size> {
  proved require fold_of.size == dataset.groups.size
  proved require every fold in fold_of { fold < shares.fold_count() }

  claim terminates
  claim result.size == dataset.groups.size
  claim every fold in result { fold < shares.fold_count() }

  if is_even(tallies.records, shares) { return fold_of }

  // A batch has the groups that were placed for one label, largest first. The rarest label's comes
  // last, so that it's only disturbed if the others aren't enough.
  batches = turns.chunks_by(turn => turn.label).reversed().map(run => {
    run.map(turn => turn.group).sorted_by(group => -dataset.groups[group].size)
  })

  usual = usual_largest(dataset)
  var layout = Layout { dataset, shares, heaviest: heaviest_groups(dataset), tallies, fold_of }
  for leeway in Leeway.all {
    var has_changed = true
    while has_changed and not is_even(layout.tallies.records, shares) {
      decreases layout.unevenness() + Int(has_changed)

      has_changed = false
      for batch in batches {
        least = least_gap(leeway, max(usual, dataset.groups[batch[0]].size), shares)
        if layout.improve(batch, least, leeway) { has_changed = true }
      }
    }
  }

  take layout.fold_of
}

// Whether the sizes are so close that moving one record couldn't help.
fn is_even(records: Tally, shares: Shares) -> Bool {
  shortfalls = List.filled_by(shares.fold_count(), fold => records.shortfall(shares, fold)).sorted()
  shortfalls[shortfalls.size - 1] - shortfalls[0] <= shares.total
}

// How many more records one fold must lack than another, before a label pays to bring them closer.
// It's measured in the largest group, so that labels don't pay for what a few large groups do.
fn least_gap(leeway: Leeway, largest: Size, shares: Shares) -> Int {
  match leeway {
    :nothing => 0
    :rounding => 2 * largest
    // With no groups and one label each, `rounding` leaves less than two records between each fold
    // and the next shortest. So this gap is never reached, and every label stays rounded.
    :one_group => 2 * largest * shares.fold_count()
  }
}

// The largest group's size, but at most three times the average. Otherwise one giant would stop a
// long tail of small groups from being evened out.
fn usual_largest(dataset: Dataset) -> Int {
  largest = dataset.groups.map(group => group.size).max() else return 0
  min(largest, 3 * dataset.record_count / dataset.groups.size)
}

fn heaviest_groups(dataset: Dataset) -> List<Size> {
  var heaviest = List<Size>.filled(dataset.label_totals.size, 0)
  for group in dataset.groups {
    for label, count in group.examples { heaviest[label] = max(heaviest[label], count) }
  }

  heaviest
}

// Offers each of the batch's groups to the other folds, and returns whether any was taken.
fn Layout.improve(edit self, batch: [Size], least: Int, leeway: Leeway) -> Bool {
  claim @unevenness() + Int(result) <= (old self).unevenness()

  var smallest_in = List<Size?>.filled(@shares.fold_count(), none)
  for group in batch { smallest_in[@fold_of[group]] = group }

  var has_changed = false
  for group in batch {
    exchange = @best_exchange(group, smallest_in, least, leeway) else continue
    @make(group, exchange)
    has_changed = true
  }

  has_changed
}

// Finds the shortest fold that can take the group, either outright or for its smallest of the
// batch.
fn Layout.best_exchange(
  self,
  group: Size,
  smallest_in: [Size?],
  least: Int,
  leeway: Leeway,
) -> Exchange? {
  claim if result is some(exchange) { @narrows_gap(group, exchange) }

  giver = @fold_of[group]
  giver_shortfall = @tallies.records.shortfall(@shares, giver)
  var best: Exchange? = none, widest: i128 = 0
  for taker, share in @shares.of_fold {
    gap = @tallies.records.shortfall(@shares, taker) - giver_shortfall
    if share == 0 or gap <= widest or gap < i128(least) * @shares.total { continue }

    for partner in [none, smallest_in[taker]] {
      if @is_allowed(group, Exchange { taker, partner }, gap, leeway) {
        best = Exchange { taker, partner }
        widest = gap
        break
      }
    }
  }

  best
}

const no_group = Group { size: 0, examples: Map() }

// Whether the exchange narrows the `gap` between the two folds' sizes, at a cost that's allowed.
fn Layout.is_allowed(self, group: Size, exchange: Exchange, gap: i128, leeway: Leeway) -> Bool {
  if exchange.partner is some(partner) and @fold_of[partner] != exchange.taker { return false }

  sent = @dataset.groups[group]
  returned = if exchange.partner is some(partner) { @dataset.groups[partner] } else { no_group }
  0 < i128(sent.size - returned.size) * @shares.total < gap
    and @can_spare(sent, returned, @fold_of[group], exchange.taker, leeway)
    and @can_spare(returned, sent, exchange.taker, @fold_of[group], leeway)
}

// Whether `giver` can spare each label that `sent` has more of than `returned`.
fn Layout.can_spare(
  self,
  sent: Group,
  returned: Group,
  giver: Size,
  taker: Size,
  leeway: Leeway,
) -> Bool {
  sent.examples.all((label, count) => {
    lost = count - (returned.examples.get(label) else 0)
    if lost <= 0 { return true }

    // A fold that wants a whole example keeps one, whatever that does to the sizes.
    tally = @tallies.examples[label]
    if tally.placed[giver] == lost and @shares.shortfall(giver, tally.total, 1) >= 0 {
      return false
    }

    surplus = -tally.shortfall(@shares, giver)
    shortfall = tally.shortfall(@shares, taker)
    match leeway {
      :nothing => surplus + shortfall >= i128(lost) * @shares.total
      :rounding => surplus > 0 and shortfall > 0
      :one_group => min(surplus, shortfall) >= i128(lost - @heaviest[label]) * @shares.total
    }
  })
}

spec fn Layout.narrows_gap(self, group: Int, exchange: Exchange) -> Bool {
  giver = @fold_of.get(group) else return false
  if exchange.partner is some(partner) and @fold_of.get(partner) != exchange.taker { return false }

  returned = if exchange.partner is some(partner) { @dataset.groups[partner].size } else { 0 }
  gap = lack(@tallies.records, @shares, exchange.taker) - lack(@tallies.records, @shares, giver)
  0 < (@dataset.groups[group].size - returned) * @shares.total < gap
}

fn Layout.make(edit self, group: Size, exchange: Exchange) {
  proved require @narrows_gap(group, exchange)

  claim @unevenness() < (old self).unevenness()

  giver = @fold_of[group]
  spec before = @tallies.records
  if exchange.partner is some(partner) { @move(partner, giver) }
  @move(group, exchange.taker)
  proof passing_evens(before, @tallies.records, @shares, giver, exchange.taker)
}

fn Layout.move(edit self, group: Size, fold: Size) {
  require fold < @shares.fold_count()

  @tallies.remove(@dataset.groups[group], @fold_of[group])
  @tallies.add(@dataset.groups[group], fold)
  @fold_of[group] = fold
}
