// Running counts of what each fold has been given.

import ./specs/counting { amount, held, total_in }
import ./groups { Dataset, Group }
import ./shares { Shares }
import ./specs/spread { can_be_kept, held_adds_up, kept_folds, moving_to }

// How many there are of something, and how many of them each fold has been given so far.
pub type Tally { pub readonly total: Size, pub readonly placed: List<Size> }

fn Tally.new(total: Size, shares: Shares) -> Tally {
  Tally { total, placed: List.filled(shares.fold_count(), 0) }
}

// How many more the fold wants, multiplied by the total of the shares.
internal fn Tally.shortfall(self, shares: Shares, fold: Size) -> i128 {
  proved require fold < @placed.size and fold < shares.of_fold.size

  shares.shortfall(fold, @total, @placed[fold])
}

// How many more `taker` wants than `giver` does, in the same units.
internal fn Tally.gap(self, shares: Shares, giver: Size, taker: Size) -> i128 {
  proved require @placed.size == shares.of_fold.size
    and giver < @placed.size
    and taker < @placed.size

  @shortfall(shares, taker) - @shortfall(shares, giver)
}

// Whether `giver` is only fuller than `taker` because of the records that `kept` counts, and has
// had no more than its share of the others. Shares are rounded down from the running totals, so
// that the fractions of small batches add up.
internal fn Tally.inherits_gap(
  self,
  kept: Tally,
  shares: Shares,
  giver: Size,
  taker: Size,
) -> Bool {
  proved require @placed.size == shares.of_fold.size and kept.placed.size == @placed.size
  proved require giver < @placed.size and taker < @placed.size

  kept.gap(shares, giver, taker) > 0
    and @whole_shortfall(shares, giver) >= kept.whole_shortfall(shares, giver)
}

// How many more the fold would need to have its share rounded down.
fn Tally.whole_shortfall(self, shares: Shares, fold: Size) -> i128 {
  proved require fold < @placed.size and fold < shares.of_fold.size

  shares.shortfall(fold, @total, 0) / shares.total - @placed[fold]
}

// Like `shortfall`, but it has a value for any fold, as a measure must.
pub spec fn Tally.lack(self, shares: Shares, fold: Int) -> Int {
  @total * (shares.of_fold.get(fold) else 0) - (@placed.get(fold) else 0) * shares.total
}

pub spec fn Tally.is_left_out(self, shares: Shares, fold: Int) -> Bool {
  (@placed.get(fold) else 0) == 0 and @lack(shares, fold) >= shares.total
}

// A fold is left out if it wants at least one whole example, and has none.
internal fn Tally.leaves_out(self, shares: Shares, fold: Size) -> Bool {
  proved require fold < @placed.size and fold < shares.of_fold.size

  claim result == @is_left_out(shares, fold)
  claim if result { shares.of_fold[fold] > 0 }

  @placed[fold] == 0 and @shortfall(shares, fold) >= shares.total
}

internal fn Tally.leaves_any_out(self, shares: Shares) -> Bool {
  proved require @placed.size == shares.of_fold.size

  for fold in 0..shares.fold_count() {
    if @leaves_out(shares, fold) { return true }
  }

  false
}

pub spec fn Tally.count_left_out(self, shares: Shares) -> Int {
  range_list(0, shares.of_fold.size).count(fold => @is_left_out(shares, fold))
}

internal fn Tally.how_many_left_out(self, shares: Shares) -> Size {
  proved require @placed.size == shares.of_fold.size

  claim result == @count_left_out(shares)

  var count: Size = 0
  for fold in 0..shares.fold_count() {
    if @leaves_out(shares, fold) { count += 1 }
  }

  count
}

pub spec fn Tally.is_recount(
  self,
  groups: [Group],
  shares: Shares,
  fold_of: [Int],
  label: Int?,
) -> Bool {
  @total == total_in(groups, label)
    and @placed.size == shares.of_fold.size
    and every fold, count in @placed { count == held(groups, fold_of, fold, label) }
}

// `examples` has a Tally for each label.
pub type Tallies { pub readonly records: Tally, pub readonly examples: List<Tally> }

// Every count is that of the groups which are really in the fold.
pub spec fn Tallies.are_recounts(self, dataset: Dataset, shares: Shares, fold_of: [Int]) -> Bool {
  fold_of.size == dataset.groups.size
    and @records.is_recount(dataset.groups, shares, fold_of, none)
    and @examples.size == dataset.label_totals.size
    and every label, tally in @examples { tally.is_recount(dataset.groups, shares, fold_of, label) }
}

pub spec fn Tallies.has_shape(self, dataset: Dataset, shares: Shares) -> Bool {
  @records.placed.size == shares.of_fold.size
    and @examples.size == dataset.label_totals.size
    and every tally in @examples { tally.placed.size == shares.of_fold.size }
}

pub spec fn Tallies.are_empty(self) -> Bool {
  @records.total == 0
    and (every count in @records.placed { count == 0 })
    and every tally in @examples {
      every count in tally.placed { count == 0 }
    }
}

pub fn Tallies.new(dataset: Dataset, shares: Shares) -> Tallies {
  claim result.are_recounts(dataset, shares, unplaced(dataset, shares))

  Tallies {
    records: Tally.new(dataset.record_count, shares),
    examples: dataset.label_totals.map(total => Tally.new(total, shares)),
  }
}

// The fold of each group before any is placed, which is the number after the last real fold's.
pub fn unplaced(dataset: Dataset, shares: Shares) -> List<Size> {
  List.filled(dataset.groups.size, shares.fold_count())
}

// Puts the kept groups in their folds, and leaves the others unplaced.
internal fn place_kept(dataset: Dataset, shares: Shares) -> (List<Size>, Tallies) {
  proved require can_be_kept(dataset.groups, shares)

  claim result.1.are_recounts(dataset, shares, result.0)
  claim result.0 == kept_folds(dataset.groups, shares)
  claim result.1.records.is_within_total()
    and every tally in result.1.examples { tally.is_within_total() }

  var fold_of = unplaced(dataset, shares), tallies = Tallies.new(dataset, shares)
  for number, group in dataset.groups {
    if group.kept_in is some(fold) { tallies.move(dataset, shares, edit fold_of, number, fold) }
  }

  proof placed_is_within_total(tallies.records, dataset.groups, shares, fold_of, none)

  (fold_of, tallies)
}

// Makes these the tallies that there would be if the groups that are placed were the whole dataset.
internal fn Tallies.forget_unplaced(edit self) {
  proved require @records.is_within_total() and every tally in @examples { tally.is_within_total() }

  @records.forget_unplaced()
  for edit tally in @examples { tally.forget_unplaced() }
}

fn Tally.forget_unplaced(edit self) {
  proved require @placed.sum() <= @total

  @total = @placed.sum()
}

pub spec fn Tally.is_within_total(self) -> Bool { @placed.sum() <= @total }

proof fn placed_is_within_total(
  tally: Tally,
  groups: [Group],
  shares: Shares,
  fold_of: [Int],
  label: Int?,
) {
  require tally.is_recount(groups, shares, fold_of, label)
  require fold_of.size == groups.size, every fold in fold_of { 0 <= fold <= shares.of_fold.size }

  claim tally.is_within_total()

  held_adds_up(groups, fold_of, shares.of_fold.size + 1, label)
  prove tally.placed
    == range_list(0, shares.of_fold.size).map(fold => held(groups, fold_of, fold, label))
}

// Sends a group to `fold`, whether or not it had one.
internal fn Tallies.move(
  edit self,
  dataset: Dataset,
  shares: Shares,
  edit fold_of: List<Size>,
  number: Size,
  fold: Size,
) {
  proved require @are_recounts(dataset, shares, fold_of)
  proved require number < fold_of.size and fold < shares.of_fold.size and fold != fold_of[number]

  claim fold_of == (old fold_of).with_item_at(number, fold)
  claim @are_recounts(dataset, shares, fold_of)

  group = dataset.groups[number]
  giver = fold_of[number]
  fold_of[number] = fold
  proof moving_to(dataset.groups, old fold_of, fold_of, number, fold)
  prove every label, count in group.examples { count == amount(dataset.groups, number, label) }
  prove group.size == amount(dataset.groups, number, none)
  @records.pass(group.size, giver, fold)
  for label, count in group.examples {
    invariant @records.is_recount(dataset.groups, shares, fold_of, none)
    invariant @examples.size == dataset.label_totals.size
    invariant every other, tally in @examples {
      if _rest.has(other) {
        tally.is_recount(dataset.groups, shares, old fold_of, other)
      } else {
        tally.is_recount(dataset.groups, shares, fold_of, other)
      }
    }

    @examples[label].pass(count, giver, fold)
  }
}

fn Tally.pass(edit self, count: Size, giver: Size, taker: Size) {
  proved require giver != taker and taker < @placed.size and @placed[taker] + count <= @total
  proved require if giver < @placed.size { count <= @placed[giver] }

  claim @total == old @total and @placed.size == old @placed.size
  claim every fold, now in @placed {
    now
      == (old @placed)[fold]
        + (if fold == taker { count } else { 0 })
        - (if fold == giver { count } else { 0 })
  }

  if giver < @placed.size { @placed[giver] -= count }
  @placed[taker] += count
}
