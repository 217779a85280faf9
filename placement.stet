// Sends each group, in its turn, to the fold that needs it most, and then evens out the sizes.

import random { Rng }
import ./evening
import ./groups { Dataset }
import ./order { Turn, are_turns }
import ./shares { Shares }
import ./tallies { Tallies, Tally }

// Returns the fold of each group.
pub fn place(dataset: Dataset, shares: Shares, edit rng: Rng) -> List<Size> {
  claim result.size == dataset.groups.size
  claim every fold in result { fold < shares.fold_count() }

  turns = order.turns(dataset, edit rng)
  var tallies = Tallies.new(dataset, shares)
  fold_of = place_in_turn(dataset, turns, shares, edit tallies, edit rng)
  evening.even_out(dataset, turns, shares, tallies, fold_of)
}

// Returns the fold that each group is first sent to, and adds it to `tallies`.
pub fn place_in_turn(
  dataset: Dataset,
  turns: [Turn],
  shares: Shares,
  edit tallies: Tallies,
  edit rng: Rng,
) -> List<Size> {
  proved require are_turns(turns, dataset.groups)

  claim result.size == dataset.groups.size
  claim every fold in result { fold < shares.fold_count() }

  var fold_of = List<Size?>.filled(dataset.groups.size, none)
  for turn in turns {
    group = dataset.groups[turn.group]
    tally = if turn.label is some(label) { tallies.examples[label] } else { tallies.records }
    weight = group.weight(turn.label)
    needs = List.filled_by(shares.fold_count(), fold => Need {
      share: shares.of_fold[fold],
      examples: Room.new(tally, shares, fold, weight),
      records: Room.new(tallies.records, shares, fold, group.size),
    })

    fold = neediest(needs, turn.groups_left, edit rng)
    fold_of[turn.group] = fold
    tallies.add(group, fold)
  }

  fold_of.map(fold => fold else panic("every group has a turn"))
}

// Where one fold stands in a tally. `shortfall` is how many more it wants, multiplied by the total
// of the shares to keep it exact, and `whole_shortfall` is how many more it wants, rounded
// toward 0.
type Room { held: Size, shortfall: i128, whole_shortfall: i128, fits: Bool }

fn Room.new(tally: Tally, shares: Shares, fold: Size, offered: Size) -> Room {
  held = tally.placed[fold]
  shortfall = tally.shortfall(shares, fold)
  whole_shortfall = shortfall / shares.total
  Room { held, shortfall, whole_shortfall, fits: offered <= whole_shortfall }
}

// How much one fold needs one group. `examples` is about the label that's being placed.
type Need { share: Int, examples: Room, records: Room }

fn Need.fits(self) -> Bool { @examples.fits and @records.fits }

fn Need.wants_label(self) -> Bool { @examples.shortfall > 0 }

// Whether the fold wants at least one whole example, and has none.
fn Need.is_left_out(self) -> Bool { @examples.held == 0 and @examples.whole_shortfall >= 1 }

// `is_last_chance` says that the label has no groups to spare for folds that aren't left out.
fn Need.exceeds(self, other: Need, is_last_chance: Bool) -> Bool {
  if @wants_label() != other.wants_label() { return @wants_label() }
  if is_last_chance and @is_left_out() != other.is_left_out() { return @is_left_out() }
  if @fits() != other.fits() { return @fits() }

  if @fits() {
    // The fold that holds less for its share wins. Going by the shortfall alone would give the
    // largest fold all the heavy groups, since they come first.
    mine = i128(@examples.held) * other.share
    theirs = i128(other.examples.held) * @share
    if mine != theirs { return mine < theirs }
  } else {
    // A fraction of an example counts for less than room for the records. Otherwise the largest
    // fold would win every rare label's fraction, and could end up with all the records.
    mine = (@examples.whole_shortfall, @records.fits)
    theirs = (other.examples.whole_shortfall, other.records.fits)
    if mine != theirs { return mine > theirs }
  }

  (@examples.shortfall, @records.shortfall) > (other.examples.shortfall, other.records.shortfall)
}

fn neediest(needs: [Need], groups_left: Size, edit rng: Rng) -> Size {
  claim result < needs.size
  claim if needs.any(need => need.wants_label()) { needs[result].wants_label() }

  is_last_chance = groups_left <= needs.count(need => need.is_left_out())
  var tied = List<Size>()
  for fold, need in needs {
    invariant (fold == 0) == tied.is_empty()
    invariant every best in tied { best < fold }
    invariant every best in tied {
      every seen in 0..fold {
        if needs[seen].wants_label() { needs[best].wants_label() }
      }
    }

    if tied.first() is some(best) {
      if needs[best].exceeds(need, is_last_chance) { continue }
      if need.exceeds(needs[best], is_last_chance) { tied.clear() }
    }

    tied.push(fold)
  }

  tied[rng.below(tied.size)]
}
