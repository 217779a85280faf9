// Sends each group, in its turn, to the fold that needs it most, and then evens the folds out.

import random { Rng }
import ./specs/closeness { are_close }
import ./specs/counting { amount, is_free }
import ./evening
import ./groups { Dataset, Group }
import ./specs/left_out {
  count_left_out, count_wanting, is_left_out, placing_lets_in, reaches_folds, sole_holders,
  sole_holders_have_turns,
}
import ./order { Turn, are_turns, can_place_for, turns_for, turns_of }
import ./specs/rounding {
  are_being_rounded, are_rounded, is_simple, own_label, placing_all_rounds, placing_keeps_rounding,
}
import ./shares { Shares }
import ./specs/spread { can_be_kept, is_complete, lack_of, may_hold, some_fold_lacks }
import ./tallies { Tallies, Tally, place_kept }
import ./specs/trees { has_bounds }

// Returns the fold of each group.
internal fn place(dataset: Dataset, shares: Shares, edit rng: Rng) -> List<Size> {
  proved require can_be_kept(dataset.groups, shares)

  claim is_complete(dataset.groups, shares, result)
  claim reaches_folds(dataset, shares, result)
  claim if has_bounds(dataset, shares) {
    are_rounded(dataset, shares, result) and are_close(dataset.groups, shares, result)
  }

  turns = order.turns(dataset, edit rng)
  (first, tallies) = place_in_turn(dataset, turns, shares, edit rng)
  fold_of = evening.even_out(dataset, turns, shares, tallies, first)
  prove every label in 0..dataset.label_totals.size {
    sole_holders(dataset.groups, label).size <= turns_for(turns, label)
  } by {
    sole_holders_have_turns(dataset.groups, turns, label)
  }

  fold_of
}

// Returns the fold that each group is first sent to, and what that gives each fold.
internal fn place_in_turn(
  dataset: Dataset,
  turns: [Turn],
  shares: Shares,
  edit rng: Rng,
) -> (List<Size>, Tallies) {
  proved require are_turns(turns, dataset.groups) and can_be_kept(dataset.groups, shares)

  claim is_complete(dataset.groups, shares, result.0)
  claim result.1.are_recounts(dataset, shares, result.0)

  // The folds that want a whole example of a label all get one, if that many groups are placed for
  // it. If not, only as many folds go without as there are groups too few.
  claim every label in 0..dataset.label_totals.size {
    count_left_out(dataset.groups, shares, result.0, label)
      <= max(0, count_wanting(dataset.groups, shares, label) - turns_for(turns, label))
  }

  claim if is_simple(dataset) { are_rounded(dataset, shares, result.0) }

  holders = order.list_holders(dataset, turns.map(turn => turn.group))
  var (fold_of, tallies) = place_kept(dataset, shares)
  for at, turn in turns {
    invariant tallies.are_recounts(dataset, shares, fold_of)
    invariant if is_simple(dataset) { are_being_rounded(dataset, shares, fold_of) }
    invariant every group, fold in fold_of {
      if is_free(dataset.groups, group) and turns_of(turns[..at], group) == 0 {
        fold == shares.of_fold.size
      } else {
        may_hold(shares, fold, dataset.groups[group])
      }
    }

    invariant every label in 0..dataset.label_totals.size {
      count_left_out(dataset.groups, shares, fold_of, label)
        <= turns_for(turns[at..], label)
          + max(0, count_wanting(dataset.groups, shares, label) - turns_for(turns, label))
    }

    prove turns_of(turns[..at], turn.group) == 0 by {
      prove turns == turns[..at] + [turn] + turns[at + 1..]
    }

    take_turn(dataset, turn, holders, shares, edit fold_of, edit tallies, edit rng)
  }

  proof placing_all_rounds(dataset, shares, fold_of)
  (fold_of, tallies)
}

// `holders` has the groups that have each label, in the order of their turns.
fn take_turn(
  dataset: Dataset,
  turn: Turn,
  holders: [List<Size>],
  shares: Shares,
  edit fold_of: List<Size>,
  edit tallies: Tallies,
  edit rng: Rng,
) {
  proved require tallies.are_recounts(dataset, shares, fold_of)
    and every fold in fold_of { fold <= shares.of_fold.size }
  proved require can_place_for(dataset.groups, turn.group, turn.label)
    and fold_of[turn.group] == shares.of_fold.size
  proved require turn.groups_left > 0 and holders.size == dataset.label_totals.size

  claim tallies.are_recounts(dataset, shares, fold_of)
  claim every group, fold in fold_of {
    if group == turn.group {
      fold < shares.of_fold.size and shares.of_fold[fold] > 0
    } else {
      fold == (old fold_of)[group]
    }
  }

  claim every label in 0..dataset.label_totals.size {
    before = count_left_out(dataset.groups, shares, old fold_of, label)
    is_last_chance = turn.label == label and turn.groups_left <= before
    count_left_out(dataset.groups, shares, fold_of, label) <= before - Int(is_last_chance)
  }

  claim if is_simple(dataset) and are_being_rounded(dataset, shares, old fold_of) {
    are_being_rounded(dataset, shares, fold_of)
  }

  proof some_fold_lacks(dataset.groups, shares, fold_of, turn.group, turn.label)
  group = dataset.groups[turn.group]
  tally = if turn.label is some(label) { tallies.examples[label] } else { tallies.records }
  prove tally.is_recount(dataset.groups, shares, fold_of, turn.label)
  prove every fold in 0..shares.of_fold.size {
    tally.lack(shares, fold) == lack_of(dataset.groups, shares, fold_of, fold, turn.label)
  }

  prove every fold in 0..shares.of_fold.size {
    tally.is_left_out(shares, fold)
      == is_left_out(dataset.groups, shares, fold_of, fold, turn.label)
  }

  rescues = count_rescues(group, turn, holders, tallies.examples, shares)
  fold = choose_fold(group, turn, rescues, tally, tallies.records, shares, edit rng)
  prove if turn.groups_left <= count_left_out(dataset.groups, shares, fold_of, turn.label) {
    is_left_out(dataset.groups, shares, fold_of, fold, turn.label)
  }

  tallies.move(dataset, shares, edit fold_of, turn.group, fold)
  proof placing_lets_in(dataset.groups, shares, old fold_of, fold_of, turn.group, fold)
  proof if is_simple(dataset) and are_being_rounded(dataset, shares, old fold_of) {
    placing_keeps_rounding(dataset, shares, old fold_of, fold_of, turn.group, fold)
  }
}

// A group takes its other labels along, and may be a fold's last chance of those too. This counts,
// for each fold, the other labels that it's left out of and that have no groups to spare.
fn count_rescues(
  group: Group,
  turn: Turn,
  holders: [List<Size>],
  tallies: [Tally],
  shares: Shares,
) -> List<Size> {
  proved require group.has_labels_below(tallies.size) and holders.size == tallies.size
  proved require every tally in tallies { tally.placed.size == shares.of_fold.size }

  claim result.size == shares.of_fold.size
  claim every fold, count in result {
    if count > 0 {
      shares.of_fold[fold] > 0 and any label, _ in group.examples { turn.label != label }
    }
  }

  running_out = group.examples.keys().filter(label => {
    turn.label != label and is_among_last(turn.group, holders[label], tallies[label], shares)
  })

  prove every label in running_out { group.examples.has(label) and turn.label != label }
  List.filled_by(
    shares.fold_count(),
    fold => count_labels_missed(running_out, tallies, shares, fold),
  )
}

fn count_labels_missed(labels: [Size], tallies: [Tally], shares: Shares, fold: Size) -> Size {
  proved require fold < shares.of_fold.size and every label in labels { label < tallies.size }
  proved require every tally in tallies { tally.placed.size == shares.of_fold.size }

  claim if result > 0 { shares.of_fold[fold] > 0 and labels.size > 0 }

  labels.count(label => tallies[label].leaves_out(shares, fold))
}

// Whether the group is one of a label's last `holders`, which are needed by the folds left out.
fn is_among_last(group: Size, holders: [Size], tally: Tally, shares: Shares) -> Bool {
  proved require tally.placed.size == shares.of_fold.size

  holders.last_items(tally.how_many_left_out(shares)).has(group)
}

// `examples` is the tally of the label that the group is placed for.
fn choose_fold(
  group: Group,
  turn: Turn,
  rescues: [Size],
  examples: Tally,
  records: Tally,
  shares: Shares,
  edit rng: Rng,
) -> Size {
  proved require examples.placed.size == shares.of_fold.size
    and records.placed.size == shares.of_fold.size
  proved require group.size > 0 and rescues.size == shares.of_fold.size
  proved require if turn.label is some(label) { (group.examples.get(label) else 0) > 0 }

  proved require any fold in 0..shares.of_fold.size { examples.lack(shares, fold) > 0 }

  claim result < shares.of_fold.size
  claim rescues[result] > 0 or (examples.lack(shares, result) > 0 and shares.of_fold[result] > 0)
  claim if 0 < turn.groups_left <= examples.count_left_out(shares) {
    examples.is_left_out(shares, result)
  }

  claim every fold in 0..shares.of_fold.size {
    if examples.lack(shares, fold) >= shares.total {
      rescues[result] > 0 or examples.lack(shares, result) >= shares.total
    }
  }

  weight = group.weight(turn.label)
  needs = List.filled_by(shares.fold_count(), fold => Need {
    share: shares.of_fold[fold],
    rescues: rescues[fold],
    examples: Room.new(examples, shares, fold, weight),
    records: Room.new(records, shares, fold, group.size),
  })

  prove every fold in 0..shares.of_fold.size {
    needs[fold].wants_label() == (examples.lack(shares, fold) > 0)
  }

  neediest(needs, turn.groups_left, edit rng)
}

// Where one fold stands in a tally. `shortfall` is how many more it wants, multiplied by the total
// of the shares to keep it exact, and `whole_shortfall` is how many more it wants, rounded
// toward 0.
type Room { held: Size, shortfall: i128, whole_shortfall: i128, fits: Bool }
  claim if @whole_shortfall >= 1 { @shortfall > 0 } else { not @fits }

fn Room.new(tally: Tally, shares: Shares, fold: Size, offered: Size) -> Room {
  proved require fold < tally.placed.size and fold < shares.of_fold.size and offered > 0

  claim result.held == tally.placed[fold] and result.shortfall == tally.lack(shares, fold)
  claim (result.whole_shortfall >= 1) == (result.shortfall >= shares.total)

  held = tally.placed[fold]
  shortfall = tally.shortfall(shares, fold)
  whole_shortfall = shortfall / shares.total
  Room { held, shortfall, whole_shortfall, fits: offered <= whole_shortfall }
}

// How much one fold needs one group. `examples` is about the label that's being placed, and
// `rescues` counts the group's other labels that the fold might otherwise never get.
type Need { share: Int, rescues: Size, examples: Room, records: Room }

fn Need.fits(self) -> Bool { @examples.fits and @records.fits }

fn Need.wants_label(self) -> Bool { @examples.shortfall > 0 }

spec fn Need.lacks_whole(self) -> Bool { @examples.whole_shortfall >= 1 }

// Whether the fold wants at least one whole example, and has none.
fn Need.is_left_out(self) -> Bool { @examples.held == 0 and @examples.whole_shortfall >= 1 }

// `is_last_chance` says that the label has no groups to spare for folds that aren't left out.
fn Need.exceeds(self, other: Need, is_last_chance: Bool) -> Bool {
  if is_last_chance and @is_left_out() != other.is_left_out() { return @is_left_out() }
  if @rescues != other.rescues { return @rescues > other.rescues }
  if @wants_label() != other.wants_label() { return @wants_label() }
  if @fits() != other.fits() { return @fits() }

  if @fits() {
    // The fold that holds less for its share wins. Going by the shortfall alone would give the
    // largest fold all the heavy groups, since they come first.
    mine = i128(@examples.held) * other.share
    theirs = i128(other.examples.held) * @share
    if mine != theirs { return mine < theirs }
  } else {
    // A fraction of an example counts for less than room for the records. Otherwise the largest
    // fold would win every rare label's fraction, and could end up with all the records.
    mine = (@examples.whole_shortfall, @records.fits)
    theirs = (other.examples.whole_shortfall, other.records.fits)
    if mine != theirs { return mine > theirs }
  }

  (@examples.shortfall, @records.shortfall) > (other.examples.shortfall, other.records.shortfall)
}

fn neediest(needs: [Need], groups_left: Size, edit rng: Rng) -> Size {
  proved require not needs.is_empty()

  claim result < needs.size
  claim if needs[result].rescues == 0 and needs.any(need => need.wants_label()) {
    needs[result].wants_label()
  }

  claim if needs[result].rescues == 0 and needs.any(need => need.lacks_whole()) {
    needs[result].lacks_whole()
  }

  claim if 0 < groups_left <= needs.count(need => need.is_left_out()) {
    needs[result].is_left_out()
  }

  is_last_chance = groups_left <= needs.count(need => need.is_left_out())
  var tied = List<Size>()
  for fold, need in needs {
    invariant (fold == 0) == tied.is_empty()
    invariant every best in tied {
      best < fold and needs[best].rescues == needs[tied[0]].rescues
    }

    invariant every best in tied {
      every seen in 0..fold {
        if needs[best].rescues == 0 and needs[seen].wants_label() { needs[best].wants_label() }
      }
    }

    invariant every best in tied {
      every seen in 0..fold {
        if needs[best].rescues == 0 and needs[seen].lacks_whole() { needs[best].lacks_whole() }
      }
    }

    invariant every best in tied {
      every seen in 0..fold {
        if is_last_chance and needs[seen].is_left_out() { needs[best].is_left_out() }
      }
    }

    if tied.first() is some(best) {
      if needs[best].exceeds(need, is_last_chance) { continue }
      if need.exceeds(needs[best], is_last_chance) { tied.clear() }
    }

    tied.push(fold)
  }

  tied[rng.below(tied.size)]
}
