// The terms on which an exchange may be made, whichever stage it's for.

part of evening

// What an exchange may cost each label. The cheaper kinds are used up first.
type Leeway =
  // The label is spread no worse than before.
  | nothing
  // Its examples go from a fold that has too many to one that has too few.
  | rounding
  // Neither fold is put further off than the label's heaviest group.
  | one_group
  // Or else the fold's count goes back toward what it was before the labels were evened, or
  // toward where the kept records left it.
  | undoing
  // Like `one_group` for a rare label. Any other may be put off further, and paid back later.
  | giving_way
  // Like `one_group`, but for a gap of any size. It's only used to avoid the last resort.
  | any_gap
  // Like `one_group`, but a scarce label may also leave one fold for another that's left out of it.
  | last_resort
  // Like `last_resort`, but a label's only group may also go to a fold that doesn't want it.
  | only_group

// How many more records one fold must lack than another, before a label pays to bring them closer.
// It's measured in the largest group, so that labels don't pay for what a few large groups do.
fn least_gap(leeway: Leeway, largest: Size, shares: Shares) -> Int {
  match leeway {
    :nothing | :giving_way | :any_gap => 0
    :rounding | :undoing | :last_resort | :only_group => 2 * largest
    // With no groups and one label each, `rounding` leaves less than two records between each fold
    // and the next shortest. So this gap is never reached, and every label stays rounded.
    // Nor is one that's too large for an Int, so it does no harm to saturate.
    :one_group => (2 * largest).saturating_mul(shares.fold_count())
  }
}

// Whether `giver` can spare each label that `sent` has more of than `returned`.
fn Layout.can_spare(
  self,
  sent: Group,
  returned: Group,
  giver: Size,
  taker: Size,
  leeway: Leeway,
) -> Bool {
  proved require giver < @shares.of_fold.size and taker < @shares.of_fold.size
  proved require sent.has_labels_below(@dataset.label_totals.size)

  claim if result {
    every label: Int {
      @may_lose(
        giver,
        taker,
        label,
        (sent.examples.get(label) else 0) - (returned.examples.get(label) else 0),
        leeway,
      )
    }
  }

  claim if @is_rounded() and is_cheap(leeway) and result {
    every label, count in sent.examples {
      if count > (returned.examples.get(label) else 0) { @goes_to_shorter(label, giver, taker) }
    }
  }

  claim if leeway == :rounding
      and (every label, count in sent.examples {
        count == 1 and @goes_to_shorter(label, giver, taker)
      }) {
    result
  }

  for label, count in sent.examples {
    lost = count - (returned.examples.get(label) else 0)
    if lost <= 0 or @can_pass(label, lost, giver, taker, leeway) { continue }
    if leeway != :undoing or not @can_wait(sent, label, lost, giver, taker) { return false }
  }

  true
}

// Whether `lost` examples of the label may go from `giver` to `taker`.
fn Layout.can_pass(
  self,
  label: Size,
  lost: Size,
  giver: Size,
  taker: Size,
  leeway: Leeway,
) -> Bool {
  proved require giver < @shares.of_fold.size and taker < @shares.of_fold.size
  proved require label < @dataset.label_totals.size

  claim if result { @may_lose(giver, taker, label, lost, leeway) }
  claim if result and @has_rounded(label) and is_cheap(leeway) and lost > 0 {
    @goes_to_shorter(label, giver, taker)
  }

  claim if leeway == :rounding and lost == 1 and @goes_to_shorter(label, giver, taker) { result }

  if @would_leave_out(label, lost, giver) { return @can_give_up(label, lost, giver, taker, leeway) }

  tally = @tallies.examples[label]
  prove tally.is_recount(@dataset.groups, @shares, @fold_of, label)
  surplus = -tally.shortfall(@shares, giver)
  shortfall = tally.shortfall(@shares, taker)
  prove surplus == -@lack(giver, label) and shortfall == @lack(taker, label)
  least = i128(lost - @heaviest[label]) * @shares.total
  match leeway {
    :nothing => surplus + shortfall >= i128(lost) * @shares.total
    _ if @must_round => surplus > 0 and shortfall > 0
    :rounding => surplus > 0 and shortfall > 0
    :one_group | :any_gap | :last_resort | :only_group => min(surplus, shortfall) >= least
    :giving_way => min(surplus, shortfall) >= least or not @is_rare(label)
    :undoing => {
      was = @earlier[label]
      (surplus >= least or tally.placed[giver] - lost >= was.placed[giver])
        and (shortfall >= least or tally.placed[taker] + lost <= was.placed[taker])
    }
  }
}

// Whether the label may stay as far off as the kept records left it. Otherwise the sizes would
// drift with each rarer label that `sent` is like, until this one had been made up.
fn Layout.can_wait(self, sent: Group, label: Size, lost: Size, giver: Size, taker: Size) -> Bool {
  proved require giver < @shares.of_fold.size and taker < @shares.of_fold.size
  proved require label < @dataset.label_totals.size
  proved require sent.has_labels_below(@dataset.label_totals.size)

  claim if result { @can_lose(giver, taker, label, lost) }

  tally = @tallies.examples[label]
  kept = @kept.examples[label]
  surplus = max(kept.shortfall(@shares, giver), 0) - tally.shortfall(@shares, giver)
  shortfall = tally.shortfall(@shares, taker) - min(kept.shortfall(@shares, taker), 0)

  // A small batch has to round for the sizes or for the label, and the one that's closer wins.
  is_further = kept.gap(@shares, taker, giver) > @kept.records.gap(@shares, giver, taker)
  spare = if is_further { @heaviest[label] } else { 0 }
  min(surplus, shortfall) >= i128(lost - spare) * @shares.total
    and not @would_leave_out(label, lost, giver)
    and sent.examples.any((other, _) => rarity(@dataset, other) < rarity(@dataset, label))
}

// Whether the fold wants a whole example of the label, and has none but those that it would lose.
fn Layout.would_leave_out(self, label: Size, lost: Size, fold: Size) -> Bool {
  proved require label < @dataset.label_totals.size and fold < @shares.of_fold.size

  claim result
    == (lost == held(@dataset.groups, @fold_of, fold, label)
      and wants_whole(@dataset.groups, @shares, fold, label))

  tally = @tallies.examples[label]
  tally.placed[fold] == lost and @shares.shortfall(fold, tally.total, 1) >= 0
}

// A fold that wants a whole example keeps one, except as a last resort. Then it may give the label
// up if some fold goes without either way, or if it can't be both trained on and tested.
fn Layout.can_give_up(
  self,
  label: Size,
  lost: Size,
  giver: Size,
  taker: Size,
  leeway: Leeway,
) -> Bool {
  proved require giver < @shares.of_fold.size and taker < @shares.of_fold.size
  proved require label < @dataset.label_totals.size

  claim if result { @may_lose(giver, taker, label, lost, leeway) }
  claim if result and @has_rounded(label) { leeway == :only_group and lost > 1 }

  // One example is only wanted whole by a fold that has every share, so that needs no exception.
  is_only_group =
    lost > 1 and lost == @dataset.label_totals[label] and not @dataset.in_closed_folds.has(label)
  (leeway is :last_resort | :only_group and @can_take_over(label, taker))
    or (leeway == :only_group and is_only_group and @would_leave_out(label, lost, giver))
}

fn Layout.can_take_over(self, label: Size, fold: Size) -> Bool {
  proved require label < @dataset.label_totals.size and fold < @shares.of_fold.size

  claim if result {
    is_scarce(@dataset.groups, @shares, label)
      and is_left_out(@dataset.groups, @shares, @fold_of, fold, label)
  }

  claim if @has_rounded(label) { not result }

  @is_scarce[label] and @tallies.examples[label].awaits_first(@shares, fold)
}
