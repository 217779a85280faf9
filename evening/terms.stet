// The terms on which an exchange may be made, whichever stage it's for.

part of evening

// How wide a gap between two folds has to be before it's worth an exchange. It's measured in large
// groups, so that labels don't pay for what a few of those do.
type Threshold =
  | any_gap
  // One fold lacks two groups more than the other.
  | two_groups
  // The same, unless kept records alone made the gap.
  | two_new_groups
  // It lacks two groups more for each fold that there is.
  | wide
  // One of the two is a whole group from its share.
  | off_share
  // The same, or else the one that would gain is starved of records.
  | off_share_or_starved

// What an exchange may cost a label.
type Price =
  // The label is spread no worse than before.
  | nothing
  // Its examples go from a fold that has too many to one that has too few.
  | rounding
  // Neither fold is put further off than the label's heaviest group.
  | one_group
  // The same, or else the fold's count goes back toward what it was before the labels were evened,
  // or toward where the kept records left it.
  | undoing

// The labels that may pay no more than the price. The others can be put off by any amount.
type Protected = every_label | all_but(Size) | rarer_than(Size) | rare_labels | no_label

// Whether a fold that wants a whole example of a label may lose its last, protected or not.
type LastExample =
  | stays
  // A scarce label's may go to another fold that's left out of it, and has no smaller a share.
  | goes_if_scarce_to_no_smaller
  // The same, whatever that fold's share.
  | goes_if_scarce
  // The same, and a label's only group may go to any fold.
  | goes_if_only_group

// All that an exchange may do to the labels.
type Terms { price: Price, protected: Protected, last_example: LastExample }

// `unit` is the number of records in a large group. Unlike a gap, the result isn't multiplied by
// the total of the shares.
fn Threshold.in_records(self, unit: Size, shares: Shares) -> Int {
  match self {
    :any_gap => 0
    :off_share | :off_share_or_starved => unit
    :two_groups | :two_new_groups => 2 * unit
    // With no groups and one label each, `rounding` leaves less than two records between each fold
    // and the next shortest. So this gap is never reached, and every label stays rounded.
    // Nor is one that's too large for an Int, so it does no harm to saturate.
    :wide => (2 * unit).saturating_mul(shares.fold_count())
  }
}

// Whether every label can bear the exchange, on these terms.
fn Layout.can_afford(self, group: Size, exchange: Exchange, terms: Terms) -> Bool {
  proved require @is_in_range(group, exchange) and terms.protected.is_for(@dataset)

  claim if result {
    @leaves_examples(group, exchange, terms.last_example.scope())
  }

  claim every label: Int {
    if result and @keeps_rounded(terms, label) { @spares(group, exchange, label) }
  }

  claim if exchange.partner is none
      and @sends_easily(@dataset.groups[group], @fold_of[group], exchange.taker, terms) {
    result
  }

  sent = @dataset.groups[group]
  returned = if exchange.partner is some(partner) { @dataset.groups[partner] } else { no_group }
  prove every label: Int {
    @passed(group, exchange, label)
      == (sent.examples.get(label) else 0) - (returned.examples.get(label) else 0)
  }

  @can_spare(sent, returned, @fold_of[group], exchange.taker, terms)
    and @can_spare(returned, sent, exchange.taker, @fold_of[group], terms)
}

// Whether `giver` can spare each label that `sent` has more of than `returned`.
fn Layout.can_spare(
  self,
  sent: Group,
  returned: Group,
  giver: Size,
  taker: Size,
  terms: Terms,
) -> Bool {
  proved require giver < @shares.of_fold.size and taker < @shares.of_fold.size
  proved require sent.has_labels_below(@dataset.label_totals.size)
  proved require terms.protected.is_for(@dataset)

  claim if result {
    every label: Int {
      @may_lose(
        giver,
        taker,
        label,
        (sent.examples.get(label) else 0) - (returned.examples.get(label) else 0),
        terms.last_example.scope(),
      )
    }
  }

  claim if result {
    every label, count in sent.examples {
      if count > (returned.examples.get(label) else 0) and @keeps_rounded(terms, label) {
        @goes_to_shorter(label, giver, taker)
      }
    }
  }

  claim if @sends_easily(sent, giver, taker, terms) { result }

  for label, count in sent.examples {
    lost = count - (returned.examples.get(label) else 0)
    if lost <= 0 or @can_pass(label, lost, giver, taker, terms) { continue }
    if terms.price != :undoing or not @can_wait(sent, label, lost, giver, taker) { return false }
  }

  true
}

// Whether `lost` examples of the label may go from `giver` to `taker`.
fn Layout.can_pass(self, label: Size, lost: Size, giver: Size, taker: Size, terms: Terms) -> Bool {
  proved require giver < @shares.of_fold.size and taker < @shares.of_fold.size
  proved require label < @dataset.label_totals.size and terms.protected.is_for(@dataset)

  claim if result {
    @may_lose(giver, taker, label, lost, terms.last_example.scope())
  }

  claim if result and lost > 0 and @keeps_rounded(terms, label) {
    @goes_to_shorter(label, giver, taker)
  }

  claim if terms.price == :rounding
      and lost == 1
      and @passes_easily(label, giver, taker, terms.protected) {
    result
  }

  if @would_leave_out(label, lost, giver) {
    return @can_give_up(label, lost, giver, taker, terms.last_example)
  }

  not @is_protected(label, terms.protected) or @can_pay(label, lost, giver, taker, terms.price)
}

// A label with this many groups or fewer is rare, and has too little to give way with.
const most_groups_of_rare = 20

fn Layout.is_protected(self, label: Size, protected: Protected) -> Bool {
  proved require label < @dataset.label_totals.size and protected.is_for(@dataset)

  claim result == @protects(protected, label)

  match protected {
    :every_label => true
    :all_but(other) => label != other
    :rarer_than(other) => rarity(@dataset, label) < rarity(@dataset, other)
    :rare_labels => @dataset.label_totals[label] <= most_groups_of_rare * @heaviest[label]
    :no_label => false
  }
}

// Whether it costs the label no more than the price, if `lost` examples go from `giver` to `taker`.
fn Layout.can_pay(self, label: Size, lost: Size, giver: Size, taker: Size, price: Price) -> Bool {
  proved require giver < @shares.of_fold.size and taker < @shares.of_fold.size
  proved require label < @dataset.label_totals.size

  claim if result and @has_rounded(label) and price is :nothing | :rounding and lost > 0 {
    @goes_to_shorter(label, giver, taker)
  }

  claim if price == :rounding and @goes_to_shorter(label, giver, taker) { result }

  tally = @tallies.examples[label]
  surplus = -tally.shortfall(@shares, giver)
  shortfall = tally.shortfall(@shares, taker)
  least = i128(lost - @heaviest[label]) * @shares.total
  match price {
    :nothing => surplus + shortfall >= i128(lost) * @shares.total
    _ if @must_round => surplus > 0 and shortfall > 0
    :rounding => surplus > 0 and shortfall > 0
    :one_group => min(surplus, shortfall) >= least
    :undoing => {
      was = @before_labels[label]
      (surplus >= least or tally.placed[giver] - lost >= was.placed[giver])
        and (shortfall >= least or tally.placed[taker] + lost <= was.placed[taker])
    }
  }
}

// Whether the label may stay as far off as the kept records left it. Otherwise the sizes would
// drift with each rarer label that `sent` is like, until this one had been made up.
fn Layout.can_wait(self, sent: Group, label: Size, lost: Size, giver: Size, taker: Size) -> Bool {
  proved require giver < @shares.of_fold.size and taker < @shares.of_fold.size
  proved require label < @dataset.label_totals.size
  proved require sent.has_labels_below(@dataset.label_totals.size)

  claim if result { @may_lose(giver, taker, label, lost, :all_labels) }

  tally = @tallies.examples[label]
  kept = @kept.examples[label]
  surplus = max(kept.shortfall(@shares, giver), 0) - tally.shortfall(@shares, giver)
  shortfall = tally.shortfall(@shares, taker) - min(kept.shortfall(@shares, taker), 0)

  // A small batch has to round for the sizes or for the label, and the one that's closer wins.
  is_further = kept.gap(@shares, taker, giver) > @kept.records.gap(@shares, giver, taker)
  spare = if is_further { @heaviest[label] } else { 0 }
  min(surplus, shortfall) >= i128(lost - spare) * @shares.total
    and not @would_leave_out(label, lost, giver)
    and sent.examples.any((other, _) => rarity(@dataset, other) < rarity(@dataset, label))
}

// Whether the fold wants a whole example of the label, and has none but those that it would lose.
fn Layout.would_leave_out(self, label: Size, lost: Size, fold: Size) -> Bool {
  proved require label < @dataset.label_totals.size and fold < @shares.of_fold.size

  claim result
    == (lost == held(@dataset.groups, @fold_of, fold, label)
      and wants_whole(@dataset.groups, @shares, fold, label))

  tally = @tallies.examples[label]
  tally.placed[fold] == lost and @shares.shortfall(fold, tally.total, 1) >= 0
}

// A fold that wants a whole example keeps one. The rule may let it give the label up if some fold
// goes without either way, or if the label can't be both trained on and tested.
fn Layout.can_give_up(
  self,
  label: Size,
  lost: Size,
  giver: Size,
  taker: Size,
  rule: LastExample,
) -> Bool {
  proved require giver < @shares.of_fold.size and taker < @shares.of_fold.size
  proved require label < @dataset.label_totals.size

  claim if result { @may_lose(giver, taker, label, lost, rule.scope()) }
  claim if result and @has_rounded(label) { rule == :goes_if_only_group and lost > 1 }

  match rule {
    :stays => false
    :goes_if_scarce_to_no_smaller =>
      @can_take_over(label, taker) and @shares.of_fold[taker] >= @shares.of_fold[giver]
    :goes_if_scarce => @can_take_over(label, taker)
    :goes_if_only_group => {
      // One example is only wanted whole by a fold that has every share, so that needs no
      // exception.
      is_only_group = lost > 1
        and lost == @dataset.label_totals[label]
        and not @dataset.in_closed_folds.has(label)
      @can_take_over(label, taker) or (is_only_group and @would_leave_out(label, lost, giver))
    }
  }
}

fn Layout.can_take_over(self, label: Size, fold: Size) -> Bool {
  proved require label < @dataset.label_totals.size and fold < @shares.of_fold.size

  claim if result {
    is_scarce(@dataset.groups, @shares, label)
      and is_left_out(@dataset.groups, @shares, @fold_of, fold, label)
  }

  claim if @has_rounded(label) { not result }

  @is_scarce[label] and @tallies.examples[label].leaves_out(@shares, fold)
}
