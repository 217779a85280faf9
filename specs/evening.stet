// The words and lemmas of the claims about evening out. None of this runs.

part of evening

// It's lowered by every exchange for the sizes, which is why they come to an end.
spec fn Layout.unevenness(self) -> Int { unevenness(@tallies.records, @shares) }

// There are no groups, and each label's counts are its shares rounded.
spec fn Layout.is_rounded(self) -> Bool {
  is_ungrouped(@dataset) and are_rounded(@dataset, @shares, @fold_of)
}

spec fn Layout.has_rounded(self, label: Int) -> Bool {
  is_label_rounded(@dataset.groups, @shares, @fold_of, label)
}

// Any label that's named is one of the dataset's.
spec fn Protected.is_for(self, dataset: Dataset) -> Bool {
  if self is :rarer_than(label) { label < dataset.label_totals.size }
}

spec fn Layout.protects(self, protected: Protected, label: Int) -> Bool {
  match protected {
    :every_label => true
    :all_but(other) => label != other
    :rarer_than(other) => is_rarer(@dataset.groups, label, other)
    :rare_labels =>
      total_in(@dataset.groups, label) <= most_groups_of_rare * (@heaviest.get(label) else 0)
    :no_label => false
  }
}

// The label is rounded, and with no groups, an exchange on these terms leaves it so.
spec fn Layout.keeps_rounded(self, terms: Terms, label: Int) -> Bool {
  terms.price is :nothing | :rounding
    and terms.last_example != :goes_if_only_group
    and @protects(terms.protected, label)
    and @has_rounded(label)
}

// The price is rounding, the group has one example of each of its labels, and each passes easily.
spec fn Layout.sends_easily(self, sent: Group, giver: Int, taker: Int, terms: Terms) -> Bool {
  terms.price == :rounding and every label, count in sent.examples {
    count == 1 and @passes_easily(label, giver, taker, terms.protected)
  }
}

// An example goes from too many to too few, or else isn't protected or one that `giver` must keep.
spec fn Layout.passes_easily(
  self,
  label: Int,
  giver: Int,
  taker: Int,
  protected: Protected,
) -> Bool {
  is_needed = held<Int>(@dataset.groups, @fold_of, giver, label) == 1
    and wants_whole(@dataset.groups, @shares, giver, label)
  @goes_to_shorter(label, giver, taker) or not (is_needed or @protects(protected, label))
}

spec fn SizeStep.is_cheap(self) -> Bool { self is :free | :rounding }

// With no groups, these steps only start at a gap that close sizes don't have.
spec fn SizeStep.needs_wide_gap(self, shares: Shares) -> Bool {
  self == :costly or (self == :undoing and shares.of_fold.size == 2)
}

spec fn Layout.is_close(self) -> Bool { are_close(@dataset.groups, @shares, @fold_of) }

spec fn Layout.is_stuck(self, group: Int) -> Bool {
  is_stuck(@dataset.groups, @shares, @fold_of, group)
}

spec fn are_batches(batches: [Batch], dataset: Dataset) -> Bool {
  every batch in batches { is_batch(batch, dataset) }
}

// The batches have every group that isn't kept, and no other.
spec fn Batches.cover(self, dataset: Dataset) -> Bool {
  are_batches(@in_order, dataset)
    and are_batches(@mixed, dataset)
    and every group in 0..dataset.groups.size {
      if is_free(dataset.groups, group) {
        any batch in @in_order { batch.groups.has(group) }
      }
    }
}

spec fn are_free(dataset: Dataset, numbers: [Size]) -> Bool {
  every group in numbers { is_free(dataset.groups, group) }
}

spec fn is_batch(batch: Batch, dataset: Dataset) -> Bool {
  are_free(dataset, batch.groups) and if is_ungrouped(dataset) { batch.unit == 1 }
}

// No fold lacks more than one record beyond a fold that has any.
spec fn are_within_one(records: Tally, shares: Shares) -> Bool {
  every a in 0..shares.of_fold.size {
    every b, count in records.placed {
      if count > 0 {
        records.lack(shares, a) - records.lack(shares, b) <= shares.total
      }
    }
  }
}

proof fn even_is_close(dataset: Dataset, shares: Shares, tallies: Tallies, fold_of: [Int]) {
  require is_complete(dataset.groups, shares, fold_of),
    tallies.are_recounts(dataset, shares, fold_of)
  require are_within_one(tallies.records, shares)

  claim if has_bounds(dataset, shares) { are_close(dataset.groups, shares, fold_of) }

  prove every fold in 0..shares.of_fold.size {
    lack_of(dataset.groups, shares, fold_of, fold, none) == tallies.records.lack(shares, fold)
  }

  prove every group in 0..dataset.groups.size {
    if has_bounds(dataset, shares) { held(dataset.groups, fold_of, fold_of[group], none) > 0 }
  } by {
    moving(dataset.groups, fold_of, fold_of.with_item_at(group, -1), group, fold_of[group])
  }

  if has_bounds(dataset, shares) { settling(dataset, shares, fold_of) }
}

proof fn runs_cover(turns: [Turn]) {
  decreases turns.size
  claim every turn in turns {
    any run in turns.chunks_by(it => it.label) { run.has(turn) }
  }

  claim every run in turns.chunks_by(it => it.label) {
    every turn in run { turns.has(turn) }
  }

  if turns.size > 0 { runs_cover(turns[turns.chunks_by(it => it.label)[0].size..]) }
}

spec fn Layout.lack(self, fold: Int, label: Int?) -> Int {
  lack_of(@dataset.groups, @shares, @fold_of, fold, label)
}

// Whether `giver` has too much of the label, and `taker` too little.
spec fn Layout.goes_to_shorter(self, label: Int, giver: Int, taker: Int) -> Bool {
  @lack(giver, label) < 0 and @lack(taker, label) > 0
}

// Whether any examples of the label that change folds go from too many to too few.
spec fn Layout.spares(self, group: Int, exchange: Exchange, label: Int) -> Bool {
  giver = @fold_of.get(group) else return false
  passed = @passed(group, exchange, label)
  (passed <= 0 or @goes_to_shorter(label, giver, exchange.taker))
    and (passed >= 0 or @goes_to_shorter(label, exchange.taker, giver))
}

spec fn Layout.spares_all(self, group: Int, exchange: Exchange) -> Bool {
  every label: Int { @spares(group, exchange, label) }
}

// Whether `giver` would still have an example if it lost this many, or doesn't want a whole one.
// A scarce label's last examples may also go to a fold that's left out of it. If the scope excepts
// only groups, so may all of a label's examples at once, to any fold.
spec fn Layout.may_lose(self, giver: Int, taker: Int, label: Int, lost: Int, scope: Scope) -> Bool {
  lost <= 0
    or lost != held(@dataset.groups, @fold_of, giver, label)
    or not wants_whole(@dataset.groups, @shares, giver, label)
    or (is_scarce(@dataset.groups, @shares, label)
      and is_left_out(@dataset.groups, @shares, @fold_of, taker, label))
    or (scope == :except_only_groups and lost == total_in(@dataset.groups, label))
}

spec fn LastExample.scope(self) -> Scope {
  if self == :goes_if_only_group { :except_only_groups } else { :all_labels }
}

// `before` has the folds that the groups were in.
spec fn Layout.keeps_examples(self, before: [Int], scope: Scope) -> Bool {
  keeps_examples(@dataset.groups, @shares, before, @fold_of, scope)
}

// How many more examples of the label the exchange sends than it returns.
spec fn Layout.passed(self, group: Int, exchange: Exchange, label: Int?) -> Int {
  returned = if exchange.partner is some(partner) {
    amount(@dataset.groups, partner, label)
  } else {
    0
  }

  amount(@dataset.groups, group, label) - returned
}

spec fn Layout.leaves_examples(self, group: Int, exchange: Exchange, scope: Scope) -> Bool {
  giver = @fold_of.get(group) else return false
  every label: Int {
    @may_lose(giver, exchange.taker, label, @passed(group, exchange, label), scope)
      and @may_lose(exchange.taker, giver, label, -@passed(group, exchange, label), scope)
  }
}

spec fn Layout.is_in_range(self, group: Int, exchange: Exchange) -> Bool {
  0 <= group < @fold_of.size
    and exchange.taker < @shares.of_fold.size
    and if exchange.partner is some(partner) { partner < @fold_of.size }
}

// The group goes to another fold that has a share, which is where any partner comes from. Neither
// of them is kept.
spec fn Layout.is_possible(self, group: Int, exchange: Exchange) -> Bool {
  giver = @fold_of.get(group) else return false
  (@shares.of_fold.get(exchange.taker) else 0) > 0
    and exchange.taker != giver
    and is_free(@dataset.groups, group)
    and if exchange.partner is some(partner) {
      @fold_of.get(partner) == exchange.taker and is_free(@dataset.groups, partner)
    }
}

spec fn Layout.narrows_gap(self, group: Int, exchange: Exchange) -> Bool {
  giver = @fold_of.get(group) else return false
  gap = @tallies.records.lack(@shares, exchange.taker) - @tallies.records.lack(@shares, giver)
  0 < @passed(group, exchange, none) * @shares.total < gap
}

// `after` has each group's fold once the exchange is made.
spec fn Layout.gives(self, group: Int, exchange: Exchange, after: [Int]) -> Bool {
  giver = @fold_of.get(group) else return false
  every fold: Int {
    every label: Int? {
      held(@dataset.groups, after, fold, label)
        == held<Int>(@dataset.groups, @fold_of, fold, label)
          + (if fold == exchange.taker { @passed(group, exchange, label) } else { 0 })
          - (if fold == giver { @passed(group, exchange, label) } else { 0 })
    }
  }
}

proof fn exchanging(layout: Layout, after: [Int], group: Int, exchange: Exchange) {
  spec groups = layout.dataset.groups
  spec before = layout.fold_of
  spec middle = if exchange.partner is some(partner) {
    before.with_item_at(partner, before[group])
  } else {
    before
  }

  require layout.is_possible(group, exchange), after == middle.with_item_at(group, exchange.taker)

  claim layout.gives(group, exchange, after)

  if exchange.partner is some(partner) { moving_to(groups, before, middle, partner, before[group]) }
  moving_to(groups, middle, after, group, exchange.taker)
}

proof fn exchanging_keeps_examples(layout: Layout, after: [Int], group: Int, exchange: Exchange) {
  spec groups = layout.dataset.groups
  spec before = layout.fold_of

  require layout.is_possible(group, exchange),
    layout.leaves_examples(group, exchange, :except_only_groups)
  require layout.gives(group, exchange, after)

  claim keeps_examples(groups, layout.shares, before, after, :except_only_groups)
  claim if layout.leaves_examples(group, exchange, :all_labels) {
    keeps_examples(groups, layout.shares, before, after, :all_labels)
  }

  giver = before[group]
  prove every label: Int {
    keeps_label(groups, layout.shares, before, after, label)
      or (has_one_group(groups, label) and not layout.leaves_examples(group, exchange, :all_labels))
  } by {
    passed = layout.passed(group, exchange, label)
    if not layout.leaves_examples(group, exchange, :all_labels)
        and passed != 0
        and passed.abs() == total_in(groups, label) {
      // A group that passes every example of a label is its only one.
      prove has_one_group(groups, label)
    } else if passed > 0 {
      losing_keeps_label(layout, after, label, giver, exchange.taker, passed)
    } else {
      losing_keeps_label(layout, after, label, exchange.taker, giver, -passed)
    }
  }
}

proof fn losing_keeps_label(
  layout: Layout,
  after: [Int],
  label: Int,
  giver: Int,
  taker: Int,
  lost: Int,
) {
  spec groups = layout.dataset.groups
  spec count = layout.shares.of_fold.size

  require 0 <= giver < count, 0 <= taker < count, giver != taker
  require lost >= 0, layout.may_lose(giver, taker, label, lost, :all_labels)
  require every fold in 0..count {
    change = if fold == giver { -lost } else if fold == taker { lost } else { 0 }
    held(groups, after, fold, label) == held<Int>(groups, layout.fold_of, fold, label) + change
  }

  claim keeps_label(groups, layout.shares, layout.fold_of, after, label)

  trading_places(groups, layout.shares, layout.fold_of, after, label, giver, taker)
}

proof fn exchanging_keeps_rounding(layout: Layout, after: [Int], group: Int, exchange: Exchange) {
  spec groups = layout.dataset.groups

  require layout.is_possible(group, exchange), layout.gives(group, exchange, after)

  claim every label: Int {
    if is_ungrouped(layout.dataset)
        and layout.has_rounded(label)
        and layout.spares(group, exchange, label) {
      is_label_rounded(groups, layout.shares, after, label)
    }
  } by {
    prove -1 <= layout.passed(group, exchange, label) <= 1
  }
}
