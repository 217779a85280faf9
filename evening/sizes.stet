// Evens out the folds' sizes.

part of evening

// The kinds of exchange that are made for the sizes, cheapest first. `:any_gap` is only used to
// avoid the two after it, which are the last resorts.
table SizeStep | price: Price | threshold: Threshold  | last_example: LastExample {
  free         | :nothing     | :any_gap              | :stays
  rounding     | :rounding    | :two_groups           | :stays
  costly       | :one_group   | :wide                 | :stays
  undoing      | :undoing     | :two_new_groups       | :stays
  any_gap      | :one_group   | :any_gap              | :stays
  scarce_label | :one_group   | :off_share            | :goes_if_scarce
  only_group   | :one_group   | :off_share_or_starved | :goes_if_only_group
}

fn SizeStep.terms(self) -> Terms {
  Terms { price: @price, protected: :every_label, last_example: @last_example }
}

// Whether the sizes are so close that moving one record couldn't help.
fn Layout.are_sizes_even(self) -> Bool {
  claim if result and has_bounds(@dataset, @shares) { @is_close() }

  widest = widest_gap(@tallies.records, @kept.records, @shares)
  proof if widest <= @shares.total and has_bounds(@dataset, @shares) {
    even_is_close(@dataset, @shares, @tallies, @fold_of)
  }

  widest <= @shares.total
}

fn Layout.even_sizes(edit self, batches: Batches) {
  proved require batches.cover(@dataset)

  claim @keeps_examples(old @fold_of, :all_labels)
  claim if has_bounds(@dataset, @shares) { @is_close() }
  claim if has_bounds(@dataset, @shares) and (old self).is_rounded() { @is_rounded() }

  @use_up(batches, :free)
  @use_up(batches, :rounding)
  @use_up(batches, :costly)
}

// Takes labels from folds that want them, but only for what other groups can't make up.
fn Layout.resort_to(edit self, resort: SizeStep, batches: Batches) {
  proved require batches.cover(@dataset)

  claim @keeps_examples(old @fold_of, resort.last_example.scope())
  claim if (old self).is_rounded() { @fold_of == old @fold_of }

  if @needs_resort(resort, batches.in_order) {
    @use_up(batches, :any_gap)
    @use_up(batches, resort)
  }
}

// Whether there's now a move that only the resort allows.
fn Layout.needs_resort(self, resort: SizeStep, batches: [Batch]) -> Bool {
  proved require are_batches(batches, @dataset)

  claim if @is_rounded() { not result }

  if @are_sizes_even() { return false }

  no_partners = List.filled(@shares.fold_count(), List<Size>())
  for batch in batches {
    least_records = resort.threshold.in_records(batch.unit, @shares)
    for group in batch.groups {
      exchange = @best_exchange(group, no_partners, least_records, resort) else continue
      for label, count in @dataset.groups[group].examples {
        if @can_give_up(label, count, @fold_of[group], exchange.taker, resort.last_example) {
          return true
        }
      }
    }
  }

  false
}

// Exchanges take a dozen sweeps at most on every mix that's been tried. But only the whole of a
// large batch has all its swaps, so this limit is what keeps the time from growing with the square
// of the groups. With no groups there are no swaps, and the exact bounds need every sweep.
const most_sweeps = 30

// Makes exchanges of one kind, until there are none left or the sizes are even.
fn Layout.use_up(edit self, batches: Batches, step: SizeStep) {
  proved require batches.cover(@dataset)

  claim @keeps_examples(old @fold_of, step.last_example.scope())
  claim if (old self).is_rounded() and step.is_cheap() { @is_rounded() }
  claim if has_bounds(@dataset, @shares) and step == :rounding { @is_close() }
  claim if is_ungrouped(@dataset) and step.needs_wide_gap(@shares) and (old self).is_close() {
    @fold_of == old @fold_of
  }

  is_limited = @dataset.groups.any(group => group.size > 1)
  var has_changed = true, sweeps_left = most_sweeps
  while has_changed and sweeps_left > 0 and not @are_sizes_even() {
    decreases @unevenness() + Int(has_changed)
    invariant is_limited or sweeps_left > 0
    invariant if is_ungrouped(@dataset) and step == :rounding and not has_changed {
      is_settled(@dataset.groups, @shares, @fold_of)
    }

    has_changed = @sweep(batches.in_order, step)
    if has_changed { _ = @sweep(batches.mixed, step) }
    if is_limited { sweeps_left -= 1 }
  }

  proof if has_bounds(@dataset, @shares) and step == :rounding and not has_changed {
    settling(@dataset, @shares, @fold_of)
  }
}

// Offers every group once, and returns whether any was taken.
fn Layout.sweep(edit self, batches: [Batch], step: SizeStep) -> Bool {
  proved require are_batches(batches, @dataset)

  claim @unevenness() + Int(result) <= (old self).unevenness()
  claim @keeps_examples(old @fold_of, step.last_example.scope())
  claim result or @fold_of == old @fold_of
  claim if (old self).is_rounded() and step.is_cheap() { @is_rounded() }
  claim if is_ungrouped(@dataset) and step == :rounding and not result {
    every batch in batches {
      every group in batch.groups { @is_stuck(group) }
    }
  }

  claim if is_ungrouped(@dataset) and step.needs_wide_gap(@shares) and (old self).is_close() {
    not result
  }

  var has_changed = false
  for at, batch in batches {
    // Each exchange lowers a whole number that's never negative, which is why the sweeps end.
    invariant @unevenness() + Int(has_changed) <= (old self).unevenness()
    invariant has_changed or @fold_of == old @fold_of
    invariant if is_ungrouped(@dataset) and step == :rounding and not has_changed {
      every done in 0..at {
        every group in batches[done].groups { (old self).is_stuck(group) }
      }
    }

    if not @improve(batch.groups, step.threshold.in_records(batch.unit, @shares), step) { continue }
    if @are_sizes_even() { return true }

    has_changed = true
  }

  has_changed
}

// Offers each of the batch's groups to the other folds, and returns whether any was taken.
fn Layout.improve(edit self, batch: [Size], least_records: Int, step: SizeStep) -> Bool {
  proved require are_free(@dataset, batch)

  claim @unevenness() + Int(result) <= (old self).unevenness()
  claim @keeps_examples(old @fold_of, step.last_example.scope())
  claim result or @fold_of == old @fold_of
  claim if (old self).is_rounded() and step.is_cheap() { @is_rounded() }
  claim if is_ungrouped(@dataset) and step == :rounding and least_records <= 2 and not result {
    every group in batch { @is_stuck(group) }
  }

  claim if (old self).is_close()
      and least_records >= 2 * size_limit(@shares.of_fold.size)
      and step != :only_group {
    not result
  }

  // Each fold's groups of the batch that it hasn't yet given in exchange, with the smallest last.
  var partners = List.filled(@shares.fold_count(), List<Size>())
  for group in batch { partners[@fold_of[group]].push(group) }

  var has_changed = false
  for at, group in batch {
    invariant has_changed or @fold_of == old @fold_of
    invariant if is_ungrouped(@dataset)
        and step == :rounding
        and least_records <= 2
        and not has_changed {
      every done in 0..at { (old self).is_stuck(batch[done]) }
    }

    exchange = @best_exchange(group, partners, least_records, step) else continue
    @make(group, exchange)
    if exchange.partner is not none { _ = partners[exchange.taker].pop() }
    has_changed = true
  }

  has_changed
}

// Finds the shortest fold that can take the group, either outright or for its smallest of the
// batch.
fn Layout.best_exchange(
  self,
  group: Size,
  partners: [List<Size>],
  least_records: Int,
  step: SizeStep,
) -> Exchange? {
  proved require is_free(@dataset.groups, group) and partners.size == @shares.of_fold.size
  proved require every listed in partners { are_free(@dataset, listed) }

  claim if result is some(exchange) {
    @is_possible(group, exchange)
      and @narrows_gap(group, exchange)
      and @leaves_examples(group, exchange, step.last_example.scope())
  }

  claim if result is some(exchange) and @is_rounded() and step.is_cheap() {
    @spares_all(group, exchange)
  }

  claim if result is none and is_ungrouped(@dataset) and step == :rounding and least_records <= 2 {
    @is_stuck(group)
  }

  claim if @is_close()
      and least_records >= 2 * size_limit(@shares.of_fold.size)
      and step != :only_group {
    result is none
  }

  giver_shortfall = @tallies.records.shortfall(@shares, @fold_of[group])
  var best: Exchange? = none, widest: i128 = 0
  for taker, share in @shares.of_fold {
    invariant if best is none { widest == 0 }

    gap = @tallies.records.shortfall(@shares, taker) - giver_shortfall
    if share == 0 or gap <= max(widest, @shares.total) { continue }
    if not @reaches(step.threshold, least_records, group, taker) { continue }

    for partner in [none, partners[taker].last()] {
      if @serves_sizes(group, Exchange { taker, partner }, gap, step) {
        best = Exchange { taker, partner }
        widest = gap
        break
      }
    }
  }

  best
}

// Whether the sizes are far enough off to send the group to `taker`. `least_records` is what the
// threshold comes to for the group's batch.
fn Layout.reaches(
  self,
  threshold: Threshold,
  least_records: Int,
  group: Size,
  taker: Size,
) -> Bool {
  proved require group < @fold_of.size and taker < @shares.of_fold.size

  giver = @fold_of[group]
  surplus = -@tallies.records.shortfall(@shares, giver)
  shortfall = @tallies.records.shortfall(@shares, taker)
  least = i128(least_records) * @shares.total
  match threshold {
    :any_gap | :two_groups | :wide => surplus + shortfall >= least

    // Otherwise a common label would pay for the kept records' gap again in every batch.
    :two_new_groups => surplus + shortfall >= least
      and not @tallies.records.inherits_gap(@kept.records, @shares, giver, taker)

    // These go by the fold that's further off, which may be empty while several others are each
    // only a little too full.
    :off_share => max(surplus, shortfall) >= least
    :off_share_or_starved =>
      max(surplus, shortfall) >= least or @is_starved_of(taker, @dataset.groups[group])
  }
}

// Whether the fold has under half its share of records, and room for a group that's no more than
// half examples of a label of its own. One large group would otherwise let a trace of such labels
// keep the fold empty, by making its whole share too small a gap to count.
fn Layout.is_starved_of(self, fold: Size, group: Group) -> Bool {
  proved require fold < @shares.of_fold.size and group.has_labels_below(@dataset.label_totals.size)

  shortfall = @tallies.records.shortfall(@shares, fold)
  shortfall > i128(@tallies.records.placed[fold]) * @shares.total
    and shortfall >= i128(group.size) * @shares.total
    and group.examples.any(
      (label, count) => count == @dataset.label_totals[label] and 2 * count <= group.size
    )
}

// Whether the exchange narrows the `gap` between the two folds' sizes, at a cost that's allowed.
fn Layout.serves_sizes(self, group: Size, exchange: Exchange, gap: i128, step: SizeStep) -> Bool {
  proved require @is_in_range(group, exchange)

  claim if result { @leaves_examples(group, exchange, step.last_example.scope()) }
  claim if result and @is_rounded() and step.is_cheap() { @spares_all(group, exchange) }
  claim if is_ungrouped(@dataset)
      and step == :rounding
      and gap > @shares.total
      and exchange.partner is none
      and @spares_all(group, exchange) {
    result
  }

  if exchange.partner is some(partner) and @fold_of[partner] != exchange.taker { return false }

  0 < i128(@net_sent(group, exchange, none)) * @shares.total < gap
    and @can_afford(group, exchange, step.terms())
}
