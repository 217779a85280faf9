// Where the groups are while the folds are evened out, and how an exchange changes that. Every
// stage works on this.

part of evening

// `heaviest` has, for each label, the most examples of it in a group that isn't kept. `must_round`
// says that there are no groups and each record has one label, so no label may pay more than its
// rounding. `kept` counts the kept groups as if there were no others, and `before_labels` has each
// label's counts from before the labels were evened.
type Layout {
  dataset: read Dataset,
  shares: read Shares,
  heaviest: List<Size>,
  is_scarce: List<Bool>,
  must_round: Bool,
  kept: Tallies,
  before_labels: List<Tally>,
  tallies: Tallies,
  fold_of: List<Size>,
}
  claim is_complete(@dataset.groups, @shares, @fold_of)
  claim @tallies.are_recounts(@dataset, @shares, @fold_of)
  claim @heaviest.size == @dataset.label_totals.size and @before_labels.size == @heaviest.size
  claim every tally in @before_labels { tally.placed.size == @shares.of_fold.size }
  claim @kept.has_shape(@dataset, @shares) and if is_ungrouped(@dataset) { @kept.are_empty() }
  claim @is_scarce.size == @heaviest.size and every label, scarce in @is_scarce {
    if scarce { is_scarce(@dataset.groups, @shares, label) }
  }

fn Layout.new(
  dataset: Dataset,
  shares: Shares,
  take tallies: Tallies,
  take fold_of: List<Size>,
) -> Layout {
  proved require is_complete(dataset.groups, shares, fold_of)
  proved require tallies.are_recounts(dataset, shares, fold_of)

  claim identical(result.dataset, dataset) and identical(result.shares, shares)
  claim result.fold_of == fold_of

  var (_, kept) = place_kept(dataset, shares)
  is_scarce = scarce_labels(dataset, shares, kept)
  kept.forget_unplaced()
  Layout {
    dataset,
    shares,
    heaviest: heaviest_groups(dataset),
    is_scarce,
    must_round: dataset.groups.all(group => group.size <= 1 and group.examples.size == group.size),
    kept,
    before_labels: tallies.examples,
    tallies,
    fold_of,
  }
}

fn heaviest_groups(dataset: Dataset) -> List<Size> {
  claim result.size == dataset.label_totals.size

  var heaviest = List<Size>.filled(dataset.label_totals.size, 0)
  for group in dataset.groups {
    if not group.is_free() { continue }

    for label, count in group.examples { heaviest[label] = max(heaviest[label], count) }
  }

  heaviest
}

// A label is scarce if it has too few groups for all the folds that want a whole example of it.
// `kept` has just the kept groups placed, since those only count for the folds that they're in.
fn scarce_labels(dataset: Dataset, shares: Shares, kept: Tallies) -> List<Bool> {
  proved require kept.are_recounts(dataset, shares, kept_folds(dataset.groups, shares))

  claim result.size == dataset.label_totals.size
  claim every label, scarce in result { scarce == is_scarce(dataset.groups, shares, label) }

  var group_counts = List<Size>.filled(dataset.label_totals.size, 0)
  for at, group in dataset.groups {
    invariant every label, count in group_counts {
      count == dataset.groups[..at].count(done => done.is_free() and done.examples.has(label))
    }

    if not group.is_free() { continue }

    spec before = group_counts
    for label, _ in group.examples {
      invariant every other, count in group_counts {
        count == before[other] + Int(group.examples.has(other) and not _rest.has(other))
      }

      group_counts[label] += 1
    }
  }

  List.filled_by(group_counts.size, label => {
    group_counts[label] < kept.examples[label].how_many_left_out(shares)
  })
}

// The size of the largest group that isn't kept, but at most three times their average. Otherwise
// one giant would stop a long tail of small groups from being evened out.
fn usual_largest(dataset: Dataset) -> Size {
  claim if is_ungrouped(dataset) { result <= 1 }

  sizes = dataset.groups.map(group => if group.is_free() { group.size } else { 0 })
  prove sizes.sum() <= dataset.record_count by {
    spec numbers = range_list(0, sizes.size)
    prove sizes == numbers.map(group => sizes[group])
    sum_le(numbers, group => sizes[group], group => amount(dataset.groups, group, none))
  }

  count = dataset.groups.count(group => group.is_free())
  if count == 0 { 0 } else { min(sizes.max() else never, 3 * sizes.sum() / count) }
}

fn rarity(dataset: Dataset, label: Size) -> (Size, Size) {
  proved require label < dataset.label_totals.size

  (dataset.label_totals[label], label)
}

// The most that any fold lacks beyond one that has something to give. A fold that's too full of
// kept records would otherwise have every group offered again and again, to no end.
fn widest_gap(tally: Tally, kept: Tally, shares: Shares) -> i128 {
  proved require tally.placed.size == shares.of_fold.size and kept.placed.size == tally.placed.size

  claim every giver in 0..shares.of_fold.size {
    every taker in 0..shares.of_fold.size {
      if tally.placed[giver] > kept.placed[giver] {
        tally.lack(shares, taker) - tally.lack(shares, giver) <= result
      }
    }
  }

  claim any giver in 0..shares.of_fold.size {
    any taker in 0..shares.of_fold.size {
      tally.lack(shares, taker) - tally.lack(shares, giver) == result
    }
  }

  shortfalls = List.filled_by(shares.fold_count(), fold => tally.shortfall(shares, fold))
  prove every fold in 0..shares.of_fold.size { shortfalls[fold] == tally.lack(shares, fold) }
  most = shortfalls.max() else never
  var widest: i128 = 0
  for giver, shortfall in shortfalls {
    invariant every done in 0..giver {
      if tally.placed[done] > kept.placed[done] { most - shortfalls[done] <= widest }
    }

    if tally.placed[giver] > kept.placed[giver] { widest = max(widest, most - shortfall) }
  }

  widest
}

fn Layout.widest_gap_of(self, label: Size) -> i128 {
  proved require label < @dataset.label_totals.size

  claim @is_gap_of(label, result)

  proof two_lacks_cancel(@dataset.groups, @shares, @fold_of)
  tally = @tallies.examples[label]
  prove every fold in 0..@shares.of_fold.size { tally.lack(@shares, fold) == @lack(fold, label) }
  widest_gap(tally, @kept.examples[label], @shares)
}

// A group goes to `taker`, and `partner`, if there is one, goes from there to the group's old fold.
type Exchange { taker: Size, partner: Size? }

const no_group = Group { size: 0, examples: Map() }

// How many more examples of the label the exchange sends than it returns, or with no label, how
// many more records.
fn Layout.net_sent(self, group: Size, exchange: Exchange, label: Size?) -> Int {
  proved require @is_in_range(group, exchange)

  claim result == @passed(group, exchange, label)

  returned = if exchange.partner is some(partner) {
    @dataset.groups[partner].amount_of(label)
  } else {
    0
  }

  @dataset.groups[group].amount_of(label) - returned
}

fn Layout.make(edit self, group: Size, exchange: Exchange) {
  proved require @is_possible(group, exchange)
    and @leaves_examples(group, exchange, :except_only_groups)

  claim if (old self).narrows_gap(group, exchange) { @unevenness() < (old self).unevenness() }
  claim @keeps_examples(old @fold_of, :except_only_groups)
  claim if (old self).leaves_examples(group, exchange, :all_labels) {
    @keeps_examples(old @fold_of, :all_labels)
  }

  claim (old self).gives(group, exchange, @fold_of)
  claim if exchange.partner is none {
    @fold_of == (old @fold_of).with_item_at(group, exchange.taker)
  }

  claim every label: Int {
    if is_ungrouped(@dataset)
        and (old self).has_rounded(label)
        and (old self).spares(group, exchange, label) {
      @has_rounded(label)
    }
  }

  giver = @fold_of[group]
  spec before = @tallies.records
  if exchange.partner is some(partner) { @move(partner, giver) }
  @move(group, exchange.taker)
  proof {
    exchanging(old self, @fold_of, group, exchange)
    exchanging_keeps_examples(old self, @fold_of, group, exchange)
    exchanging_keeps_rounding(old self, @fold_of, group, exchange)
    if (old self).narrows_gap(group, exchange) {
      passing_evens(before, @tallies.records, @shares, giver, exchange.taker)
    }
  }
}

fn Layout.move(edit self, group: Size, fold: Size) {
  proved require is_free(@dataset.groups, group) and fold != @fold_of[group]
  proved require fold < @shares.of_fold.size and @shares.of_fold[fold] > 0

  claim @fold_of == (old @fold_of).with_item_at(group, fold)
  claim every other in 0..@shares.of_fold.size {
    passed = @dataset.groups[group].size * @shares.total
    @tallies.records.lack(@shares, other)
      == (old @tallies).records.lack(@shares, other)
        + (if other == (old @fold_of)[group] { passed } else { 0 })
        - (if other == fold { passed } else { 0 })
  }

  @tallies.move(@dataset, @shares, edit @fold_of, group, fold)
  proof moving_to(@dataset.groups, old @fold_of, @fold_of, group, fold)
}
