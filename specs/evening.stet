// The words and lemmas of evening.stet's claims. None of this runs.

part of evening

// It's lowered by every exchange, which is why they come to an end.
spec fn Layout.unevenness(self) -> Int { unevenness(@tallies.records, @shares) }

// There are no groups, each record has one label, and each label's counts are its shares rounded.
spec fn Layout.is_rounded(self) -> Bool {
  is_simple(@dataset) and are_rounded(@dataset, @shares, @fold_of)
}

spec fn Layout.is_close(self) -> Bool { are_close(@dataset.groups, @shares, @fold_of) }

spec fn Layout.is_stuck(self, group: Int) -> Bool {
  is_stuck(@dataset.groups, @shares, @fold_of, group)
}

spec fn are_batches(batches: [Batch], dataset: Dataset) -> Bool {
  every batch in batches { is_batch(batch, dataset) }
}

spec fn is_batch(batch: Batch, dataset: Dataset) -> Bool {
  (every group in batch.groups { group < dataset.groups.size })
    and if is_simple(dataset) { batch.unit == 1 }
}

spec fn are_within_one(records: Tally, shares: Shares) -> Bool {
  every a in 0..shares.of_fold.size {
    every b in 0..shares.of_fold.size {
      records.lack(shares, a) - records.lack(shares, b) <= shares.total
    }
  }
}

proof fn even_is_close(dataset: Dataset, shares: Shares, tallies: Tallies, fold_of: [Int]) {
  require is_complete(dataset.groups, shares, fold_of),
    tallies.are_recounts(dataset, shares, fold_of)
  require are_within_one(tallies.records, shares)

  claim if is_simple(dataset) { are_close(dataset.groups, shares, fold_of) }

  prove every fold in 0..shares.of_fold.size {
    lack_of(dataset.groups, shares, fold_of, fold, none) == tallies.records.lack(shares, fold)
  }

  if is_simple(dataset) { settled_is_close(dataset, shares, fold_of) }
}

proof fn runs_cover(turns: [Turn]) {
  decreases turns.size
  claim every turn in turns {
    any run in turns.chunks_by(it => it.label) { run.has(turn) }
  }

  claim every run in turns.chunks_by(it => it.label) {
    every turn in run { turns.has(turn) }
  }

  if turns.size > 0 { runs_cover(turns[turns.chunks_by(it => it.label)[0].size..]) }
}

spec fn Layout.lack(self, fold: Int, label: Int?) -> Int {
  lack_of(@dataset.groups, @shares, @fold_of, fold, label)
}

// Whether `giver` has too much of the label, and `taker` too little.
spec fn Layout.goes_to_shorter(self, label: Int, giver: Int, taker: Int) -> Bool {
  @lack(giver, label) < 0 and @lack(taker, label) > 0
}

spec fn Layout.keeps_rounded(self, group: Int, exchange: Exchange) -> Bool {
  exchange.partner is none
    and rounds_other_way(@dataset.groups, @shares, @fold_of, group, exchange.taker)
}

// Whether the fold would still have an example if it lost this many, or doesn't want a whole one.
spec fn Layout.can_lose(self, fold: Int, label: Int, lost: Int) -> Bool {
  lost <= 0
    or lost != held(@dataset.groups, @fold_of, fold, label)
    or not wants_whole(@dataset.groups, @shares, fold, label)
}

// How many more examples of the label the exchange sends than it returns.
spec fn Layout.passed(self, group: Int, exchange: Exchange, label: Int?) -> Int {
  returned = if exchange.partner is some(partner) {
    amount(@dataset.groups, partner, label)
  } else {
    0
  }

  amount(@dataset.groups, group, label) - returned
}

spec fn Layout.leaves_examples(self, group: Int, exchange: Exchange) -> Bool {
  giver = @fold_of.get(group) else return false
  every label: Int {
    @can_lose(giver, label, @passed(group, exchange, label))
      and @can_lose(exchange.taker, label, -@passed(group, exchange, label))
  }
}

spec fn Layout.narrows_gap(self, group: Int, exchange: Exchange) -> Bool {
  giver = @fold_of.get(group) else return false
  if (@shares.of_fold.get(exchange.taker) else 0) == 0 { return false }
  if exchange.partner is some(partner) and @fold_of.get(partner) != exchange.taker { return false }

  returned = if exchange.partner is some(partner) { @dataset.groups[partner].size } else { 0 }
  gap = @tallies.records.lack(@shares, exchange.taker) - @tallies.records.lack(@shares, giver)
  0 < (@dataset.groups[group].size - returned) * @shares.total < gap
}

proof fn exchanging_keeps_examples(layout: Layout, after: [Int], group: Int, exchange: Exchange) {
  spec groups = layout.dataset.groups
  spec before = layout.fold_of
  spec middle = if exchange.partner is some(partner) {
    before.with_item_at(partner, before[group])
  } else {
    before
  }

  require layout.narrows_gap(group, exchange), layout.leaves_examples(group, exchange)
  require after == middle.with_item_at(group, exchange.taker)

  claim keeps_examples(groups, layout.shares, before, after)

  giver = before[group]
  prove giver != exchange.taker
  if exchange.partner is some(partner) { moving_to(groups, before, middle, partner, giver) }
  moving_to(groups, middle, after, group, exchange.taker)
  prove every fold in 0..layout.shares.of_fold.size {
    every label: Int {
      if is_left_out(groups, layout.shares, after, fold, label) {
        is_left_out(groups, layout.shares, before, fold, label)
      }
    }
  } by {
    passed = layout.passed(group, exchange, label)
    lost = if fold == giver { passed } else if fold == exchange.taker { -passed } else { 0 }
    prove held(groups, after, fold, label) == held(groups, before, fold, label) - lost
    prove layout.can_lose(fold, label, lost)
  }
}
