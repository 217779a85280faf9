// Evens out the labels that placement left uneven.
//
// A common label is mostly placed in the turns of rarer ones, and their errors add up in it as they
// do in the sizes. The rarest label is evened first. Its exchanges may upset commoner labels and
// the sizes, which have more groups to make that up with, and are evened afterward.

part of evening

// The kinds of exchange that are made for a label, cheapest first. The price protects each rarer
// label, and each commoner one too if the step spares them. If it spares the sizes, they end no
// further apart.
table LabelStep  | price: Price | threshold: Threshold | spares_commoner: Bool | spares_sizes: Bool {
  free           | :nothing     | :any_gap             | true                  | true
  keeping_sizes  | :rounding    | :two_groups          | false                 | true
  keeping_labels | :rounding    | :two_groups          | true                  | false
  outright       | :rounding    | :two_groups          | false                 | false
  costly         | :one_group   | :wide                | false                 | false
}

// One step has no swaps so that a single pass finds all its moves, as a tree needs.
fn LabelStep.may_swap(self) -> Bool { self != :outright }

// The label that's being evened, and the kind of exchange that's being tried for it.
type Aim { label: Size, step: LabelStep }

// Whether the labels need evening one at a time, and whether that would be too much work.
type Survey = even | uneven(Plan) | too_tangled

// `labels` has the rarest first, and `holders` has the groups that have each label.
type Plan { labels: List<Size>, holders: List<List<Size>>, search: Search }

// `row` has every group that isn't kept, with those that were placed for one label side by side.
type Search { row: List<Size>, of_group: List<Entry> }

// `place` is the group's position in the row, and a gap is measured in `unit` examples to see if
// it's worth moving the group. `tangles` counts its labels that cut across commoner ones.
type Entry { place: Size, unit: Size, tangles: Size }

fn Layout.are_labels_even(self) -> Bool {
  claim if @is_rounded() { result }
  claim if result and @is_tree() { @is_rounded() }

  for label in 0..@dataset.label_totals.size {
    invariant if @is_tree() {
      every done in 0..label { @has_rounded(done) }
    }

    if not is_narrow(@widest_gap_of(label), @shares) { return false }
  }

  true
}

// A label is even enough if no fold lacks two more examples than another, as when they're rounded.
fn is_narrow(gap: i128, shares: Shares) -> Bool { gap < 2 * i128(shares.total) }

fn Layout.survey_labels(self, turns: [Turn]) -> Survey {
  proved require every turn in turns { turn.group < @fold_of.size }

  claim if @is_rounded() { result is :even }
  claim match result {
    :even => if @is_tree() { @is_rounded() }
    :uneven(plan) => plan.is_for(@dataset, @shares)
    :too_tangled => not @is_tree()
  }

  if @are_labels_even() { return :even }

  labels = rarest_first(@dataset)
  row = mixed_row(@dataset, turns)
  holders = order.list_holders(@dataset, row)
  search = Search.new(@dataset, row, find_tangles(@dataset, labels, holders))
  if search.is_too_tangled() { :too_tangled } else { :uneven(Plan { labels, holders, search }) }
}

// The sizes may later undo what evening the labels does to these.
fn Layout.note_counts_before_labels(edit self) { @before_labels = @tallies.examples }

fn Layout.even_labels(edit self, plan: Plan) {
  proved require plan.is_for(@dataset, @shares)

  claim @keeps_examples(old @fold_of, :all_labels)
  claim if @is_tree() { @is_rounded() }

  @even_each(plan)

  // A group can't leave while it's a fold's only one of a commoner label, which has more by now.
  if @tallies.examples.any(tally => tally.leaves_any_out(@shares)) { @even_each(plan) }
}

fn Layout.even_each(edit self, plan: Plan) {
  proved require plan.is_for(@dataset, @shares)

  claim @keeps_examples(old @fold_of, :all_labels)
  claim if @is_tree() { @is_rounded() }

  for at, label in plan.labels {
    invariant if @is_tree() {
      every done in 0..at { @has_rounded(plan.labels[done]) }
    }

    @even_label(label, plan.holders[label], plan.search)
  }
}

fn rarest_first(dataset: Dataset) -> List<Size> {
  claim are_ranked(result, dataset)

  List
    .filled_by(dataset.label_totals.size, label => Size(label))
    .sorted_by(label => rarity(dataset, label))
}

fn Search.new(dataset: Dataset, take row: List<Size>, is_tangle: [Bool]) -> Search {
  proved require every group in row { group < dataset.groups.size }
  proved require is_tangle.size == dataset.label_totals.size

  claim result.row == row and result.of_group.size == dataset.groups.size
  claim if is_ungrouped(dataset) and not is_tangle.has(true) {
    every entry in result.of_group { entry.unit == 1 and entry.tangles == 0 }
  }

  var place_of = List<Size>.filled(dataset.groups.size, 0)
  for place, group in row { place_of[group] = place }

  usual = usual_largest(dataset)
  of_group = List.filled_by(dataset.groups.size, group => Entry {
    place: place_of[group],
    unit: max(usual, dataset.groups[group].size),
    tangles: dataset.groups[group].examples.count((label, _) => is_tangle[label]),
  })

  Search { row, of_group }
}

// A group is offered for each of its labels, several times over, and one that has more than a few
// tangles is nearly always refused. That takes minutes in a large dataset, which is better left to
// `even_jointly`.
const few_tangles = 3
const most_tangles = 1_000_000

fn Search.is_too_tangled(self) -> Bool {
  proved require every group in @row { group < @of_group.size }

  claim if result {
    any entry in @of_group { entry.tangles > 0 }
  }

  var total: i128 = 0
  for group in @row {
    tangles = @of_group[group].tangles
    if tangles > few_tangles { total += tangles }
  }

  total > most_tangles
}

// A label is a tangle unless all its groups have the same next commoner label, so a tree has none.
// `labels` has the rarest first.
fn find_tangles(dataset: Dataset, labels: [Size], holders: [List<Size>]) -> List<Bool> {
  proved require are_holders(holders, dataset) and are_ranked(labels, dataset)

  claim result.size == holders.size
  claim if is_ungrouped(dataset) and are_nested(dataset.groups) { not result.has(true) }

  var next_commoner = List<Size?>.filled(dataset.groups.size, none)
  var is_tangle = List.filled(holders.size, false)
  for at, label in reverse labels {
    invariant if is_ungrouped(dataset) and are_nested(dataset.groups) {
      not is_tangle.has(true)
        and every left in 0..at { agree_on(next_commoner, dataset, labels[left]) }
    }

    groups = holders[label]
    is_tangle[label] = groups.any(group => next_commoner[group] != next_commoner[groups[0]])
    spec before = next_commoner
    for done, group in groups {
      invariant every other, value in next_commoner {
        value == if groups[..done].has(other) { some(label) } else { before[other] }
      }

      next_commoner[group] = label
    }

    prove every left in 0..at {
      if is_ungrouped(dataset) and are_nested(dataset.groups) {
        agree_on(next_commoner, dataset, labels[left])
      }
    } by {
      marking_agrees(dataset, before, next_commoner, label, labels[left])
    }
  }

  is_tangle
}

// `holders` has the groups that have the label.
fn Layout.even_label(edit self, label: Size, holders: [Size], search: Search) {
  proved require label < @dataset.label_totals.size and is_search(search, @dataset, @shares)
  proved require lists_holders(holders, @dataset, label)

  claim @keeps_examples(old @fold_of, :all_labels)
  claim if @is_tree() and (old self).has_rounded_rarer(label) {
    @has_rounded_rarer(label) and @has_rounded(label)
  }

  for round in 0..most_rounds {
    invariant if @is_tree() and (old self).has_rounded_rarer(label) {
      @has_rounded_rarer(label) and (round == 0 or @has_rounded(label))
    }

    // The steps that spare the sizes always find a little more to do, and aren't worth a round.
    var was_far_off = false
    for at, step in LabelStep.all {
      // A tree's label is rounded before the costly step, so that has nothing to do.
      invariant if @is_tree() and (old self).has_rounded_rarer(label) {
        @has_rounded_rarer(label) and (at <= Int(LabelStep.outright) or @has_rounded(label))
      }

      has_changed = @offer_all(Aim { label, step }, holders, search)
      if has_changed and not step.spares_sizes { was_far_off = true }
    }

    if not was_far_off { return }
  }
}

// Offers each of the label's groups once, until it's even. Returns whether any was taken.
fn Layout.offer_all(edit self, aim: Aim, holders: [Size], search: Search) -> Bool {
  proved require aim.label < @dataset.label_totals.size and is_search(search, @dataset, @shares)
  proved require lists_holders(holders, @dataset, aim.label)

  claim @keeps_examples(old @fold_of, :all_labels)
  claim if (old self).has_rounded(aim.label) { @fold_of == old @fold_of }
  claim if @is_tree() and aim.step != :costly and (old self).has_rounded_rarer(aim.label) {
    @has_rounded_rarer(aim.label)
  }

  claim if @is_tree() and aim.step == :outright { @has_rounded(aim.label) }

  var has_changed = false, widest = @widest_gap_of(aim.label)
  for at, group in holders {
    invariant @is_gap_of(aim.label, widest)
    invariant if @is_tree() and aim.step == :outright {
      every done in 0..at { @stays(holders[done], aim.label) }
    }

    if is_narrow(widest, @shares) { break }

    least = search.least_gap(aim.step, group, @shares)
    prove if @is_tree() and aim.step == :outright { least == 2 * @shares.total }
    if least > widest { continue }

    neighbors = neighbors_in(search.row, search.of_group[group].place)
    exchange = @best_for_label(aim, group, neighbors, least) else continue
    spec before = self
    @make(group, exchange)
    proof if @is_tree() and aim.step == :outright {
      moving_keeps_staying(before, self, group, exchange.taker, aim.label)
    }

    has_changed = true
    widest = @widest_gap_of(aim.label)
  }

  proof if @is_tree() and aim.step == :outright and not is_narrow(widest, @shares) {
    staying_is_rounded(self, aim.label)
  }

  has_changed
}

// How many more examples one fold must lack than another before the group is worth moving.
fn Search.least_gap(self, step: LabelStep, group: Size, shares: Shares) -> i128 {
  proved require group < @of_group.size

  entry = @of_group[group]

  // Each tangle makes it less likely that the sizes can be evened out again.
  times = if step.spares_sizes { 1 } else { 1 + entry.tangles }

  // A gap that's too large for an Int is never reached, so it does no harm to saturate.
  i128(step.threshold.in_records(entry.unit, shares).saturating_mul(times)) * shares.total
}

// Finds the fold that's shortest of the label and can take the group, either outright or for one of
// its `neighbors`.
fn Layout.best_for_label(self, aim: Aim, group: Size, neighbors: [Size], least: i128) -> Exchange? {
  proved require aim.label < @dataset.label_totals.size and is_free(@dataset.groups, group)
  proved require are_free(@dataset, neighbors)

  claim if result is some(exchange) {
    @is_possible(group, exchange) and @leaves_examples(group, exchange, :all_labels)
  }

  claim if result is some(exchange) and aim.step != :costly and @has_rounded_rarer(aim.label) {
    @spares_rarer(group, exchange, aim.label)
  }

  claim if @is_tree()
      and aim.step == :outright
      and least == 2 * @shares.total
      and amount(@dataset.groups, group, aim.label) > 0 {
    if result is some(exchange) {
      exchange.partner is none and @is_spare(group, aim.label)
    } else {
      @stays(group, aim.label)
    }
  }

  proof two_lacks_cancel(@dataset.groups, @shares, @fold_of)
  spec is_loose =
    @is_tree() and amount(@dataset.groups, group, aim.label) > 0 and not @stays(group, aim.label)
  proof if is_loose { loose_may_go(self, group, aim.label) }
  examples = @tallies.examples[aim.label]
  giver = @fold_of[group]
  var best: Exchange? = none, widest = i128(@shares.total)
  for taker, share in @shares.of_fold {
    invariant widest >= @shares.total and if best is none { widest == @shares.total }
    invariant if best is some(found) and @is_tree() and least == 2 * @shares.total {
      found.partner is none and @is_spare(group, aim.label)
    }

    invariant if is_loose
        and aim.step == :outright
        and least == 2 * @shares.total
        and taker > 1 - giver {
      best is not none
    }

    gap = examples.gap(@shares, giver, taker)
    prove gap == @lack(taker, aim.label) - @lack(giver, aim.label)
    exchange = Exchange { taker, partner: none }
    if share > 0 and gap > widest and gap >= least and @serves_label(aim, group, exchange, gap) {
      best = exchange
      widest = gap
    }
  }

  if not aim.step.may_swap() { return best }

  for partner in neighbors {
    exchange = Exchange { taker: @fold_of[partner], partner }
    gap = examples.gap(@shares, giver, exchange.taker)
    if gap > widest and gap >= least and @serves_label(aim, group, exchange, gap) {
      best = exchange
      widest = gap
    }
  }

  best
}

// Whether the exchange narrows the label's `gap` between the two folds, at a cost that's allowed.
fn Layout.serves_label(self, aim: Aim, group: Size, exchange: Exchange, gap: i128) -> Bool {
  proved require aim.label < @dataset.label_totals.size and @is_in_range(group, exchange)

  claim if result { @leaves_examples(group, exchange, :all_labels) }
  claim if result and aim.step != :costly and @has_rounded_rarer(aim.label) {
    @spares_rarer(group, exchange, aim.label)
  }

  claim if aim.step == :outright
      and exchange.partner is none
      and gap > @shares.total
      and @may_go(group, aim.label, exchange.taker) {
    result
  }

  if aim.step.spares_sizes
      and @would_widen(@fold_of[group], exchange.taker, @net_sent(group, exchange, none)) {
    return false
  }

  0 < i128(@net_sent(group, exchange, aim.label)) * @shares.total < gap
    and @can_afford(group, exchange, @terms_for(aim))
}

fn Layout.terms_for(self, aim: Aim) -> Terms {
  // If each record has one label, only a swap can move another.
  spares_commoner = aim.step.spares_commoner or (@must_round and aim.step.may_swap())
  Terms {
    price: aim.step.price,
    protected: if spares_commoner { :all_but(aim.label) } else { :rarer_than(aim.label) },

    // Only the sizes may send a scarce label to a smaller fold, where a model couldn't learn it.
    last_example: :goes_if_scarce_to_no_smaller,
  }
}

// Whether the two sizes would end further apart if `giver` lost this many records to `taker`.
fn Layout.would_widen(self, giver: Size, taker: Size, lost: Int) -> Bool {
  proved require giver < @shares.of_fold.size and taker < @shares.of_fold.size

  gap = @tallies.records.gap(@shares, giver, taker)
  passed = i128(lost) * @shares.total
  passed < min(gap, 0) or passed > max(gap, 0)
}
