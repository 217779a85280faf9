// Evens out the sizes and all the labels together, if taking them in turn has left one far off.
//
// Where labels cross, a move for one count spoils another that's even, and only a second group can
// mend that, at the cost of a third count. So here the sizes and the common labels give way to each
// other for a while, and each move lowers the sum of the squares of all the errors. If not every
// count can be even, that ends in a compromise, and those that gave way are then paid back.

part of evening

// Very tangled labels are evened roughly. Every move disturbs many of them, so protecting the rare
// ones would leave no move at all, and paying each back in full would cost the sizes too much.
table Manner | protects_rare: Bool | pays_in_full: Bool {
  careful    | true                | true
  rough      | false               | false
}

fn Manner.terms(self) -> Terms {
  protected: Protected = if @protects_rare { :rare_labels } else { :no_label }
  Terms { price: :one_group, protected, last_example: :stays }
}

type Phase = sharing | paying_back

// `start` has the counts from before any gave way, and `unit` is a group's worth of records. A
// count that's within one group of its share isn't paid back, and nor is one within `tolerance`.
type Goal { phase: Phase, manner: Manner, start: read Tallies, unit: Size, tolerance: F64 = 0.0 }

// If each record has one label and no group, no label may give way, and none needs to.
fn Layout.is_far_off(self) -> Bool {
  claim if @is_rounded() and @is_close() { not result }

  not @must_round and @widest_gap_of_all() > wide_gap(@unit(), @shares)
}

fn Layout.unit(self) -> Size { max(usual_largest(@dataset), 1) }

fn Layout.even_jointly(edit self, turns: [Turn], batches: Batches, manner: Manner) {
  proved require every turn in turns { turn.group < @fold_of.size }
  proved require batches.cover(@dataset)

  claim identical(@dataset, old @dataset) and identical(@shares, old @shares)
  claim @keeps_examples(old @fold_of, :all_labels)

  unit = @unit()
  row = mixed_row(@dataset, turns)
  sharing = Goal { phase: :sharing, manner, start: @tallies, unit }
  roughly = Goal {
    phase: :paying_back,
    manner,
    start: @tallies,
    unit,
    tolerance: F64(wide_gap(unit, @shares)),
  }

  paying_back = if manner.pays_in_full { Goal { ..roughly, tolerance: 0.0 } } else { roughly }
  var trial = copy self
  trial.pursue(sharing, row)
  if trial.distance_to(paying_back) > 0.0 { trial.pursue(paying_back, row) }
  trial.even_sizes(batches)

  // A move can't always be paid back, as when it gave a fold its only example of a label. Even a
  // little that's added to a wide gap would make it drift from batch to batch.
  if trial.largest_overshoot(roughly) <= 0.0 { self = trial }
}

// A count is far off if one fold lacks over this much more of it than another.
fn wide_gap(unit: Size, shares: Shares) -> i128 {
  i128(Threshold.wide.in_records(unit, shares)) * shares.total
}

fn Layout.widest_gap_of_all(self) -> i128 {
  claim if @is_rounded() and @is_close() { result <= 2 * @shares.of_fold.size * @shares.total }

  var widest = widest_gap(@tallies.records, @kept.records, @shares)
  for label in 0..@dataset.label_totals.size { widest = max(widest, @widest_gap_of(label)) }

  widest
}

// Offers all the groups of the row in a mixed order, and again while that halves the distance to
// the goal. Rounds that do less can go on for a long time, and seldom reach it.
fn Layout.pursue(edit self, goal: Goal, row: [Size]) {
  proved require goal.start.has_shape(@dataset, @shares) and are_free(@dataset, row)

  claim @keeps_examples(old @fold_of, :all_labels)

  // Any thorough mix will do, so it doesn't need the caller's random numbers.
  var rng = random.new(0)
  places = order.shuffled_numbers(row.size, edit rng)
  var distance = @distance_to(goal)
  for _ in 0..most_rounds {
    for place in places {
      exchange = @best_for_all(goal, row[place], neighbors_in(row, place)) else continue
      @make(row[place], exchange)
    }

    before = replace(edit distance, @distance_to(goal))
    if distance <= 0.0 or distance > before / 2.0 { return }
  }
}

fn Layout.distance_to(self, goal: Goal) -> F64 {
  proved require goal.start.has_shape(@dataset, @shares)

  match goal.phase {
    :sharing => F64(@widest_gap_of_all()) - F64(wide_gap(goal.unit, @shares))
    :paying_back => @largest_overshoot(goal)
  }
}

fn Layout.largest_overshoot(self, goal: Goal) -> F64 {
  proved require goal.start.has_shape(@dataset, @shares)

  var largest = 0.0
  for fold in 0..@shares.fold_count() {
    largest = max(largest, @standing(goal, none, fold).overshoot())
    for label in 0..@dataset.label_totals.size {
      largest = max(largest, @standing(goal, label, fold).overshoot())
    }
  }

  largest
}

// A swap of groups with more labels than this is slow to weigh, and seldom suits them all.
const most_labels_to_swap = 6

// Finds the exchange that lowers the cost most. A rare label can hold its group in place, so a
// group that has one and can't move outright is offered for its `neighbors`.
fn Layout.best_for_all(self, goal: Goal, group: Size, neighbors: [Size]) -> Exchange? {
  proved require goal.start.has_shape(@dataset, @shares)
  proved require is_free(@dataset.groups, group) and are_free(@dataset, neighbors)

  claim if result is some(exchange) {
    @is_possible(group, exchange) and @leaves_examples(group, exchange, :all_labels)
  }

  terms = goal.manner.terms()
  sent = @dataset.groups[group]
  giver = @fold_of[group]
  leaving = @added_cost(goal, giver, no_group, sent)
  var best: Exchange? = none, least = 0.0
  for taker, share in @shares.of_fold {
    if share == 0 or taker == giver { continue }

    exchange = Exchange { taker, partner: none }
    cost = leaving + @added_cost(goal, taker, sent, no_group)
    if cost < least and @can_afford(group, exchange, terms) {
      best = exchange
      least = cost
    }
  }

  if best is not none or sent.examples.size > most_labels_to_swap { return best }
  if not sent.examples.any((label, _) => @is_protected(label, terms.protected)) { return none }

  for partner in neighbors {
    exchange = Exchange { taker: @fold_of[partner], partner }
    if exchange.taker == giver { continue }

    returned = @dataset.groups[partner]
    cost =
      @added_cost(goal, giver, returned, sent) + @added_cost(goal, exchange.taker, sent, returned)
    if cost < least and @can_afford(group, exchange, terms) {
      best = exchange
      least = cost
    }
  }

  best
}

// How much more the fold's counts would cost, if it gained one group and lost another.
fn Layout.added_cost(self, goal: Goal, fold: Size, gained: Group, lost: Group) -> F64 {
  proved require goal.start.has_shape(@dataset, @shares) and fold < @shares.of_fold.size
  proved require gained.has_labels_below(@dataset.label_totals.size)
    and lost.has_labels_below(@dataset.label_totals.size)

  var cost = @added_cost_of(goal, none, fold, gained.size - lost.size)
  for label, count in gained.examples {
    cost += @added_cost_of(goal, label, fold, count - (lost.examples.get(label) else 0))
  }

  for label, count in lost.examples {
    if not gained.examples.has(label) { cost += @added_cost_of(goal, label, fold, -count) }
  }

  cost
}

fn Layout.added_cost_of(self, goal: Goal, label: Size?, fold: Size, added: Int) -> F64 {
  proved require goal.start.has_shape(@dataset, @shares) and fold < @shares.of_fold.size
  proved require if label is some(number) { number < @dataset.label_totals.size }

  now = @standing(goal, label, fold)
  next = Standing { ..now, excess: now.excess + F64(added) * F64(@shares.total) }
  next.cost(goal.phase) - now.cost(goal.phase)
}

// How far a fold is over its share of something, how far it was at the start, and one group of it.
// They're multiplied by the total of the shares, and are floats since their squares can be too
// large for an i128.
type Standing { excess: F64, start: F64, slack: F64 }

// How much further off the count is than it was at the start, and than one group.
fn Standing.overshoot(self) -> F64 {
  max(0.0, max(@excess - max(@start, @slack), min(@start, -@slack) - @excess))
}

fn Standing.cost(self, phase: Phase) -> F64 {
  match phase {
    :sharing => @excess * @excess

    // The error itself now does little more than break ties.
    :paying_back => @excess * @excess + 1e6 * @overshoot() * @overshoot()
  }
}

// With no label, it's the fold's standing in records.
fn Layout.standing(self, goal: Goal, label: Size?, fold: Size) -> Standing {
  proved require goal.start.has_shape(@dataset, @shares) and fold < @shares.of_fold.size
  proved require if label is some(number) { number < @dataset.label_totals.size }

  tally = if label is some(number) { @tallies.examples[number] } else { @tallies.records }
  start = if label is some(number) { goal.start.examples[number] } else { goal.start.records }
  slack = if label is some(number) { @heaviest[number] } else { goal.unit }
  one = F64(@shares.total)
  wanted = F64(tally.total) * F64(@shares.of_fold[fold])
  Standing {
    excess: F64(tally.placed[fold]) * one - wanted,
    start: F64(start.placed[fold]) * one - wanted,
    slack: max(F64(slack) * one, goal.tolerance),
  }
}
