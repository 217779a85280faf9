// The slow model of evening out. It tries each move on a copy, and recounts to see if it's allowed.

import random
import ../order { Turn }
import ./model { Model, upto }

// The kinds of move, which have the names that they do in evening/sizes.stet and
// evening/labels.stet. What each one means is worked out afresh here.
pub type SizeStep = free | rounding | costly | undoing | any_gap | scarce_label | only_group
pub type LabelStep = free | keeping_sizes | keeping_labels | outright | costly

pub const first_size_steps: List<SizeStep> = [:free, :rounding, :costly]
pub const last_resorts: List<SizeStep> = [:scarce_label, :only_group]

pub type Reason = sizes(SizeStep) | label(LabelStep) | sharing | paying_back
pub data Move { reason: Reason, is_swap: Bool }

fn LabelStep.spares_sizes(self) -> Bool { self is :free | :keeping_sizes }

// The step for the sizes that costs a label as much, and needs as wide a gap.
table priced_like(step: LabelStep) -> SizeStep {
  :free   => :free
  :keeping_sizes or :keeping_labels or :outright => :rounding
  :costly => :costly
}

// These are the same as the code's constants of the same names.
const most_sweeps = 30
const piece_size = 4
const most_rounds = 20
const reach = 4
const most_labels_to_swap = 6
const most_groups_of_rare = 20

// Evens out a model whose groups were placed in these turns, and returns the moves that it made.
pub fn even_out(edit model: Model, turns: [Turn]) -> List<Move> {
  largest_first = turns.chunks_by(turn => turn.label).reversed().map(batch => {
    batch.map(turn => Int(turn.group)).sorted_by(group => -model.weight(group, none))
  })

  model.run_stages(largest_first)
}

// `batches` has the groups that were placed for each label, in the order that they're tried.
fn Model.run_stages(edit self, batches: [List<Int>]) -> List<Move> {
  pools = batches.flat_map(batch => @pools(batch))
  var pieces = pools.flat_map(pool => @pieces(pool)), rng = random.new(0)
  rng.shuffle(edit pieces)

  var moves = List<Move>()
  for kind in first_size_steps { moves.append(@use_up(pools, pieces, kind)) }
  if not @labels.all(label => @is_even(label)) or @kept_alone().groups.any(it => it.size > 0) {
    @before_labels = @fold_of
    moves.append(@even_labels(batches))
    for kind in first_size_steps + [:undoing] { moves.append(@use_up(pools, pieces, kind)) }
  }

  if not @must_round() and @widest_gap() > @wide_gap() {
    start = copy self
    row = @plan(batches).row
    var tried = @pursue(:sharing, start, row)
    tried.append(@pursue(:paying_back, start, row))
    for kind in first_size_steps { tried.append(@use_up(pools, pieces, kind)) }
    if @counted().all(label => upto(@shares.size).all(fold => {
      @overshoot(start, fold, label) == 0 or @lack(fold, label).abs() <= @wide_gap()
    })) {
      moves.append(tried)
    } else {
      @fold_of = start.fold_of
    }
  }

  for resort in last_resorts {
    if batches.any(batch => batch.any(group => @would_give_up(group, batch, resort))) {
      for kind in [:any_gap, resort] { moves.append(@use_up(pools, pieces, kind)) }
    }
  }

  moves
}

fn Model.free(self) -> List<Int> { upto(@groups.size).filter(group => @kept[group] is none) }

fn Model.at_start(self) -> Model { Model { ..self, fold_of: @kept } }

// The split that there would be with no groups but the kept ones.
fn Model.kept_alone(self) -> Model {
  var alone = @at_start()
  for group in @free() { alone.groups[group].clear() }

  alone
}

// There are no groups, and each record has one label.
fn Model.must_round(self) -> Bool {
  @groups.all(group => group.size <= 1 and group.all(record => Set.of(record.labels).size == 1))
}

fn Model.squared_error(self, folds: [Int], label: Int?) -> Int {
  folds.sum(fold => @lack(fold, label).pow(2))
}

// Whether the fold is left out of a label that has too few groups for the folds that want it.
fn Model.may_take(self, fold: Int, label: Int) -> Bool {
  if not @is_left_out(fold, label) { return false }

  start = @at_start()
  start.waiting(label).size < upto(@shares.size).count(other => start.is_left_out(other, label))
}

fn Model.has_one_group(self, label: Int) -> Bool {
  upto(@groups.size).count(group => @weight(group, label) > 0) == 1 and not @closed.has(label)
}

// Whether a fold that wants a whole example may lose its last to `gainer`.
fn Model.may_give_up(self, label: Int, gainer: Int, kind: SizeStep) -> Bool {
  (kind is :scarce_label | :only_group and @may_take(gainer, label))
    or (kind == :only_group and @has_one_group(label))
}

fn Model.heaviest(self, label: Int) -> Int {
  (@free().map(group => @weight(group, label)).max() else 0) * @one()
}

// Whether a label may go from how it's spread here to how it is in `next`, which differs in the
// folds `pair`.
fn Model.can_pay(self, next: Model, pair: [Int], label: Int, kind: SizeStep) -> Bool {
  loser = pair.first_where(fold => next.held(fold, label) < @held(fold, label)) else return true
  gainer = pair.sum() - loser
  heaviest = @heaviest(label)
  if next.is_left_out(loser, label) { return @may_give_up(label, gainer, kind) }

  match kind {
    :free => next.squared_error(pair, label) <= @squared_error(pair, label)
    _ if @must_round() => @lack(loser, label) < 0 and @lack(gainer, label) > 0
    :rounding => @lack(loser, label) < 0 and @lack(gainer, label) > 0
    :costly | :any_gap | :scarce_label | :only_group =>
      max(next.lack(loser, label), -next.lack(gainer, label)) <= heaviest
    :undoing => {
      was = Model { ..self, fold_of: @before_labels }
      next.lack(loser, label) <= max(heaviest, was.lack(loser, label))
        and -next.lack(gainer, label) <= max(heaviest, -was.lack(gainer, label))
    }
  }
}

fn Model.gap(self, giver: Int, taker: Int, label: Int?) -> Int {
  @lack(taker, label) - @lack(giver, label)
}

fn Model.rarity(self, label: Int) -> (Int, Int) {
  (upto(@groups.size).sum(group => @weight(group, label)), @labels.find(label) else never)
}

// Whether a label that moves along with a rarer one ends no further off than the kept records left
// it.
fn Model.can_wait(self, next: Model, label: Int) -> Bool {
  folds = upto(@shares.size)
  loser = folds.first_where(fold => next.held(fold, label) < @held(fold, label)) else return true
  gainer = folds.first_where(fold => next.held(fold, label) > @held(fold, label)) else never
  sent =
    @free().first_where(group => @home(group) == loser and next.home(group) == gainer) else never
  alone = @kept_alone()
  is_further = alone.gap(gainer, loser, label) > alone.gap(loser, gainer, none)
  spare = if is_further { @heaviest(label) } else { 0 }
  @labels.any(other => @weight(sent, other) > 0 and @rarity(other) < @rarity(label))
    and not next.is_left_out(loser, label)
    and next.lack(loser, label) <= max(alone.lack(loser, label), 0) + spare
    and -next.lack(gainer, label) <= max(-alone.lack(gainer, label), 0) + spare
}

// Whether the kept records made `giver` the fuller, and it's had no more than its share since.
fn Model.inherits_gap(self, giver: Int, taker: Int) -> Bool {
  alone = @kept_alone()
  share = @wanted(giver, none) / @one() - alone.wanted(giver, none) / @one()
  alone.gap(giver, taker, none) > 0 and @held(giver, none) - alone.held(giver, none) <= share
}

// How many more records one fold must lack than another, for a move of one of `batch`. For
// the last resorts, it's how far one of them must be from its share.
fn Model.least_gap(self, batch: [Int], kind: SizeStep) -> Int {
  sizes = @free().map(group => @groups[group].size)
  usual = min(sizes.max() else 0, 3 * sizes.sum() / sizes.size)
  largest = max(usual, batch.map(group => @groups[group].size).max() else 0)
  match kind {
    :free | :any_gap => 0
    :scarce_label | :only_group => largest
    :rounding | :undoing => 2 * largest
    :costly => 2 * largest * @shares.size
  }
}

// Moves the group to the shortest fold that can take it, outright or else for the last of its
// `partners`.
fn Model.offer(
  edit self,
  group: Int,
  batch: [Int],
  edit partners: List<List<Int>>,
  kind: SizeStep,
) -> Move? {
  giver = @home(group)
  for taker in upto(@shares.size).sorted_by(fold => -@lack(fold, none)) {
    gap = @lack(taker, none) - @lack(giver, none)
    off = if kind is :scarce_label | :only_group {
      max(@lack(taker, none), -@lack(giver, none))
    } else {
      gap
    }

    is_starved = 2 * @held(taker, none) * @one() < @wanted(taker, none)
      and @lack(taker, none) >= @weight(group, none) * @one()
      and @labels.any(
        label => 0 < 2 * @weight(group, label) <= @weight(group, none)
          and @weight(group, label) == @rarity(label).0
      )
    if @shares[taker] == 0 or gap <= 0 { continue }
    if off < @least_gap(batch, kind) * @one() and not (kind == :only_group and is_starved) {
      continue
    }

    if kind == :undoing and @inherits_gap(giver, taker) { continue }

    for partner in [none, partners[taker].last()] {
      var next = copy self
      next.fold_of[group] = taker
      if partner is some(other) {
        if @home(other) != taker { continue }
        next.fold_of[other] = giver
      }

      pair = [giver, taker]
      if next.squared_error(pair, none) < @squared_error(pair, none) and @labels.all(label => {
        @can_pay(next, pair, label, kind) or (kind == :undoing and @can_wait(next, label))
      }) {
        @fold_of = next.fold_of
        partners[taker].retain(other => partner != other)
        return Move { reason: :sizes(kind), is_swap: partner is not none }
      }
    }
  }

  none
}

// `groups` are offered in exchange for one another, and are some or all of one label's `batch`.
data Pool { groups: List<Int>, batch: List<Int> }

// The whole batch, and then each smaller set of its groups that differ in nothing but size.
fn Model.pools(self, batch: List<Int>) -> List<Pool> {
  alike = batch.group_by(group => @labels.map(label => @weight(group, label))).values()
  twins = alike.filter(groups => {
    groups != batch and Set.of(groups.map(group => @weight(group, none))).size > 1
  })

  ([batch].list() + twins).map(groups => Pool { groups, batch })
}

fn Model.would_give_up(self, group: Int, batch: [Int], resort: SizeStep) -> Bool {
  var next = copy self, no_partners = List.filled(@shares.size, List<Int>())
  next.offer(group, batch, edit no_partners, resort) is not none and @labels.any(label => {
    is_let_go =
      resort == :only_group and @has_one_group(label) and next.is_left_out(@home(group), label)
    @weight(group, label) > 0 and (is_let_go or @may_take(next.home(group), label))
  })
}

fn Model.use_up(edit self, pools: [Pool], pieces: [Pool], kind: SizeStep) -> List<Move> {
  var moves = List<Move>(), sweeps = 0
  loop {
    made = @sweep(pools, kind)
    if made.is_empty() { return moves }

    moves.append(made + @sweep(pieces, kind))
    sweeps += 1
    if sweeps == most_sweeps and @groups.any(group => group.size > 1) { return moves }
  }
}

fn Model.pieces(self, pool: Pool) -> List<Pool> {
  count = pool.groups.size.ceil_div(piece_size)
  pieces = upto(count).map(piece => Pool {
    groups: upto(pool.groups.size).filter(at => at % count == piece).map(at => pool.groups[at]),
    batch: pool.batch,
  })

  has_swaps = Set.of(pool.groups.map(group => @weight(group, none))).size > 1
  if count > 1 and has_swaps { pieces + [pool] } else { pieces }
}

fn Model.sweep(edit self, pools: [Pool], kind: SizeStep) -> List<Move> {
  var moves = List<Move>()
  for pool in pools {
    var partners = upto(@shares.size).map(fold => pool.groups.filter(group => @home(group) == fold))
    for group in pool.groups {
      if @offer(group, pool.batch, edit partners, kind) is some(move) { moves.push(move) }
    }
  }

  moves
}

// The most that any fold lacks beyond one that has some to give.
fn Model.widest_gap_of(self, label: Int?) -> Int {
  lacks = upto(@shares.size).map(fold => @lack(fold, label))
  givers = @free().filter(group => @weight(group, label) > 0).map(group => @home(group))
  givers.flat_map(giver => lacks.map(lack => lack - lacks[giver])).max() else 0
}

fn Model.is_even(self, label: Int) -> Bool { @widest_gap_of(label) < 2 * @one() }

// What's known before any label is evened. `ranked` has the labels, rarest first.
data Plan { ranked: List<Int>, tangles: List<Int>, row: List<Int> }

fn Model.plan(self, batches: [List<Int>]) -> Plan {
  var row = upto(@groups.size), rng = random.new(0)
  rng.shuffle(edit row)
  row.retain(group => @kept[group] is none)
  row.sort_by(group => batches.find_where(batch => batch.has(group)) else panic("it had a turn"))

  ranked = @labels.sorted_by(label => @rarity(label))
  tangles = upto(ranked.size).filter(rank => {
    holders = row.filter(group => @weight(group, ranked[rank]) > 0)
    next = holders.map(group => ranked[rank + 1..].find_where(label => @weight(group, label) > 0))
    Set.of(next).size > 1
  })

  Plan { tangles: tangles.map(rank => ranked[rank]), ranked, row }
}

// The groups that are within `reach` of this place in the row. At its end, more come from before.
fn neighbors_in(row: [Int], place: Int) -> List<Int> {
  copy row.first_items(place + reach + 1).last_items(2 * reach + 1)
}

fn Model.even_labels(edit self, batches: [List<Int>]) -> List<Move> {
  plan = @plan(batches)
  first = @even_each(plan)
  is_lacking = @labels.any(label => upto(@shares.size).any(fold => @is_left_out(fold, label)))
  if is_lacking { first + @even_each(plan) } else { first }
}

fn Model.even_each(edit self, plan: Plan) -> List<Move> {
  var moves = List<Move>()
  for label in plan.ranked {
    for _ in 0..most_rounds {
      made = @round(label, plan)
      moves.extend(made)
      if not made.any(move => move.reason is :label(step) and not step.spares_sizes()) { break }
    }
  }

  moves
}

fn Model.round(edit self, label: Int, plan: Plan) -> List<Move> {
  var moves = List<Move>()
  for step in LabelStep.all {
    for place, group in plan.row {
      if @weight(group, label) == 0 { continue }
      if @is_even(label) { return moves }

      neighbors = if step == :outright { [] } else { neighbors_in(plan.row, place) }
      if @offer_for(label, step, group, neighbors, plan) is some(move) { moves.push(move) }
    }
  }

  moves
}

// Moves the group to the fold that lacks most of the label and can take it, outright or else for
// one of its `neighbors`.
fn Model.offer_for(
  edit self,
  label: Int,
  step: LabelStep,
  group: Int,
  neighbors: [Int],
  plan: Plan,
) -> Move? {
  kind = priced_like(step)
  rank = plan.ranked.find(label) else panic("every label is ranked")
  spared = if step is :free | :keeping_labels or @must_round() {
    plan.ranked[..]
  } else {
    plan.ranked[..rank]
  }

  tangles = if step.spares_sizes() {
    0
  } else {
    plan.tangles.count(other => @weight(group, other) > 0)
  }

  least = @least_gap([group], kind) * (1 + tangles) * @one()

  giver = @home(group)
  lacks = upto(@shares.size).map(fold => @lack(fold, label))
  outright = upto(@shares.size).map(fold => (fold, List<Int>()))
  swaps = neighbors.map(other => (@home(other), [other].list()))
  for (taker, returned) in (outright + swaps).sorted_by(((fold, _)) => -lacks[fold]) {
    gap = lacks[taker] - lacks[giver]
    if @shares[taker] == 0 or gap <= 0 or gap < least { continue }

    var next = copy self
    next.fold_of[group] = taker
    for other in returned { next.fold_of[other] = giver }

    pair = [giver, taker]
    if next.squared_error(pair, label) < @squared_error(pair, label)
        and (not step.spares_sizes()
          or next.squared_error(pair, none) <= @squared_error(pair, none))
        and @labels.all(
          other => @can_bear(next, pair, other, kind, other != label and spared.has(other))
        ) {
      @fold_of = next.fold_of
      return Move { reason: :label(step), is_swap: not returned.is_empty() }
    }
  }

  none
}

fn Model.can_bear(
  self,
  next: Model,
  pair: [Int],
  label: Int,
  kind: SizeStep,
  is_spared: Bool,
) -> Bool {
  if pair.first_where(fold => next.is_left_out(fold, label) and not @is_left_out(fold, label))
      is some(loser) {
    gainer = pair.sum() - loser
    return @may_take(gainer, label) and @shares[gainer] >= @shares[loser]
  }

  not is_spared or @can_pay(next, pair, label, kind)
}

// Every label, and none for the sizes.
fn Model.counted(self) -> List<Int?> { @labels.map(label => some(label)) + [none] }

fn Model.widest_gap(self) -> Int { @counted().map(label => @widest_gap_of(label)).max() else 0 }

fn Model.unit(self) -> Int {
  if @free().is_empty() { 1 } else { @least_gap([], :scarce_label) }
}

fn Model.wide_gap(self) -> Int { 2 * @unit() * @shares.size * @one() }

// How much further off the count is than it was at the start, and than one of its groups.
fn Model.overshoot(self, start: Model, fold: Int, label: Int?) -> Int {
  slack = if label is some(own) { @heaviest(own) } else { @unit() * @one() }
  (now, was) = (@lack(fold, label), start.lack(fold, label))
  max(0, now.abs() - if now * was > 0 { max(was.abs(), slack) } else { slack })
}

fn Model.largest_overshoot(self, start: Model) -> Int {
  folds = upto(@shares.size)
  @counted().flat_map(label => folds.map(fold => @overshoot(start, fold, label))).max() else 0
}

fn Model.distance(self, reason: Reason, start: Model) -> Int {
  if reason == :sharing { @widest_gap() - @wide_gap() } else { @largest_overshoot(start) }
}

// Makes the moves that are for all the counts together.
fn Model.pursue(edit self, reason: Reason, start: Model, row: [Int]) -> List<Move> {
  var moves = List<Move>(), places = upto(row.size), rng = random.new(0)
  rng.shuffle(edit places)
  for _ in 0..most_rounds {
    before = @distance(reason, start)
    if before <= 0 { break }

    for place in places {
      neighbors = neighbors_in(row, place)
      if @offer_for_all(reason, start, row[place], neighbors) is some(move) { moves.push(move) }
    }

    if 2 * @distance(reason, start) > before { break }
  }

  moves
}

fn Model.is_rare(self, label: Int) -> Bool {
  @rarity(label).0 * @one() <= most_groups_of_rare * @heaviest(label)
}

fn Model.offer_for_all(
  edit self,
  reason: Reason,
  start: Model,
  group: Int,
  neighbors: [Int],
) -> Move? {
  outright = upto(@shares.size).map(fold => (fold, List<Int>()))
  if @make_best(reason, start, group, outright) { return Move { reason, is_swap: false } }

  own = @labels.filter(label => @weight(group, label) > 0)
  if own.size > most_labels_to_swap or not own.any(label => @is_rare(label)) { return none }

  swaps = neighbors.map(other => (@home(other), [other].list()))
  if @make_best(reason, start, group, swaps) { Move { reason, is_swap: true } } else { none }
}

// Each offer is a fold, and the groups that it would give back. Takes the first of those that lower
// the cost most, and returns whether there was one.
fn Model.make_best(
  edit self,
  reason: Reason,
  start: Model,
  group: Int,
  offers: [(Int, List<Int>)],
) -> Bool {
  giver = @home(group)
  var best = List<Int?>(), least = 0
  for (taker, returned) in offers {
    if taker == giver or @shares[taker] == 0 { continue }

    var next = copy self
    next.fold_of[group] = taker
    for other in returned { next.fold_of[other] = giver }

    pair = [giver, taker]
    changed = @counted().filter(label => (returned + [group]).any(it => @weight(it, label) > 0))
    cost = changed.sum(
      label => next.cost(reason, start, pair, label) - @cost(reason, start, pair, label)
    )
    if cost < least and changed.filter_map(label => label).all(label => {
      @can_pay(next, pair, label, :costly)
        or not (@is_rare(label) or pair.any(fold => next.is_left_out(fold, label)))
    }) {
      best = next.fold_of
      least = cost
    }
  }

  if least < 0 { @fold_of = best }
  least < 0
}

fn Model.cost(self, reason: Reason, start: Model, folds: [Int], label: Int?) -> Int {
  error = @squared_error(folds, label)
  if reason == :sharing { return error }

  error + 1_000_000 * folds.sum(fold => @overshoot(start, fold, label).pow(2))
}
