// Evens out the labels that placement left uneven.
//
// A common label is mostly placed in the turns of rarer ones, and their errors add up in it as they
// do in the sizes. The rarest label is evened first. Its exchanges may upset commoner labels and
// the sizes, which have more groups to make that up with, and are evened afterward.

part of evening

// The kinds of exchange that are made for a label, cheapest first. `leeway` is what one may cost
// each rarer label, and each commoner one too if it spares them. If it spares the sizes, they end
// no further apart. `:outright` has no swaps so that one pass finds all its moves, as a tree needs.
table Step       | leeway: Leeway | spares_commoner: Bool | spares_sizes: Bool | may_swap: Bool {
  free           | :nothing       | true                  | true               | true
  keeping_sizes  | :rounding      | false                 | true               | true
  keeping_labels | :rounding      | true                  | false              | true
  outright       | :rounding      | false                 | false              | false
  costly         | :one_group     | false                 | false              | true
}

// The label that's being evened, and the kind of exchange that's being tried for it.
type Aim { label: Size, step: Step }

// `row` has every group, with those that were placed for one label side by side, and `place_of` has
// each group's position there. `tangles` counts each group's labels that cut across commoner ones.
type Search { row: List<Size>, place_of: List<Size>, tangles: List<Size>, usual: Size }

fn Layout.are_labels_even(self) -> Bool {
  @tallies.examples.all(tally => is_label_even(tally, @shares))
}

// Whether no fold lacks two more examples than another, which is so if they're all rounded.
fn is_label_even(examples: Tally, shares: Shares) -> Bool {
  widest_gap(examples, shares) < 2 * i128(shares.total)
}

fn rarity(dataset: Dataset, label: Size) -> (Size, Size) { (dataset.label_totals[label], label) }

fn Layout.even_labels(edit self, turns: [Turn]) {
  labels = rarest_first(@dataset)
  row = mixed_row(turns, @fold_of.size)
  holders = order.list_holders(@dataset, row)
  search = Search {
    place_of: places_in(row),
    row,
    tangles: count_tangles(@dataset, labels, holders),
    usual: usual_largest(@dataset),
  }

  @earlier = @tallies.examples
  for label in labels { @even_label(label, holders[label], search) }
}

fn rarest_first(dataset: Dataset) -> List<Size> {
  List
    .filled_by(dataset.label_totals.size, label => Size(label))
    .sorted_by(label => rarity(dataset, label))
}

// The labels that were placed last come first, as they do for the sizes. Each one's groups are
// mixed, so that a group has neighbors that are unlike it.
fn mixed_row(turns: [Turn], group_count: Size) -> List<Size> {
  var batch_end = List.filled(group_count, 0)
  for at, turn in turns { batch_end[turn.group] = at + turn.groups_left }

  // Any thorough mix will do, so it doesn't need the caller's random numbers.
  var rng = random.new(0)
  var row = order.shuffled_numbers(group_count, edit rng)
  row.sort_by_int(group => -batch_end[group])
  row
}

fn places_in(row: [Size]) -> List<Size> {
  var place_of = List<Size>.filled(row.size, 0)
  for place, group in row { place_of[group] = place }

  place_of
}

// A label is a tangle unless all its groups have the same next commoner label, so a tree has none.
// `labels` has the rarest first.
fn count_tangles(dataset: Dataset, labels: [Size], holders: [List<Size>]) -> List<Size> {
  var next_commoner = List<Size?>.filled(dataset.groups.size, none)
  var is_tangle = List.filled(holders.size, false)
  for label in reverse labels {
    groups = holders[label]
    is_tangle[label] = groups.any(group => next_commoner[group] != next_commoner[groups[0]])
    for group in groups { next_commoner[group] = label }
  }

  dataset.groups.map(group => group.examples.count((label, _) => is_tangle[label]))
}

// Examples may have to reach one fold by way of another, which takes several rounds. The limit
// keeps the time from growing with the square of the groups if each round does very little.
const most_rounds = 20

// `holders` has the groups that have the label.
fn Layout.even_label(edit self, label: Size, holders: [Size], search: Search) {
  for _ in 0..most_rounds {
    // The steps that spare the sizes always find a little more to do, and aren't worth a round.
    var was_far_off = false
    for step in Step.all {
      has_changed = @offer_all(Aim { label, step }, holders, search)
      if has_changed and not step.spares_sizes { was_far_off = true }
    }

    if not was_far_off { return }
  }
}

// Offers each of the label's groups once, until it's even. Returns whether any was taken.
fn Layout.offer_all(edit self, aim: Aim, holders: [Size], search: Search) -> Bool {
  if is_label_even(@tallies.examples[aim.label], @shares) { return false }

  var has_changed = false
  for group in holders {
    least = search.least_gap(aim.step, group, @dataset, @shares)
    exchange = @best_for_label(aim, group, search.neighbors(group), least) else continue
    @make(group, exchange)
    if is_label_even(@tallies.examples[aim.label], @shares) { return true }
    has_changed = true
  }

  has_changed
}

// How many more examples one fold must lack than another, before the group is worth moving.
fn Search.least_gap(self, step: Step, group: Size, dataset: Dataset, shares: Shares) -> Int {
  least = least_gap(step.leeway, max(@usual, dataset.groups[group].size), shares)

  // Each tangle makes it less likely that the sizes can be evened out again.
  if step.spares_sizes { least } else { least.saturating_mul(1 + @tangles[group]) }
}

// How far along the row a group looks for a swap. Searching its whole batch, for each of its
// labels, would take too long.
const reach = 4

fn Search.neighbors(self, group: Size) -> [Size] {
  @row.first_items(@place_of[group] + reach + 1).last_items(2 * reach + 1)
}

// Finds the fold that's shortest of the label and can take the group, either outright or for one of
// its `neighbors`.
fn Layout.best_for_label(self, aim: Aim, group: Size, neighbors: [Size], least: Int) -> Exchange? {
  examples = @tallies.examples[aim.label]
  giver = @fold_of[group]
  var best: Exchange? = none, widest = i128(least) * @shares.total - 1
  for taker, share in @shares.of_fold {
    gap = examples.gap(@shares, giver, taker)
    exchange = Exchange { taker, partner: none }
    if share > 0 and gap > widest and @serves(aim, group, exchange, gap) {
      best = exchange
      widest = gap
    }
  }

  if not aim.step.may_swap { return best }

  for partner in neighbors {
    exchange = Exchange { taker: @fold_of[partner], partner }
    gap = examples.gap(@shares, giver, exchange.taker)
    if gap > max(widest, 0) and @serves(aim, group, exchange, gap) {
      best = exchange
      widest = gap
    }
  }

  best
}

// Whether the exchange narrows the label's `gap` between the two folds, at a cost that's allowed.
fn Layout.serves(self, aim: Aim, group: Size, exchange: Exchange, gap: i128) -> Bool {
  sent = @dataset.groups[group]
  returned = if exchange.partner is some(partner) { @dataset.groups[partner] } else { no_group }
  passed = (sent.examples.get(aim.label) else 0) - (returned.examples.get(aim.label) else 0)
  0 < i128(passed) * @shares.total < gap
    and @can_spare_for(aim, sent, returned, @fold_of[group], exchange.taker)
    and @can_spare_for(aim, returned, sent, exchange.taker, @fold_of[group])
}

// Whether `giver` can spare the records and the labels that `sent` has more of than `returned`.
fn Layout.can_spare_for(
  self,
  aim: Aim,
  sent: Group,
  returned: Group,
  giver: Size,
  taker: Size,
) -> Bool {
  passed = i128(sent.size - returned.size) * @shares.total
  if aim.step.spares_sizes and passed > max(@tallies.records.gap(@shares, giver, taker), 0) {
    return false
  }

  for label, count in sent.examples {
    lost = count - (returned.examples.get(label) else 0)
    if lost > 0 and not @can_pass_for(aim, label, lost, giver, taker) { return false }
  }

  true
}

fn Layout.can_pass_for(self, aim: Aim, label: Size, lost: Size, giver: Size, taker: Size) -> Bool {
  if @would_leave_out(label, lost, giver) {
    // Only the sizes may send a scarce label to a smaller fold, where a model couldn't learn it.
    return @can_take_over(label, taker) and @shares.of_fold[taker] >= @shares.of_fold[giver]
  }

  is_rarer = rarity(@dataset, label) < rarity(@dataset, aim.label)
  is_spared = is_rarer or (aim.step.spares_commoner and label != aim.label)
  not is_spared or @can_pass(label, lost, giver, taker, aim.step.leeway)
}
