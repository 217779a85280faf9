// The order in which groups are offered for a label, or for all the counts together, and which may
// be swapped for which.

part of evening

// The labels that were placed last come first, as they do for the sizes. Each one's groups are
// mixed, so that a group has neighbors that are unlike it.
fn mixed_row(dataset: Dataset, turns: [Turn]) -> List<Size> {
  proved require every turn in turns { turn.group < dataset.groups.size }

  claim are_free(dataset, result)
  claim every group in 0..dataset.groups.size {
    if is_free(dataset.groups, group) { result.has(group) }
  }

  var batch_end = List.filled(dataset.groups.size, 0)
  is_free = dataset.groups.map(group => group.is_free())
  for at, turn in turns { batch_end[turn.group] = at + turn.groups_left }

  // Any thorough mix will do, so it doesn't need the caller's random numbers.
  var rng = random.new(0)
  var row = order.shuffled_numbers(dataset.groups.size, edit rng).filter(group => is_free[group])
  row.sort_by_int(group => -batch_end[group])
  row
}

// How far along the row a group looks for a swap. Searching its whole batch, for each of its
// labels, would take too long.
const reach = 4

fn neighbors_in(row: [Size], place: Size) -> [Size] {
  claim every neighbor in result { row.has(neighbor) }

  row.first_items(place + reach + 1).last_items(2 * reach + 1)
}

// Examples may have to reach one fold by way of another, which takes several rounds. The limit
// keeps the time from growing with the square of the groups if each round does very little.
const most_rounds = 20
