// Batches that arrive one after another. The common labels are the negative numbers.

import stratify { Split }
import ./records { Saved, actuals, are_within, extend_scans, saved }

// Extends the split with a batch, and saves every scan's fold for the next.
fn add_batch(edit scans: List<Saved>, batch: [Saved], shares: [Int], seed: Int) -> Split<Int> {
  scans.extend(batch)
  split = extend_scans(scans, shares, seed)
  for at, fold in split.fold_of { scans[at].fold = fold }

  split
}

// New classes of one size, which are numbered from `first` and all have the `common` labels too.
fn classes(first: Int, count: Size, size: Size, common: [Int]) -> List<Saved> {
  List.filled_by(count, at => saved(size, [first + at] + common, none)).join([])
}

test "small classes keep the sizes exact, batch after batch" {
  seed = each(0..5)
  var scans = List<Saved>()
  for n in 1..=50 {
    balance = add_batch(edit scans, classes(5 * n, 5, 4, []), [90, 10], seed).balance
    expect actuals(balance.sizes) == [18 * n, 2 * n]
    expect balance.labels.all((_, counts) => actuals(counts) is [4, 0] | [3, 1])
  }
}

test "genera keep their shares as their species arrive" {
  seed = each(0..5)
  var scans = List<Saved>()
  for n in 1..=10 {
    species = [1, 2, 3, 4, 5].flat_map(genus => classes(50 * n + 10 * genus, 10, 2, [-genus]))
    balance = add_batch(edit scans, saved(200, [], none) + species, [80, 20], seed).balance
    expect are_within(2, balance.sizes)
    expect balance.labels.all((label, counts) => {
      if label < 0 { are_within(2, counts) } else { counts[0].actual > 0 }
    })
  }
}
