// What each fold wanted and what it got. It's counted afresh from the finished folds, so it doesn't
// depend on the tallies that guided placement.

import unicode
import ./bounds { count_one, in_range }
import ./shares { Shares, are_usable }

// `wanted` is the fold's share of the whole, which is seldom a whole number.
pub data Count { wanted: F64, actual: Size }

// How far over (positive) or under (negative) the fold is.
pub fn Count.excess(self) -> F64 { F64(@actual) - @wanted }

spec fn Count.is_missing(self) -> Bool { @actual == 0 and @wanted > 0.0 }

// Each list has a Count for each fold.
pub type Balance<Label: Key + Copy + Owned> {
  // The folds' records.
  pub readonly sizes: List<Count>,

  // The folds' examples of each label that any record has, in the order that the labels first
  // appear.
  pub readonly labels: Map<Label, List<Count>>,

  // It's found while the shares are at hand, since a Count's float can't tell which gaps are equal.
  largest: Gap<Label>?,
}

Balance is Equal

// One label's count in one fold.
pub data Gap<Label: Key + Copy + Owned> { label: Label, fold: Size, count: Count }

// The count of a label that's furthest from what was wanted. Of several that are exactly as far,
// it's the first label's, and then the lowest fold's. It's none if no record has a label.
pub fn Balance.largest_gap(self) -> Gap<Label>? { @largest }

// The folds that have no example of a label, apart from those whose share is 0.
pub fn Balance.missing(self) -> List<Gap<Label>> {
  claim every gap in result { is_shown(gap, @labels) }
  claim every label, counts in @labels {
    every fold, count in counts { times_listed(result, label, fold) == Int(count.is_missing()) }
  }

  var gaps = List<Gap<Label>>()
  for label, counts in @labels {
    invariant every gap in gaps { not _rest.has(gap.label) }
    invariant every done, row in @labels {
      every fold, count in row {
        times_listed(gaps, done, fold) == Int(not _rest.has(done) and count.is_missing())
      }
    }

    spec earlier = gaps
    for fold, count in counts {
      invariant every gap in gaps {
        gap.label == label or any other in earlier { other.label == gap.label }
      }

      invariant every done, row in @labels {
        every at, seen in row {
          times_listed(gaps, done, at)
            == times_listed(earlier, done, at)
              + Int(done == label and at < fold and seen.is_missing())
        }
      }

      if count.actual == 0 and count.wanted > 0.0 { gaps.push(Gap { label, fold, count }) }
    }
  }

  gaps
}

// A table for people to read, with a column for each fold and a row for each label.
pub fn Balance.table(self, name_of: fn(Label) -> Text) -> Text {
  heading: List<Text> = ["actual (wanted)"]
  var rows = [heading + List.filled_by(@sizes.size, fold => "fold {fold}")].list()
  rows.push(table_row("all records", @sizes))
  for label, counts in @labels { rows.push(table_row(name_of(label), counts)) }

  unicode.format_table(rows, [unicode.Align.left] + List.filled(@sizes.size, unicode.Align.right))
}

fn table_row(take name: Text, counts: [Count]) -> List<Text> {
  [name] + counts.map(count => "{count.actual} ({count.wanted.to_fixed(1)})")
}

// Every label that's in use is shown, and no other, and each count is what counting by hand gives.
pub spec fn is_recount<Label: Key + Copy + Owned>(
  balance: Balance<Label>,
  folds: [List<Size>],
  label_sets: [Set<Label>],
  shares: [Int],
) -> Bool {
  balance.sizes.size == folds.size
    and (every fold, count in balance.sizes {
      count.actual == folds[fold].size and is_share(count.wanted, label_sets.size, shares, fold)
    })
    and (every label: Label {
      balance.labels.has(label) == (total_of(label, label_sets) > 0)
    })
    and every label, counts in balance.labels {
      is_label_recount(counts, label, folds, label_sets, shares)
    }
}

spec fn is_label_recount<Label: Key + Copy + Owned>(
  counts: [Count],
  label: Label,
  folds: [List<Size>],
  label_sets: [Set<Label>],
  shares: [Int],
) -> Bool {
  counts.size == folds.size and every fold, count in counts {
    count.actual == folds[fold].count(record => label_sets[record].has(label))
      and is_share(count.wanted, total_of(label, label_sets), shares, fold)
  }
}

spec fn total_of<Label: Key + Copy + Owned>(label: Label, label_sets: [Set<Label>]) -> Int {
  label_sets.count(labels => labels.has(label))
}

spec fn is_share(wanted: F64, total: Int, shares: [Int], fold: Int) -> Bool {
  identical(wanted, F64(total) * F64(shares[fold]) / F64(shares.sum()))
}

// `gaps` has each label that's in use and each fold that has a share but none of that label, once,
// and has nothing else.
pub spec fn is_all_missing<Label: Key + Copy + Owned>(
  gaps: [Gap<Label>],
  labels: Map<Label, List<Count>>,
  folds: [List<Size>],
  label_sets: [Set<Label>],
  shares: [Int],
) -> Bool {
  (every gap in gaps { is_shown(gap, labels) }) and every label: Label {
    every fold, members in folds {
      is_missing = total_of(label, label_sets) > 0
        and shares[fold] > 0
        and members.count(record => label_sets[record].has(label)) == 0
      times_listed(gaps, label, fold) == Int(is_missing)
    }
  }
}

spec fn is_shown<Label: Key + Copy + Owned>(
  gap: Gap<Label>,
  labels: Map<Label, List<Count>>,
) -> Bool {
  labels.get(gap.label) is some(counts)
    and gap.fold < counts.size
    and identical(gap.count, counts[gap.fold])
}

spec fn times_listed<Label: Key + Copy + Owned>(
  gaps: [Gap<Label>],
  label: Label,
  fold: Int,
) -> Int {
  gaps.count(gap => gap.label == label and gap.fold == fold)
}

// A Count only has a float for what's wanted, and this ties that to the shares.
pub proof fn lists_all_missing<Label: Key + Copy + Owned>(
  balance: Balance<Label>,
  folds: [List<Size>],
  label_sets: [Set<Label>],
  shares: [Int],
) {
  require are_usable(shares), folds.size == shares.size, label_sets.size <= 1 << 48
  require every members in folds {
    every record in members { record < label_sets.size }
  }

  require is_recount(balance, folds, label_sets, shares)

  claim is_all_missing(balance.missing(), balance.labels, folds, label_sets, shares)

  // The facts that `wanted_is_positive` needs are slow to find from inside the last step.
  prove every share in shares { share <= shares.sum() }
  prove every label, _ in balance.labels { 0 < total_of(label, label_sets) <= 1 << 48 }
  prove every label, counts in balance.labels {
    every fold, count in counts { (count.wanted > 0.0) == (shares[fold] > 0) }
  } by {
    wanted_is_positive(total_of(label, label_sets), shares[fold], shares.sum())
  }
}

// Rounding can't hide a share, however small it is beside the others.
proof fn wanted_is_positive(total: Size, share: Int, all_shares: Int) {
  require total > 0, 0 <= share <= Int.max_value(), 0 < all_shares <= Int.max_value()

  claim (F64(total) * F64(share) / F64(all_shares) > 0.0) == (share > 0)
}

// `found` is the first of the gaps that are exactly the largest, going by label and then by fold.
pub spec fn is_largest_gap<Label: Key + Copy + Owned>(
  found: Gap<Label>?,
  labels: Map<Label, List<Count>>,
  label_sets: [Set<Label>],
  shares: [Int],
) -> Bool {
  gap = found else return labels.is_empty()
  row = labels.position(gap.label) else return false
  gap.fold < shares.size
    and identical(gap.count, labels.value_at(row)[gap.fold])
    and every other_row in 0..labels.size {
      every fold in 0..shares.size {
        largest = exact_gap(labels, row, gap.fold, label_sets, shares)
        other = exact_gap(labels, other_row, fold, label_sets, shares)
        is_earlier = other_row < row or (other_row == row and fold < gap.fold)
        if is_earlier { other < largest } else { other <= largest }
      }
    }
}

// How far a fold is from its share of the label in `row`, multiplied by the total of the shares.
spec fn exact_gap<Label: Key + Copy + Owned>(
  labels: Map<Label, List<Count>>,
  row: Int,
  fold: Int,
  label_sets: [Set<Label>],
  shares: [Int],
) -> Int {
  total = total_of(labels.key_at(row), label_sets)
  (labels.value_at(row)[fold].actual * shares.sum() - total * shares[fold]).abs()
}

// `folds` has the positions of each fold's records, and `label_sets` has each record's labels.
internal fn recount<Label: Key + Copy + Owned>(
  folds: [List<Size>],
  label_sets: [Set<Label>],
  shares: Shares,
) -> Balance<Label> {
  require folds.size == shares.fold_count()
  proved require every members in folds {
    every record in members { record < label_sets.size }
  }

  claim is_recount(result, folds, label_sets, shares.of_fold)
  claim is_largest_gap(result.largest_gap(), result.labels, label_sets, shares.of_fold)

  sizes = List.filled_by(folds.size, fold => {
    Count { wanted: shares.wanted(fold, label_sets.size), actual: folds[fold].size }
  })

  totals = count_totals(label_sets)
  in_fold = folds.map(members => count_examples(members, label_sets))
  rows = List.filled_by(totals.size, row => List.filled_by(folds.size, fold => Count {
    wanted: shares.wanted(fold, totals.value_at(row)),
    actual: in_fold[fold].get(totals.key_at(row)) else 0,
  }))

  prove every row, counts in rows {
    is_label_recount(counts, totals.key_at(row), folds, label_sets, shares.of_fold)
  }

  largest = find_largest_gap(totals, rows, shares)
  labels = name_rows(totals, rows)
  prove every row in 0..labels.size {
    every fold in 0..folds.size {
      exact_gap(labels, row, fold, label_sets, shares.of_fold)
        == distance(labels.value_at(row), totals.value_at(row), shares, fold)
    }
  }

  Balance { largest, sizes, labels }
}

// `rows` has the counts of each label in `totals`.
fn name_rows<Label: Key + Copy + Owned>(
  totals: Map<Label, Size>,
  take rows: List<List<Count>>,
) -> Map<Label, List<Count>> {
  require rows.size == totals.size

  claim result.size == totals.size
  claim every row in 0..totals.size {
    result.key_at(row) == totals.key_at(row) and identical(result.value_at(row), rows[row])
  }

  claim every label: Label { result.position(label) == totals.position(label) }

  var labels = Map<Label, List<Count>>()
  for row, counts in take rows {
    invariant labels.size == row
    invariant every done in 0..row {
      labels.key_at(done) == totals.key_at(done)
        and identical(labels.value_at(done), (old rows)[done])
    }

    labels[totals.key_at(row)] = counts
  }

  labels
}

fn find_largest_gap<Label: Key + Copy + Owned>(
  totals: Map<Label, Size>,
  rows: [List<Count>],
  shares: Shares,
) -> Gap<Label>? {
  require rows.size == totals.size
  proved require every counts in rows { counts.size == shares.of_fold.size }

  claim (result is none) == rows.is_empty()
  claim if result is some(gap) {
    totals.position(gap.label) is some(row)
      and gap.fold < shares.of_fold.size
      and identical(gap.count, rows[row][gap.fold])
      and every other_row in 0..rows.size {
        every fold in 0..shares.of_fold.size {
          largest = distance(rows[row], totals.value_at(row), shares, gap.fold)
          other = distance(rows[other_row], totals.value_at(other_row), shares, fold)
          if other_row < row or (other_row == row and fold < gap.fold) {
            other < largest
          } else {
            other <= largest
          }
        }
      }
  }

  furthest =
    List.filled_by(rows.size, row => furthest_fold(rows[row], totals.value_at(row), shares))
  row = try furthest.find_max_by(found => found.distance)
  Gap { label: totals.key_at(row), fold: furthest[row].fold, count: furthest[row].count }
}

// `distance` is multiplied by the total of the shares, to keep it exact.
type Furthest { fold: Size, count: Count, distance: i128 }

spec fn distance(counts: [Count], total: Int, shares: Shares, fold: Int) -> Int {
  (
    (counts.get(fold)?.actual else 0) * shares.total - total * (shares.of_fold.get(fold) else 0)
  ).abs()
}

// The first of the folds that are furthest from their share of one label.
fn furthest_fold(counts: [Count], total: Size, shares: Shares) -> Furthest {
  proved require counts.size == shares.of_fold.size

  claim result.fold < counts.size and identical(result.count, counts[result.fold])
  claim result.distance == distance(counts, total, shares, result.fold)
  claim every fold in 0..counts.size {
    if fold < result.fold {
      distance(counts, total, shares, fold) < result.distance
    } else {
      distance(counts, total, shares, fold) <= result.distance
    }
  }

  distances = List.filled_by(counts.size, fold => {
    shares.shortfall(fold, total, counts[fold].actual).abs()
  })

  fold = distances.find_max_by(it => it) else never
  Furthest { fold, count: counts[fold], distance: distances[fold] }
}

fn count_totals<Label: Key + Copy + Owned>(label_sets: [Set<Label>]) -> Map<Label, Size> {
  claim every label: Label { (result.get(label) else 0) == total_of(label, label_sets) }
  claim every _, total in result { total > 0 }

  var totals = Map<Label, Size>()
  for labels in label_sets { add_examples(edit totals, labels) }

  totals
}

fn count_examples<Label: Key + Copy + Owned>(
  records: [Size],
  label_sets: [Set<Label>],
) -> Map<Label, Size> {
  proved require every record in records { record < label_sets.size }

  claim every label: Label {
    (result.get(label) else 0) == records.count(record => label_sets[record].has(label))
  }

  var examples = Map<Label, Size>()
  for record in records {
    add_examples(edit examples, label_sets[in_range(record, label_sets.size)])
  }

  examples
}

fn add_examples<Label: Key + Copy + Owned>(edit examples: Map<Label, Size>, labels: Set<Label>) {
  proved require every label: Label { (examples.get(label) else 0) < 1 << 48 }

  claim every label: Label {
    examples.get(label)
      == if labels.has(label) {
        some(((old examples).get(label) else 0) + 1)
      } else {
        (old examples).get(label)
      }
  }

  for label in labels { count_one(edit examples.get_or_insert(label, 0)) }
}
