// What each fold wanted and what it got. It's counted afresh from the finished folds, so it doesn't
// depend on the tallies that guided placement.

part specs/balance

import unicode
import ./proved_guards { count_one, in_range }
import ./shares { Shares }

// `wanted` is the fold's share of all that isn't in a closed fold, which is seldom a whole number.
// A closed fold, whose share is 0, wants just what it holds.
pub data Count { wanted: F64, actual: Size }

// How far over (positive) or under (negative) the fold is.
pub fn Count.excess(self) -> F64 { F64(@actual) - @wanted }

// Each list has a Count for each fold.
pub type Balance<Label: Key + Copy + Owned> {
  // The folds' records.
  pub readonly sizes: List<Count>,

  // The folds' examples of each label that any record has, in the order that the labels first
  // appear.
  pub readonly labels: Map<Label, List<Count>>,

  // It's found while the shares are at hand, since a Count's float can't tell which gaps are equal.
  largest: Gap<Label>?,

  // Whether each fold has a share. It may still want none of a label, if closed folds have it all.
  is_open: List<Bool>,
}

Balance is Equal

// One label's count in one fold.
pub data Gap<Label: Key + Copy + Owned> { label: Label, fold: Size, count: Count }

// The count of a label that's furthest from what was wanted. Of several that are exactly as far,
// it's the first label's, and then the lowest fold's. It's none if no record has a label.
pub fn Balance.largest_gap(self) -> Gap<Label>? { @largest }

// The folds that have no example of a label, apart from those whose share is 0.
pub fn Balance.missing(self) -> List<Gap<Label>> {
  claim every gap in result { is_shown(gap, @labels) }
  claim every label, counts in @labels {
    every fold, count in counts {
      times_listed(result, label, fold) == Int(@is_missing(fold, count))
    }
  }

  var gaps = List<Gap<Label>>()
  for label, counts in @labels {
    invariant every gap in gaps { not _rest.has(gap.label) }

    spec earlier = gaps
    for fold, count in counts {
      invariant every done, row in @labels {
        every at, seen in row {
          times_listed(gaps, done, at)
            == times_listed(earlier, done, at)
              + Int(done == label and at < fold and @is_missing(at, seen))
        }
      }

      if count.actual == 0 and @is_open.get(fold) == true { gaps.push(Gap { label, fold, count }) }
    }
  }

  gaps
}

// A table for people to read, with a column for each fold and a row for each label.
pub fn Balance.table(self, name_of: fn(Label) -> Text) -> Text {
  heading: List<Text> = ["actual (wanted)"]
  var rows = [heading + List.filled_by(@sizes.size, fold => "fold {fold}")].list()
  rows.push(table_row("all records", @sizes))
  for label, counts in @labels { rows.push(table_row(name_of(label), counts)) }

  unicode.format_table(rows, [unicode.Align.left] + List.filled(@sizes.size, unicode.Align.right))
}

fn table_row(take name: Text, counts: [Count]) -> List<Text> {
  [name] + counts.map(count => "{count.actual} ({count.wanted.to_fixed(1)})")
}

// `folds` has the positions of each fold's records. `fold_of` has each record's fold, and
// `label_sets` has its labels.
internal fn recount<Label: Key + Copy + Owned>(
  folds: [List<Size>],
  fold_of: [Size],
  label_sets: [Set<Label>],
  shares: Shares,
) -> Balance<Label> {
  require folds.size == shares.fold_count() and fold_of.size == label_sets.size
  proved require every members in folds {
    every record in members { record < label_sets.size }
  }

  claim is_recount(result, folds, fold_of, label_sets, shares.of_fold)
  claim is_all_missing(result.missing(), result.labels, folds, label_sets, shares.of_fold)
  claim is_largest_gap(result.largest_gap(), result.labels, fold_of, label_sets, shares.of_fold)

  is_open = shares.of_fold.map(share => share > 0)
  is_shared = fold_of.map(fold => is_open.get(fold) == true)
  shared = is_shared.count(it => it)
  sizes = List.filled_by(folds.size, fold => count_of(folds[fold].size, shared, shares, fold))

  totals = count_totals(label_sets, is_shared)
  prove every label: Label {
    (totals.get(label) else 0) == open_total(label, fold_of, label_sets, shares.of_fold)
  }

  in_fold = folds.map(members => count_examples(members, label_sets))
  rows = List.filled_by(totals.size, row => List.filled_by(folds.size, fold => {
    count_of(in_fold[fold].get(totals.key_at(row)) else 0, totals.value_at(row), shares, fold)
  }))

  prove every row, counts in rows {
    is_label_recount(counts, totals.key_at(row), folds, fold_of, label_sets, shares.of_fold)
  }

  largest = find_largest_gap(totals, rows, shares)
  labels = name_rows(totals, rows)
  prove every row in 0..labels.size {
    every fold in 0..folds.size {
      exact_gap(labels, row, fold, fold_of, label_sets, shares.of_fold)
        == distance(labels.value_at(row), totals.value_at(row), shares, fold)
    }
  }

  Balance { largest, sizes, labels, is_open }
}

// `total` is what the open folds have between them.
fn count_of(actual: Size, total: Size, shares: Shares, fold: Size) -> Count {
  require fold < shares.of_fold.size

  wanted = if shares.is_closed(fold) { F64(actual) } else { shares.wanted(fold, total) }
  Count { wanted, actual }
}

// `rows` has the counts of each label in `totals`.
fn name_rows<Label: Key + Copy + Owned>(
  totals: Map<Label, Size>,
  take rows: List<List<Count>>,
) -> Map<Label, List<Count>> {
  require rows.size == totals.size

  claim result.size == totals.size
  claim every row in 0..totals.size {
    result.key_at(row) == totals.key_at(row) and identical(result.value_at(row), rows[row])
  }

  claim every label: Label { result.position(label) == totals.position(label) }

  var labels = Map<Label, List<Count>>()
  for row, counts in take rows {
    invariant labels.size == row
    invariant every done in 0..row {
      labels.key_at(done) == totals.key_at(done)
        and identical(labels.value_at(done), (old rows)[done])
    }

    labels[totals.key_at(row)] = counts
  }

  labels
}

fn find_largest_gap<Label: Key + Copy + Owned>(
  totals: Map<Label, Size>,
  rows: [List<Count>],
  shares: Shares,
) -> Gap<Label>? {
  require rows.size == totals.size
  proved require every counts in rows { counts.size == shares.of_fold.size }

  claim (result is none) == rows.is_empty()
  claim if result is some(gap) {
    totals.position(gap.label) is some(row)
      and gap.fold < shares.of_fold.size
      and identical(gap.count, rows[row][gap.fold])
      and every other_row in 0..rows.size {
        every fold in 0..shares.of_fold.size {
          largest = distance(rows[row], totals.value_at(row), shares, gap.fold)
          other = distance(rows[other_row], totals.value_at(other_row), shares, fold)
          if other_row < row or (other_row == row and fold < gap.fold) {
            other < largest
          } else {
            other <= largest
          }
        }
      }
  }

  furthest =
    List.filled_by(rows.size, row => furthest_fold(rows[row], totals.value_at(row), shares))
  row = try furthest.find_max_by(found => found.distance)
  Gap { label: totals.key_at(row), fold: furthest[row].fold, count: furthest[row].count }
}

// `distance` is multiplied by the total of the shares, to keep it exact.
type Furthest { fold: Size, count: Count, distance: i128 }

// The first of the folds that are furthest from their share of one label.
fn furthest_fold(counts: [Count], total: Size, shares: Shares) -> Furthest {
  proved require counts.size == shares.of_fold.size

  claim result.fold < counts.size and identical(result.count, counts[result.fold])
  claim result.distance == distance(counts, total, shares, result.fold)
  claim every fold in 0..counts.size {
    if fold < result.fold {
      distance(counts, total, shares, fold) < result.distance
    } else {
      distance(counts, total, shares, fold) <= result.distance
    }
  }

  distances = List.filled_by(counts.size, fold => {
    if shares.is_closed(fold) {
      i128(0)
    } else {
      shares.shortfall(fold, total, counts[fold].actual).abs()
    }
  })

  fold = distances.find_max_by(it => it) else never
  Furthest { fold, count: counts[fold], distance: distances[fold] }
}

// Lists every label that's in use, but only counts the records that the open folds share.
fn count_totals<Label: Key + Copy + Owned>(
  label_sets: [Set<Label>],
  is_shared: [Bool],
) -> Map<Label, Size> {
  require is_shared.size == label_sets.size

  claim every label: Label { result.has(label) == (total_of(label, label_sets) > 0) }
  claim every label: Label {
    (result.get(label) else 0) == range_list(0, label_sets.size)
      .count(record => label_sets[record].has(label) and is_shared[record])
  }

  var totals = Map<Label, Size>()
  for record, labels in label_sets {
    invariant every label: Label {
      totals.has(label) == (total_of(label, label_sets[..record]) > 0)
    }

    if is_shared[record] {
      add_examples(edit totals, labels)
    } else {
      add_labels(edit totals, labels)
    }
  }

  totals
}

fn count_examples<Label: Key + Copy + Owned>(
  records: [Size],
  label_sets: [Set<Label>],
) -> Map<Label, Size> {
  proved require every record in records { record < label_sets.size }

  claim every label: Label {
    (result.get(label) else 0) == records.count(record => label_sets[record].has(label))
  }

  var examples = Map<Label, Size>()
  for record in records {
    add_examples(edit examples, label_sets[in_range(record, label_sets.size)])
  }

  examples
}

fn add_examples<Label: Key + Copy + Owned>(edit examples: Map<Label, Size>, labels: Set<Label>) {
  proved require every label: Label { (examples.get(label) else 0) < 1 << 48 }

  claim every label: Label {
    examples.get(label)
      == if labels.has(label) {
        some(((old examples).get(label) else 0) + 1)
      } else {
        (old examples).get(label)
      }
  }

  for label in labels { count_one(edit examples.get_or_insert(label, 0)) }
}

fn add_labels<Label: Key + Copy + Owned>(edit examples: Map<Label, Size>, labels: Set<Label>) {
  claim every label: Label {
    examples.has(label) == ((old examples).has(label) or labels.has(label))
      and (examples.get(label) else 0) == ((old examples).get(label) else 0)
  }

  for label in labels { _ = examples.position_or_insert(label, 0) }
}
