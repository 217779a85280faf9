// Splits large datasets of several shapes, and checks each result against a count of its own.

import random
import stratify { Split }
import ./helpers/scans { Scan }
import ./helpers/timing { Timed, timed, timed_extend, timed_split }

data Shape { records: Size, labels: Size, group_size: Size, folds: Size }

type Fault =
  | lost_record
  | divided_group
  | wrong_count
  | uneven_sizes
  | label_left_out
  | uneven_label
  | moved_record
  | too_slow

const shapes: List<Shape> = [
  Shape { records: 1_000_000, labels: 1000, group_size: 1, folds: 10 },
  Shape { records: 1_000_000, labels: 1000, group_size: 5, folds: 10 },
  Shape { records: 300_000, labels: 300_000, group_size: 1, folds: 5 },
  Shape { records: 300_000, labels: 300_000, group_size: 300_000, folds: 5 },
  Shape { records: 5000, labels: 20, group_size: 1, folds: 5000 },
]

// Each record has up to three labels, and low numbers are the commonest.
fn scans_of(shape: Shape) -> List<Scan> {
  var rng = random.new(7)
  List.filled_by(shape.records, record => Scan {
    labels: List.filled_by(rng.below(4), _ => rng.below(1 + rng.below(shape.labels))),
    patient: if shape.group_size > 1 { record / shape.group_size } else { none },
  })
}

fn check_rules(group_size: Size, scans: [Scan], split: Split<Int>) {
  if split.folds.sum(members => members.size) != scans.size { fail Fault.lost_record }

  var examples = Map<(Int, Int), Int>()
  for record, scan in scans {
    fold = split.fold_of[record]
    if fold != split.fold_of[record - record % group_size] { fail Fault.divided_group }
    for label in Set.of(scan.labels) { examples.increment((label, fold)) }
  }

  for label, counts in split.balance.labels {
    for fold, count in counts {
      if count.actual != (examples.get((label, fold)) else 0) { fail Fault.wrong_count }
    }
  }
}

fn check_balance(shape: Shape, scans: [Scan], split: Split<Int>) {
  // The method doesn't promise this for every dataset, but these have many unlabelled records.
  if split.balance.sizes.any(count => count.excess().abs() > F64(3 * shape.group_size)) {
    fail Fault.uneven_sizes
  }

  // A rarer label may take any other example, but these are still unplaced in their label's turn.
  var lone_examples = Map<Int, Int>()
  for scan in scans {
    if scan.patient is none and scan.labels is [label] { lone_examples.increment(label) }
  }

  if split.balance.missing().any(gap => (lone_examples.get(gap.label) else 0) >= shape.folds) {
    fail Fault.label_left_out
  }
}

// A million records in classes of four groups. Every label rounds the same way, so much of each
// small fold has to be made up after placement.
fn check_long_tail(group_size: Size, shares: [Int]) {
  scans = List.filled_by(1_000_000, record => Scan {
    labels: [record / (4 * group_size)],
    patient: record / group_size,
  })

  Timed { took, split } = timed_split(scans, shares)
  Console.print("A long tail in groups of {group_size} took {took}")

  check_rules(group_size, scans, split)
  if split.balance.sizes.any(count => count.excess().abs() >= F64(group_size * (shares.size - 1))) {
    fail Fault.uneven_sizes
  }
}

// A million photos, of which two thirds are in a tree of labels whose every branch needs evening.
fn check_tree(shares: [Int], limit: F64) {
  scans = List.filled_by(1_000_000, record => Scan {
    labels: [2, 20, 2000, 200_000]
      .filter(_ => record < 666_666)
      .map(size => record / size * 1_000_000 + size),
    patient: none,
  })

  var rng = random.new(1)
  Timed { took, split } = timed(() => stratify.split(scans, it => it.labels, shares, edit rng))
  Console.print("A tree split {shares} took {took}")

  check_rules(1, scans, split)
  if split.balance.sizes.any(count => count.excess().abs() >= limit) { fail Fault.uneven_sizes }
  if split.balance.largest_gap() is some(gap) and gap.count.excess().abs() >= limit {
    fail Fault.uneven_label
  }
}

// Extends a split of the first `kept` scans. They either keep their folds from a split of the
// whole, or were all put in the last fold by hand.
fn check_extending(shape: Shape, kept: Size, is_by_hand: Bool) {
  scans = scans_of(shape)
  shares = List.filled(shape.folds, 1)
  whole = timed_split(scans, shares)
  earlier = whole.split.fold_of[..kept].map(fold => if is_by_hand { shape.folds - 1 } else { fold })
  Timed { took, split } = timed_extend(scans, earlier, shares)
  Console.print("Extending {kept} of {shape} took {took}, and splitting {whole.took}")

  check_rules(shape.group_size, scans, split)
  if split.fold_of[..kept] != earlier { fail Fault.moved_record }
  if not is_by_hand { check_balance(shape, scans, split) }

  // It takes about as long or less. The rest of the limit is for a busy machine.
  if took > whole.took * 4 { fail Fault.too_slow }
}

// Moves the first record, and times that against the quickest extension, which has nothing to
// place.
fn check_moving(shape: Shape, scans: [Scan], split: Split<Int>) {
  fold = (split.fold_of[0] + 1) % shape.folds
  earlier =
    List.filled(shape.group_size, fold) + split.fold_of[shape.group_size..].map(it => Int(it))
  moved = timed(() => split.moved(0, fold))
  extended = timed_extend(scans, earlier, List.filled(shape.folds, 1))
  Console.print("  A move took {moved.took}, and extending {extended.took}")

  check_rules(shape.group_size, scans, moved.split)
  if moved.split != extended.split { fail Fault.moved_record }

  // It takes less. The rest of the limit is for a busy machine.
  if moved.took > extended.took * 2 + 100ms { fail Fault.too_slow }
}

fn main() {
  for shape in shapes[..2] {
    check_extending(shape, 990_000, false)
    check_extending(shape, 500_000, true)
  }

  check_tree([80, 20], 1.0)
  check_tree([1; 5], 4.0)
  check_long_tail(1, [46, 6, 6, 6, 6, 6, 6, 6, 6, 6])
  check_long_tail(2, [90, 10])

  for shape in shapes {
    scans = scans_of(shape)
    shares = List.filled(shape.folds, 1)
    Timed { took, split } = timed_split(scans, shares)
    Console.print("{shape} took {took}")

    check_rules(shape.group_size, scans, split)
    check_balance(shape, scans, split)
    check_moving(shape, scans, split)
  }
}
