// Folds whose share is 0, but that hold kept records.

import stratify { Count, Gap }
import ./records { actuals, extend_scans, saved }

const a = 0
const b = 1

test "a closed fold holds its kept records, and the others share the rest" {
  scans = [0, 1, 2, 3, 4].flat_map(patient => saved(2, [a], 2, patient))
    + saved(1, [a], none, 3)
    + saved(40, [a], none)
  balance = extend_scans(scans, [3, 1, 0], each(0..20)).balance
  expect balance.sizes == [30, 10, 11].map(actual => Count { wanted: F64(actual), actual })
  expect balance.labels[a] == balance.sizes
}

test "what a closed fold holds doesn't make the others want a whole example" {
  // Fold 1 wants 0.2 of the a. If it wanted a whole one, it would get the second.
  split = extend_scans(saved(20, [a], 2) + saved(2, [a], none), [9, 1, 0], each(0..20))
  expect actuals(split.balance.labels[a]) == [2, 0, 20]
}

test "a closed fold isn't missing a label, and has no gap" {
  balance = extend_scans(saved(9, [a], 0) + saved(3, [a, b], none), [0, 1, 1], 1).balance
  expect balance.missing().is_empty()
  expect balance.largest_gap() is some(gap) and gap.fold == 1 and gap.count.wanted == 1.5
}

test "a label that only a closed fold has is missing from the others" {
  balance = extend_scans(saved(2, [b], 1) + saved(3, [a], none), [1, 0], 1).balance
  expect balance.labels.keys() == [b, a]
  expect balance.missing() == [Gap { label: b, fold: 0, count: Count { wanted: 0.0, actual: 0 } }]
}

test "if no count is off, the largest gap is the first label's, even if only a closed fold has it" {
  balance = extend_scans(saved(2, [b], 2) + saved(4, [a], none), [3, 1, 0], each(0..20)).balance
  expect balance.largest_gap() == Gap { label: b, fold: 0, count: Count { wanted: 0.0, actual: 0 } }
  expect balance.table(label => if label == a { "a" } else { "b" }) == """
    actual (wanted)   fold 0   fold 1   fold 2
    all records      3 (3.0)  1 (1.0)  2 (2.0)
    b                0 (0.0)  0 (0.0)  2 (2.0)
    a                3 (3.0)  1 (1.0)  0 (0.0)

    """
}

test "rounds treat a closed fold like any other" {
  split = extend_scans(saved(2, [a], 1) + saved(2, [a], none), [1, 0], 1)
  expect split.round(0).training == [0, 1] and split.round(1).testing == [0, 1]
}
