// Times splits of large datasets whose records have many labels each.

import random { Rng }
import stratify { Split }
import ./helpers/scans { Scan }
import ./helpers/timing { Timed, timed_split, times_single_fold }

// Each record has `labels_each` different labels, out of `labels`. If they're skewed, low numbers
// are the commonest.
data Shape {
  records: Size,
  labels: Size,
  labels_each: Size,
  is_skewed: Bool = false,
  group_size: Size = 1,
}

type Fault = too_slow | uneven_label | uneven_sizes

fn scans_of(shape: Shape, edit rng: Rng) -> List<Scan> {
  List.filled_by(shape.records, record => {
    var labels = List<Int>()
    while labels.size < shape.labels_each {
      labels.push_unique(
        rng.below(if shape.is_skewed { 1 + rng.below(shape.labels) } else { shape.labels })
      )
    }

    Scan { labels, patient: record / shape.group_size }
  })
}

fn largest_gap(split: Split<Int>) -> F64 {
  split.balance.largest_gap().map(gap => gap.count.excess().abs()) else panic("there are labels")
}

fn check_million(labels: Size, gap_limit: F64) {
  var rng = random.new(7)
  scans = scans_of(Shape { records: 1_000_000, labels, labels_each: 10 }, edit rng)
  Timed { took, split } = timed_split(scans, [1; 10])
  Console.print("Ten labels of {labels} took {took}, and left a gap of {largest_gap(split)}")

  if took > 30s { fail Fault.too_slow }
  if largest_gap(split) >= gap_limit { fail Fault.uneven_label }
}

// A split takes a few times as long as a single fold.
fn check_drawn(seed: Int) {
  var rng = random.new(seed)
  labels_each = rng.between(6, 20)
  shape = Shape {
    records: 3_000_000 / labels_each,
    labels: [40, 300, 3000, 30_000][seed % 4],
    labels_each,
    is_skewed: rng.chance(0.5),
    group_size: [1, 1, 4][rng.below(3)],
  }

  scans = scans_of(shape, edit rng)
  shares = List.filled_by([2, 5, 10][seed % 3], _ => rng.between(1, 4))
  Timed { took, split } = timed_split(scans, shares)
  times_slower = times_single_fold(took, scans)
  Console.print(
    "{times_slower.to_fixed(1)} times a single fold, with a gap of {largest_gap(split).round()}: {shape} at {shares}"
  )

  if times_slower > 12.0 { fail Fault.too_slow }
  if largest_gap(split) > 50.0 { fail Fault.uneven_label }
  if split.balance.sizes.any(size => size.excess().abs() > 50.0) { fail Fault.uneven_sizes }
}

fn main() {
  for seed in 0..8 { check_drawn(seed) }

  check_million(1000, 150.0)
  check_million(40, 500.0)
}
