// Times splits of large datasets whose records have many labels each.

import random { Rng }
import stratify { Split }

data Sample { labels: List<Int>, group: Int }

// Each record has `labels_each` different labels, out of `labels`.
data Shape { records: Size, labels: Size, labels_each: Size }

type Fault = too_slow | uneven_label

fn samples_of(shape: Shape, edit rng: Rng) -> List<Sample> {
  List.filled_by(shape.records, record => {
    var labels = List<Int>()
    while labels.size < shape.labels_each { labels.push_unique(rng.below(shape.labels)) }
    Sample { labels, group: record }
  })
}

fn timed(samples: [Sample], shares: [Int]) -> (Duration, Split<Int>) {
  var rng = random.new(1)
  start = Clock.monotonic()
  split = stratify.split_grouped(samples, it => it.labels, it => it.group, shares, edit rng)
  (Clock.monotonic() - start, split)
}

fn largest_gap(split: Split<Int>) -> F64 {
  split.balance.largest_gap().map(gap => gap.count.excess().abs()) else panic("there are labels")
}

fn check_million(labels: Size, gap_limit: F64) {
  var rng = random.new(7)
  samples = samples_of(Shape { records: 1_000_000, labels, labels_each: 10 }, edit rng)
  (took, split) = timed(samples, [1; 10])
  Console.print("Ten labels of {labels} took {took}, and left a gap of {largest_gap(split)}")

  if took > 30s { fail Fault.too_slow }
  if largest_gap(split) >= gap_limit { fail Fault.uneven_label }
}

fn main() {
  check_million(1000, 150.0)
  check_million(40, 500.0)
}
