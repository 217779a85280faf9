// Times splits of patients whose numbers aren't round, in three or four unequal folds. Records then
// have to reach one fold by way of another, a few at a time.

import random { Rng }
import stratify

data Scan { labels: List<Int>, patient: Int }

// There are `count` diagnoses, and each has patients of its own with this many `scans`.
data Cohort { count: Size, scans: List<Size> }
data Case { cohorts: List<Cohort>, shares: List<Int>, limit: Duration }

type Fault = too_slow | uneven_sizes

const ct = -1

fn scans_of(cohorts: [Cohort]) -> List<Scan> {
  var scans = List<Scan>()
  for cohort in cohorts {
    for _ in 0..cohort.count {
      labels: List<Int> = [ct, scans.size]
      for count in cohort.scans {
        scans.grow_by(count, Scan { labels: copy labels, patient: scans.size })
      }
    }
  }

  scans
}

fn timed(scans: [Scan], shares: [Int]) -> (Duration, stratify.Split<Int>) {
  var rng = random.new(1)
  start = Clock.monotonic()
  split = stratify.split_grouped(scans, it => it.labels, it => it.patient, shares, edit rng)
  (Clock.monotonic() - start, split)
}

fn check(case: Case) {
  (took, split) = timed(scans_of(case.cohorts), case.shares)
  Console.print("{took} for {case}")

  if took > case.limit { fail Fault.too_slow }
  if split.balance.sizes.any(size => size.excess().abs() > 10.0) { fail Fault.uneven_sizes }
}

fn five_and_one(count: Size, limit: Duration) -> Case {
  Case {
    cohorts: [Cohort { count, scans: [1, 2, 2, 3, 5] }, Cohort { count, scans: [1] }],
    shares: [70, 20, 10],
    limit,
  }
}

const share_lists: List<List<Int>> = [[70, 20, 10], [60, 30, 10], [4, 3, 2, 1]]

fn draw_cohort(patients: Size, edit rng: Rng) -> Cohort {
  scans = List.filled_by(patients, _ => Size([1, 1, 2, 2, 3, 3, 4, 5][rng.below(8)]))
  Cohort { count: rng.between(3000, 20_000) / scans.sum(), scans }
}

// So as not to depend on the machine, this compares the split with one into a single fold. It takes
// a few times as long, or if it's quadratic, a hundred.
fn check_drawn(seed: Int) {
  var rng = random.new(seed)
  cohorts = [draw_cohort(rng.between(5, 7), edit rng), draw_cohort(rng.between(1, 3), edit rng)]
  scans = scans_of(cohorts)
  shares = share_lists[seed % share_lists.size]

  // A pause on a busy machine can slow one try, but not three.
  for _ in 0..3 {
    if timed(scans, shares).0 <= timed(scans, [1]).0 * 40 { return }
  }

  Console.print("Too slow at {shares}: {cohorts}")
  fail Fault.too_slow
}

fn main() {
  for seed in 0..200 { check_drawn(seed) }

  check(five_and_one(4001, 2s))
  check(five_and_one(16_001, 5s))
  check(Case {
    cohorts: [
      Cohort { count: 4432, scans: [1, 2, 2, 3, 3, 4] },
      Cohort { count: 6648, scans: [1, 1] },
    ],
    shares: [60, 30, 10],
    limit: 2s,
  })

  check(Case {
    cohorts: [
      Cohort { count: 6840, scans: [1, 3, 4] },
      Cohort { count: 2280, scans: [1, 1, 2, 2, 5] },
    ],
    shares: [4, 3, 2, 1],
    limit: 2s,
  })
}
