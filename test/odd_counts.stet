// Times splits of patients whose numbers aren't round, in three or four unequal folds. Records then
// have to reach one fold by way of another, a few at a time.

import random { Rng }
import ./helpers/scans { Patient, Scan, add_diagnosis }
import ./helpers/timing { Timed, timed_split, times_single_fold }

// There are `count` diagnoses, and each has patients of its own with this many `scans`.
data Cohort { count: Size, scans: List<Size> }
data Case { cohorts: List<Cohort>, shares: List<Int>, limit: Duration }

type Fault = too_slow | uneven_sizes

const ct = -1

fn scans_of(cohorts: [Cohort]) -> List<Scan> {
  var scans = List<Scan>()
  for cohort in cohorts {
    patients = cohort.scans.map(examples => Patient { examples, common: [ct] })
    for _ in 0..cohort.count { add_diagnosis(edit scans, scans.size, patients) }
  }

  scans
}

fn check(case: Case) {
  Timed { took, split } = timed_split(scans_of(case.cohorts), case.shares)
  Console.print("{took} for {case}")

  if took > case.limit { fail Fault.too_slow }
  if split.balance.sizes.any(size => size.excess().abs() > 10.0) { fail Fault.uneven_sizes }
}

fn five_and_one(count: Size, limit: Duration) -> Case {
  Case {
    cohorts: [Cohort { count, scans: [1, 2, 2, 3, 5] }, Cohort { count, scans: [1] }],
    shares: [70, 20, 10],
    limit,
  }
}

const share_lists: List<List<Int>> = [[70, 20, 10], [60, 30, 10], [4, 3, 2, 1]]

fn draw_cohort(patients: Size, edit rng: Rng) -> Cohort {
  scans = List.filled_by(patients, _ => Size([1, 1, 2, 2, 3, 3, 4, 5][rng.below(8)]))
  Cohort { count: rng.between(3000, 20_000) / scans.sum(), scans }
}

// A split takes a few times as long as a single fold, or if it's quadratic, a hundred.
fn check_drawn(seed: Int) {
  var rng = random.new(seed)
  cohorts = [draw_cohort(rng.between(5, 7), edit rng), draw_cohort(rng.between(1, 3), edit rng)]
  scans = scans_of(cohorts)
  shares = share_lists[seed % share_lists.size]

  // A pause on a busy machine can slow one try, but not three.
  for _ in 0..3 {
    if times_single_fold(timed_split(scans, shares).took, scans) <= 40.0 { return }
  }

  Console.print("Too slow at {shares}: {cohorts}")
  fail Fault.too_slow
}

fn main() {
  for seed in 0..200 { check_drawn(seed) }

  check(five_and_one(4001, 2s))
  check(five_and_one(16_001, 5s))
  check(Case {
    cohorts: [
      Cohort { count: 4432, scans: [1, 2, 2, 3, 3, 4] },
      Cohort { count: 6648, scans: [1, 1] },
    ],
    shares: [60, 30, 10],
    limit: 2s,
  })

  check(Case {
    cohorts: [
      Cohort { count: 6840, scans: [1, 3, 4] },
      Cohort { count: 2280, scans: [1, 1, 2, 2, 5] },
    ],
    shares: [4, 3, 2, 1],
    limit: 2s,
  })
}
