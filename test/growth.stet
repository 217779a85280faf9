// Checks that the time grows with the records, and not with their square, when the sizes need a lot
// of evening out.

import random { Rng }
import ./helpers/scans { Patient, Scan, add_diagnosis }
import ./helpers/timing { timed_extend, timed_split, times_single_fold }

// These patients come again and again. They all have one diagnosis if it's common, and otherwise
// each time they have a new one. Their common labels are the numbers of cohorts.
data Cohort { is_common: Bool, patients: List<Patient> }

data Case { cohorts: List<Cohort>, shares: List<Int> }
data TooSlow { case: Case, times_slower: F64 }

const record_count = 150_000

// A split takes a few times as long as its single fold. One that's quadratic takes hundreds.
const most_times_slower = 30.0

fn scans_of(cohorts: [Cohort]) -> List<Scan> {
  var scans = List<Scan>()
  while scans.size < record_count {
    for number, cohort in cohorts {
      diagnosis = if cohort.is_common { number } else { cohorts.size + scans.size }
      add_diagnosis(edit scans, diagnosis, cohort.patients)
    }
  }

  scans
}

// Takes the slower of splitting the scans and extending them. For that, a fifth were put in the
// last fold by hand, which is often more than it wants.
fn compare_times(scans: [Scan], shares: [Int]) -> F64 {
  kept = scans.count(scan => scan.patient is some(number) and number < record_count / 5)
  earlier = List.filled(kept, shares.size - 1)
  splitting = timed_split(scans, shares).took
  extending = timed_extend(scans, earlier, shares).took
  times_single_fold(max(splitting, extending), scans)
}

fn check_time(case: Case) {
  scans = scans_of(case.cohorts)
  var times_slower = compare_times(scans, case.shares)

  // These take a fraction of a second, so a pause on a busy machine can double one.
  if times_slower > most_times_slower { times_slower = compare_times(scans, case.shares) }

  Console.print("{times_slower.to_fixed(1)} times as long as a single fold: {case}")
  if times_slower > most_times_slower { fail TooSlow { case, times_slower } }
}

// Training takes each rare diagnosis whole, and the common one makes that up by swapping patients.
const many_swaps = Case {
  cohorts: [
    Cohort {
      is_common: true,
      patients: List.filled_by(4, others => Patient { examples: 1, others }),
    },
    Cohort { is_common: false, patients: [Patient { examples: 2, others: 0 }] },
  ],
  shares: [90, 10],
}

// Each cohort's moves use up what the common diagnosis can spare, and the other's give it back.
const taking_turns = Case {
  cohorts: [
    Cohort { is_common: true, patients: [Patient { examples: 3, others: 0 }] },
    Cohort {
      is_common: false,
      patients: [
        Patient { examples: 2, others: 0, common: [0] },
        Patient { examples: 3, others: 1 },
      ],
    },
  ],
  shares: [60, 40],
}

fn draw_cohort(is_common: Bool, may_overlap: Bool, edit rng: Rng) -> Cohort {
  patients = List.filled_by(rng.between(1, 4), _ => {
    Patient {
      examples: rng.between(1, 3),
      others: rng.below(4),
      common: if may_overlap and rng.chance(0.5) { [rng.below(2)] } else { [] },
    }
  })

  Cohort { is_common, patients }
}

const share_lists: List<List<Int>> = [[90, 10], [80, 20], [60, 40], [80, 10, 10], [70, 20, 10]]

// Rare diagnoses make the sizes drift, and a common one has many groups to make that up with.
fn draw_case(seed: Int, may_overlap: Bool) -> Case {
  var rng = random.new(seed)
  Case {
    cohorts: List.filled_by(
      rng.between(2, 3),
      number => draw_cohort(number == 0, may_overlap, edit rng),
    ),
    shares: share_lists[rng.below(share_lists.size)],
  }
}

fn main() {
  check_time(many_swaps)
  check_time(taking_turns)
  for seed in 0..50 {
    for may_overlap in [false, true] { check_time(draw_case(seed, may_overlap)) }
  }
}
