// Times the package's calls, for the scripts in test/.

import random
import stratify { Split }
import ./scans { Scan, split_scans }

pub data Timed { took: Duration, split: Split<Int> }

pub fn timed<Failure>(call: fn() -> Split<Int> fails Failure) -> Timed fails Failure {
  start = Clock.monotonic()
  split = call()
  Timed { took: Clock.monotonic() - start, split }
}

pub fn timed_split(scans: [Scan], shares: [Int]) -> Timed {
  timed(() => split_scans(scans, shares, 1))
}

// `earlier` has the folds of the first scans, and the rest are new.
pub fn timed_extend(scans: [Scan], earlier: [Int], shares: [Int]) -> Timed {
  var rng = random.new(1)
  positions = List.filled_by(scans.size, at => at)
  timed(
    () => stratify.extend(
      positions,
      at => scans[at].labels,
      at => scans[at].patient,
      at => earlier.get(at),
      shares,
      edit rng,
    )
  )
}

// Compares a time with that of putting the scans in a single fold, which has nothing to even out. A
// limit on this doesn't depend on the machine.
pub fn times_single_fold(took: Duration, scans: [Scan]) -> F64 {
  took.float_seconds() / timed_split(scans, [1]).took.float_seconds()
}
