// People keep a seed in place of a split, so the answers only change when a ticket allows it.

import random { Rng }
import stratify { Split }
import ./records { Saved, actuals, extend_scans }
import /test/helpers/scans { Scan, split_scans }

// Small classes that round alike, with or without patients and commoner labels.
fn draw_scans(edit rng: Rng) -> List<Scan> {
  (class_size, patient_size, commoner) = (rng.between(1, 12), rng.between(1, 4), rng.below(4))
  (count, blanks) = (rng.below(400), rng.below(2) * rng.below(200))
  List.filled_by(count + blanks, at => Scan {
    labels: if at < count {
      [at / class_size] + List.filled_by(rng.between(0, commoner), _ => -1 - rng.below(3))
    } else {
      []
    },
    patient: if rng.chance(0.9) { at / patient_size } else { none },
  })
}

test "a seed gives the same split from one version to the next" {
  var rng = random.new(1), digest = 0
  for seed in 0..500 {
    shares = [rng.between(1, 12)] + List.filled_by(rng.between(1, 4), _ => rng.below(4))
    for fold in split_scans(draw_scans(edit rng), shares, seed).fold_of {
      digest = (31 * digest + fold) % 1_000_000_007
    }
  }

  expect digest == 344_483_215
}

fn sums_of_positions(split: Split<Int>) -> List<Int> { split.folds.map(members => members.sum()) }

test "a seed gives the same split of records whose labels are too tangled to even one at a time" {
  set_time_limit(120s)
  primes = [11, 13, 17, 19, 23, 29, 31, 37, 41, 43]
  scans = List.filled_by(120_000, at => Scan {
    labels: primes.map(prime => 100 * prime + at % prime),
    patient: none,
  })

  split = split_scans(scans, [70, 20, 10], 1)
  expect actuals(split.balance.sizes) == [84_000, 24_000, 12_000]
  expect sums_of_positions(split) == [5_040_863_354, 1_441_761_308, 717_315_338]
}

test "a seed gives the same extended split" {
  scans = List.filled_by(600, at => {
    (patient, diagnosis) = (at / 2, at / 4)
    clinic = -1 - patient % 5
    Saved {
      scan: Scan { labels: [diagnosis, clinic], patient },
      fold: if at < 150 { patient % 3 } else { none },
    }
  })

  split = extend_scans(scans, [70, 20, 10], 1)
  expect actuals(split.balance.sizes) == [420, 120, 60]
  expect sums_of_positions(split) == [143_090, 28_680, 7930]
}
