// People keep a seed in place of a split, so the answers only change when a ticket allows it.

import random { Rng }
import ./records { Scan, split_scans }

// Small classes that round alike, with or without patients and commoner labels.
fn draw_scans(edit rng: Rng) -> List<Scan> {
  (class_size, patient_size, commoner) = (rng.between(1, 12), rng.between(1, 4), rng.below(4))
  (count, blanks) = (rng.below(400), rng.below(2) * rng.below(200))
  List.filled_by(count + blanks, at => Scan {
    labels: if at < count {
      [at / class_size] + List.filled_by(rng.between(0, commoner), _ => -1 - rng.below(3))
    } else {
      []
    },
    patient: if rng.chance(0.9) { at / patient_size } else { none },
  })
}

test "a seed gives the same split from one version to the next" {
  var rng = random.new(1), digest = 0
  for seed in 0..500 {
    shares = [rng.between(1, 12)] + List.filled_by(rng.between(1, 4), _ => rng.below(4))
    for fold in split_scans(draw_scans(edit rng), shares, seed).fold_of {
      digest = (31 * digest + fold) % 1_000_000_007
    }
  }

  expect digest == 344_483_215
}
