// Draws the inputs that replay.tests compares with the slow model.

import random { Rng }
import ./model { Record, members_of, upto }

pub fn draw_shares(edit rng: Rng) -> List<Int> {
  var shares = List.filled_by(rng.between(1, 3), _ => rng.below(5))
  shares.insert(rng.between(0, shares.size), rng.between(1, 12))
  shares
}

// Up to 40 classes whose groups are alike, so that they round the same way and the sizes drift.
// Some records may have no label or a second one, and there may be a giant group.
pub fn draw_records(edit rng: Rng) -> List<Record> {
  (most_examples, most_others) = (rng.between(1, 3), rng.below(4))
  pattern = List.filled_by(rng.between(1, 5), _ => {
    (rng.between(Int(rng.chance(0.9)), most_examples), rng.between(0, most_others))
  })

  classes = rng.between(1, 40)
  shared = [0.0, 0.0, 0.05, 0.5][rng.below(4)]
  var records = List<Record>()
  for label in 0..classes {
    for (examples, others) in pattern {
      group: Int? = if examples + others > 1 { records.size } else { none }
      for at in 0..examples + others {
        var labels: List<Int> = if at < examples { [label] } else { [] }
        if rng.chance(shared) { labels.push(rng.below(classes)) }
        records.push(Record { labels, group })
      }
    }
  }

  if rng.chance(0.2) {
    records.grow_by(20, Record { labels: [rng.below(classes)], group: -1 })
  }

  // Classes of one group can't leave a fold that wants them, so the others pay as much as they may.
  if rng.chance(0.3) {
    for label in classes..classes + rng.between(10, 40) {
      records.grow_by(3, Record { labels: [label], group: records.size })
    }
  }

  rng.shuffle(edit records)
  records
}

// Classes whose groups are alike, and have common labels that the classes take along.
pub fn draw_overlapping(edit rng: Rng) -> List<Record> {
  (most_examples, most_others) = (rng.between(1, 2), rng.below(2))
  pattern = List.filled_by(rng.between(1, 4), _ => {
    common = [-1, -2, -3].filter(_ => rng.chance(0.5))
    (rng.between(1, most_examples), rng.between(0, most_others), common)
  })

  var records = List.filled(rng.below(20), Record { labels: [], group: none })
  for label in 0..rng.between(1, 25) {
    for (examples, others, common) in pattern {
      group = records.size
      records.grow_by(examples, Record { labels: common + [label], group })
      records.grow_by(others, Record { labels: common, group })
    }
  }

  rng.shuffle(edit records)
  records
}

// Two or three sorts of class, whose common labels cross. A sort may be of patients with two scans,
// or have no labels but the common ones.
pub fn draw_crossing(edit rng: Rng) -> List<Record> {
  var records = List<Record>()
  for _ in 0..rng.between(2, 3) {
    (has_own, scans) = (rng.chance(0.7), 1 + Int(rng.chance(0.3)))
    usual = [-1, -2].filter(_ => rng.chance(0.6))
    pattern = List.filled_by(rng.between(2, 5), _ => if rng.chance(0.8) { usual } else { [-1] })
    for _ in 0..rng.between(5, 20) {
      own = [records.size].filter(_ => has_own)
      for common in pattern {
        records.grow_by(scans, Record { labels: common + own, group: records.size })
      }
    }
  }

  rng.shuffle(edit records)
  records
}

// Gives earlier folds to some of the classes, or to a few records of each. They go by the shares,
// or else are chosen by hand, and may then be closed. Returns the records and the shares.
pub fn draw_extension(edit rng: Rng) -> (List<Record>, List<Int>) {
  var records = if rng.chance(0.5) { draw_overlapping(edit rng) } else { draw_records(edit rng) }
  if rng.chance(0.15) {
    records = records.map(it => Record { labels: [it.labels.last() else 0], group: none })
  }

  shares = draw_shares(edit rng)
  (old_classes, scattered, by_hand) = (rng.below(15), rng.below(3), rng.below(3))
  chosen = List.filled_by(2, _ => rng.below(shares.size))
  by_share = upto(shares.size).flat_map(fold => List.filled(shares[fold], fold))
  for members in members_of(records) {
    labels = records[members[0]].labels
    if rng.below(5) >= scattered and not labels.any(label => 0 <= label < old_classes) { continue }

    fold = if rng.below(2) < by_hand {
      chosen[Int(labels.has(-1))]
    } else {
      by_share[rng.below(by_share.size)]
    }

    records[members[rng.below(members.size)]].earlier = fold
  }

  (records, shares)
}
