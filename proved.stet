// A generic function's claims are proved for the types and functions that it's called with. These
// calls leave the labels and groups of every record open, and exist only for that purpose.

import random { Rng }
import ./stratify { Round }

pub data Record<Label: Owned, Group: Owned> {
  labels: List<Label>,
  group: Group?,
  earlier_fold: Int?,
}

// These stand for a caller's own types. Between them they have a variant, a record, a tuple, a list
// and an optional.
pub type Finding = none_seen | code(u16) | path(List<Text>)
pub data Patient { clinic: (Char, Bool), number: Int, name: Text? }

pub fn with_text(
  records: [Record<Text, Text>],
  shares: [Int],
  position: Int,
  fold: Int,
  edit rng: Rng,
) -> Round? {
  make_every_call(records, shares, position, fold, edit rng)
}

pub fn with_ints(
  records: [Record<Int, Int>],
  shares: [Int],
  position: Int,
  fold: Int,
  edit rng: Rng,
) -> Round? {
  make_every_call(records, shares, position, fold, edit rng)
}

pub fn with_own_types(
  records: [Record<Finding, Patient>],
  shares: [Int],
  position: Int,
  fold: Int,
  edit rng: Rng,
) -> Round? {
  make_every_call(records, shares, position, fold, edit rng)
}

fn make_every_call<Label: Key + Copy + Owned, Group: Key + Copy + Owned>(
  records: [Record<Label, Group>],
  shares: [Int],
  position: Int,
  fold: Int,
  edit rng: Rng,
) -> Round? {
  _ = stratify.split(records, record => record.labels, shares, edit rng)
  split = stratify.split_grouped(
    records,
    record => record.labels,
    record => record.group,
    shares,
    edit rng,
  )
  _ = split.balance.missing()
  _ = split.moved(position, fold)
  _ = stratify.extend(
    records,
    record => record.labels,
    record => record.group,
    record => record.earlier_fold,
    shares,
    edit rng,
  )
  if 0 <= fold < split.folds.size { split.round(fold) } else { none }
}
