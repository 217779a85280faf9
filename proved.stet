// A generic function's claims are proved for the types and functions that it's called with. These
// calls leave the labels and groups of every record open, and exist only for that purpose.

import random { Rng }
import ./stratify { Round, Split }

pub data Record { labels: List<Text>, group: Text? }

pub fn split_records(records: [Record], shares: [Int], edit rng: Rng) -> Split<Text> {
  stratify.split(records, record => record.labels, shares, edit rng)
}

pub fn split_groups(records: [Record], shares: [Int], edit rng: Rng) -> Split<Text> {
  stratify.split_grouped(records, record => record.labels, record => record.group, shares, edit rng)
}

pub fn round_of(split: Split<Text>, fold: Size) -> Round {
  require fold < split.folds.size

  split.round(fold)
}
