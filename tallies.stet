// Running counts of what each fold has been given.

import ./groups { Dataset, Group }
import ./shares { Shares }

// How many there are of something, and how many of them each fold has been given so far.
pub type Tally { pub readonly total: Size, pub readonly placed: List<Size> }

fn Tally.new(total: Size, shares: Shares) -> Tally {
  Tally { total, placed: List.filled(shares.fold_count(), 0) }
}

// How many more the fold wants, multiplied by the total of the shares.
pub fn Tally.shortfall(self, shares: Shares, fold: Size) -> i128 {
  shares.shortfall(fold, @total, @placed[fold])
}

// `examples` has a Tally for each label.
pub type Tallies { pub readonly records: Tally, pub readonly examples: List<Tally> }

pub fn Tallies.new(dataset: Dataset, shares: Shares) -> Tallies {
  Tallies {
    records: Tally.new(dataset.record_count, shares),
    examples: dataset.label_totals.map(total => Tally.new(total, shares)),
  }
}

pub fn Tallies.add(edit self, group: Group, fold: Size) {
  @records.placed[fold] += group.size
  for label, count in group.examples { @examples[label].placed[fold] += count }
}

pub fn Tallies.remove(edit self, group: Group, fold: Size) {
  @records.placed[fold] -= group.size
  for label, count in group.examples { @examples[label].placed[fold] -= count }
}
