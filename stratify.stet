// Divides records that have several labels into folds, for training, testing or cross-validation.
// It spreads the rarest labels first, and keeps related records together.
//
//     var rng = random.new(2027)
//     split = stratify.split_grouped(scans, scan => scan.findings, scan => scan.patient, [80, 20], edit rng)
//     training = split.folds[0].map(position => scans[position])

pub module

must not panic

part specs/stratify

import random { Rng }
import ./balance
import ./groups { Dataset, Grouping }
import ./kept
import ./moving
import ./placement
import ./specs/promises
import ./shares { Shares, are_usable }

pub type BadShares = shares.BadShares
pub type BadEarlierFold = kept.BadEarlierFold
pub type BadMove = moving.BadMove
pub type Balance<Label: Key + Copy + Owned> = balance.Balance<Label>
pub type Count = balance.Count
pub type Gap<Label: Key + Copy + Owned> = balance.Gap<Label>

// Records are known by their positions in the list that was split, and folds by the positions of
// their shares.
pub type Split<Label: Key + Copy + Owned> {
  // The fold of each record.
  pub readonly fold_of: List<Size>,

  // The records of each fold, in their original order.
  pub readonly folds: List<List<Size>>,

  // What each fold wanted and what it got.
  pub readonly balance: Balance<Label>,

  // What a move needs to know: each record's labels and the number of its group, and the shares.
  // They aren't in a Frozen, since a caller's constant couldn't hold one.
  label_sets: List<Set<Label>>,
  group_of: List<Size>,
  shares: Shares,
} where label_sets.size == fold_of.size and group_of.size == fold_of.size
  claim is_partition(@folds, @fold_of)
  claim every members in @folds { members.is_sorted() }
  claim @folds.size == @shares.of_fold.size
  claim are_groups_whole(@group_of, @fold_of)
  claim balance.is_recount(@balance, @folds, @fold_of, @label_sets, @shares.of_fold)

// Splits are compared by what they show, so shares of 80:20 and of 4:1 can give equal ones.
Split<Label> is Equal {
  fn equals(self, other: Self) -> Bool {
    @fold_of == other.fold_of and @folds == other.folds and @balance == other.balance
  }
}

// Makes a fold for each of `shares`, which give their proportions, such as [80, 20] or [1, 1, 1].
// `labels_of` is called once for each record, and a label that it repeats counts once. `rng` only
// breaks ties.
pub fn split<Record, Label: Key + Copy + Owned>(
  records: [Record],
  labels_of: fn(Record) -> List<Label>,
  shares: [Int],
  edit rng: Rng,
) -> Split<Label> fails BadShares {
  spec keys = records.map(_ => no_key)
  spec all_labels = records.map(record => Set.of(labels_of(record)))

  claim terminates
  claim succeeds == are_usable(shares)
  claim if succeeds {
    result.fold_of.size == records.size and result.folds.size == shares.size
  }

  claim if succeeds { result.is_made_from(all_labels, keys, shares) }

  // A fold whose share is 0 stays empty.
  claim if succeeds {
    every fold in result.fold_of { shares[fold] > 0 }
  }

  claim if succeeds {
    promises.keeps_bounds(all_labels, keys, shares, result.fold_of)
  }

  claim if succeeds {
    promises.rounds_trees(all_labels, keys, shares, result.fold_of)
  }

  claim if succeeds {
    promises.has_whole_examples(all_labels, keys, shares, result.fold_of)
  }

  claim if succeeds { result.reports_truly(all_labels, shares) }

  split_grouped<Record, Label, Int>(records, labels_of, _ => no_key, shares, edit rng)
}

// Like `split`, but records that have the same group land in the same fold. One whose group is none
// is placed on its own. `group_of` is called once for each record.
pub fn split_grouped<Record, Label: Key + Copy + Owned, Group: Key + Copy + Owned>(
  records: [Record],
  labels_of: fn(Record) -> List<Label>,
  group_of: fn(Record) -> Group?,
  shares: [Int],
  edit rng: Rng,
) -> Split<Label> fails BadShares {
  spec keys = records.map(group_of)
  spec all_labels = records.map(record => Set.of(labels_of(record)))

  claim terminates
  claim succeeds == are_usable(shares)
  claim if succeeds {
    result.fold_of.size == records.size and result.folds.size == shares.size
  }

  claim if succeeds { result.is_made_from(all_labels, keys, shares) }

  // A fold whose share is 0 stays empty.
  claim if succeeds {
    every fold in result.fold_of { shares[fold] > 0 }
  }

  claim if succeeds {
    every a in 0..records.size {
      every b in 0..records.size {
        if group_of(records[a]) is not none and group_of(records[a]) == group_of(records[b]) {
          result.fold_of[a] == result.fold_of[b]
        }
      }
    }
  }

  claim if succeeds {
    promises.keeps_bounds(all_labels, keys, shares, result.fold_of)
  }

  claim if succeeds {
    promises.rounds_trees(all_labels, keys, shares, result.fold_of)
  }

  claim if succeeds {
    promises.has_whole_examples(all_labels, keys, shares, result.fold_of)
  }

  claim if succeeds { result.reports_truly(all_labels, shares) }

  proportions = Shares.new(shares)
  label_sets = records.map(record => Set.of(labels_of(record)))
  grouping = Grouping.new(records.map(group_of))

  dataset = Dataset.new(grouping, label_sets)
  fold_of_group = placement.place(dataset, proportions, edit rng)
  fold_of = folds_of_records(grouping, fold_of_group)
  prove every names: List<Label> {
    if dataset.describes(grouping.group_of, label_sets, names) {
      promises.keeps_bounds(label_sets, keys, shares, fold_of)
        and promises.rounds_trees(label_sets, keys, shares, fold_of)
        and promises.has_whole_examples(label_sets, keys, shares, fold_of)
    }
  } by {
    promises.gives_bounds(
      dataset, names, label_sets, keys, grouping.group_of, proportions, fold_of_group, fold_of,
    )
    promises.gives_whole_examples(
      dataset, names, label_sets, keys, grouping.group_of, proportions, fold_of_group, fold_of,
    )
  }

  report(fold_of, label_sets, grouping.group_of, proportions)
}

// Like `split_grouped`, but a record that has an earlier fold stays there, and the rest of its
// group joins it. The other groups make up what the folds lack of the whole dataset.
// `earlier_fold_of` gives none for a new record, and is called once for each record. A fold whose
// share is 0 is closed, and holds just the records that are kept in it.
pub fn extend<Record, Label: Key + Copy + Owned, Group: Key + Copy + Owned>(
  records: [Record],
  labels_of: fn(Record) -> List<Label>,
  group_of: fn(Record) -> Group?,
  earlier_fold_of: fn(Record) -> Int?,
  shares: [Int],
  edit rng: Rng,
) -> Split<Label> fails BadShares | BadEarlierFold {
  spec keys = records.map(group_of)
  spec earlier = records.map(earlier_fold_of)
  spec all_labels = records.map(record => Set.of(labels_of(record)))

  claim terminates
  claim succeeds == (are_usable(shares) and promises.can_keep(keys, earlier, shares.size))
  claim if succeeds {
    result.fold_of.size == records.size and result.folds.size == shares.size
  }

  claim if succeeds { result.is_made_from(all_labels, keys, shares) }

  claim if succeeds {
    promises.keeps_records(keys, earlier, shares, result.fold_of)
  }

  claim if succeeds { result.reports_truly(all_labels, shares) }

  proportions = Shares.new(shares)
  label_sets = records.map(record => Set.of(labels_of(record)))
  grouping = Grouping.new(records.map(group_of))
  kept_in = kept.folds_of_groups(grouping, records.map(earlier_fold_of), shares.size)

  var dataset = Dataset.new(grouping, label_sets)
  dataset.keep(kept_in, proportions)
  fold_of_group = placement.place(dataset, proportions, edit rng)
  fold_of = folds_of_records(grouping, fold_of_group)
  proof promises.keeping_groups(
    keys, earlier, shares, grouping.group_of, kept_in, fold_of_group, fold_of,
  )
  report(fold_of, label_sets, grouping.group_of, proportions)
}

// A new split, in which the record at `position` is in `fold`. The rest of its group goes with it,
// since a group is never divided. No other record moves, and nothing is evened out afterwards.
pub fn Split.moved(self, position: Int, fold: Int) -> Split<Label> fails BadMove {
  spec shares = @shares.of_fold

  claim terminates
  claim succeeds == moving.can_move(@fold_of, shares, position, fold)
  claim if fails problem {
    moving.is_first_reason(problem, @fold_of, shares, position, fold)
  }

  claim if succeeds {
    identical(result.label_sets, @label_sets)
      and result.group_of == @group_of
      and result.shares.of_fold == shares
  }

  claim if succeeds { result.fold_of[position] == fold }
  claim if succeeds {
    every record, home in @fold_of {
      if @group_of[record] != @group_of[position] { result.fold_of[record] == home }
    }
  }

  claim if succeeds and @fold_of[position] == fold { result.fold_of == @fold_of }

  // No record enters or leaves a closed fold, even along with its group.
  claim if succeeds {
    every record, home in @fold_of {
      if result.fold_of[record] != home { shares[home] > 0 and shares[result.fold_of[record]] > 0 }
    }
  }

  claim if succeeds { balance.want_the_same(result.balance, @balance) }
  claim if succeeds { result.reports_truly(@label_sets, shares) }

  fold_of = moving.folds_after(@fold_of, @group_of, @shares, position, fold)
  after = report(fold_of, @label_sets, @group_of, @shares)
  proof keeping_closed_folds(self, after)
  after
}

// One round of cross-validation. Each list has records' positions, in their original order.
pub data Round { training: List<Size>, testing: List<Size> }

// The round that tests on this fold and trains on all the others. Rounds are made one at a time,
// since each is as large as the whole split.
pub fn Split.round(self, fold: Size) -> Round {
  require fold < @folds.size

  claim result.testing == @folds[fold]
  claim result.training.is_sorted() and result.testing.is_sorted()
  claim every record in result.training {
    record < @fold_of.size and not result.testing.has(record)
  }

  claim every record in 0..@fold_of.size {
    (result.training + result.testing).count(used => used == record) == 1
  }

  var training = List<Size>()
  for record, home in @fold_of {
    if home != fold { training.push(record) }
  }

  Round { training, testing: @folds[fold] }
}

const no_key: Int? = none

fn report<Label: Key + Copy + Owned>(
  take fold_of: List<Size>,
  take label_sets: List<Set<Label>>,
  take group_of: List<Size>,
  take shares: Shares,
) -> Split<Label> {
  // As a `proved require`, this would have each importer's release prove the package again.
  require fold_of.size == label_sets.size and fold_of.size == group_of.size
  proved require every fold in fold_of { fold < shares.of_fold.size }
  proved require are_groups_whole(group_of, fold_of)

  claim result.fold_of == fold_of and result.folds.size == shares.of_fold.size
  claim identical(result.label_sets, label_sets)
    and result.group_of == group_of
    and result.shares == shares
  claim result.reports_truly(label_sets, shares.of_fold)

  folds = list_members(fold_of, shares.fold_count())
  counts = balance.recount(folds, fold_of, label_sets, shares)
  Split { balance: counts, fold_of, folds, label_sets, group_of, shares }
}

fn folds_of_records(grouping: Grouping, fold_of_group: [Size]) -> List<Size> {
  proved require fold_of_group.size == grouping.group_count

  claim result.size == grouping.group_of.size

  grouping.group_of.map(group => fold_of_group[group])
}

fn list_members(fold_of: [Size], fold_count: Size) -> List<List<Size>> {
  proved require every fold in fold_of { fold < fold_count }

  claim result.size == fold_count
  claim is_partition(result, fold_of)
  claim every members in result { members.is_sorted() }

  var folds = List.filled(fold_count, List<Size>())
  for record, fold in fold_of { folds[fold].push(record) }

  folds
}
