// The words and lemmas of the public calls' claims. None of this runs.

part of stratify

// Each record is listed once in its own fold and in no other, and the folds list nothing else.
pub spec fn is_partition(folds: [List<Size>], fold_of: [Size]) -> Bool {
  (every fold in fold_of { fold < folds.size })
    and (every members in folds {
      every record in members { record < fold_of.size }
    })
    and every fold, members in folds {
      every record in 0..fold_of.size {
        members.count(member => member == record) == if fold_of[record] == fold { 1 } else { 0 }
      }
    }
}

spec fn are_groups_whole(group_of: [Size], fold_of: [Size]) -> Bool {
  group_of.size == fold_of.size and every a, group in group_of {
    every b, other in group_of {
      if group == other { fold_of[a] == fold_of[b] }
    }
  }
}

// What the split keeps for a move is just what the caller gave. `keys` has each record's group key.
spec fn Split.is_made_from<Label: Key + Copy + Owned, Group: Key + Copy + Owned>(
  self,
  label_sets: [Set<Label>],
  keys: [Group?],
  shares: [Int],
) -> Bool {
  identical(@label_sets, label_sets) and @shares.of_fold == shares and every a, group in @group_of {
    every b, other in @group_of { (group == other) == promises.are_together(keys, a, b) }
  }
}

// The counts, `missing()` and `largest_gap()` are all what counting the records by hand gives.
spec fn Split.reports_truly(self, label_sets: [Set<Label>], shares: [Int]) -> Bool {
  balance.is_recount(@balance, @folds, @fold_of, label_sets, shares)
    and balance.is_all_missing(@balance.missing(), @balance.labels, @folds, label_sets, shares)
    and balance.is_largest_gap(
      @balance.largest_gap(),
      @balance.labels,
      @fold_of,
      label_sets,
      shares,
    )
}

// If records only move among the open folds, each closed one holds what it did and the others share
// the same rest. So no fold's wanted counts change.
proof fn keeping_closed_folds<Label: Key + Copy + Owned>(
  before: Split<Label>,
  after: Split<Label>,
) {
  spec shares = before.shares.of_fold

  require identical(after.label_sets, before.label_sets), after.shares.of_fold == shares
  require every record, home in before.fold_of {
    if after.fold_of[record] != home { shares[home] > 0 and shares[after.fold_of[record]] > 0 }
  }

  claim balance.want_the_same(after.balance, before.balance)

  prove every fold, share in shares {
    if share == 0 { after.folds[fold] == before.folds[fold] }
  } by {
    same_members(after.folds[fold], before.folds[fold], before.fold_of.size)
  }

  prove after.fold_of.count(home => balance.has_share(shares, home))
    == before.fold_of.count(home => balance.has_share(shares, home))
  prove every label: Label {
    balance.open_total(label, after.fold_of, after.label_sets, shares)
      == balance.open_total(label, before.fold_of, before.label_sets, shares)
  }
}

// Two sorted lists are the same if they list each record as often.
proof fn same_members(a: [Size], b: [Size], record_count: Int) {
  require a.is_sorted(), b.is_sorted(), every record in a + b { record < record_count }
  require every record in 0..record_count {
    a.count(member => member == record) == b.count(member => member == record)
  }

  claim a == b

  prove every record in a + b { a.count_of(record) == b.count_of(record) } by {
    // Each list's count is one of those that were required to agree.
    counts_alike(a, record)
    counts_alike(b, record)
  }

  permutation_sorted(a, b, (first, second) => first < second)
}

proof fn counts_alike(members: [Size], record: Size) {
  decreases members.size

  claim members.count_of(record) == members.count(member => member == record)

  if members.size > 0 { counts_alike(members[..members.size - 1], record) }
}
