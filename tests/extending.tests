// Extending a split with new records.

import random
import stratify { Count }
import ./records {
  Drawn, Essay, Saved, ShareList, acceptable, actuals, are_related, extend_scans, recount, saved,
  split_essays,
}
import /test/helpers/scans { Scan }

const a = 0
const ann = 0
const bob = 1
const cy = 2

test "new records make up what the folds lack, wherever they're listed" {
  seed = each(0..20)
  earlier = saved(9, [a], 0) + saved(1, [a], 1)
  var scans = each(saved(10, [a], none) + earlier, earlier + saved(10, [a], none))
  var rng = random.new(seed)
  if each(false, true) { rng.shuffle(edit scans) }

  split = extend_scans(scans, [80, 20], seed)
  expect actuals(split.balance.sizes) == [16, 4]
  expect split.folds.map(members => members.count(at => scans[at].fold is none)) == [7, 3]
}

test "a returning patient's new scans join the old ones" {
  scans = saved(3, [a], none, ann)
    + saved(2, [a], 1, ann)
    + saved(4, [a], 0, bob)
    + [2, 3, 4].flat_map(patient => saved(1, [a], none, patient))
  split = extend_scans(scans, [2, 1], each(0..20))
  expect split.folds == [[5, 6, 7, 8, 9, 10, 11], [0, 1, 2, 3, 4]]
  expect split.balance.sizes.map(size => size.wanted) == [8.0, 4.0]
}

test "a fold that lacks a label gets it, even if it's already too large" {
  scans = saved(3, [a], 0) + saved(1, [a], 1) + saved(20, [], 2) + saved(2, [a], none, ann)
  split = extend_scans(scans, [1, 1, 1], each(0..20))
  expect split.fold_of[24..] == [2, 2]
  expect split.balance.missing().is_empty()
}

test "a new fold takes all the new records, and extending by nothing changes nothing" {
  seed = each(0..20)
  split = extend_scans(saved(50, [a], 0) + saved(50, [a], 1) + saved(20, [a], none), [1; 3], seed)
  expect split.fold_of[100..].all(fold => fold == 2)
  expect split.balance.labels[a] == [50, 50, 20].map(actual => Count { wanted: 40.0, actual })
  expect extend_scans(split.fold_of.flat_map(fold => saved(1, [a], fold)), [1; 3], seed + 1)
    == split
}

fn extend_five(fourth_fold: Int?, shares: [Int]) {
  scans = saved(1, [], none, ann)
    + saved(1, [], 0, ann)
    + saved(1, [], 1, bob)
    + saved(1, [], fourth_fold, ann)
    + saved(1, [], 2, cy)
  _ = extend_scans(scans, shares, each(0..5))
}

test "the call is refused at the first record whose earlier fold can't be kept" {
  expect extend_five(1, [80, 20]) fails :divided_group(1, 3)
  expect extend_five(none, [80, 20]) fails :no_such_fold(4)
  expect extend_five(2, [80, 20]) fails :no_such_fold(3)
}

const no_group: Int? = none

test "a caller can tell the reasons apart, and read the positions" {
  folds: List<Int?> = [0, none, -1]
  var rng = random.new(1)
  _ = stratify.extend(
    folds,
    _ => [a].list(),
    _ => no_group,
    it => it,
    [1, 1],
    edit rng,
  ) catch stratify.BadEarlierFold(e) {
    expect e == :no_such_fold(2)
    return
  }

  panic("the call should have been refused")
}

test "bad shares are refused before bad earlier folds" {
  expect extend_five(each(1, none, 2), [0, 0]) fails :all_zero
}

test "no function is called if the shares are refused" {
  shares: List<Int> = each([], [1, -1], [0, 0], [Int.max_value(), 1])
  var rng = random.new(1)
  expect stratify.extend<Int, Int, Int>(
    [1, 2, 3],
    _ => panic("labels_of was called"),
    _ => panic("group_of was called"),
    _ => panic("earlier_fold_of was called"),
    shares,
    edit rng,
  ) fails _
}

unique type Ticket { number: Int, fold: Size? }

test "records needn't be copyable, and each function is asked about each of them once" {
  tickets = List.filled_by(6, number => Ticket { number, fold: if number < 2 { 1 } else { none } })
  var rng = random.new(1), label_calls = 0, group_calls = 0, fold_calls = 0
  split = stratify.extend(
    tickets,
    ticket => {
      label_calls += 1
      [ticket.number % 2].list()
    },
    ticket => {
      group_calls += 1
      some(ticket.number / 2)
    },
    ticket => {
      fold_calls += 1
      ticket.fold
    },
    [2, 1],
    edit rng,
  )

  expect split.folds == [[2, 3, 4, 5], [0, 1]]
  expect label_calls == 6 and group_calls == 6 and fold_calls == 6
}

test "with no earlier folds, it's exactly the grouped split" (
  essays: List<Essay>,
  shares: ShareList,
  seed: Int,
) {
  var rng = random.new(seed)
  expect stratify.extend(essays, it => it.topics, it => it.author, _ => none, shares, edit rng)
    == split_essays(essays, shares, seed)
}

test "old records stay, groups stay whole, and a closed fold gets only kept records" (
  drawn: List<Drawn>,
  shares: ShareList,
  seed: Int,
) {
  scans = acceptable(drawn, shares.size)
  split = extend_scans(scans, shares, seed)
  expect split.folds.flat_map(members => members).sorted() == List.filled_by(scans.size, at => at)
  for at, record in scans {
    fold = split.fold_of[at]
    expect split.folds[fold].has(at) and (record.fold else fold) == fold

    var is_kept = record.fold is not none
    for other_at, other in scans {
      if not are_related(record.scan, other.scan) { continue }

      expect split.fold_of[other_at] == fold
      if other.fold is not none { is_kept = true }
    }

    expect is_kept or shares[fold] > 0
  }
}

test "the counts match a recount of old and new together" (
  drawn: List<Drawn>,
  shares: ShareList,
  seed: Int,
) {
  scans = acceptable(drawn, shares.size)
  split = extend_scans(scans, shares, seed)
  expect split.balance.sizes == recount(split.fold_of, shares)
  expect split.balance.labels.keys() == Set.of(scans.flat_map(it => it.scan.labels)).keys()
  for label, counts in split.balance.labels {
    examples = List.filled_by(scans.size, at => at).filter(at => scans[at].scan.labels.has(label))
    expect counts == recount(examples.map(at => split.fold_of[at]), shares)
  }
}

test "a large kept group doesn't excuse the small new ones from evening the sizes" {
  earlier = [0, 1, 2, 3, 4, 5, 6, 7, 8, 9].flat_map(at => saved(100, [-1], Int(at == 0), -1 - at))
  diagnoses = List.filled_by(40, at => saved(2, [at / 4], none, at)).join([])
  split = extend_scans(earlier + diagnoses, [90, 10], each(0..10))
  expect actuals(split.balance.sizes) == [972, 108]
}

test "a large kept group doesn't let a label be put off by more than a new one" {
  earlier = saved(80, [a], 0, ann) + saved(20, [a], 1, bob) + saved(200, [], 1)
  split = extend_scans(earlier + saved(100, [a], none), [80, 20], each(0..10))
  expect actuals(split.balance.labels[a]) == [161, 39]
}

test "if two folds lack a label that has one new group, the sizes decide which gets it" {
  // Fold 1 wants more of each label than fold 2 does, so it's first given all the new groups.
  scans =
    List.filled_by(12, label => saved(6, [label], 0) + saved(6, [label], none, label)).join([])
  split = extend_scans(scans, [7, 4, 3], each(0..10))
  expect actuals(split.balance.sizes) == [72, 42, 30]
}

test "a fold that wants a whole example and keeps none gets one, as long as new groups last" (
  drawn: List<Drawn>,
  shares: ShareList,
  seed: Int,
) {
  scans = acceptable(drawn, shares.size).map(it => {
    Saved { ..it, scan: Scan { labels: it.scan.labels.first_items(1), patient: none } }
  })

  // Each new scan becomes a patient with two, so that a group can be more than a fold wants.
  var grouped = scans.filter(it => it.fold is not none)
  for patient, it in scans {
    if it.fold is none { grouped.append(saved(2, it.scan.labels, none, patient)) }
  }

  for label, counts in extend_scans(grouped, shares, seed).balance.labels {
    examples = scans.filter(it => it.scan.labels.has(label))

    // A label's only group may go anywhere for the sizes.
    if examples.size == 1 { continue }

    lacking = List
      .filled_by(shares.size, fold => fold)
      .filter(fold => counts[fold].wanted >= 1.0 and not examples.any(it => it.fold == fold))
    new_groups = examples.count(it => it.fold is none)
    expect lacking.count(fold => counts[fold].actual > 0) == min(lacking.size, new_groups)
  }
}
