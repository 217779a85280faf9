import stratify { Balance, Count, Gap, Round }
import ./records { Author, Essay, ShareList, Topic, actuals, recount, split_essays }

test "the counts match a direct recount" (essays: List<Essay>, shares: ShareList, seed: Int) {
  split = split_essays(essays, shares, seed)
  expect split.fold_of.all(fold => shares[fold] > 0)
  expect split.balance.sizes == recount(split.fold_of, shares)
  for topic in Topic.all {
    examples = List.filled_by(essays.size, at => at).filter(at => essays[at].topics.has(topic))
    if examples.is_empty() {
      expect not split.balance.labels.has(topic)
    } else {
      expect split.balance.labels[topic] == recount(examples.map(at => split.fold_of[at]), shares)
    }
  }
}

test "a large group's imbalance is shown" {
  essays = List.filled(4, Essay { topics: [:art], author: :ann })
  balance = split_essays(essays, [3, 1], 1).balance
  expect balance.labels[:art]
    == [Count { wanted: 3.0, actual: 4 }, Count { wanted: 1.0, actual: 0 }]
}

test "a label that a record repeats counts once" {
  balance = split_essays([Essay { topics: [:law, :art, :law], author: none }], [1], 1).balance
  expect balance.labels.keys() == [:law, :art]
  expect balance.labels[:law] == [Count { wanted: 1.0, actual: 1 }]
}

// Ann's six essays go to fold 0, and Bob's two to fold 1.
fn lopsided() -> Balance<Topic> {
  by_ann = List.filled(5, Essay { topics: [:art], author: :ann })
    + [Essay { topics: [:art, :law], author: :ann }]
  by_bob = List.filled(2, Essay { topics: [:art], author: :bob })
  split_essays(by_ann + by_bob, [3, 2, 0], 1).balance
}

test "the largest gap is the first of those that are exactly the largest" (
  essays: List<Essay>,
  shares: ShareList,
  seed: Int,
) {
  split = split_essays(essays, shares, seed)
  var expected: Gap<Topic>? = none, largest = -1
  for topic in Set.of(essays.flat_map(essay => essay.topics)) {
    total = essays.count(essay => essay.topics.has(topic))
    for fold, members in split.folds {
      actual = members.count(record => essays[record].topics.has(topic))
      distance = (actual * shares.sum() - total * shares[fold]).abs()
      if distance > largest {
        expected = Gap { label: topic, fold, count: split.balance.labels[topic][fold] }
        largest = distance
      }
    }
  }

  expect split.balance.largest_gap() == expected
}

test "the largest gap of two folds is in the first, since theirs are equal" {
  essays = List.filled(each(7, 11), Essay { topics: [:art], author: none })
  expect split_essays(essays, [80, 20], each(0..10)).balance.largest_gap()?.fold == 0
}

test "of labels with equal gaps, the one that appears first has the largest" {
  essays = [Essay { topics: [:war], author: :ann }].list()
    + List.filled(5, Essay { topics: [:art], author: :ann })
    + [Essay { topics: [:art], author: :bob }]
  split = split_essays(essays, [80, 20], each(0..10))
  expect split.folds == [[0, 1, 2, 3, 4, 5], [6]]
  expect split.balance.largest_gap()
    == Gap { label: Topic.war, fold: 0, count: Count { wanted: 0.8, actual: 1 } }
}

test "a gap that's larger by less than a float can show is still the largest" {
  // Every fold is off by about half an example. Only fold 3 is off by as much as a half.
  big = 1_000_000_000_000_000_000
  essays = List.filled(2, Essay { topics: [:art], author: none })
  split = split_essays(essays, [big + 3, big + 3, big, big + 2], each(0..10))
  expect split.folds.map(members => members.size) == [1, 1, 0, 0]
  expect split.balance.largest_gap()?.fold == 3
}

test "a fold that's short has a negative excess" {
  expect Count { wanted: 2.5, actual: 1 }.excess() == -1.5
}

test "a fold's missing labels are listed, unless its share is 0" {
  expect lopsided().missing()
    == [Gap { label: Topic.law, fold: 1, count: Count { wanted: 0.4, actual: 0 } }]
}

test "a fold with the smallest of shares is still listed as missing a label" {
  essays = [Essay { topics: [:art], author: none }]
  missing = split_essays(essays, [Int.max_value() - 1, 0, 1], 1).balance.missing()
  expect missing.map(gap => gap.fold) == [2]
}

test "the table has every count" {
  expect lopsided().table(topic => topic.name) == """
    actual (wanted)   fold 0   fold 1   fold 2
    all records      6 (4.8)  2 (3.2)  0 (0.0)
    art              6 (4.8)  2 (3.2)  0 (0.0)
    law              1 (0.6)  0 (0.4)  0 (0.0)

    """
}

test "with no records, there's nothing to report but the empty folds" {
  split = split_essays([], [80, 20], each(0..20))
  expect split.balance.missing().is_empty() and split.balance.largest_gap() is none
  expect split.round(1) == Round { training: [], testing: [] }
  expect split.balance.table(topic => topic.name) == """
    actual (wanted)   fold 0   fold 1
    all records      0 (0.0)  0 (0.0)

    """
}

test "with more folds than groups, a label is missing from just the empty ones" {
  essays = [Author.ann, :ann, :bob, :bob].map(author => Essay { topics: [:art], author })
  balance = split_essays(essays, [1; 4], each(0..20)).balance
  sizes = actuals(balance.sizes)
  expect sizes.sorted() == [0, 0, 2, 2]
  expect balance.missing().map(gap => gap.fold) == [0, 1, 2, 3].filter(fold => sizes[fold] == 0)

  // Every fold is one example from its share.
  expect balance.largest_gap()?.fold == 0
}
