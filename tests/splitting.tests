import random
import stratify
import ./records { Essay, ShareList, Topic, is_closer_than, split_essays }

test "every record lands in exactly one fold" (essays: List<Essay>, shares: ShareList, seed: Int) {
  split = split_essays(essays, shares, seed)
  expect split.folds.size == shares.size
  expect split.folds.flat_map(members => members).sorted() == List.filled_by(essays.size, i => i)
  for fold, members in split.folds {
    expect members.is_sorted() and members.all(record => split.fold_of[record] == fold)
  }
}

test "a group is never divided" (essays: List<Essay>, shares: ShareList, seed: Int) {
  fold_of = split_essays(essays, shares, seed).fold_of
  for a, essay in essays {
    for b in 0..a {
      if essay.author is not none and essay.author == essays[b].author {
        expect fold_of[a] == fold_of[b]
      }
    }
  }
}

test "the same input and seed give the same split" (
  essays: List<Essay>,
  shares: ShareList,
  seed: Int,
) {
  expect split_essays(essays, shares, seed) == split_essays(essays, shares, seed)
}

test "a fold whose share is 0 stays empty" (essays: List<Essay>, shares: ShareList, seed: Int) {
  for fold, members in split_essays(essays, shares, seed).folds {
    if shares[fold] == 0 { expect members.is_empty() }
  }
}

test "equal folds are all used if there are enough groups" (essays: List<Essay>, seed: Int) {
  folds = split_essays(essays, [1, 1, 1, 1], seed).folds
  expect folds.count(members => not members.is_empty()) == min(count_groups(essays), 4)
}

test "`split` places every record on its own" (essays: List<Essay>, shares: ShareList, seed: Int) {
  var rng = random.new(seed)
  split = stratify.split(essays, essay => essay.topics, shares, edit rng)
  unsigned = essays.map(essay => Essay { ..essay, author: none })
  expect split.folds == split_essays(unsigned, shares, seed).folds
}

test "another seed gives another split" {
  essays = List.filled(40, Essay { topics: [:art], author: none })
  expect split_essays(essays, [1, 1], 1).folds != split_essays(essays, [1, 1], 2).folds
}

test "no records give empty folds" { expect split_essays([], [80, 20], 1).folds == [[], []] }

test "bad shares are refused" {
  expect split_essays([], [], 1) fails :no_folds
  expect split_essays([], [1, -1], 1) fails :negative(1)
}

fn refusal_of(shares: [Int]) -> Text? {
  _ = split_essays([], shares, 1) catch stratify.BadShares(problem) { return "{problem}" }
  none
}

test "a refusal of the shares is a plain sentence" {
  largest = Int.max_value()
  expect refusal_of([]) == "there are no shares, and a split needs one for each fold"
  expect refusal_of([0, 0]) == "every share is 0, so no fold can take a record"
  expect refusal_of([largest, 1]) == "the shares add up to more than an Int can hold"
  expect refusal_of([largest, 1, -1, -2]) == "the share of fold 2 is negative"
}

test "neither function is called if the shares are refused" {
  shares: List<Int> = each([], [1, -1], [0, 0], [Int.max_value(), 1])
  var rng = random.new(1)
  expect stratify.split_grouped<Int, Int, Int>(
    [1, 2, 3],
    _ => panic("labels_of was called"),
    _ => panic("group_of was called"),
    shares,
    edit rng,
  ) fails _
}

unique type Ticket { number: Int }

test "records needn't be copyable, and each function is asked about each of them once" {
  tickets = List.filled_by(6, number => Ticket { number })
  var rng = random.new(1), label_calls = 0, group_calls = 0
  split = stratify.split_grouped(
    tickets,
    ticket => {
      label_calls += 1
      [ticket.number % 2].list()
    },
    ticket => {
      group_calls += 1
      some(ticket.number / 2)
    },
    [1, 1, 1],
    edit rng,
  )

  expect split.folds.sorted() == [[0, 1], [2, 3], [4, 5]]
  expect label_calls == 6 and group_calls == 6
}

test "with no groups and one label each, every count is its share rounded up or down" (
  topics: List<Topic>,
  shares: ShareList,
  seed: Int,
) {
  essays = topics.map(topic => Essay { topics: [topic], author: none })
  for fold, members in split_essays(essays, shares, seed).folds {
    for topic in Topic.all {
      actual = members.count(record => topics[record] == topic)
      expect is_closer_than(1, actual, topics.count(other => other == topic), shares, fold)
    }
  }
}

test "with no groups or labels, every size is its share rounded up or down" (
  count: u8,
  shares: ShareList,
  seed: Int,
) {
  essays = List.filled(count, Essay { topics: [], author: none })
  for fold, members in split_essays(essays, shares, seed).folds {
    expect is_closer_than(1, members.size, count, shares, fold)
  }
}

test "no fold that wants an example of the rarest label is left out, if enough groups have it" (
  essays: List<Essay>,
  shares: ShareList,
  seed: Int,
) {
  topics = Topic.all.filter(topic => not examples_of(topic, essays).is_empty())
  rarest = topics.min_by(topic => examples_of(topic, essays).size) else return
  examples = examples_of(rarest, essays)

  // If several labels are equally rare, any of them may go first.
  if topics.count(topic => examples_of(topic, essays).size == examples.size) > 1 { return }

  // A label's only group may go anywhere for the sizes.
  if count_groups(examples) == 1 { return }

  counts = split_essays(essays, shares, seed).balance.labels[rarest]
  wanting = counts.filter(count => count.wanted >= 1.0)
  expect wanting.count(count => count.actual > 0) == min(wanting.size, count_groups(examples))
}

fn count_groups(essays: [Essay]) -> Int {
  Set.of(essays.filter_map(essay => essay.author)).size
    + essays.count(essay => essay.author is none)
}

fn examples_of(topic: Topic, essays: [Essay]) -> List<Essay> {
  essays.filter(essay => essay.topics.has(topic))
}
