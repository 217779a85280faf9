import stratify { Count }
import ./records { Essay, ShareList, Topic, split_essays }

test "the counts match a direct recount" (essays: List<Essay>, shares: ShareList, seed: Int) {
  split = split_essays(essays, shares, seed)
  expect split.balance.sizes == recount(essays.map(_ => true), split.fold_of, shares)
  for topic in Topic.all {
    is_example = essays.map(essay => essay.topics.has(topic))
    if is_example.has(true) {
      expect split.balance.labels[topic] == recount(is_example, split.fold_of, shares)
    } else {
      expect not split.balance.labels.has(topic)
    }
  }
}

fn recount(is_counted: [Bool], fold_of: [Size], shares: [Int]) -> List<Count> {
  var actual = List.filled(shares.size, 0)
  for record, fold in fold_of { actual[fold] += Int(is_counted[record]) }

  List.filled_by(shares.size, fold => {
    Count { wanted: F64(actual.sum() * shares[fold]) / F64(shares.sum()), actual: actual[fold] }
  })
}

test "a large group's imbalance is shown" {
  essays = List.filled(4, Essay { topics: [:art], author: :ann })
  balance = split_essays(essays, [3, 1], 1).balance
  expect balance.labels[:art]
    == [Count { wanted: 3.0, actual: 4 }, Count { wanted: 1.0, actual: 0 }]
}

test "a label that a record repeats counts once" {
  balance = split_essays([Essay { topics: [:law, :art, :law], author: none }], [1], 1).balance
  expect balance.labels.keys() == [:law, :art]
  expect balance.labels[:law] == [Count { wanted: 1.0, actual: 1 }]
}
