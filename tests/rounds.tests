import sim
import stratify { Round }
import tasks
import ./records { Essay, ShareList, split_essays }

test "each record is tested in one round, and trained on in all the others" (
  essays: List<Essay>,
  shares: ShareList,
  seed: Int,
) {
  split = split_essays(essays, shares, seed)
  rounds = List.filled_by(shares.size, fold => split.round(fold))
  expect rounds.all(round => round.training.is_sorted() and round.testing.is_sorted())
  for record in 0..essays.size {
    expect rounds.count(round => round.testing.has(record)) == 1
    expect rounds.all(round => round.training.has(record) != round.testing.has(record))
  }
}

test "an author is never on both sides of a round" (essays: List<Essay>, seed: Int) {
  round = split_essays(essays, [1; 3], seed).round(each(0..3))
  tested = Set.of(round.testing.filter_map(record => essays[record].author))
  trained = Set.of(round.training.filter_map(record => essays[record].author))
  expect not tested.has_any(trained)
}

test "with one fold there's nothing to train on" {
  essays = List.filled(2, Essay { topics: [], author: none })
  expect split_essays(essays, [1], 1).round(0) == Round { training: [], testing: [0, 1] }
}

test "asking for the round of a fold that doesn't exist panics" {
  split = split_essays([Essay { topics: [], author: none }], [1, 0], 1)
  expect split.round(1) == Round { training: [0], testing: [] }

  sim.allow_panics(1)
  expect tasks.isolated(() => split.round(2)) fails tasks.StopReport { .. }
}
