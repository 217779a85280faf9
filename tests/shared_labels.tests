// Labels whose records also have other labels, and so may be placed in another label's turn.

import random
import stratify { Gap }

// The labels and folds that have no example, though they want a whole one.
fn left_out(records: [List<Int>], shares: [Int], seed: Int) -> List<Gap<Int>> {
  var rng = random.new(seed)
  split = stratify.split(records, labels => labels, shares, edit rng)
  split.balance.missing().filter(gap => gap.count.wanted >= 1.0)
}

// Twenty genera of ten species, each with two photos, and then the photos that show nothing.
fn photos(unlabelled: Size) -> List<List<Int>> {
  List.filled_by(400, photo => [photo / 2, -1 - photo / 20].list())
    + List.filled(unlabelled, List())
}

test "a genus reaches the test fold, though its species are too rare to" {
  expect left_out(photos(each(0, 900)), [80, 20], each(0..5)).filter(gap => gap.fold == 1) == []
}

test "a species isn't kept out of training to make up its genus in the test fold" {
  expect left_out(photos(each(0, 900)), [80, 20], each(0..5)).filter(gap => gap.fold == 0) == []
}
