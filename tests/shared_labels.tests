// Labels whose records also have other labels, and so may be placed in another label's turn.

import random
import stratify { Gap }
import ./records { OpenShare }

// The labels and folds that have no example, though they want a whole one.
fn left_out(records: [List<Int>], shares: [Int], seed: Int) -> List<Gap<Int>> {
  var rng = random.new(seed)
  split = stratify.split(records, labels => labels, shares, edit rng)
  split.balance.missing().filter(gap => gap.count.wanted >= 1.0)
}

// Twenty genera of ten species, each with two photos, and then the photos that show nothing.
fn photos(unlabelled: Size) -> List<List<Int>> {
  List.filled_by(400, photo => [photo / 2, -1 - photo / 20].list())
    + List.filled(unlabelled, List())
}

test "a genus reaches the test fold, though its species are too rare to" {
  expect left_out(photos(each(0, 900)), [80, 20], each(0..5)).filter(gap => gap.fold == 1) == []
}

test "a species isn't kept out of training to make up its genus in the test fold" {
  expect left_out(photos(each(0, 900)), [80, 20], each(0..5)).filter(gap => gap.fold == 0) == []
}

// A tree of labels. Each record has its own species, genus and family, or stops short of them.
type Photos = Int where 0 <= it <= 6
data Genus { unnamed: Photos, species: Species }
type Species = List<Photos> where it.size <= 6
type Family = List<Genus> where it.size <= 4
type Families = List<Family> where it.size <= 4

fn records_of(families: [Family]) -> List<List<Int>> {
  var records = List<List<Int>>()
  for f, family in families {
    for g, genus in family {
      path: List<Int> = [1 + f, 10 * (1 + f) + g]
      records.grow_by(genus.unnamed, path)
      for s, count in genus.species { records.grow_by(count, path + [10 * path[1] + s]) }
    }
  }

  records
}

// With two folds, the labels of a tree never compete for a record, so there's no excuse.
test "both folds get every label of a tree that they want a whole example of" (
  families: Families,
  unlabelled: u8,
  first: OpenShare,
  second: OpenShare,
  seed: Int,
) {
  records = records_of(families) + List.filled(unlabelled, List<Int>())
  expect left_out(records, [first, second], seed) == []
}
