import random
import ./samples { dataset_of }

fn folds_of(groups: [Str], shares: [Int], seed: Int) -> List<Size> {
  var rng = random.new(seed)
  place(dataset_of(groups), Shares.new(shares), edit rng)
}

fn count_in(folds: [Size], fold: Size) -> Int { folds.count(placed => placed == fold) }

test "a rare label reaches every fold that wants an example of it" {
  groups = List<Str>.filled(5, "ab") + List<Str>.filled(95, "b")
  folds = folds_of(groups, [60, 20, 20], each(0..20))
  expect folds[..5].sorted() == [0, 0, 0, 1, 2]
  expect [0, 1, 2].map(fold => count_in(folds, fold)) == [60, 20, 20]
}

test "a label's last groups go to the folds that would be left without it" {
  others = List<Str>.filled(50, "-")
  expect folds_of(["a a a a", "a a a"].list() + others, [80, 20], each(0..10))[..2] == [0, 1]
  three = folds_of(List<Str>.filled(3, "a a a a") + others, [70, 15, 15], each(0..10))
  expect three[..3].sorted() == [0, 1, 2]
}

test "a label's last group goes to the fold that lacks it, even in another label's turn" {
  groups: List<Str> = ["az", "bz", "cz", "dz", "ez"]
  others = List<Str>.filled(50, "-")
  expect count_in(folds_of(groups + others, [80, 20], each(0..10))[..5], 1) == 1
}

test "when two labels need one group in different folds, the one whose turn it is decides" {
  // The lone b goes first, to fold 0. Then fold 0 lacks the a, and fold 1 lacks the z.
  others = List<Str>.filled(50, "-")
  expect folds_of(["b z z z z", "a a z z z"].list() + others, [80, 20], each(0..10))[..2] == [0, 0]
  expect folds_of(["b z z z z", "a a z"].list() + others, [80, 20], each(0..10))[..2] == [0, 1]
}

test "a fold isn't given a heavy group while a lighter one can still reach it" {
  groups: List<Str> = ["a a a a a", "a a a a", "a"]
  expect folds_of(groups, [80, 20], each(0..10)) == [0, 0, 1]
}

test "the last example goes to the fold that wants most of one" {
  groups = List<Str>.filled(3, "a") + List<Str>.filled(17, "-")
  expect folds_of(groups, [80, 20], each(0..20))[..3].sorted() == [0, 0, 1]
}

test "records with no labels even out the folds' sizes" {
  folds = folds_of(["a a a", "-", "-", "-"], [1, 1], each(0..10))
  expect folds[1..].all(fold => fold != folds[0])
}

test "the smaller fold isn't left empty when every label is rare" {
  folds = folds_of(["a", "b", "c", "d", "e", "f", "g", "h", "i", "j"], [80, 20], each(0..10))
  expect count_in(folds, 1) == 2
}

test "the smaller fold gets its share of the heavy groups" {
  groups = List<Str>.filled(10, "a a a a a") + List<Str>.filled(50, "a")
  folds = folds_of(groups, [80, 20], each(0..10))
  expect count_in(folds[..10], 1) == 2
  expect count_in(folds[10..], 1) == 10
}

test "a group that's too large for a fold leaves its place to a smaller one" {
  groups: List<Str> = ["a - - - - - - - -", "a - - - -", "a - -", "a -", "a"]
  expect folds_of(groups, [75, 25], each(0..10))[0] == 0
  expect folds_of(groups, [80, 20], each(0..10)) == [0, 0, 1, 0, 0]
}

test "a fold whose share is 0 gets nothing" {
  folds = folds_of(["a a a a a", "ab", "b -", "- -", "-"], [0, 1, 0, 2], each(0..10))
  expect folds.all(fold => fold == 1 or fold == 3)
}

test "the random numbers choose among folds with the same need" {
  expect Set.of(List.filled_by(50, seed => folds_of(["a"], [1, 1, 1], seed)[0])).size == 3
}

test "the largest shares don't overflow" {
  half = Int.max_value() / 2
  expect count_in(folds_of(List<Str>.filled(10, "a"), [half, half + 1], 1), 0) == 5
}
