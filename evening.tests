import random { Rng }
import ./groups { Grouping }
import ./order
import ./placement
import ./samples { dataset_of }
import ./tallies { unplaced }
import ./tests/records { Essay, ShareList }

fn tallies_of(dataset: Dataset, shares: Shares, fold_of: [Size]) -> Tallies {
  var tallies = Tallies.new(dataset, shares), placed = unplaced(dataset, shares)
  for group, fold in fold_of { tallies.move(dataset, shares, edit placed, group, fold) }
  tallies
}

// Evens out groups that start in the folds `start`, and returns where they end.
fn evened(groups: [Str], start: [Size], of_fold: [Int]) -> List<Size> {
  dataset = dataset_of(groups)
  shares = Shares.new(of_fold)
  tallies = tallies_of(dataset, shares, start)
  var rng = random.new(each(0..10))
  even_out(dataset, order.turns(dataset, edit rng), shares, tallies, start)
}

test "a rare label isn't disturbed if a commoner one can even the sizes" {
  folds = evened(["a", "b", "b", "b", "b"], [0; 5], [80, 20])
  expect folds[0] == 0 and folds.count(fold => fold == 1) == 1
}

test "an exchange that costs no label anything goes before one that does" {
  // Fold 1 wants 0.25 of the b and has it all, and wants 0.75 of the a and has one.
  expect evened(["b", "a", "a", "a"], [1, 0, 0, 1], [3, 1]) == [0, 0, 0, 1]
}

test "a fold's only group of a label can be exchanged for a smaller one" {
  folds = evened(["a - - -", "a", "b - - -", "b"], [0, 1, 0, 1], [1, 1])
  expect folds == [0, 1, 1, 0] or folds == [1, 0, 0, 1]
}

test "a label doesn't pay for a gap that's less than two of its groups" {
  expect evened(["a - -", "b - -"], [0, 0], [2, 1]) == [0, 0]
}

test "a label doesn't pay for a gap that's small beside another label's group" {
  groups: List<Str> = ["a - - - - - - - - -", "b - - - - -", "c", "d"]
  expect evened(groups, [0, 1, 0, 0], [3, 2])[2..] == [0, 0]
}

test "a fold that wants a whole example keeps its only one, unless that's the label's only group" {
  pairs: List<Str> = ["a a", "a a", "b b", "b b", "c c", "c c", "d d", "d d"]
  expect evened(pairs, [0, 1, 0, 1, 0, 1, 0, 1], [3, 1]) == [0, 1, 0, 1, 0, 1, 0, 1]

  lone: List<Str> = ["a a", "b b", "c c", "d d"]
  expect evened(lone, [0; 4], [51, 49]).sorted() == [0, 0, 0, 1]
  expect evened(lone, [0; 4], [1, 1]).sorted() == [0, 0, 1, 1]
}

test "a fold whose share is 0 takes nothing, however full the others are" {
  expect evened(["a a a a a a", "-"], [0, 0], [1, 0, 1]) == [0, 2]
}

test "kept groups don't make a small batch too tangled to even a label at a time" {
  of_group = List.filled_by(3, place => Entry { place, unit: 1, tangles: 400_000 })
  expect Search { row: [0, 1, 2], of_group }.is_too_tangled()
  expect not Search { row: [2], of_group }.is_too_tangled()
}

// Makes only the first moves for the sizes, which come before any for a label.
fn with_even_sizes(dataset: Dataset, turns: [Turn], shares: Shares, start: [Size]) -> List<Size> {
  var layout = Layout.new(dataset, shares, tallies_of(dataset, shares, start), start)
  layout.even_sizes(Batches.new(dataset, turns))
  layout.fold_of
}

fn errors_of(tally: Tally, shares: Shares) -> List<Int> {
  List.filled_by(shares.fold_count(), fold => Int(tally.shortfall(shares, fold).abs()))
}

fn furthest(tally: Tally, shares: Shares) -> Int {
  errors_of(tally, shares).max() else panic("there's always a fold")
}

test "moves for the sizes only bring them closer, and cost a label no more than one of its groups" (
  essays: List<Essay>,
  of_fold: ShareList,
  seed: Int,
) {
  var rng = random.new(seed)
  shares = Shares.new(of_fold)
  grouping = Grouping.new(essays.map(essay => essay.author))
  dataset = Dataset.new(grouping, essays.map(essay => Set.of(essay.topics)))
  turns = order.turns(dataset, edit rng)
  (start, first) = placement.place_in_turn(dataset, turns, shares, edit rng)

  end = with_even_sizes(dataset, turns, shares, start)
  last = tallies_of(dataset, shares, end)

  squares = [first, last].map(it => errors_of(it.records, shares).sum(error => error * error))
  expect end == start or squares[1] < squares[0]
  expect furthest(last.records, shares) <= furthest(first.records, shares)
  for label, tally in last.examples {
    heaviest = dataset.groups.filter_map(group => group.examples.get(label)).max() else 0
    expect furthest(tally, shares)
      <= max(furthest(first.examples[label], shares), heaviest * shares.total)
  }
}

// Low numbers are the commonest labels.
fn draw_label(labels: Size, edit rng: Rng) -> Int { rng.below(1 + rng.below(labels)) }

// In each group, a record has the group's own label with the chance `purity`.
fn few_large_groups(purity: F64, edit rng: Rng) -> Dataset {
  var keys = List<Int?>(), label_sets = List<Set<Int>>()
  for group in 0..rng.between(4, 20) {
    own = draw_label(5, edit rng)
    for _ in 0..rng.between(5, 80) {
      keys.push(group)
      label_sets.push(Set.of([if rng.chance(purity) { own } else { draw_label(5, edit rng) }]))
    }
  }

  Dataset.new(Grouping.new(keys), label_sets)
}

fn many_labels_each(records: Size, labels: Size, edit rng: Rng) -> Dataset {
  label_sets = List.filled_by(records, _ => {
    Set.of(List.filled_by(rng.between(3, 10), _ => draw_label(labels, edit rng)))
  })

  Dataset.new(Grouping.new(List<Int?>.filled(records, none)), label_sets)
}

// How far off the counts are in all, multiplied by the total of the shares.
type Errors { sizes: i128 = 0, labels: i128 = 0 }

fn Errors.add(edit self, dataset: Dataset, shares: Shares, fold_of: [Size]) {
  tallies = tallies_of(dataset, shares, fold_of)
  for fold in 0..shares.fold_count() {
    @sizes += tallies.records.shortfall(shares, fold).abs()
    for tally in tallies.examples { @labels += tally.shortfall(shares, fold).abs() }
  }
}

// The errors after placement, after the first moves for the sizes, and at the end.
type Stages { placed: Errors = Errors {}, sized: Errors = Errors {}, finished: Errors = Errors {} }

fn Stages.add(edit self, dataset: Dataset, of_fold: [Int], edit rng: Rng) {
  shares = Shares.new(of_fold)
  turns = order.turns(dataset, edit rng)
  (fold_of, tallies) = placement.place_in_turn(dataset, turns, shares, edit rng)
  @placed.add(dataset, shares, fold_of)
  @sized.add(dataset, shares, with_even_sizes(dataset, turns, shares, fold_of))
  @finished.add(dataset, shares, even_out(dataset, turns, shares, tallies, fold_of))
}

fn Stages.end_no_worse(self) -> Bool {
  [@placed, @sized].all(was => @finished.sizes <= was.sizes and @finished.labels <= was.labels)
}

type Shape = mixed_groups | skewed_groups | pure_groups | many_labels

test "large groups, and records with many labels, are split no worse on the whole" {
  shape = each(Shape.all)
  var rng = random.new(1), stages = Stages {}
  for _ in 0..40 {
    dataset = match shape {
      :mixed_groups => few_large_groups(0.0, edit rng)
      :skewed_groups => few_large_groups(0.7, edit rng)
      :pure_groups => few_large_groups(1.0, edit rng)
      :many_labels => many_labels_each(200, 30, edit rng)
    }

    share_lists: List<List<Int>> = [[90, 10], [50, 50], [70, 15, 15], [20, 20, 20, 20, 20]]
    for of_fold in share_lists { stages.add(dataset, of_fold, edit rng) }
  }

  expect stages.end_no_worse()
}

test "records with many labels don't pay for them with the sizes of equal folds" {
  of_fold = List.filled(each(5, 10), 1)
  var rng = random.new(1), stages = Stages {}
  for _ in 0..10 {
    stages.add(many_labels_each(1000, 100, edit rng), of_fold, edit rng)
  }

  expect stages.end_no_worse()
}
