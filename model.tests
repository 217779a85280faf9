// A slow version of placement, which recounts everything at each step. It takes every way of
// breaking a tie, and a real placement has to be one of its outcomes. The finished split is then
// held to what evening out may change.

import random
import ./groups { Dataset, Grouping }
import ./order
import ./placement
import ./shares { Shares }
import ./tests/records { Essay, ShareList, Topic, split_essays }

// `fold_of` has none for a record that isn't placed yet.
type State { essays: List<Essay>, shares: List<Int>, fold_of: List<Int?> }

// With no topic, every record counts.
fn State.is_example(self, record: Int, topic: Topic?) -> Bool {
  if topic is some(wanted) { @essays[record].topics.has(wanted) } else { true }
}

fn State.records(self) -> List<Int> { List.filled_by(@essays.size, record => record) }

fn State.examples_in(self, fold: Int?, topic: Topic?) -> List<Int> {
  @records().filter(record => @fold_of[record] == fold and @is_example(record, topic))
}

fn State.group_of(self, record: Int) -> List<Int> {
  author = @essays[record].author else return [record]
  @records().filter(other => @essays[other].author == author)
}

// The counts here are so small that equal fractions give equal floats, and others differ.
fn State.lack(self, fold: Int, topic: Topic?) -> F64 {
  total = @records().count(record => @is_example(record, topic))
  held = @examples_in(fold, topic).size
  F64(total * @shares[fold] - held * @shares.sum()) / F64(@shares.sum())
}

fn State.need(self, fold: Int, group: [Int], topic: Topic?) -> (Bool, F64, Bool, F64, F64) {
  lack = @lack(fold, topic)
  has_room = @lack(fold, none) >= F64(group.size)
  fits = has_room and lack >= F64(group.count(record => @is_example(record, topic)))
  fullness = F64(@examples_in(fold, topic).size) / F64(@shares[fold])
  (fits, if fits { -fullness } else { lack.floor() }, has_room, lack, @lack(fold, none))
}

fn all_greatest<T: Copy + Owned, K: Ordered + Equal>(items: [T], key: fn(T) -> K) -> List<T> {
  items.filter(item => items.all(other => key(other) <= key(item)))
}

// Whether the method can go on from here to `goal`, beginning with the rarest topic.
fn State.can_reach(self, goal: [Size]) -> Bool {
  if @examples_in(none, none).is_empty() { return true }

  topics = Topic.all.filter(topic => not @examples_in(none, topic).is_empty())
  if topics.is_empty() { return @can_reach_by(none, goal) }

  rarest = all_greatest(topics, topic => -@examples_in(none, topic).size)
  rarest.any(topic => @can_reach_by(topic, goal))
}

fn State.waiting(self, topic: Topic?) -> List<List<Int>> {
  Set.of(@examples_in(none, topic).map(record => @group_of(record))).keys()
}

fn State.folds(self) -> List<Int> { List.filled_by(@shares.size, fold => fold) }

// The folds that are left out of the topic, if they need every group that it has left.
fn State.claimants(self, topic: Topic?) -> List<Int> {
  left_out =
    @folds().filter(fold => @examples_in(fold, topic).is_empty() and @lack(fold, topic) >= 1.0)
  if @waiting(topic).size <= left_out.size { left_out } else { [] }
}

fn State.candidates(self, group: [Int], topic: Topic?) -> List<Int> {
  topics = Topic.all.filter(other => group.any(record => @is_example(record, other)))
  all_greatest(@folds(), fold => {
    claims = topics.count(other => @claimants(other).has(fold))
    (@claimants(topic).has(fold), claims, @lack(fold, topic) > 0.0)
  })
}

fn State.can_reach_by(self, topic: Topic?, goal: [Size]) -> Bool {
  groups = @waiting(topic)
  if groups.is_empty() { return @can_reach(goal) }

  heaviest = all_greatest(groups, group => {
    (group.count(record => @is_example(record, topic)), group.size)
  })

  heaviest.any(group => {
    fold = goal[group[0]]
    candidates = @candidates(group, topic)
    if not all_greatest(candidates, candidate => @need(candidate, group, topic)).has(fold) {
      return false
    }

    var next = copy self
    for record in group { next.fold_of[record] = fold }
    next.can_reach_by(topic, goal)
  })
}

fn is_allowed(essays: [Essay], shares: [Int], fold_of: [Size]) -> Bool {
  State { essays, shares, fold_of: List<Int?>.filled(essays.size, none) }.can_reach(fold_of)
}

// The fold that `split_essays` first gives each record, before the folds are evened out.
fn first_folds(essays: [Essay], shares: [Int], seed: Int) -> List<Size> {
  var rng = random.new(seed)
  proportions = Shares.new(shares)
  grouping = Grouping.new(essays.map(essay => essay.author))
  dataset = Dataset.new(grouping, essays.map(essay => Set.of(essay.topics)))
  turns = order.turns(dataset, edit rng)
  (fold_of, _) = placement.place_in_turn(dataset, turns, proportions, edit rng)
  grouping.group_of.map(group => fold_of[group])
}

// The model tries orders of the groups, so it can only take a few records.
type FewEssays = List<Essay> where it.size <= 9

test "a placement is one that the method allows" (essays: FewEssays, shares: ShareList, seed: Int) {
  expect is_allowed(essays, shares, first_folds(essays, shares, seed))
}

test "the model refuses a split that keeps a label from a fold" {
  art = Essay { topics: [:art], author: none }
  law = Essay { topics: [:law], author: none }
  expect is_allowed([art, art, law, law], [1, 1], [0, 1, 1, 0])
  expect not is_allowed([art, art, law, law], [1, 1], [0, 0, 1, 1])
}

fn finished(essays: [Essay], shares: [Int], fold_of: [Size]) -> State {
  State { essays, shares, fold_of: fold_of.map(fold => some(Int(fold))) }
}

fn State.left_out(self, topic: Topic) -> List<Int> {
  @folds().filter(fold => @examples_in(fold, topic).is_empty() and @lack(fold, topic) >= 1.0)
}

fn State.has_even_sizes(self) -> Bool { @folds().all(fold => @lack(fold, none).abs() < 1.0) }

test "evening out leaves no more folds without a label, and no others if it has groups enough" (
  essays: List<Essay>,
  shares: ShareList,
  seed: Int,
) {
  start = State { essays, shares, fold_of: List<Int?>.filled(essays.size, none) }
  first = finished(essays, shares, first_folds(essays, shares, seed))
  last = finished(essays, shares, split_essays(essays, shares, seed).fold_of)
  for topic in Topic.all {
    // A label's only group may go anywhere, but only for the sizes.
    if start.waiting(topic).size == 1 and not first.has_even_sizes() { continue }

    expect last.left_out(topic).size <= first.left_out(topic).size
    if start.waiting(topic).size >= start.left_out(topic).size {
      expect last.left_out(topic).all(fold => first.left_out(topic).has(fold))
    }
  }
}
