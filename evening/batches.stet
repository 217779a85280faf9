// The order in which groups are offered for the sizes, and which may be swapped for which.

part of evening

// Groups that were placed for one label and may be swapped for one another, largest first. A gap
// between two folds is measured in groups of `unit` records, to see if it's worth a cost to a
// label.
type Batch { groups: List<Size>, unit: Size }

// Each of these lists offers every group that isn't kept, and the sweeps take them in turn.
type Batches { in_order: List<Batch>, mixed: List<Batch> }

fn Batches.new(dataset: Dataset, turns: [Turn]) -> Batches {
  proved require are_turns(turns, dataset.groups)

  claim result.cover(dataset)

  in_order = batches_of(dataset, turns)
  Batches { mixed: mixed_pieces(dataset, in_order), in_order }
}

// Each label has a batch of all the groups that were placed for it, and then its twins. The rarest
// label comes last, so that it's only disturbed if the others aren't enough.
fn batches_of(dataset: Dataset, turns: [Turn]) -> List<Batch> {
  proved require every turn in turns { is_free(dataset.groups, turn.group) }

  claim are_batches(result, dataset)
  claim every turn in turns {
    any batch in result { batch.groups.has(turn.group) }
  }

  runs = turns.chunks_by(turn => turn.label)
  proof runs_cover(turns)

  usual = usual_largest(dataset)
  var batches = List<Batch>()
  for at, run in reverse runs {
    // An importer has to find this proof without proofs/found, so it's spelled out.
    invariant are_batches(batches, dataset)

    // Each run that's done has all of its groups in a batch.
    invariant every done in at..runs.size {
      every turn in runs[done] {
        any batch in batches { batch.groups.has(turn.group) }
      }
    }

    groups = largest_first(dataset, run)
    whole = Batch { unit: max(usual, dataset.groups[groups[0]].size), groups }
    twins = twins_in(dataset, whole)
    batches.push(whole)
    batches.append(twins)
  }

  batches
}

fn largest_first(dataset: Dataset, run: [Turn]) -> List<Size> {
  proved require every turn in run { is_free(dataset.groups, turn.group) }

  claim result.size == run.size and are_free(dataset, result)
  claim every turn in run { result.has(turn.group) }

  var sized = run.map(turn => (turn.group, dataset.groups[turn.group].size))
  sized.sort_by(((_, size)) => -size)
  sized.map(((group, _)) => group)
}

// Twins have just the same examples, so swapping them costs no label anything. They get batches of
// their own because a fold only offers its smallest group of a batch, which may not be a twin.
fn twins_in(dataset: Dataset, whole: Batch) -> List<Batch> {
  proved require is_batch(whole, dataset)

  claim are_batches(result, dataset)

  var twins = List<Batch>()
  if not differ_in_size(dataset, whole.groups) { return twins }

  for _, groups in whole.groups.group_by(group => sorted_examples(dataset.groups[group])) {
    if groups.size < whole.groups.size and differ_in_size(dataset, groups) {
      twins.push(Batch { groups, unit: whole.unit })
    }
  }

  twins
}

fn sorted_examples(group: Group) -> List<(Size, Size)> {
  group.examples.map((label, count) => (label, count)).sorted()
}

fn differ_in_size(dataset: Dataset, groups: [Size]) -> Bool {
  proved require every group in groups { group < dataset.groups.size }

  groups.any(group => dataset.groups[group].size != dataset.groups[groups[0]].size)
}

// Smaller pieces give more turns, but a swap needs both of its groups in one piece.
const piece_size = 4

// Two batches may have to take turns, when one's exchanges use up what a label can spare and the
// other's give it back. A sweep of whole batches gives each just one turn, so the sweeps would grow
// in number with the groups. A sweep of these gives them a turn for every few pieces.
fn mixed_pieces(dataset: Dataset, batches: [Batch]) -> List<Batch> {
  proved require are_batches(batches, dataset)

  claim are_batches(result, dataset)

  var pieces = List<Batch>()
  for batch in batches {
    pieces.append(pieces_of(dataset, batch))

    // Its pieces may divide the only pair that can be swapped, so the whole batch gets a turn too.
    if batch.groups.size > piece_size and differ_in_size(dataset, batch.groups) {
      pieces.push(batch)
    }
  }

  // Any thorough mix will do, so it doesn't need the caller's random numbers.
  var rng = random.new(0)
  rng.shuffle(edit pieces)
  pieces
}

// Dealing the groups out gives each piece a range of sizes.
fn pieces_of(dataset: Dataset, batch: Batch) -> List<Batch> {
  proved require is_batch(batch, dataset)

  claim are_batches(result, dataset)

  var dealt = List.filled(batch.groups.size.ceil_div(piece_size), List<Size>())
  for at, group in batch.groups {
    invariant every groups in dealt { are_free(dataset, groups) }

    dealt[at % dealt.size].push(group)
  }

  dealt.map(groups => Batch { groups, unit: batch.unit })
}
