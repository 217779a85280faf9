// The slow model of placement. It's told each choice, and checks that it was one of the best.

import ../order { Turn }
import ./model { Model, upto }

// `turns` has the order of the groups, and `first` has the folds that they were placed in.
pub fn place(edit model: Model, turns: [Turn], first: [Size]) {
  for batch in turns.chunks_by(turn => turn.label) { model.place_batch(batch, first) }
  expect model.waiting(none).is_empty()
}

// Places one label's groups in the folds `first`, and expects each choice to be allowed.
fn Model.place_batch(edit self, batch: [Turn], first: [Size]) {
  label = batch[0].label.map(number => @labels[number])
  unplaced = @labels.map(other => @held(none, other)).filter(count => count > 0)
  expect unplaced.min() == label.map(rarest => @held(none, rarest))
  if label is some(chosen) and @has_kept(chosen) {
    expect @labels.all(other => @has_kept(other) or @held(none, other) != @held(none, chosen))
  }

  for turn in batch {
    waiting = @waiting(label)
    weights = waiting.map(group => (@weight(group, label), @weight(group, none)))
    expect waiting.has(turn.group)
    expect weights.max() == (@weight(turn.group, label), @weight(turn.group, none))

    candidates = @candidates(turn.group, label)
    chosen = first[turn.group]
    need = @need(chosen, turn.group, label)
    expect candidates.has(chosen)
    expect candidates.all(fold => @need(fold, turn.group, label) <= need)
    @fold_of[turn.group] = chosen
  }

  expect @waiting(label).is_empty()
}

fn Model.has_kept(self, label: Int) -> Bool {
  upto(@groups.size).any(group => @kept[group] is not none and @weight(group, label) > 0)
}

fn Model.candidates(self, group: Int, label: Int?) -> List<Int> {
  own = @claimants(label)
  all = @labels.filter(other => @weight(group, other) > 0).flat_map(other => @claimants(other))
  ranks = upto(@shares.size).map(fold => {
    (own.has(fold), all.count(claimant => claimant == fold), @lack(fold, label) > 0)
  })

  upto(@shares.size).filter(fold => ranks[fold] == ranks.max())
}

// The folds that are left out of the label, if they need every group that it has left.
fn Model.claimants(self, label: Int?) -> List<Int> {
  left_out = upto(@shares.size).filter(fold => @is_left_out(fold, label))
  if @waiting(label).size <= left_out.size { left_out } else { [] }
}

// The counts here are so small that equal fractions give equal floats, and others differ.
fn Model.need(self, fold: Int, group: Int, label: Int?) -> (Bool, F64, Bool, Int, Int) {
  lack = @lack(fold, label)
  has_room = @lack(fold, none) >= @weight(group, none) * @one()
  fits = has_room and lack >= @weight(group, label) * @one()
  fullness = F64(@held(fold, label)) / F64(@shares[fold])
  (fits, if fits { -fullness } else { F64(lack / @one()) }, has_room, lack, @lack(fold, none))
}
