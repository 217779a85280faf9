// The state of the slow model, which keeps no tallies and recounts the records at each step.

pub data Record { labels: List<Int>, group: Int?, earlier: Int? = none }

// `groups` has each group's records, and `fold_of` has none for a group that isn't placed yet.
// `kept` is what `fold_of` was at the start, and `before_labels` is what it was before the labels
// were evened. `closed` has the labels that closed folds have.
pub data Model {
  groups: List<List<Record>>,
  labels: List<Int>,
  shares: List<Int>,
  fold_of: List<Int?>,
  kept: List<Int?>,
  closed: List<Int>,
  before_labels: List<Int?> = [],
}

// The positions of each group's records, in the order that the groups first appear.
pub fn members_of(records: [Record]) -> List<List<Int>> {
  var members = List<List<Int>>()
  for at, record in records {
    known = members.find_where(group => records[group[0]].group == record.group)
    if record.group is not none and known is some(group) {
      members[group].push(at)
    } else {
      members.push([at])
    }
  }

  members
}

pub fn Model.new(records: [Record], shares: [Int]) -> Model {
  var groups = members_of(records).map(members => members.map(at => records[at]))
  labels = Set.of(records.flat_map(record => record.labels)).keys()
  kept = groups.map(group => group.filter_map(record => record.earlier).first())

  // The other folds share what a closed fold doesn't hold.
  var closed = List<Int>()
  for group, fold in kept {
    if fold is some(home) and shares[home] == 0 {
      closed.append(groups[group].flat_map(record => record.labels))
      groups[group].clear()
    }
  }

  Model { fold_of: kept, kept, closed, groups, labels, shares }
}

pub fn upto(count: Int) -> List<Int> { List.filled_by(count, at => at) }

// With no label, every record counts.
pub fn Model.weight(self, group: Int, label: Int?) -> Int {
  wanted = label else return @groups[group].size
  @groups[group].count(record => record.labels.has(wanted))
}

pub fn Model.held(self, fold: Int?, label: Int?) -> Int {
  var held = 0
  for group, home in @fold_of {
    if home == fold { held += @weight(group, label) }
  }

  held
}

// Amounts that may be fractions are multiplied by the total of the shares, so this is one record.
pub fn Model.one(self) -> Int { @shares.sum() }

pub fn Model.wanted(self, fold: Int, label: Int?) -> Int {
  upto(@groups.size).sum(group => @weight(group, label)) * @shares[fold]
}

pub fn Model.lack(self, fold: Int, label: Int?) -> Int {
  @wanted(fold, label) - @held(fold, label) * @one()
}

pub fn Model.is_left_out(self, fold: Int, label: Int?) -> Bool {
  @held(fold, label) == 0 and @wanted(fold, label) >= @one()
}

pub fn Model.waiting(self, label: Int?) -> List<Int> {
  upto(@groups.size).filter(group => @fold_of[group] is none and @weight(group, label) > 0)
}

pub fn Model.home(self, group: Int) -> Int { @fold_of[group] else panic("it's been placed") }
