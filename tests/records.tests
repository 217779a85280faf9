// What the tests share: the inputs that are drawn, and ways to check the counts.

import random
import stratify { Count, Split }
import /test/helpers/scans { Scan }

// There are few labels and groups, so that records often share them.
pub type Topic = art | law | math | war
pub type Author = ann | bob | cy
pub data Essay { topics: List<Topic>, author: Author? }

// A share of 0 closes its fold.
pub type Share = Int where 0 <= it <= 9
pub type OpenShare = Int where 1 <= it <= 9
pub type Percent = Int where 0 <= it <= 100
pub type ShareList = List<Share> where 1 <= it.size <= 5 and it.any(share => share > 0)

pub fn split_essays(essays: [Essay], shares: [Int], seed: Int) -> Split<Topic> {
  var rng = random.new(seed)
  stratify.split_grouped(essays, essay => essay.topics, essay => essay.author, shares, edit rng)
}

// A scan, and the fold that it had before, if it isn't new.
pub data Saved { scan: Scan, fold: Int? }

// Scans that are alike, and have no patient unless one is given.
pub fn saved(count: Size, labels: [Int], fold: Int?, patient: Int? = none) -> List<Saved> {
  List.filled(count, Saved { scan: Scan { labels, patient }, fold })
}

pub fn extend_scans(scans: [Saved], shares: [Int], seed: Int) -> Split<Int> {
  var rng = random.new(seed)
  stratify.extend(
    scans,
    it => it.scan.labels,
    it => it.scan.patient,
    it => it.fold,
    shares,
    edit rng,
  )
}

pub type Small = Int where 0 <= it <= 4
pub data Drawn { labels: List<Small>, patient: Small?, fold: Small? }

// Leaves out the earlier folds that would be refused.
pub fn acceptable(drawn: [Drawn], fold_count: Size) -> List<Saved> {
  var scans = List<Saved>()
  for record in drawn {
    scan = Scan { labels: record.labels.map(label => Int(label)), patient: record.patient }
    fold = record.fold.map(fold => fold % fold_count)
    home = scans.filter(other => are_related(other.scan, scan)).filter_map(it => it.fold).first()
    scans.push(Saved { scan, fold: fold.map(own => home else own) })
  }

  scans
}

pub fn are_related(one: Scan, other: Scan) -> Bool {
  one.patient is not none and one.patient == other.patient
}

pub fn actuals(counts: [Count]) -> List<Int> { counts.map(count => count.actual) }

// Whether every count is at most `limit` from what was wanted.
pub fn are_within(limit: Int, counts: [Count]) -> Bool {
  counts.all(count => count.excess().abs() <= F64(limit))
}

// Whether `actual` is less than `limit` from a fold's share of `total`, worked out exactly.
pub fn is_closer_than(limit: Int, actual: Int, total: Int, shares: [Int], fold: Int) -> Bool {
  (actual * shares.sum() - total * shares[fold]).abs() < limit * shares.sum()
}

// The counts that a report should show for some records, given the fold of each.
pub fn recount(folds: [Size], shares: [Int]) -> List<Count> {
  rest = folds.count(fold => shares[fold] > 0)
  List.filled_by(shares.size, fold => {
    actual = folds.count(home => home == fold)
    share = F64(rest * shares[fold]) / F64(shares.sum())
    Count { wanted: if shares[fold] == 0 { F64(actual) } else { share }, actual }
  })
}
