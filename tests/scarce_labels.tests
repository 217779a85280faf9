// Labels that have too few groups for all the folds that want a whole example.

import ./records { Scan, blanks, split_scans }

// Each patient has a diagnosis of their own.
fn lone_patients(count: Size, scans_each: Size) -> List<Scan> {
  List.filled_by(count * scans_each, at => Scan {
    labels: [at / scans_each],
    patient: at / scans_each,
  })
}

test "no fold is left empty when each label is held by one group" {
  shares: List<Int> = each([60, 40], [51, 49], [3, 3, 2, 1])
  split = split_scans(lone_patients(20, 10), shares, each(0..20))
  expect split.balance.sizes.all(size => size.excess().abs() <= 10.0)
}

test "a label's only group stays in training if other records can fill the test fold" {
  split = split_scans(lone_patients(20, 10) + blanks(800), [80, 20], each(0..20))
  expect split.folds.map(members => members.size) == [800, 200]
  expect split.fold_of[..200].all(fold => fold == 0)
}
