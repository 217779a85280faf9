// What a split holds for a later move mustn't change what a caller can do with it.

import stratify { Split }
import ./records { extend_scans, saved }
import /test/helpers/scans { blanks, split_scans }

test "splits are equal if they show the same, whatever their shares and groups were" {
  plain = extend_scans(saved(4, [0], 0) + saved(1, [0], 1), [80, 20], 1)
  expect plain == extend_scans(saved(4, [0], 0, 7) + saved(1, [0], 1), [4, 1], 1)
}

test "splits differ if their folds or their reports do" {
  plain = extend_scans(saved(1, [0], 0) + saved(1, [0], 1), [1, 1], 1)
  expect plain != extend_scans(saved(1, [0], 1) + saved(1, [0], 0), [1, 1], 1)
  expect plain != extend_scans(saved(1, [0], 0) + saved(1, [1], 1), [1, 1], 1)
  expect plain != extend_scans(saved(1, [0], 0) + saved(1, [0], 1), [2, 1], 1)
}

const fixed: Split<Int> = split_scans(blanks(5), [4, 1], 1) catch _ { panic("the shares are fine") }

test "a split can be a constant" { expect fixed == split_scans(blanks(5), [4, 1], 1) }
