test "a fold wants its share of the whole" {
  shares = Shares.new([70, 0, 30])
  expect shares.wanted(0, 5) == 3.5
  expect shares.wanted(1, 5) == 0.0
  expect shares.wanted(2, 5) == 1.5
}

test "shares that describe no split are refused" {
  expect Shares.new([]) fails :no_folds
  expect Shares.new([3, -1]) fails :negative(1)
  expect Shares.new([0, 0]) fails :all_zero
  expect Shares.new([Int.max_value(), 1]) fails :too_large
}

test "the shares may add up to the largest Int" {
  expect Shares.new([Int.max_value() - 1, 1]).total == Int.max_value()
}

test "a refusal says which share is wrong" {
  expect "{BadShares.negative(2)}" == "the share of fold 2 is negative"
}
