// `must not panic` can only rely on claims in code that isn't generic. So where generic code needs
// one to show that a count or an index is in range, it calls these, and proves what they require.

internal fn count_one(edit count: Size) {
  proved require count < 1 << 48

  claim count == old count + 1

  count += 1
}

internal fn in_range(index: Size, size: Size) -> Size {
  proved require index < size

  claim result == index and result < size

  if index < size { index } else { never }
}
