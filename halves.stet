// Doubling cuts each slice, or each group of levels, in two. The halves of number i are numbered
// 2i and 2i + 1.

pub fn other_half(half: Int) -> Int {
  if half % 2 == 0 { half + 1 } else { half - 1 }
}
