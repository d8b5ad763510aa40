import ./test/plain/cutting

fn ends(lengths: [Int], most: Int) -> List<Int> { cut(lengths, most).map(stretch => stretch.to) }

test "a feast ends its stretch, and a month that's two days longer starts one" {
  expect ends([30, 1, 30, 31, 30, 1, 30, 32], 12) == [2, 6, 7, 8]
}

test "it stops at the most stretches that it's allowed" {
  expect ends([10, 12, 14, 16], 3) == [1, 2, 3]
}

test "each stretch is as long as it can be, and no other cuts make fewer" {
  for size in 1..=7 {
    for code in 0..Int(3).pow(size) {
      lengths = List.filled_by(size, i => 1 + code / Int(3).pow(i) % 3)
      found = ends(lengths, size)
      expect found == cutting.longest_ends(lengths)
      expect found.size == cutting.fewest_stretches(lengths)
    }
  }
}
