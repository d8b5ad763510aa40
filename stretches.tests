test "each month's first and last days are found, in any 16 stretches" (
  drawn: List<u16>,
  top: u16,
) {
  all = [1] + drawn.map(days => 1 + Int(days) % max(top, 1))
  pieces = cuts.cut(all, slots)
  lengths = all[..pieces[pieces.size - 1].to]
  stretches = Stretches(lengths, pieces)
  for index, length in lengths {
    (part, start) = (u32(index), u32(lengths[..index].sum()))
    expect stretches.bounds(part) == (start, start + u32(length))
    for rest in [0, u32(length - 1)] { expect stretches.split(start + rest) == (part, rest) }
  }
}
