test "each month's first and last days are found, in any 16 stretches" (
  drawn: List<u16>,
  top: u16,
) {
  all = [1] + drawn.map(days => 1 + Int(days) % max(top, 1))
  stretches = cuts.cut(all, slots)
  lengths = all[..stretches[stretches.size - 1].to]
  packed = PackedStretches(lengths, stretches)
  for index, length in lengths {
    (part, start) = (u32(index), u32(lengths[..index].sum()))
    expect packed.bounds(part) == (start, start + u32(length))
    for rest in [0, u32(length - 1)] { expect packed.split(start + rest) == (part, rest) }
  }
}
