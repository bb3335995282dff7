test "a probe's offset or its action may not fit in its word" {
  offset: u32 = each(1, (1 << 29) + 1, (1 << 30) + 1)
  var builder = Builder.new(0)
  for round in 0..200 {
    builder.add(0, offset, Action.new(u32(round % 2), true))
    builder.add(1, 0, Action.new(2, false))
  }

  probes = builder.finish()
  expect probes.offsets.is_empty() == (offset < 1 << 30)
  expect probes.actions.is_empty() == (offset != (1 << 29) + 1)
  expect count_changes([probes], [0, offset], 4096, 0, offset / 4096 + 1) == 399
}
