test "an access is unpacked as it was, on either side of each field's limit" {
  access = Access {
    block: each(0, (1 << 24) - 1, 1 << 24),
    action: Action.new(each(0, 510, 511), each(false, true)),
    offset: each(0, (1 << 21) - 1, 1 << 21),
    size: each(1, 511, 512, 1 << 62),
  }

  var chunk = Chunk {}
  _ = chunk.pack(Access { ..access, offset: 1 << 40 })
  packed = chunk.pack(access)
  expect chunk.unpack(packed) == access
}
