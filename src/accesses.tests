test "an access is unpacked as it was, on either side of each field's limit" {
  access = Access {
    block: each(0, (1 << 24) - 1, 1 << 24),
    action: Action.new(each(0, 510, 511), each(false, true)),
    offset: each(0, (1 << 21) - 1, 1 << 21),
    size: each(1, 511, 512, 1 << 62),
  }

  var chunk = Chunk {}
  _ = chunk.pack(Access { ..access, offset: 1 << 40 })
  packed = chunk.pack(access)
  expect chunk.unpack(packed) == access
}

test "an access can be given a block that doesn't fit" {
  access = Access { block: 5, action: Action.new(3, true), offset: 16, size: 8 }
  var chunk = Chunk {}
  block: u32 = each(0, (1 << 24) - 1, 1 << 24)
  packed = chunk.pack(access).with_block(block, edit chunk.large)
  expect chunk.unpack(packed) == Access { ..access, block }
}
