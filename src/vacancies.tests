import ./heap { Fix }
import ./samples { generate_either, parse, random_fixes }

fn freed_before(trace: Trace, last_zone: Int) -> List<BlockId> {
  trace.freed_blocks().filter(block => block < last_zone)
}

test "a slot's tenant depends on the plan, and only the first of each label is possible" {
  trace = parse("""
    alloc t tmp args 8
    free tmp
    alloc t a1 a 8
    alloc t a2 a 8
    alloc t b1 b 8
    alloc t c1 c 8
    alloc t d1 d 8
    """)
  [class] = find(trace, 64, Movable.new(trace, [1, 2, 4]), [0], 6) else panic("expected one class")
  expect class.possible_hosts == [0] and class.possible_tenants == [1, 3, 4]

  moved = [Fix { label: 1, remedy: :pad }, Fix { label: 2, remedy: :pool }]
  count = each(0..=2)
  expect class.tenants(class.members(Movable.new(trace, [1, 2]).remedies(moved[..count])))
    == [Tenant { block: u32([1, 3, 4][count]), host: 0 }]
}

test "the tenants are the blocks that a plain layout puts where an early one was" (
  seed: u64,
  position: u8,
) {
  sample = generate_either(seed).with_early_frees(seed, 3)
  (trace, line_size) = (sample.trace(), sample.line_size)
  fixes = random_fixes(trace, seed)
  movable = Movable.new(trace, (fixes + random_fixes(trace, ~seed)).map(fix => fix.label))
  last_zone = position % (trace.blocks.size + 1)

  var expected = List<Tenant>()
  addresses = heap.lay_out(trace, line_size, fixes).addresses
  for block, address in addresses {
    host = addresses[..min(block, last_zone)].find(address) else continue
    if not fixes.any(fix => fix.label == trace.label_of(u32(block)) and fix.remedy is not :pad) {
      expected.push(Tenant { block: u32(block), host: u32(host) })
    }
  }

  var found = List<Tenant>()
  for class in find(trace, line_size, movable, freed_before(trace, last_zone), last_zone) {
    for tenant in class.tenants(class.members(movable.remedies(fixes))) {
      expect class.possible_tenants.has(tenant.block) and class.possible_hosts.has(tenant.host)
      found.push(tenant)
    }
  }

  expect found.sorted_by(tenant => tenant.block) == expected
}
