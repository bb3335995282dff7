// Why a Builder's probes are unpacked as they were added.
part of probes

pub spec fn Builder.all(self) -> [Probe] {
  range_list(0, @places.size).map(at => probe_of(@places[at], @actions[at]))
}

spec fn probe_of(place: u64, action: u16) -> Probe {
  Probe { block: u32(place >> 32), offset: u32.wrap(place), action }
}

spec fn is_within(bits: u64, union: u64) -> Bool {
  opaque

  bits & union == bits
}

spec fn Format.fits_blocks(self, places: u64) -> Bool {
  @offset_bits + @action_bits < 32 and u32(places >> 32) < 1 << (32 - @offset_bits - @action_bits)
}

spec fn Format.fits_offsets(self, places: u64) -> Bool {
  low_bits(u32.wrap(places), @offset_zeros) == 0
    and u32.wrap(places) >> @offset_zeros < 1 << @offset_bits
}

proof fn fields_come_apart(high: u32, low: u32, count: Shift, spare: Shift) {
  require count + spare < 32 and high < 1 << (32 - count - spare)

  spec joined = (high <<% count) | low_bits(low, count)
  claim joined >> count == high and joined < 1 << (32 - spare)
  claim if low < 1 << count { low_bits(joined, count) == low }
}

proof fn zeros_come_back(offset: u32, all: u32, zeros: Shift) {
  require offset & all == offset and low_bits(all, zeros) == 0
  claim (offset >> zeros) <<% zeros == offset and offset >> zeros <= all >> zeros by bits
}

proof fn packing_loses_nothing(
  format: Format,
  place: u64,
  action: u16,
  all_places: u64,
  all_actions: u16,
) {
  require is_within(place, all_places) and action <= all_actions and format.fits_blocks(all_places)

  spec word = format.pack(place, action)
  claim format.block(word) == u32(place >> 32)
  claim if format.fits_offsets(all_places) { format.offset(word) == u32.wrap(place) }
  claim if all_actions < 1 << format.action_bits { format.action(word) == action }

  (block, offset) = (u32(place >> 32), u32.wrap(place))
  if format.fits_offsets(all_places) {
    zeros_come_back(offset, u32.wrap(all_places), format.offset_zeros)
  }

  fields_come_apart(block, offset >> format.offset_zeros, format.offset_bits, format.action_bits)
  both =
    (block <<% format.offset_bits) | low_bits(offset >> format.offset_zeros, format.offset_bits)
  fields_come_apart(both, action, format.action_bits, 0)
}
