// Hands out the slots of some pools. A pool puts each slot at its next aligned offset, unless it
// has a freed one of the same class, and then it reuses the latest. Slots are never split or
// merged.
import ./traces { Alignment }

// A block can only reuse a slot of its own class.
pub data SlotClass { pool: Int, size: Int where it > 0, alignment: Alignment }

pub data Pool { size: Int where it >= 0 = 0, alignment: Alignment = 1 }

// Adds a slot at the end, and returns its offset.
pub fn Pool.grow(edit self, size: Int, alignment: Alignment) -> Int {
  claim result % alignment == 0 and old @size <= result < old @size + alignment
  claim @size == result + size and @alignment == max(old @alignment, alignment)

  offset = @size.round_up(alignment)
  @size = offset + size
  @alignment = max(@alignment, alignment)
  offset
}

pub data Slot { class: Int, offset: Int }

pub type Allocator {
  pub readonly classes: List<SlotClass>,
  pub readonly pools: List<Pool>,
  freed: List<List<Int>>,  // by class
  pub readonly made: ProofOnly<SpecSet<Slot>> = proof_only(SpecSet<Slot>()),
  pub readonly in_use: ProofOnly<SpecSet<Slot>> = proof_only(SpecSet<Slot>()),
}
  claim every slot: Slot {
    if @made.has(slot) { fits(slot, @classes, @pools) }
  }
  claim every a: Slot {
    every b: Slot {
      if @made.has(a) and @made.has(b) and a != b { are_apart(a, b, @classes) }
    }
  }
  claim every slot: Slot {
    if @in_use.has(slot) { @made.has(slot) }
  }
  claim every class, offsets in @freed {
    every offset in offsets {
      @made.has(Slot { class, offset }) and not @in_use.has(Slot { class, offset })
    }
  }
  claim every offsets in @freed {
    every j in 0..offsets.size {
      every i in 0..j { offsets[i] != offsets[j] }
    }
  }

// The slot is aligned, and is inside its pool.
pub spec fn fits(slot: Slot, classes: [SlotClass], pools: [Pool]) -> Bool {
  classes.get(slot.class) is some(class)
    and pools.get(class.pool) is some(pool)
    and 0 <= slot.offset <= pool.size - class.size
    and is_multiple(slot.offset, class.alignment)
    and class.alignment <= pool.alignment
}

pub spec fn is_multiple(number: Int, step: Int) -> Bool {
  opaque

  step > 0 and number % step == 0
}

pub spec fn are_apart(a: Slot, b: Slot, classes: [SlotClass]) -> Bool {
  classes.get(a.class) is some(of_a)
    and classes.get(b.class) is some(of_b)
    and (of_a.pool != of_b.pool
      or a.offset + of_a.size <= b.offset
      or b.offset + of_b.size <= a.offset)
}

pub fn Allocator.new(take classes: List<SlotClass>, pool_count: Int) -> Allocator {
  claim result.classes == classes and result.pools.size == pool_count

  Allocator {
    freed: List.filled(classes.size, List<Int>()),
    pools: List.filled(pool_count, Pool {}),
    classes,
  }
}

// Returns the slot's offset in its pool.
pub inline fn Allocator.acquire(edit self, class: Int) -> Int {
  claim not (old @in_use).has(Slot { class, offset: result })
  claim every slot: Slot {
    @in_use.has(slot) == ((old @in_use).has(slot) or slot == Slot { class, offset: result })
  }

  claim @classes == old @classes and every slot: Slot {
    if (old @made).has(slot) { @made.has(slot) }
  }

  shape = @classes[class]
  offset = @freed[class].pop() else @pools[shape.pool].grow(shape.size, shape.alignment)
  @made = proof_only(@made.with_key(Slot { class, offset }))
  @in_use = proof_only(@in_use.with_key(Slot { class, offset }))
  offset
}

pub inline fn Allocator.release(edit self, freed: Slot) {
  proved require @in_use.has(freed)
  claim every slot: Slot {
    @in_use.has(slot) == ((old @in_use).has(slot) and slot != freed)
  }

  claim @classes == old @classes and identical(@made, old @made)

  @freed[freed.class].push(freed.offset)
  @in_use = proof_only(@in_use.without(freed))
}
