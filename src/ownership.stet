// The rule for who owns a piece of memory. Any number of threads can hold a copy to read, but a
// writer has to be the only holder. The rule is the same for a cache line and for a single byte.
//
// A replay applies it to every access, so both the state and the access are packed into a u32, as
// a thread's code above a bit that means "write".

// The threads are numbered from 0. Two codes are kept for nobody and for several readers.
pub type ThreadId = u32 where it < (1 << 31) - 2

// A thread's read or write.
pub type Action { pub readonly bits: u32 } where 2 <= bits < several_readers

// Who holds a piece of memory: nobody, one reader, one writer or several readers.
pub type Holder = distinct u32

// This looks like a read by a thread that doesn't exist, and so is every real thread's rival.
const several_readers: u32 = 0xffff_fffe

pub inline fn Action.new(thread: ThreadId, is_write: Bool) -> Action {
  claim result.thread() == thread and result.is_write() == is_write

  Action { bits: (thread + 1) * 2 + if is_write { 1 } else { 0 } }
}

pub inline fn Action.from_bits(bits: u32) -> Action {
  require 2 <= bits < several_readers

  Action { bits }
}

pub inline fn Action.thread(self) -> ThreadId { @bits / 2 - 1 }
pub inline fn Action.is_write(self) -> Bool { @bits % 2 == 1 }

pub inline fn Holder.nobody() -> Holder {
  claim result.meaning() is :nobody

  Holder(0)
}

// Applies a read or a write, and returns true if the ownership changed: a writer took the memory
// from another thread, or a reader took it from another thread that had written it.
pub inline fn Holder.apply(edit self, action: Action) -> Bool {
  claim result == is_change((old self).meaning(), action.thread(), action.is_write())
  claim @meaning() == next_meaning((old self).meaning(), action.thread(), action.is_write())

  // The first thread to touch the memory takes it from nobody, and a thread never fights itself.
  claim if (old self).meaning() is :nobody { not result }
  claim if (old self).meaning() is :writer(thread) and thread == action.thread() { not result }

  held = u32(self)
  has_rival = (held != 0) & (held / 2 != action.bits / 2)
  combined = held | action.bits
  prove if not has_rival { combined == max(held, action.bits) } by bits
  taken = if action.is_write() { action.bits } else { several_readers }
  self = Holder(if has_rival { taken } else { combined })
  has_rival & (combined % 2 == 1)
}

// A Holder in one byte, for traces with few threads, so that a vector has room for many.
pub type SmallHolder = distinct u8

pub const max_small_threads = 126
const several_small_readers: u8 = 0xfe

pub inline fn SmallHolder.nobody() -> SmallHolder {
  claim result.meaning() is :nobody

  SmallHolder(0)
}

// What one action does, worked out in advance. `outcomes` has an item for each holder, which is the
// next holder, plus 256 if the ownership changes. The other two repeat a byte across a vector.
pub type SmallRule {
  outcomes: [u16; 256],
  pub readonly action: [u8; 16],
  pub readonly taken: [u8; 16],
}
  claim @action[0] < several_small_readers
  claim every k in 0..16 {
    @action[k] == @action[0] and @taken[k] == taken_by(@action[0])
  }
  claim every held in 0..256 { @outcomes[held] == outcome_of(u8(held), @action[0]) }

// Returns who holds the memory once an action has met a rival there.
pub fn taken_by(action: u8) -> u8 {
  if action % 2 == 1 { action } else { several_small_readers }
}

fn outcome_of(held: u8, action: u8) -> u16 {
  claim result < 512
  claim if is_small_action(action) {
    obeys(SmallHolder(held), action, SmallHolder(u8(result % 256)), result >= 256)
  }

  var holder = SmallHolder(held)
  is_change = holder.apply_masked(action, taken_by(action), 0xff) % 2 == 1
  u16(u8(holder)) + 256 * u16(is_change)
}

fn SmallRule.new(action: u8) -> SmallRule {
  require action < several_small_readers

  var outcomes = [u16(0); 256]
  for held in 0..256 { outcomes[held] = outcome_of(u8(held), action) }

  SmallRule { outcomes, action: [action; 16], taken: [taken_by(action); 16] }
}

// By the action's bits. The first two stand for no action, and aren't used.
pub type SmallRules { by_bits: List<SmallRule> }
  claim every bits, rule in @by_bits { rule.action[0] == bits }

pub fn SmallRules.new(threads: Int) -> SmallRules {
  require 0 <= threads <= max_small_threads

  SmallRules { by_bits: List.filled_by(2 * threads + 2, bits => SmallRule.new(u8(bits))) }
}

pub inline fn SmallRules.at(self, bits: u32) -> read SmallRule {
  claim result.action[0] == bits

  @by_bits[bits]
}

// Like `Holder.apply`, for the rule's action.
pub inline fn SmallRule.apply(self, edit holder: SmallHolder) -> Bool {
  claim if is_small_action(@action[0]) { obeys(old holder, @action[0], holder, result) }

  outcome = @outcomes[u8(holder)]
  holder = SmallHolder(u8.wrap(outcome))
  outcome >= 256
}

// The same, for a SmallHolder that's kept in a Holder's place.
pub inline fn SmallRule.apply_wide(self, edit holder: Holder) -> Bool {
  claim if is_small_action(@action[0]) {
    obeys((old holder).as_small(), @action[0], holder.as_small(), result)
  }

  var small = holder.as_small()
  is_change = @apply(edit small)
  holder = Holder(u8(small))
  is_change
}

pub inline fn Holder.as_small(self) -> SmallHolder { SmallHolder(u8.wrap(u32(self))) }

// Applies a SmallRule's action if `mask` is 0xff, and does nothing if it's 0. Returns an odd number
// if the ownership changed.
pub inline fn SmallHolder.apply_masked(edit self, action: u8, taken: u8, mask: u8) -> u8 {
  claim if mask == 0 { self == old self and result == 0 }
  claim if mask == 0xff and is_small_action(action) and taken == taken_by(action) {
    obeys(old self, action, self, result % 2 == 1)
  }

  held = u8(self)
  rival: u8 = if (held == 0) | ((held ^ action) & 0xfe == 0) { 0 } else { mask }
  combined = held | (action & mask)
  self = SmallHolder((taken & rival) | (combined & ~rival))
  combined & rival
}

// The same rule without the packing, which the claims above compare it with.
pub spec type Meaning = nobody | reader(Int) | writer(Int) | readers

pub spec fn Holder.meaning(self) -> Meaning {
  bits = u32(self)
  if bits == 0 { return :nobody }
  if bits == several_readers { return :readers }
  if bits % 2 == 1 { :writer(bits / 2 - 1) } else { :reader(bits / 2 - 1) }
}

pub spec fn SmallHolder.meaning(self) -> Meaning {
  bits = u8(self)
  if bits == 0 { return :nobody }
  if bits == several_small_readers { return :readers }
  if bits % 2 == 1 { :writer(bits / 2 - 1) } else { :reader(bits / 2 - 1) }
}

pub spec fn is_small_action(bits: u8) -> Bool { 2 <= bits < several_small_readers }

// The rule takes `before` to `after` on the action with these bits, and `changed` is what it says.
pub spec fn obeys(before: SmallHolder, action: u8, after: SmallHolder, changed: Bool) -> Bool {
  (thread, is_write) = (action / 2 - 1, action % 2 == 1)
  changed == is_change(before.meaning(), thread, is_write)
    and after.meaning() == next_meaning(before.meaning(), thread, is_write)
}

pub spec fn is_change(held: Meaning, thread: Int, is_write: Bool) -> Bool {
  match held {
    :nobody => false
    :reader(other) => is_write and other != thread
    :writer(other) => other != thread
    :readers => is_write
  }
}

pub spec fn next_meaning(held: Meaning, thread: Int, is_write: Bool) -> Meaning {
  if is_write { return :writer(thread) }
  match held {
    :nobody => :reader(thread)
    :reader(other) | :writer(other) => if other == thread { held } else { :readers }
    :readers => :readers
  }
}
