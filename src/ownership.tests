// Takes actions such as "w0 r1", and marks each one that changes the ownership with an x.
fn changes(actions: Str) -> Text {
  var holder = Holder.nobody(), marks = ""
  for word in actions.words() {
    thread = word[1..].to_int() else panic("an action ends with its thread")
    action = Action.new(u32(thread), word.starts_with("w"))
    marks.add(if holder.apply(action) { "x" } else { "." })
  }

  marks
}

test "a SmallHolder follows a Holder's rule, unless it's masked" (steps: List<(u8, Bool, Bool)>) {
  var small = SmallHolder.nobody(), by_table = SmallHolder.nobody(), holder = Holder.nobody()
  rules = SmallRules.new(max_small_threads)
  for (number, is_write, is_masked) in steps {
    action = Action.new(u32([0, 1, max_small_threads - 1][number % 3]), is_write)
    rule = rules.at(action.bits)
    mask: u8 = if is_masked { 0 } else { 0xff }
    is_change = small.apply_masked(rule.action[0], rule.taken[0], mask) % 2 == 1
    expect is_change == (not is_masked and rule.apply(edit by_table))
    expect is_change == (not is_masked and holder.apply(action))
  }
}

test changes {
  "w0 r0 w0"                      => "..."
  "w0 w1 w0"                      => ".xx"
  "r0 r1 r2 r0"                   => "...."
  "r0 w0"                         => ".."
  "r0 w1"                         => ".x"
  "w0 r0 r1 r2 r0"                => "..x.."
  "w0 r1 w0 r1"                   => ".xxx"
  "w0 r1 w1 w1"                   => ".xx."
  "w2147483645 r0 r2147483645 w0" => ".x.x"
}
