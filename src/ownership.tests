// Takes actions such as "w0 r1", and marks each one that changes the ownership with an x.
fn changes(actions: Str) -> Text {
  var holder = Holder.nobody(), marks = ""
  for word in actions.words() {
    thread = word[1..].to_int() else panic("an action ends with its thread")
    action = Action.new(u32(thread), word.starts_with("w"))
    marks.add(if holder.apply(action) { "x" } else { "." })
  }

  marks
}

test changes {
  "w0 r0 w0"                      => "..."
  "w0 w1 w0"                      => ".xx"
  "r0 r1 r2 r0"                   => "...."
  "r0 w0"                         => ".."
  "r0 w1"                         => ".x"
  "w0 r0 r1 r2 r0"                => "..x.."
  "w0 r1 w0 r1"                   => ".xxx"
  "w0 r1 w1 w1"                   => ".xx."
  "w2147483645 r0 r2147483645 w0" => ".x.x"
}
