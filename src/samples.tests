// Traces for the tests of every module.
import ./traces { Reader, Trace }

pub fn parse(text: [u8]) -> Trace {
  var reader = Reader.new()
  for line in text.split('\n') { reader.add_line(line) }
  reader.finish()
}
