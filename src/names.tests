type Letter = u8 where it < 3

test "names get ids in order, as they would from a Map" (shapes: List<(u8, Letter, Letter)>) {
  var names = Names.new(), behind = Names.new(), model = Map<List<u8>, u32>()
  for (size, filler, last) in shapes {
    name = List.filled(size % 28, u8(filler)) + [u8(last)]
    expect names.find(name) == model.get(name)
    if not model.has(name) { model[name] = names.add(name) }
    if size % 3 == 0 { behind.catch_up(names) }
  }

  behind.catch_up(names)
  for name, id in model {
    expect model.position(name) == Int(id) and behind.find(name) == id and behind.name(id) == name
  }
}

test "the table of names grows, and a key from a longer text finds the same name" {
  var names = Names.new()
  texts = List.filled_by(1000, at => "{"x".repeat(at % 21)}{at}")
  for text in texts { _ = names.add(text) }
  for at, text in texts {
    line = text + " y".repeat(12)
    words = [0, 8, 16].map(start => line.bytes.load_le64(start))
    key = Key.of_words(words[0], words[1], words[2], u64(text.size))
    expect names.find_from(names.first_slot(key), key) == u32(at)
  }

  expect names.size() == 1000 and names.find("y") is none
}
