type Letter = a | b

fn key_from(letters: [Letter]) -> Key { letters.map(letter => letter.name[0]) }

test "a name is found among its neighbors" {
  names: [Text] = ["shelley", "she", "spar", "shell", "shell", "sheep"]
  directory = Directory(names.map(name => Entry { key: name.bytes, value: name }))
  expect directory.named("shell").map(entry => entry.value) == ["shell", "shell"]
  expect directory.named("shel").is_empty()
  expect directory.starting_with("shel").map(entry => entry.value) == ["shell", "shell", "shelley"]
  expect directory.starting_with("z").is_empty()
  expect directory.longest_key == 7
}

test "lookups agree with a scan" (names: List<List<Letter>>, wanted: List<Letter>) {
  directory = Directory(names.map(name => Entry { key: key_from(name), value: name.size }))
  key = key_from(wanted.first_items(3))
  expect directory.named(key).size == names.count(name => key_from(name) == key)
  expect directory.starting_with(key).size == names.count(name => key_from(name).starts_with(key))
}

test "a selection keeps what each lookup found, in order" {
  names: [Text] = ["she", "shell", "spar"]
  directory = Directory(names.map(name => Entry { key: name.bytes, value: name }))
  var first = Selection<Text>(), second = Selection<Text>()
  first.add(directory.named("shel"))
  expect first.is_empty()

  first.add(directory.named("spar"))
  second.add(directory.starting_with("she"))
  first.append(second)
  expect first.slices.flat_map(slice => slice.map(entry => entry.value)) == ["spar", "she", "shell"]
  expect not first.is_empty()
}
