// Makes a layout from a letter for each slot, starting at slot 1. A dot is an empty slot.
pub fn drawn(slots: Str, spare: Str? = none) -> Layout {
  var layout = Layout()
  for index, letter in slots.char_list() {
    if letter != '.' {
      layout.make(Move { part: "{letter}", from: :holding, to: :slot(index + 1) })
    }
  }

  if spare is some(part) { layout.make(Move { part, from: :holding, to: :spare }) }
  layout
}

// Reads a slot's number, "spare" or "holding".
pub fn place_named(word: Str) -> Place {
  if word.to_int() is some(slot) { :slot(slot) } else { json.decode<Place>("\"{word}\"") }
}

// Reads a part, where it's from and where it goes, as in "A 1 spare".
pub fn move_of(words: Str) -> Move {
  [part, from, to] = words.words().list() else panic("a move has three words")
  Move { part, from: place_named(from), to: place_named(to) }
}

// Reads a list such as "A 1 spare, B holding 1".
pub fn moves_of(list: Str) -> List<Move> { list.split(',').map(words => move_of(words)) }

expect move_of("A 1 spare") == Move { part: "A", from: :slot(1), to: :spare }

test "a move frees the slot that it leaves" {
  var layout = drawn("AB")
  layout.make(move_of("A 1 3"))
  expect layout == drawn(".BA") and layout.loaded_places() == [:slot(2), :slot(3)]

  layout.make(move_of("B 2 holding"))
  expect layout == drawn("..A") and layout.count("B") == 0
}

test "a move takes one reel, and leaves the part's others" {
  var layout = drawn("AAB", spare: "A")
  expect layout.count("A") == 3

  layout.make(move_of("A 2 holding"))
  layout.make(move_of("A spare 4"))
  layout.make(move_of("B holding 2"))
  expect layout == drawn("ABBA") and layout.count("A") == 2 and layout.count("B") == 2
}

test "a move needs its part to be there, and room to put it" {
  layout = drawn("AB", spare: "C")
  expect not layout.allows(move_of("A 1 2"))
  expect not layout.allows(move_of("A 1 spare"))
  expect not layout.allows(move_of("A 2 3"))
  expect not layout.allows(move_of("A spare 3"))
  expect layout.allows(move_of("A holding 3"))
  expect layout.allows(move_of("D holding 3"))
}

expect json.encode(Move { part: "A", from: :slot(3), to: :spare })
  == `{"part":"A","from":{"slot":3},"to":"spare"}`

expect json.encode(drawn(".BA"))
  == `{"slots":[{"slot":2,"part":"B"},{"slot":3,"part":"A"}],"spare":null}`

expect json.try_decode<Layout>(`{"slots":[{"slot":2,"part":"B"}],"spare":"B"}`)
  == drawn(".B", spare: "B")

expect Layout.of([Reel { slot: 1, part: "A" }, Reel { slot: 1, part: "B" }]) fails RepeatedSlot {
  at: 1,
}

expect Layout.of([Reel { slot: 1, part: "A" }, Reel { slot: 2, part: "A" }]) == drawn("AA")

test "a layout reads back from its JSON" (moves: List<(Text, Place, Place)>) {
  var layout = Layout()
  for (part, to, also_to) in moves {
    for from in [layout.place_of(part), :holding] {
      move = Move { part, from, to: if from == :holding { to } else { also_to } }
      if layout.allows(move) { layout.make(move) }
    }
  }

  expect json.decode<Layout>(json.encode(layout)) == layout
}
