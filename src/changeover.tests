import random
import ./layout { drawn }

fn short_name(place: Place) -> Text {
  match place {
    :slot(number) => "{number}"
    :spare => "spare"
    :holding => "holding"
  }
}

fn listed(start: Layout, plan: Layout) -> Text {
  between(start, plan).moves.map(move => "{move.part}>{short_name(move.to)}").join(" ")
}

expect listed(drawn(""), drawn("")) == ""
expect listed(drawn("AB"), drawn("AB")) == ""
expect listed(drawn("AB"), drawn("BA")) == "B>spare A>2 B>1"
expect listed(drawn("AB."), drawn(".AB")) == "B>3 A>2"
expect listed(drawn("XA.Y"), drawn("AN")) == "X>holding Y>holding A>1 N>2"
expect between(drawn("ABCDEF"), drawn("BAECDF")).cycles == [["B", "A"], ["E", "D", "C"]]

// The spare slot is cleared before a cycle needs it.
expect listed(drawn("AB", spare: "X"), drawn("BA")) == "X>holding B>spare A>2 B>1"
expect listed(drawn("AB", spare: "C"), drawn("BAC")) == "C>3 B>spare A>2 B>1"

// Each kind of move goes by slot number, and not by name or by how the numbers are spelled.
expect listed(drawn(".Z.......Y", spare: "X"), drawn("")) == "X>holding Z>holding Y>holding"
expect listed(drawn("A"), drawn("ZY.......A")) == "Y>2 A>10 Z>1"
expect listed(drawn(".YZ......AB"), drawn(".ZY......BA")) == "Z>spare Y>3 Z>2 B>spare A>11 B>10"

// A plain model of a small machine, written from the spec. Item n is the position of part n, where
// 0 is the holding area, 1 is the spare slot and the rest are feeder slots.
type Position = Int where 0 <= it <= 5
type Positions = [Position; 4]

const all_positions: [Position] = [0, 1, 2, 3, 4, 5]

fn place_at(position: Int) -> Place {
  if position == 0 { :holding } else if position == 1 { :spare } else { :slot(position) }
}

fn has_room(positions: Positions, position: Int) -> Bool {
  position == 0 or not positions.any(taken => taken == position)
}

fn as_layout(positions: Positions) -> Layout {
  var layout = Layout()
  for n, position in positions {
    layout.make(Move { part: "{n}", from: :holding, to: place_at(position) })
  }

  layout
}

// Tries every move, to find how few lead between `origin` and each other layout.
fn distances_from(origin: Positions) -> Map<Positions, Int> {
  var distances = Map.of_pairs([(origin, 0)]), visited = 0
  while visited < distances.size {
    (positions, distance) = (copy distances.key_at(visited), copy distances.value_at(visited))
    visited += 1
    for n in 0..4 {
      for position in all_positions {
        var next = copy positions
        next[n] = position
        if has_room(positions, position) and not distances.has(next) {
          distances[next] = distance + 1
        }
      }
    }
  }

  distances
}

const plans: [Positions] = [[0, 0, 0, 0], [0, 3, 0, 0], [5, 0, 2, 0], [3, 2, 0, 4], [4, 2, 5, 3]]

test "from every layout of a small machine, the moves reach the plan and no search finds fewer" {
  planned = plans[each(0..5)]
  for positions, distance in distances_from(planned) {
    moves = between(as_layout(positions), as_layout(planned)).moves
    expect moves.size == distance

    var now = copy positions
    for move in moves {
      n = move.part.to_int() else panic("parts are named by number")
      to = all_positions.first_where(position => place_at(position) == move.to)
        else panic("a move stays on the machine")
      expect move.from == place_at(now[n]) and has_room(now, to)
      expect planned[n] != 0 or to == 0
      now[n] = to
    }

    expect now == planned
  }
}

test "after each move, planning again gives the rest of the list" (seed: u64) {
  var rng = random.new(seed)
  var loaded = "ABCDEFGHXY..".char_list()
  var needed = "ABCDEFGHN...".char_list()
  if rng.below(2) == 0 { needed = copy loaded }  // Then most of the moves are in cycles.
  rng.shuffle(edit loaded)
  rng.shuffle(edit needed)
  plan = drawn(needed.map(letter => "{letter}").join(""))
  var layout = drawn(loaded.map(letter => "{letter}").join(""))

  // The spare slot may start with a part that's needed, new or unneeded.
  if rng.choice("AHNXZ...".char_list()) is some(letter) and letter != '.' {
    part = "{letter}"
    layout.make(Move { part, from: layout.place_of(part), to: :spare })
  }

  moves = between(layout, plan).moves
  for made, move in moves {
    expect between(layout, plan).moves == moves[made..]
    layout.make(move)
  }

  expect layout == plan
}
