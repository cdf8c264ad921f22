import random
import ./layout { drawn }

fn short_name(place: Place) -> Text {
  match place {
    :slot(number) => "{number}"
    :spare => "spare"
    :holding => "holding"
  }
}

fn listed(start: Layout, plan: Layout) -> Text {
  between(start, plan).moves.map(move => "{move.part}>{short_name(move.to)}").join(" ")
}

expect listed(drawn(""), drawn("")) == ""
expect listed(drawn("AB"), drawn("AB")) == ""
expect listed(drawn("AB"), drawn("BA")) == "B>spare A>2 B>1"
expect listed(drawn("AB."), drawn(".AB")) == "B>3 A>2"
expect listed(drawn("XA.Y"), drawn("AN")) == "X>holding Y>holding A>1 N>2"
expect between(drawn("ABCDEF"), drawn("BAECDF")).cycles == [["B", "A"], ["E", "D", "C"]]

// The spare slot is cleared before a cycle needs it.
expect listed(drawn("AB", spare: "X"), drawn("BA")) == "X>holding B>spare A>2 B>1"
expect listed(drawn("AB", spare: "C"), drawn("BAC")) == "C>3 B>spare A>2 B>1"

// Each kind of move goes by slot number, and not by name or by how the numbers are spelled.
expect listed(drawn(".Z.......Y", spare: "X"), drawn("")) == "X>holding Z>holding Y>holding"
expect listed(drawn("A"), drawn("ZY.......A")) == "Y>2 A>10 Z>1"
expect listed(drawn(".YZ......AB"), drawn(".ZY......BA")) == "Z>spare Y>3 Z>2 B>spare A>11 B>10"

fn sourced(start: Layout, planned: Str) -> Text {
  between(start, drawn(planned)).moves
    .map(move => "{move.part}:{short_name(move.from)}>{short_name(move.to)}")
    .join(" ")
}

// A reel that's in place stays there.
expect sourced(drawn("AAB"), "ABA") == "B:3>spare A:2>3 B:spare>2"
expect sourced(drawn("AAA"), "A") == "A:2>holding A:3>holding"

// Cycles that share a part become one.
expect sourced(drawn("ABAC"), "BACA") == "B:2>spare A:3>2 C:4>3 A:1>4 B:spare>1"
expect between(drawn("ABAC"), drawn("BACA")).misplaced == ["A", "C", "A", "B"]
expect between(drawn("ABAC"), drawn("BACA")).cycles == [["B", "A", "C", "A"]]

// A cycle that shares a part with another move costs nothing extra.
expect sourced(drawn("AAB"), ".BA") == "A:2>holding B:3>2 A:1>3"
expect sourced(drawn("AAB"), ".BAA") == "A:2>4 B:3>2 A:1>3"
expect sourced(drawn("AB"), "BAA") == "A:1>3 B:2>1 A:holding>2"
expect sourced(drawn("AB", spare: "A"), "BA") == "A:1>holding B:2>1 A:spare>2"
expect sourced(drawn("A", spare: "A"), "AAA") == "A:holding>2 A:spare>3"

// A plain model of a small machine, written from the spec. Item n is the position of part n, where
// 0 is the holding area, 1 is the spare slot and the rest are feeder slots.
type Position = Int where 0 <= it <= 5
type Positions = [Position; 4]

const all_positions: [Position] = [0, 1, 2, 3, 4, 5]

fn place_at(position: Int) -> Place {
  if position == 0 { :holding } else if position == 1 { :spare } else { :slot(position) }
}

fn has_room(positions: Positions, position: Int) -> Bool {
  position == 0 or not positions.any(taken => taken == position)
}

fn as_layout(positions: Positions) -> Layout {
  var layout = Layout()
  for n, position in positions {
    layout.make(Move { part: "{n}", from: :holding, to: place_at(position) })
  }

  layout
}

// Tries every move, to find how few lead between `origin` and each other layout.
fn distances_from(origin: Positions) -> Map<Positions, Int> {
  var distances = Map.of_pairs([(origin, 0)]), visited = 0
  while visited < distances.size {
    (positions, distance) = (copy distances.key_at(visited), copy distances.value_at(visited))
    visited += 1
    for n in 0..4 {
      for position in all_positions {
        var next = copy positions
        next[n] = position
        if has_room(positions, position) and not distances.has(next) {
          distances[next] = distance + 1
        }
      }
    }
  }

  distances
}

const plans: [Positions] = [[0, 0, 0, 0], [0, 3, 0, 0], [5, 0, 2, 0], [3, 2, 0, 4], [4, 2, 5, 3]]

test "from every layout of a small machine, the moves reach the plan and no search finds fewer" {
  planned = plans[each(0..5)]
  for positions, distance in distances_from(planned) {
    moves = between(as_layout(positions), as_layout(planned)).moves
    expect moves.size == distance

    var now = copy positions
    for move in moves {
      n = move.part.to_int() else panic("parts are named by number")
      to = all_positions.first_where(position => place_at(position) == move.to)
        else panic("a move stays on the machine")
      expect move.from == place_at(now[n]) and has_room(now, to)
      expect planned[n] != 0 or to == 0
      now[n] = to
    }

    expect now == planned
  }
}

// The same for several reels of a part. Item 0 is the spare slot's part, and a dot is an empty
// slot.
type Picture = [Char; 6]

fn as_picture(slots: Str) -> Picture {
  var picture: Picture = ['.'; 6]
  for index, letter in slots.char_list() { picture[index + 1] = letter }
  picture
}

fn pictured(picture: Picture) -> Layout {
  slots = picture[1..].map(letter => "{letter}").join("")
  if picture[0] == '.' { drawn(slots) } else { drawn(slots, spare: "{picture[0]}") }
}

// None is the holding area.
data Step { part: Char, from: Int?, to: Int? }

fn place_of_item(item: Int?) -> Place {
  at = item else return :holding
  if at == 0 { :spare } else { :slot(at) }
}

fn Step.move(self) -> Move {
  Move { part: "{@part}", from: place_of_item(@from), to: place_of_item(@to) }
}

fn Step.made_in(self, picture: Picture) -> Picture {
  var next = copy picture
  if @from is some(at) { next[at] = '.' }
  if @to is some(at) { next[at] = @part }
  next
}

fn every_step(now: Picture) -> List<Step> {
  var steps = List<Step>()
  for at, part in now {
    if part == '.' {
      for fetched in "ABC".chars { steps.push(Step { part: fetched, from: none, to: at }) }
    } else {
      steps.push(Step { part, from: at, to: none })
      for to in 0..6 {
        if now[to] == '.' { steps.push(Step { part, from: at, to }) }
      }
    }
  }

  steps
}

// Any move can be undone, so this is also how far each picture is from the plan.
fn steps_from(plan: Picture) -> Map<Picture, Int> {
  var distances = Map.of_pairs([(plan, 0)]), visited = 0
  while visited < distances.size {
    (now, distance) = (copy distances.key_at(visited), copy distances.value_at(visited))
    visited += 1
    for step in every_step(now) { _ = distances.get_or_insert(step.made_in(now), distance + 1) }
  }

  distances
}

// The moves that the three rules in NOTES.md try, in order.
fn steps_to_try(now: Picture, plan: Picture) -> List<Step> {
  var steps = List<Step>(), misplaced = List<Int>()
  for at, part in now {
    if part == '.' or part == plan[at] { continue }
    misplaced.push(at)
    if now.count(c => c == part) > plan.count(c => c == part) {
      steps.push(Step { part, from: at, to: none })
    }
  }

  if [1, 2, 3, 4, 5].first_where(at => now[at] == '.' and plan[at] != '.') is some(to) {
    part = plan[to]
    feeders = misplaced.filter(at => at > 0 and now[at] == part)
    for from in feeders { steps.push(Step { part, from, to }) }
    if feeders.is_empty() {
      has_too_few = now.count(c => c == part) < plan.count(c => c == part)
      steps.push(Step { part, from: if has_too_few { none } else { 0 }, to })
    }
  } else if [1, 2, 3, 4, 5].first_where(at => now[at] != plan[at]) is some(wrong)
      and misplaced.first_where(at => now[at] == plan[wrong]) is some(from) {
    steps.push(Step { part: plan[wrong], from, to: 0 })
  }

  steps
}

const drawn_plans: [Str] = ["AA.A.", ".BAA.", "BACA.", "ABABA", "B.ACA", "CBABC", "AABBC", ".CA.B"]

test "with several reels of a part, each move is the first that a search shows to cost no extra" {
  plan = as_picture(drawn_plans[each(0..8)])
  distances = steps_from(plan)
  for start, distance in distances {
    var now = copy start, expected = List<Move>()
    for left in reverse 0..distance {
      step = steps_to_try(now, plan).first_where(tried => distances[tried.made_in(now)] == left)
        else panic("one of the rules applies")
      expected.push(step.move())
      now = step.made_in(now)
    }

    found = between(pictured(start), pictured(plan))
    expect found.moves == expected
    expect found.misplaced == expected.filter(move => move.to != :spare).map(move => move.part)

    var cycles = List<List<Text>>(), is_turning = false
    for move in expected {
      if move.to == :spare { cycles.push([]) }
      is_turning = move.to == :spare or (is_turning and move.from != :spare)
      if is_turning { cycles[cycles.size - 1].push(move.part) }
    }

    expect found.cycles == cycles
  }
}

test "after each move, planning again gives the rest of the list" (seed: u64) {
  var rng = random.new(seed)
  has_repeats = each(false, true)
  var loaded = (if has_repeats { "AAABBCCDDX.." } else { "ABCDEFGHXY.." }).char_list()
  var needed = (if has_repeats { "AABBBCCDDN.." } else { "ABCDEFGHN..." }).char_list()
  if rng.below(2) == 0 { needed = copy loaded }  // Then most of the moves are in cycles.
  rng.shuffle(edit loaded)
  rng.shuffle(edit needed)
  plan = drawn(needed.map(letter => "{letter}").join(""))
  var layout = drawn(loaded.map(letter => "{letter}").join(""))

  // The spare slot may start with a part that's needed, new or unneeded.
  if rng.choice("AHNXZ...".char_list()) is some(letter) and letter != '.' {
    part = "{letter}"
    layout.make(Move {
      part,
      from: if has_repeats { :holding } else { layout.place_of(part) },
      to: :spare,
    })
  }

  moves = between(layout, plan).moves
  for made, move in moves {
    expect between(layout, plan).moves == moves[made..] and first_move(layout, plan) == move
    layout.make(move)
  }

  expect layout == plan
}
