// Where each reel is, and what a move does to that.
import json { Json }

// The spare slot and each feeder slot take one reel. The holding area is everywhere off the
// machine, and takes any number.
pub type Place = slot(Int) | spare | holding
pub Place is Json

pub data Move is Json { part: Text, from: Place, to: Place }

// The reels on a machine, any number of which may be of one part.
pub type Layout { parts: Map<Place, Text> = Map(), counts: Map<Text, Int> = Map() }
  claim not @parts.has(:holding)
  claim every part: Text { (@counts.get(part) else 0) == @parts.values().count_of(part) }
  claim every _, count in @counts { count > 0 }

pub fn Layout.new() -> Layout { Layout {} }

// Where one of the part's reels is, or the holding area if the machine has none.
pub fn Layout.place_of(self, part: Text) -> Place {
  for place, held in @parts {
    if held == part { return place }
  }

  :holding
}

// This is none for an empty slot, and for the holding area.
pub fn Layout.part_in(self, place: Place) -> Text? { @parts.get(place) }

pub fn Layout.has_room(self, place: Place) -> Bool { not @parts.has(place) }

// How many reels of the part are on the machine, counting the spare slot.
pub fn Layout.count(self, part: Text) -> Int { @counts.get(part) else 0 }

// Each part that's on the machine, once.
pub fn Layout.loaded_parts(self) -> List<Text> {
  claim every part: Text { result.has(part) == (@count(part) > 0) }

  @counts.keys()
}

// The places that have a reel: the spare slot first, and then by slot number.
pub fn Layout.loaded_places(self) -> List<Place> {
  claim every place: Place { result.has(place) == not @has_room(place) }
  claim every j in 0..result.size {
    every i in 0..j { result[i].is_before(result[j]) }
  }

  @parts.keys().sorted_by(place => place.rank())
}

pub spec fn Layout.places_of(self, part: Text) -> [Place] {
  opaque

  claim every place: Place { result.has(place) == (@part_in(place) == part) }
  claim result.all_distinct(place => place) and result.size == @count(part)

  @parts.entry_list().filter(entry => entry.value == part).map(entry => entry.key)
}

// A part for each reel, in no particular order.
pub spec fn Layout.all_parts(self) -> [Text] {
  opaque

  claim every part: Text { result.has(part) == (@count(part) > 0) }
  claim every place: Place {
    if @part_in(place) is some(part) { result.has(part) }
  }

  claim result.size < 1 << 32

  @parts.values()
}

pub proof fn same_reels_are_equal(a: Layout, b: Layout) {
  require every place: Place { a.part_in(place) == b.part_in(place) }
  claim a == b and every part: Text { a.count(part) == b.count(part) }

  prove every part: Text { a.count(part) == b.count(part) } by {
    pigeonhole(a.places_of(part), place => place, b.places_of(part))
    pigeonhole(b.places_of(part), place => place, a.places_of(part))
  }

  prove every part: Text { a.counts.get(part) == b.counts.get(part) }
}

pub spec fn Place.is_before(self, other: Place) -> Bool {
  other is :slot(later) and (self == :spare or (self is :slot(earlier) and earlier < later))
}

fn Place.rank(self) -> (Int, Int) {
  match self {
    :spare => (0, 0)
    :slot(number) => (1, number)
    :holding => (2, 0)
  }
}

// The holding area has any part.
pub fn Layout.allows(self, move: Move) -> Bool {
  (move.from == :holding or @part_in(move.from) == move.part) and @has_room(move.to)
}

// This is `before` with the move made, and no other reel moved.
pub spec fn Layout.is_after(self, before: Layout, move: Move) -> Bool {
  before.allows(move)
    and @part_in(move.from) is none
    and (move.to == :holding or @part_in(move.to) == move.part)
    and (every place: Place {
      place == move.from or place == move.to or @part_in(place) == before.part_in(place)
    })
    and @count(move.part)
      == before.count(move.part) + Int(move.from == :holding) - Int(move.to == :holding)
    and every part: Text { part == move.part or @count(part) == before.count(part) }
}

pub fn Layout.make(edit self, move: Move) {
  require @allows(move)

  claim @is_after(old self, move)

  count = @count(move.part) + Int(move.from == :holding) - Int(move.to == :holding)
  @parts.swap_remove(move.from)
  if move.to != :holding { @parts[move.to] = move.part }
  if count == 0 { @counts.swap_remove(move.part) } else { @counts[move.part] = count }
}

// ## A layout as a list, which is how it's sent and saved

pub data Reel is Json { slot: Int, part: Text }

// The item at this index has the same slot as an earlier one.
pub data RepeatedSlot { at: Size }

// The spare slot is left empty.
pub fn Layout.of(reels: [Reel]) -> Layout {
  claim succeeds == reels.all_distinct(reel => reel.slot)
  claim if succeeds {
    result.is_loaded_with(reels) and result.part_in(:spare) is none
  }

  var layout = Layout()
  for at, reel in reels {
    invariant layout.is_loaded_with(reels[..at]) and layout.part_in(:spare) is none

    if layout.part_in(:slot(reel.slot)) is not none { fail RepeatedSlot { at } }
    layout.make(Move { part: reel.part, from: :holding, to: :slot(reel.slot) })
  }

  layout
}

spec fn Layout.is_loaded_with(self, reels: [Reel]) -> Bool {
  (every reel in reels { @part_in(:slot(reel.slot)) == reel.part }) and every place: Place {
    @has_room(place) or any reel in reels { place == :slot(reel.slot) }
  }
}

pub data Listing { slots: List<Reel>, spare: Text? }
pub Listing is Json { writes_null = true }

pub Layout is StandIn {
  rejection = "must have each slot only once"

  fn stand_in(self) -> Listing {
    slots = @loaded_places().filter_map(place => {
      if place is :slot(slot) { Reel { slot, part: @parts[place] } } else { none }
    })

    Listing { slots, spare: @part_in(:spare) }
  }

  fn from_stand_in(take listing: Listing) -> Layout? {
    var layout = Layout.of(listing.slots) catch _ { return none }
    if listing.spare is some(part) { layout.make(Move { part, from: :holding, to: :spare }) }
    layout
  }
}
