// Where each part is, and what a move does to that.
import json { Json }

// The spare slot and each feeder slot take one part. The holding area is everywhere off the
// machine, and takes any number.
pub type Place = slot(Int) | spare | holding
pub Place is Json

pub data Move is Json { part: Text, from: Place, to: Place }

// The parts on a machine. Every other part is in the holding area.
pub type Layout { places: Map<Text, Place> = Map(), parts: Map<Place, Text> = Map() }
  // Each map is the other's inverse, so no part is in two slots and no slot has two parts.
  claim every part, place in @places { @parts.get(place) == part }
  claim every place, part in @parts { @places.get(part) == place }
  claim not @parts.has(:holding)

pub fn Layout.new() -> Layout { Layout {} }

pub fn Layout.place_of(self, part: Text) -> Place { @places.get(part) else :holding }

// This is none for an empty slot, and for the holding area.
pub fn Layout.part_in(self, place: Place) -> Text? { @parts.get(place) }

pub fn Layout.has_room(self, place: Place) -> Bool { not @parts.has(place) }

// The parts on the machine: the spare slot's first, and then by slot number.
pub fn Layout.loaded_parts(self) -> List<Text> {
  claim every part: Text { result.has(part) == (@place_of(part) != :holding) }
  claim result.all_distinct(part => part)
  claim every j in 0..result.size {
    every i in 0..j { @place_of(result[i]).is_before(@place_of(result[j])) }
  }

  @places.keys().sorted_by(part => @place_of(part).rank())
}

pub spec fn Place.is_before(self, other: Place) -> Bool {
  other is :slot(later) and (self == :spare or (self is :slot(earlier) and earlier < later))
}

fn Place.rank(self) -> (Int, Int) {
  match self {
    :spare => (0, 0)
    :slot(number) => (1, number)
    :holding => (2, 0)
  }
}

pub fn Layout.allows(self, move: Move) -> Bool {
  @place_of(move.part) == move.from and @has_room(move.to)
}

pub fn Layout.make(edit self, move: Move) {
  require @allows(move)

  claim @place_of(move.part) == move.to
  claim every other: Text {
    other == move.part or @place_of(other) == (old self).place_of(other)
  }

  @parts.swap_remove(move.from)
  @places.swap_remove(move.part)
  if move.to != :holding {
    @parts[move.to] = move.part
    @places[move.part] = move.to
  }
}

// ## A layout as a list, which is how it's sent and saved

pub data Reel is Json { slot: Int, part: Text }

// The item at this index has the same slot or the same part as an earlier one.
pub type Clash = same_slot(Size) | same_part(Size)

// The spare slot is left empty.
pub fn Layout.of(reels: [Reel]) -> Layout {
  claim succeeds
    == (reels.all_distinct(reel => reel.slot) and reels.all_distinct(reel => reel.part))
  claim if succeeds {
    result.is_loaded_with(reels) and result.part_in(:spare) is none
  }

  var layout = Layout()
  for index, reel in reels {
    invariant layout.is_loaded_with(reels[..index]) and layout.part_in(:spare) is none

    if layout.part_in(:slot(reel.slot)) is not none { fail Clash.same_slot(index) }
    if layout.place_of(reel.part) != :holding { fail Clash.same_part(index) }
    layout.make(Move { part: reel.part, from: :holding, to: :slot(reel.slot) })
  }

  layout
}

spec fn Layout.is_loaded_with(self, reels: [Reel]) -> Bool {
  (every reel in reels { @place_of(reel.part) == :slot(reel.slot) }) and every part: Text {
    @place_of(part) == :holding or any reel in reels { reel.part == part }
  }
}

pub data Listing { slots: List<Reel>, spare: Text? }
pub Listing is Json { writes_null = true }

pub Layout is StandIn {
  rejection = "must have each slot and each part only once"

  fn stand_in(self) -> Listing {
    slots = @loaded_parts().filter_map(part => {
      if @place_of(part) is :slot(slot) { Reel { slot, part } } else { none }
    })

    Listing { slots, spare: @part_in(:spare) }
  }

  fn from_stand_in(take listing: Listing) -> Layout? {
    var layout = Layout.of(listing.slots) catch _ { return none }
    if listing.spare is some(part) {
      if layout.place_of(part) != :holding { return none }
      layout.make(Move { part, from: :holding, to: :spare })
    }

    layout
  }
}
