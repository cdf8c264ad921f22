// A scan doesn't say which reel it's about, so one to the holding area may be late news of a reel
// that has already gone. The service has two memories of such reels, for two questions.
//
// Take-offs answer "could this scan, which fits a move, be about an earlier reel?". If so, it needs
// `from`. Only a reel that was due to come off counts. Forgetting too soon would take a second reel
// off, so no plan makes it forget. Remembering too long makes operators type `from`, so a report
// does, once a move has been recorded and the part has no surplus.
//
// Losses answer "is this scan, which fits no move, a repeat?". If so, it gets 200. Any reel counts,
// even one that ran out. Forgetting too soon would refuse a late scan, so a loss outlasts reports
// and one new plan. Remembering too long lets a misread label get 200, so a second plan ends it.
//
// Both forget a part once the machine has as many of its reels again.
import json { AsText, Json }
import sql { Row }
import ./layout { Layout, Move }

pub type Gone {
  // How many reels a part had before some were taken off, if others of it stay.
  before_take_offs: AsText<Map<Text, Int>> = AsText(Map()),
  // These come oldest first.
  pub readonly losses: AsText<List<Loss>> = AsText([]),
}

pub Gone is Row { before_take_offs as "earlier_counts" }

pub fn Gone.new() -> Gone { Gone {} }

// `made` was recorded, and turned `before` into `after`.
pub fn Gone.note_move(edit self, made: Move, before: Layout, after: Layout) {
  if made.to == :holding and after.count(made.part) > 0 {
    @before_take_offs.value[made.part] = @count_before_take_offs(before, made.part)
  }

  @losses.value = losses_after(@losses.value, before, after)
}

// What the operator was doing when a report came.
pub data Activity {
  plan: read Layout,
  // The parts whose moves to the holding area have kept their turns.
  kept_to_come_off: Set<Text>,
  // A move has been recorded since the report before.
  has_recorded: Bool,
}

// `activity` is none if the machine has no plan.
pub fn Gone.after_report(self, before: Layout, after: Layout, activity: Activity?) -> Gone {
  counts = if activity is some(known) { @take_offs_after(before, after, known) } else { Map() }
  Gone {
    before_take_offs: AsText(counts),
    losses: AsText(losses_after(@losses.value, before, after)),
  }
}

pub fn Gone.note_new_plan(edit self) {
  @losses.value.retain(loss => not loss.is_before_plan)
  for edit loss in @losses.value { loss.is_before_plan = true }
}

// ## Take-offs, which decide when a scan needs `from`

pub fn Gone.count_before_take_offs(self, now: Layout, part: Text) -> Int {
  max(now.count(part), @before_take_offs.value.get(part) else 0)
}

// One of the part's reels was taken off, whether a confirmation or a report said so.
pub fn Gone.has_taken_off(self, now: Layout, part: Text) -> Bool {
  now.count(part) < @count_before_take_offs(now, part)
}

pub spec fn Gone.has_same_take_offs(self, other: Gone) -> Bool {
  identical(@before_take_offs, other.before_take_offs)
}

fn Gone.take_offs_after(self, before: Layout, after: Layout, activity: Activity) -> Map<Text, Int> {
  claim every part: Text {
    if activity.plan.count(part) < after.count(part) < @count_before_take_offs(before, part) {
      result.get(part) == @count_before_take_offs(before, part)
    }
  }

  parts = after.loaded_parts().filter(part => {
    left = after.count(part)
    was_due = before.count(part) > activity.plan.count(part) or activity.kept_to_come_off.has(part)
    is_new = was_due and left < before.count(part)
    still_shows = @has_taken_off(before, part) and left < @count_before_take_offs(before, part)
    is_settled = activity.has_recorded and left <= activity.plan.count(part)
    is_new or (still_shows and not is_settled)
  })

  Map.of(parts, part => (part, @count_before_take_offs(before, part)))
}

// ## Losses, which decide when a scan is a repeat

// The machine had this many reels of the part, and has had fewer ever since.
pub data Loss is Json { part: Text, had: Int, is_before_plan: Bool = false }

// A changeover of the largest machine takes this many reels off.
pub const max_losses = 1_000

pub fn Gone.has_lost(self, now: Layout, part: Text) -> Bool {
  shows_fewer(@losses.value, now, part)
}

fn shows_fewer(losses: [Loss], now: Layout, part: Text) -> Bool {
  losses.any(loss => loss.part == part and now.count(part) < loss.had)
}

// The losses of this change are all kept, however many there are.
fn losses_after(losses: [Loss], before: Layout, after: Layout) -> List<Loss> {
  claim every part: Text {
    if after.count(part) < before.count(part) {
      shows_fewer(result, after, part)
    } else if shows_fewer(result, after, part) {
      shows_fewer(losses, before, part)
    }
  }

  // No loss is forgotten unless there's a new one, or the machine has as many reels again.
  claim if every part: Text { after.count(part) >= before.count(part) } {
    every part: Text {
      shows_fewer(result, after, part) == shows_fewer(losses, after, part)
    }
  }

  new = before.loaded_parts()
    .filter(part => after.count(part) < before.count(part))
    .map(part => Loss { part, had: before.count(part) })
  standing = losses.filter(loss => after.count(loss.part) < loss.had)
  if new.is_empty() { return standing }
  standing.last_items(max(max_losses - new.size, 0)) + new
}
