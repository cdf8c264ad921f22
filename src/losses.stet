// Remembers which parts a machine has had more reels of, so that a scan of a reel that's already
// come off can be told from a slip.
import json { Json }
import ./layout { Layout }

// The machine had this many reels of the part, and has had fewer ever since.
pub data Loss is Json { part: Text, had: Int, is_before_plan: Bool = false }

// A changeover of the largest machine takes this many reels off.
pub const max_losses = 1_000

pub fn shows_fewer(losses: [Loss], now: Layout, part: Text) -> Bool {
  losses.any(loss => loss.part == part and now.count(part) < loss.had)
}

// The losses come oldest first. Those of this change are all kept, however many there are.
pub fn after_change(losses: [Loss], before: Layout, after: Layout) -> List<Loss> {
  claim every part: Text {
    if after.count(part) < before.count(part) {
      shows_fewer(result, after, part)
    } else if shows_fewer(result, after, part) {
      shows_fewer(losses, before, part)
    }
  }

  // No loss is forgotten unless there's a new one, or the machine has as many reels again.
  claim if every part: Text { after.count(part) >= before.count(part) } {
    every part: Text {
      shows_fewer(result, after, part) == shows_fewer(losses, after, part)
    }
  }

  new = before.loaded_parts()
    .filter(part => after.count(part) < before.count(part))
    .map(part => Loss { part, had: before.count(part) })
  standing = losses.filter(loss => after.count(loss.part) < loss.had)
  if new.is_empty() { return standing }
  standing.last_items(max(max_losses - new.size, 0)) + new
}

// A loss outlasts one new plan.
pub fn after_new_plan(losses: [Loss]) -> List<Loss> {
  losses.filter(loss => not loss.is_before_plan).map(loss => Loss { ..loss, is_before_plan: true })
}
