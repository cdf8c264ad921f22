// Moves that can still be confirmed though they're no longer next.
import tasks
import server/scenarios { kill, start }
import ../layout { Move, drawn, move_of, moves_of }
import ../main { with_server }
import ../reconcile {
  Line, confirmed_in, is_not_next, layout_in, moves_in, needs_from, put_plan, put_report, scan,
  send, set_up,
}

with scenarios

// ## A report catches a move halfway

test "a move that a report caught halfway is confirmed, even after a restart" {
  with_server(() => {
    Line { ann, machine, moves, .. } = set_up("AB", ".AB")
    expect moves_in(put_report(machine, "A")) == [moves[1], Move { ..moves[0], from: :holding }]
    kill()
    start([])

    reply = send(ann, moves[0])
    expect layout_in(reply) == drawn("A.B") and moves_in(reply) == moves[1..]
  })
}

test "a reel in the operator's hand keeps its turn, across a restart, though another is loaded" {
  with_server(() => {
    Line { ann, machine, .. } = set_up("AA", "A.A")
    expect put_report(machine, "A").status() == 200
    kill()
    start([])

    reply = send(ann, move_of("A 2 3"))
    expect confirmed_in(reply) == moves_of("A holding 3")
    expect moves_in(reply).is_empty()
  })
}

// ## A plan changes which move is next

const park_b = move_of("B 2 spare")

const after_parking_b = moves_of("B spare 2, D 4 spare, C 3 4, D spare 3")

// The plan is corrected while `park_b` is next.
fn set_up_corrected() -> Line {
  line = set_up("ABCD", "BACD")
  expect line.moves[0] == park_b
  moves = moves_in(put_plan(line.boss, 1, "ABDC"))
  Line { ..line, moves }
}

test "the move that was next when the plan changed counts, and only once" {
  with_server(() => {
    Line { ann, .. } = set_up_corrected()
    for _ in 0..2 {
      reply = send(ann, park_b)
      expect reply.status() == 200 and moves_in(reply) == after_parking_b
      expect confirmed_in(reply) == [park_b]
    }
  })
}

test "a move keeps its turn through a new plan, a report and a restart" {
  with_server(() => {
    Line { ann, machine, .. } = set_up_corrected()
    expect put_report(machine, "A.CD").status() == 200
    kill()
    start([])

    reply = send(ann, park_b)
    expect reply.status() == 200 and moves_in(reply) == after_parking_b
    expect confirmed_in(reply) == [Move { ..park_b, from: :holding }]
  })
}

test "a move keeps its turn even if the new job doesn't need its part, which then comes off" {
  with_server(() => {
    Line { boss, ann, machine, .. } = set_up_corrected()
    expect put_plan(boss, 1, "A.CD").status() == 200
    take_off = move_of("B spare holding")
    expect moves_in(send(ann, park_b)) == [take_off]

    reported = put_report(machine, "A.CD")
    expect moves_in(reported) == [take_off] and reported.text_at("status") == "needs_moves"
  })
}

test "an old list's later moves get no turn, and its next loses it once another is recorded" {
  with_server(() => {
    Line { ann, moves, .. } = set_up_corrected()
    expect is_not_next(send(ann, move_of("A 1 2")))
    expect moves == after_parking_b[1..]
    for move in moves { expect send(ann, move).status() == 200 }

    late = send(ann, park_b)
    expect is_not_next(late)
  })
}

test "a new list starts from the moves made, and only the last list's next move still counts" {
  with_server(() => {
    Line { boss, ann, moves, .. } = set_up("AB", "BA")
    expect send(ann, moves[0]).status() == 200
    expect moves_in(put_plan(boss, 1, "AB")) == moves_of("B spare 2")
    expect send(ann, moves[1]).status() == 200
    expect send(ann, moves[2]).status() == 409
  })
}

test "a move from the last plan's list counts only if its slot is still free" {
  with_server(() => {
    Line { boss, ann, machine, moves } = set_up("A", "AB")
    expect moves == moves_of("B holding 2")
    expect put_plan(boss, 1, "AC").status() == 200
    if each(false, true) {
      expect put_report(machine, "AC").status() == 200
      refused = send(ann, moves[0])
      expect is_not_next(refused)
      expect ann.get("/machines/1").text_at("status") == "ready"
    } else {
      expect moves_in(send(ann, moves[0])) == moves_of("B 2 holding, C holding 2")
    }
  })
}

test "fetching a second reel keeps its turn through a new plan" {
  with_server(() => {
    Line { boss, ann, .. } = set_up("A", "AA")
    expect put_plan(boss, 1, "AB").status() == 200
    expect moves_in(send(ann, move_of("A holding 2"))) == moves_of("A 2 holding, B holding 2")
  })
}

test "a new plan and two confirmations of the next move may come at once, and it counts once" {
  with_server(() => {
    Line { boss, ann, .. } = set_up("ABCD", "BACD")
    simulate(only: [], () => {
      statuses = tasks.map_index(3, i => {
        if i == 0 { put_plan(boss, 1, "ABDC").status() } else { send(ann, park_b).status() }
      })

      expect statuses == [200, 200, 200]
    })

    now = ann.get("/machines/1")
    expect moves_in(now) == after_parking_b and confirmed_in(now) == [park_b]
  })
}

// ## A report changes which move is next

// The first move is B from 3 to the holding area, and A runs out while it's being made.
fn set_up_run_out() -> Line {
  line = set_up("ABB", "B.A")
  expect line.moves[0] == move_of("B 3 holding")
  moves = moves_in(put_report(line.machine, ".BB"))
  expect moves[0] == move_of("B 2 holding")
  Line { ..line, moves }
}

test "the move that was next when another reel ran out counts, and only once" {
  with_server(() => {
    Line { ann, .. } = set_up_run_out()
    expect needs_from(scan(ann, "B holding"))
    replies = [
      send(ann, move_of("B 3 holding")),
      send(ann, move_of("B 3 holding")),
      scan(ann, "B holding"),
    ]
    for reply in replies {
      expect confirmed_in(reply) == moves_of("B 3 holding")
      expect moves_in(reply) == moves_of("B 2 1, A holding 3")
    }
  })
}

test "a fetch keeps its turn through reports and a restart" {
  with_server(() => {
    Line { ann, machine, .. } = set_up("AB", "ABC")
    for _ in 0..2 { expect put_report(machine, ".B").status() == 200 }
    kill()
    start([])

    reply = scan(ann, "C 3")
    expect confirmed_in(reply) == moves_of("C holding 3")
    expect moves_in(reply) == moves_of("A holding 1")
  })
}

test "a move that kept its turn through a report loses it once another is recorded" {
  with_server(() => {
    Line { ann, moves, .. } = set_up_run_out()
    expect confirmed_in(send(ann, moves[0])) == moves[..1]
    expect is_not_next(send(ann, move_of("B 3 holding")))
  })
}

test "a move out of an unseen spare slot keeps its turn when another reel runs out" {
  with_server(() => {
    Line { ann, machine, moves, .. } = set_up("CAB", "CBA")
    for move in moves[..2] { expect send(ann, move).status() == 200 }
    expect moves_in(put_report(machine, "..A")) == moves_of("C holding 1, B spare 2")
    expect confirmed_in(send(ann, moves[2])) == moves_of("B spare 2")
  })
}

test "a report that a reel has run out and two confirmations may come at once, and the move counts once" {
  with_server(() => {
    Line { boss, ann, machine, moves } = set_up("ABB", "B.A")
    simulate(only: [], () => {
      statuses = tasks.map_index(3, i => {
        if i == 0 { return put_report(machine, ".BB").status() }
        send(if i == 1 { boss } else { ann }, moves[0]).status()
      })

      // A report that comes after the move is recorded wins, and the move then has no turn.
      now = ann.get("/machines/1")
      if layout_in(now) == drawn(".B") {
        expect statuses == [200, 200, 200] and confirmed_in(now) == moves[..1]
      } else {
        expect layout_in(now) == drawn(".BB") and confirmed_in(now).is_empty()
        expect statuses is [200, 200, 200 | 409] | [200, 409, 200]
      }
    })
  })
}
