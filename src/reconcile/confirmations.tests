// Full confirmations, which name a reel by its `from`.
import json
import sql
import tasks
import server/db { Schema }
import server/scenarios { anonymous, becomes_true, kill, start }
import ../database { Migrations }
import ../layout { Move, drawn, move_of, moves_of }
import ../main { new_key, signed_in, with_old_rows, with_server }
import ../reconcile {
  Line, confirmed_in, is_not_next, layout_in, moves_in, put_bad_report, put_plan, put_report, send,
  set_up,
}

with scenarios

// ## In turn

test "moves are confirmed in turn, across a restart, and the machine has the last word" {
  with_server(() => {
    Line { ann, machine, moves, .. } = set_up("ABX", "BAN")
    expect is_not_next(send(ann, moves[1]))
    expect send(machine, moves[0]).status() == 401 and send(anonymous(), moves[0]).status() == 401
    expect ann.post("/machines/9/confirmations", json.encode(moves[0])).status() == 404

    for made, move in moves {
      reply = send(ann, move)
      expect moves_in(reply) == moves[made + 1..]
      expect confirmed_in(reply) == moves[..=made]
      kill()
      start([])
    }

    expect ann.get("/machines/1").text_at("status") == "needs_report"
    slip = put_report(machine, "BA.N")
    expect slip.text_at("status") == "needs_moves" and slip.int_at("confirmed.size") == 0
    expect moves_in(slip) == moves_of("N 4 3")
    expect put_report(machine, "BAN").text_at("status") == "ready"
  })
}

test "a part may be loaded twice, and a confirmation names which reel moved" {
  with_server(() => {
    Line { boss, ann, machine, .. } = set_up("AAB", "AAB")
    expect ann.get("/machines/1").text_at("status") == "ready"
    expect moves_in(put_plan(boss, 1, "ABA")) == moves_of("B 3 spare, A 2 3, B spare 2")
    expect send(ann, move_of("B 3 spare")).status() == 200
    expect is_not_next(send(ann, move_of("A 1 3")))

    refused = put_bad_report(machine, :slot_twice_alike)
    expect refused.status() == 400 and refused.text_at("code") == "duplicate_slot"
  })
}

test "confirming the wrong reel to the holding area is refused, and a repeat of the right one isn't" {
  with_server(() => {
    Line { ann, machine, moves, .. } = set_up("ABX", "BA")
    take_off = move_of("X 3 holding")
    expect moves[0] == take_off

    before = ann.get("/machines/1").body
    wrong = send(ann, Move { ..take_off, part: "Xx" })
    expect is_not_next(wrong)
    expect ann.get("/machines/1").body == before

    for _ in 0..2 { expect confirmed_in(send(ann, take_off)) == [take_off] }

    expect put_report(machine, "AB").status() == 200
    expect send(ann, take_off).status() == 200
  })
}

test "after 10,000 confirmations with no report, the next is told that one is needed" {
  rows: [Sql] = [
    "insert into machine (name) values ('One')",
    `insert into loading values (1, '{"slots":[{"slot":1,"part":"A"}],"spare":null}', now())`,
    `insert into confirmed_move (machine_id, move) select 1, '{"part":"B","from":"spare","to":"holding"}' from generate_series(1, 9999)`,
  ]
  with_old_rows(Migrations.steps, rows, () => {
    boss = signed_in("boss")
    moves = moves_in(put_plan(boss, 1, "N"))
    expect send(boss, moves[0]).int_at("confirmed.size") == 10_000

    refused = send(boss, moves[1])
    expect refused.status() == 409 and refused.text_at("code") == "report_needed"
    expect put_report(new_key(boss, 1), "").status() == 200
    expect send(boss, moves[1]).int_at("confirmed.size") == 1
  })
}

// ## Only once

test "a move counts once when several operators confirm it at once" {
  with_server(() => {
    Line { boss, ann, moves, .. } = set_up("AB", "BA")
    simulate(only: [], () => {
      for move in moves {
        statuses = tasks.map_index(3, i => send(if i == 0 { boss } else { ann }, move).status())
        expect statuses == [200, 200, 200]
      }
    })

    expect confirmed_in(ann.get("/machines/1")) == moves
  })
}

test "surplus reels come off in turn, and one at a time however many operators confirm" {
  with_server(() => {
    Line { boss, ann, machine, moves } = set_up("AAA", "A")
    expect moves == moves_of("A 2 holding, A 3 holding")
    expect is_not_next(send(ann, moves[1]))
    simulate(only: [], () => {
      statuses = tasks.map_index(3, i => send(if i == 0 { boss } else { ann }, moves[0]).status())
      expect statuses == [200, 200, 200]
    })

    again = send(ann, moves[0])
    expect confirmed_in(again) == moves[..1] and moves_in(again) == moves[1..]
    expect put_report(machine, "A").text_at("status") == "ready"
    expect send(ann, moves[1]).text_at("status") == "ready"
  })
}

test "a confirmation and the report that shows it may come in either order" {
  with_server(() => {
    Line { ann, machine, moves, .. } = set_up("AB.", ".AB")
    simulate(only: [], () => {
      statuses = tasks.map_index(2, i => {
        if i == 0 { send(ann, moves[0]).status() } else { put_report(machine, "A.B").status() }
      })

      expect statuses == [200, 200]
    })

    now = ann.get("/machines/1")
    expect moves_in(now) == moves[1..] and now.int_at("confirmed.size") == 0
  })
}

test "a retry counts once, whatever went wrong with the first try" {
  with_server(() => {
    Line { ann, moves, .. } = set_up("AB", "BA")
    _ = simulate(() => send(ann, moves[0]))
    expect becomes_true(1m, () => send(ann, moves[0]).end is :status(200))

    now = ann.get("/machines/1")
    expect confirmed_in(now) == moves[..1]
    expect layout_in(now) == drawn("A", spare: "B")
  })
}

test "a late retry under the same idempotency key doesn't overrule the machine" {
  with_server(() => {
    Line { ann, machine, moves, .. } = set_up("A.", ".A")
    once = ann.with_header("idempotency-key", "first move")
    expect moves_in(send(once, moves[0])).is_empty()
    expect moves_in(put_report(machine, "A.")) == moves
    expect moves_in(send(once, moves[0])) == moves
  })
}
