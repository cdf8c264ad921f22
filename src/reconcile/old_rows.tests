// Machines that were saved by older builds.
import json
import sql
import server/db { Schema }
import server/scenarios
import ../database { Migrations }
import ../layout { drawn, move_of, moves_of }
import ../main { new_key, signed_in, with_old_rows }
import ../reconcile {
  confirmed_in, is_not_next, layout_in, moves_in, put_plan, put_report, scan, send,
}

with scenarios

test "a machine that reported before moves under way were saved carries on" {
  rows: [Sql] = [
    "insert into machine (name) values ('One')",
    `insert into loading values (1, '{"slots":[{"slot":1,"part":"A"}],"spare":null}', now())`,
  ]
  with_old_rows(Migrations.steps[..10], rows, () => {
    boss = signed_in("boss")
    moves = moves_in(put_plan(boss, 1, ".A"))
    expect layout_in(send(boss, moves[0])) == drawn(".A")
  })
}

test "machines that were saved halfway through a move, with one reel of each part, carry on" {
  rows: [Sql] = [
    "insert into machine (name) values ('One'), ('Two'), ('Three')",
    `insert into plan select id, 'J', '{"slots":[{"slot":1,"part":"A"}],"spare":null}' from machine`,
    `insert into loading values (1, '{"slots":[],"spare":null}', now())`,
    `insert into loading values (2, '{"slots":[],"spare":"A"}', now())`,
    `insert into loading values (3, '{"slots":[{"slot":4,"part":"A"}],"spare":null}', now())`,
    `update loading set held_over = '[{"part":"A","from":{"slot":2},"to":{"slot":3}}]'`,
  ]
  with_old_rows(Migrations.steps[..14], rows, () => {
    boss = signed_in("boss")
    replies = [1, 2, 3].map(id => {
      boss.post("/machines/{id}/confirmations", json.encode(move_of("A 2 3")))
    })

    expect confirmed_in(replies[0]) == moves_of("A holding 3")
    expect confirmed_in(replies[1]) == moves_of("A spare 3")
    expect is_not_next(replies[2])
  })
}

test "a refusal that was recorded without its message is still shown" {
  rows: [Sql] = [
    "insert into machine (name) values ('One'), ('Two')",
    `insert into loading (machine_id, layout, reported_at, is_outdated) select id, '{"slots":[],"spare":null}', now(), id = 1 from machine`,
  ]
  with_old_rows(Migrations.steps[..12], rows, () => {
    boss = signed_in("boss")
    expect boss.get("/machines/1").text_at("report_error") == "The report was refused."
    expect boss.get("/machines/2").json_at("report_error") == "null"
    expect put_report(new_key(boss, 1), "A").json_at("report_error") == "null"
  })
}

test "a refusal's message isn't shown if it was left behind by a later good report" {
  rows: [Sql] = [
    "insert into machine (name) values ('One')",
    `insert into loading (machine_id, layout, reported_at) values (1, '{"slots":[],"spare":null}', now())`,
    "insert into refused_report values (1, 'An old refusal.')",
  ]
  with_old_rows(Migrations.steps[..14], rows, () => {
    planned = put_plan(signed_in("boss"), 1, "")
    expect planned.text_at("status") == "ready" and planned.json_at("report_error") == "null"
  })
}

test "reels that came off before losses were saved are still known to have" {
  rows: [Sql] = [
    "insert into machine (name) values ('One'), ('Two')",
    `insert into loading (machine_id, layout, reported_at) select id, '{"slots":[{"slot":1,"part":"A"}],"spare":null}', now() from machine`,
    `update loading set earlier_counts = '{"A":2}' where machine_id = 1`,
    `insert into confirmed_move (machine_id, move) values (1, '{"part":"X","from":{"slot":3},"to":"holding"}'), (2, '{"part":"Y","from":{"slot":3},"to":"holding"}')`,
  ]
  with_old_rows(Migrations.steps[..16], rows, () => {
    boss = signed_in("boss")
    expect put_report(new_key(boss, 1), "A").status() == 200
    expect scan(boss, "A holding").status() == 200 and scan(boss, "X holding").status() == 200
    expect is_not_next(scan(boss, "Y holding"))
  })
}
