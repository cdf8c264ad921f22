import server/scenarios { Reply, TestClient }
import ./layout { drawn }
import ./main { new_key, new_machine, new_operator, signed_in, with_server }

with scenarios

fn reels(letters: Str) -> List<Reel> { drawn(letters).stand_in().slots }

pub fn put_plan(client: TestClient, id: Int, letters: Str) -> Reply {
  body = json.object().put("job", "job {letters}").put("slots", reels(letters)).finish()
  client.put("/machines/{id}/plan", body)
}

pub fn put_report(client: TestClient, letters: Str) -> Reply {
  client.put("/report", json.object().put("slots", reels(letters)).finish())
}

fn moves_in(reply: Reply) -> List<Move> { json.decode<List<Move>>(reply.json_at("moves")) }

test "the admin sets one machine's plan, and operators see it" {
  with_server(() => {
    boss = signed_in("boss")
    (id, other) = (new_machine(boss, "One"), new_machine(boss, "Two"))
    ann = new_operator(boss, "ann")
    expect put_plan(ann, id, "AB").status() == 403
    expect put_plan(boss, 99, "AB").status() == 404 and ann.get("/machines/99").status() == 404

    expect put_plan(boss, id, "AB").status() == 200
    expect put_plan(boss, id, ".C").status() == 200
    expect ann.get("/machines/{id}").text_at("job") == "job .C"
    expect ann.get("/machines/{id}").json_at("plan") == `[{"slot":2,"part":"C"}]`
    expect ann.get("/machines/{other}").json_at("plan") == "null"
  })
}

test "a plan that no machine could hold is refused" {
  with_server(() => {
    boss = signed_in("boss")
    path = "/machines/{new_machine(boss, "One")}"
    refused: [(Str, Str)] = [
      (`{"slot":1,"part":"A"},{"slot":1,"part":"B"}`, "slots[1] repeats a slot"),
      (`{"slot":1,"part":"A"},{"slot":2,"part":"A"}`, "slots[1] repeats a part"),
      (`{"slot":-1,"part":"A"}`, "slots[0].slot"),
      (`{"slot":1,"part":" "}`, "slots[0].part"),
      (`{"slot":1,"part":"A\u0000"}`, "NUL"),
    ]
    for (slots, reason) in refused {
      reply = boss.put("{path}/plan", "\{\"job\":\"J\",\"slots\":[{slots}]}")
      expect reply.status() == 400 and reply.contains(reason)
    }

    expect boss.get(path).json_at("plan") == "null"
  })
}

test "a report replaces the layout, and the spare slot's part is remembered if it can't be seen" {
  with_server(() => {
    boss = signed_in("boss")
    machine = new_key(boss, new_machine(boss, "One"))
    full = `{"slots":[{"slot":1,"part":"A"}],"spare":"S"}`
    expect machine.put("/report", full).json_at("layout") == full
    expect put_report(machine, ".B").json_at("layout") == json.encode(drawn(".B", spare: "S"))
    expect put_report(machine, "SB").json_at("layout") == json.encode(drawn("SB"))

    expect machine.put("/report", full).status() == 200
    empty = `{"slots":[],"spare":null}`
    expect machine.put("/report", empty).json_at("layout") == empty

    twice = machine.put("/report", `{"slots":[{"slot":1,"part":"A"}],"spare":"A"}`)
    expect twice.status() == 400 and twice.text_at("code") == "duplicate_part"
    expect machine.put("/report", "\{}").status() == 400
    expect boss.get("/machines/1").json_at("layout") == empty
  })
}

test "there are moves once there's a report and a plan, and none once they match" {
  with_server(() => {
    boss = signed_in("boss")
    id = new_machine(boss, "One")
    machine = new_key(boss, id)
    expect boss.get("/machines/{id}").text_at("status") == "needs_report"
    unplanned = put_report(machine, "ABX")
    expect unplanned.text_at("status") == "needs_plan" and unplanned.json_at("moves") == "null"

    planned = put_plan(boss, id, "BAN")
    expect planned.text_at("status") == "needs_moves"
    expect planned.json_at("misplaced") == `["X","N","A","B"]`
    expect planned.json_at("cycles") == `[["B","A"]]`
    expect moves_in(planned) == [
      Move { part: "X", from: :slot(3), to: :holding },
      Move { part: "N", from: :holding, to: :slot(3) },
      Move { part: "B", from: :slot(2), to: :spare },
      Move { part: "A", from: :slot(1), to: :slot(2) },
      Move { part: "B", from: :spare, to: :slot(1) },
    ]

    expect moves_in(put_report(machine, "ABN")) == moves_in(planned)[2..]
    done = put_report(machine, "BAN")
    expect done.text_at("status") == "ready" and moves_in(done).is_empty()
    expect put_plan(boss, id, "").text_at("status") == "needs_moves"
  })
}
