// Plans and reports that are accepted, and the list of moves that they give.
import time
import server/scenarios { Reply, becomes_true, kill, start, wait }
import ../layout { Reel, drawn, move_of, moves_of }
import ../main { new_key, new_machine, new_operator, signed_in, with_server }
import ../reconcile {
  Line, confirmed_in, layout_in, moves_in, put_bad_report, put_job, put_plan, put_reels, put_report,
  reels, send, set_up, stands_refused,
}

with scenarios

// ## Plans

test "the admin sets one machine's plan, and operators see it" {
  with_server(() => {
    boss = signed_in("boss")
    (id, other) = (new_machine(boss, "One"), new_machine(boss, "Two"))
    ann = new_operator(boss, "ann")
    expect put_plan(ann, id, "AB").status() == 403
    expect put_plan(boss, 99, "AB").status() == 404 and ann.get("/machines/99").status() == 404

    expect put_plan(boss, id, "AB").status() == 200
    expect put_plan(boss, id, ".C").status() == 200
    expect ann.get("/machines/{id}").text_at("job") == "job .C"
    expect ann.get("/machines/{id}").json_at("plan") == `[{"slot":2,"part":"C"}]`
    expect ann.get("/machines/{other}").json_at("plan") == "null"
  })
}

test "a plan that no machine could hold is refused" {
  with_server(() => {
    boss = signed_in("boss")
    path = "/machines/{new_machine(boss, "One")}"
    refused: [(Str, Str)] = [
      (`{"slot":1,"part":"A"},{"slot":1,"part":"B"}`, "slots[1] repeats a slot"),
      (`{"slot":1,"part":"A"},{"slot":1,"part":"A"}`, "slots[1] repeats a slot"),
      (`{"slot":-1,"part":"A"}`, "slots[0].slot"),
      (`{"slot":1,"part":" "}`, "slots[0].part"),
      (`{"slot":1,"part":"A\u0000"}`, "NUL"),
    ]
    for (slots, reason) in refused {
      reply = boss.put("{path}/plan", "\{\"job\":\"J\",\"slots\":[{slots}]}")
      expect reply.status() == 400 and reply.contains(reason)
    }

    expect boss.get(path).json_at("plan") == "null"
  })
}

test "a plan past a limit changes nothing, but a report past one stands refused" {
  with_server(() => {
    Line { boss, ann, machine, .. } = set_up("AB", "AB")
    long_job = put_job(boss, 1, "j".repeat(101), reels("AB"))
    expect long_job.status() == 400
    expect long_job.text_at("error") == "job: must have 1 to 100 characters, and no NUL"

    too_high = [Reel { slot: 1_000_000_000, part: "A" }]
    plan = put_job(boss, 1, "J", too_high)
    expect plan.status() == 400 and plan.text_at("field") == "slots[0].slot"
    expect ann.get("/machines/1").text_at("status") == "ready"

    report = put_reels(machine, too_high)
    expect report.status() == 400 and report.header("x-partly-done") != ""
    expect stands_refused(ann.get("/machines/1"), report)
  })
}

test "a plan that's repeated under the same idempotency key doesn't replace a newer one" {
  with_server(() => {
    Line { boss, .. } = set_up("AB", "BA")
    once = boss.with_header("idempotency-key", "a plan")
    expect put_plan(once, 1, "A").text_at("job") == "job A"
    expect put_plan(boss, 1, "B").text_at("job") == "job B"
    expect put_plan(once, 1, "A").text_at("job") == "job B"
  })
}

test "a plan that's refused for its idempotency key leaves the machine ready" {
  with_server(() => {
    Line { boss, ann, .. } = set_up("AB", "")
    once = boss.with_header("idempotency-key", "p")
    expect put_plan(once, 1, "AB").status() == 200
    refusal = put_plan(once, 1, "BA")
    expect refusal.status() == 409 and refusal.text_at("code") == "key_reused"

    now = ann.get("/machines/1")
    expect now.text_at("status") == "ready" and now.json_at("report_error") == "null"
  })
}

// ## Reports

test "a report replaces the layout, and the spare slot's part is remembered if it can't be seen" {
  with_server(() => {
    boss = signed_in("boss")
    machine = new_key(boss, new_machine(boss, "One"))
    full = `{"slots":[{"slot":1,"part":"A"}],"spare":"S"}`
    expect machine.put("/report", full).json_at("layout") == full
    expect layout_in(put_report(machine, ".B")) == drawn(".B", spare: "S")
    expect layout_in(put_report(machine, "SB")) == drawn("SB")

    twice = `{"slots":[{"slot":1,"part":"A"}],"spare":"A"}`
    expect machine.put("/report", twice).json_at("layout") == twice
    empty = `{"slots":[],"spare":null}`
    expect machine.put("/report", empty).json_at("layout") == empty

    expect machine.put("/report", "\{}").status() == 400
    expect boss.get("/machines/1").json_at("layout") == empty
  })
}

fn reported_at(reply: Reply) -> Moment? { time.parse(reply.text_at("reported_at")) }

test "reported_at is when the last report was taken, whatever has happened since" {
  with_server(() => {
    Line { boss, ann, machine, moves } = set_up("AB", "BA")
    wait(1m)
    once = machine.with_header("idempotency-key", "a report")
    (sent, first, answered) = (Clock.now(), reported_at(put_report(once, "AB")), Clock.now())
    expect first is some(at) and sent <= at <= answered

    wait(1m)
    expect reported_at(send(ann, moves[0])) == first
    expect reported_at(put_plan(boss, 1, "BA")) == first
    expect put_bad_report(machine, :slot_twice).status() == 400

    // A repeat isn't a new report, so it doesn't undo the move either.
    expect confirmed_in(put_report(once, "AB")) == moves[..1]
    expect reported_at(ann.get("/machines/1")) == first

    // A new one counts even if nothing has changed.
    later = Clock.now()
    expect reported_at(put_report(machine, "A")) is some(again) and again >= later
    expect boss.get("/machines/{new_machine(boss, "Two")}").json_at("reported_at") == "null"
  })
}

test "an unseen spare slot holds one reel of a part while another is in a feeder" {
  with_server(() => {
    Line { ann, machine, moves, .. } = set_up("BAA", "ABA")
    expect moves == moves_of("A 2 spare, B 1 2, A spare 1")
    for _ in 0..2 {
      reply = put_report(machine, "B.A")
      expect layout_in(reply) == drawn("B.A", spare: "A") and moves_in(reply) == moves[1..]
    }

    expect confirmed_in(send(ann, moves[0])).is_empty()
    done = put_report(machine, "ABA")
    expect done.text_at("status") == "ready" and layout_in(done) == drawn("ABA")
  })
}

test "a repeat doesn't overrule a guess about an unseen spare slot, but a report of it does" {
  with_server(() => {
    Line { boss, ann, machine, .. } = set_up("", "")
    expect put_report(machine, ".A", spare: :holds("A")).status() == 200
    expect moves_in(put_plan(boss, 1, "AA")) == moves_of("A spare 1")
    expect moves_in(put_report(machine, "")) == moves_of("A holding 1, A spare 2")
    expect put_report(machine, "A").status() == 200

    reply = send(ann, move_of("A spare 1"))
    expect confirmed_in(reply).is_empty() and moves_in(reply) == moves_of("A spare 2")
    expect moves_in(put_report(machine, "A", spare: :empty)) == moves_of("A holding 2")
  })
}

test "a report that's sent again under its key counts once, whatever went wrong with the first try" {
  with_server(() => {
    Line { ann, machine, .. } = set_up("AB", "BA")
    once = machine.with_header("idempotency-key", "a report")
    _ = simulate(() => put_report(once, "ABX"))
    expect becomes_true(1m, () => put_report(once, "ABX").end is :status(200))

    expect send(ann, move_of("X 3 holding")).status() == 200
    expect layout_in(put_report(once, "ABX")) == drawn("AB")
  })
}

test "a report's idempotency key is forgotten when the machine's key is replaced" {
  with_server(() => {
    Line { boss, machine, .. } = set_up("", "AB")
    once = machine.with_header("idempotency-key", "k")
    expect put_report(once, "AB").status() == 200 and put_report(machine, "BA").status() == 200
    retry = put_report(once, "AB")
    expect retry.status() == 200 and retry.text_at("status") == "needs_moves"

    new = put_report(new_key(boss, 1).with_header("idempotency-key", "k"), "AB")
    expect new.status() == 200 and new.text_at("status") == "ready"
  })
}

// ## The list of moves

test "there are moves once there's a report and a plan, and none once they match" {
  with_server(() => {
    boss = signed_in("boss")
    id = new_machine(boss, "One")
    machine = new_key(boss, id)
    expect boss.get("/machines/{id}").text_at("status") == "needs_report"
    unplanned = put_report(machine, "ABX")
    expect unplanned.text_at("status") == "needs_plan" and unplanned.json_at("moves") == "null"

    planned = put_plan(boss, id, "BAN")
    expect planned.text_at("status") == "needs_moves"
    expect planned.json_at("misplaced") == `["X","N","A","B"]`
    expect planned.json_at("cycles") == `[["B","A"]]`
    expect moves_in(planned) == moves_of("X 3 holding, N holding 3, B 2 spare, A 1 2, B spare 1")

    expect moves_in(put_report(machine, "ABN")) == moves_in(planned)[2..]
    done = put_report(machine, "BAN")
    expect done.text_at("status") == "ready" and moves_in(done).is_empty()
    expect put_plan(boss, id, "").text_at("status") == "needs_moves"
  })
}

test "names that differ only in case are different parts" {
  with_server(() => {
    expect set_up("a", "A").moves == moves_of("a 1 holding, A holding 1")
  })
}

test "a part may have a place's name, and be in the first slot or the last" {
  with_server(() => {
    Line { boss, machine, .. } = set_up("", "")
    loaded = [Reel { slot: 0, part: "spare" }, Reel { slot: 999_999_999, part: "holding" }]
    planned = [Reel { slot: 0, part: "holding" }, Reel { slot: 999_999_999, part: "spare" }]
    expect put_reels(machine, loaded).status() == 200
    expect moves_in(put_job(boss, 1, "j".repeat(100), planned))
      == moves_of("holding 999999999 spare, spare 0 999999999, holding spare 0")
  })
}

test "cycles that share a part are one, and its list lasts across restarts" {
  with_server(() => {
    Line { ann, moves, .. } = set_up("ABAC", "BACA")
    expect moves == moves_of("B 2 spare, A 3 2, C 4 3, A 1 4, B spare 1")
    expect ann.get("/machines/1").json_at("misplaced") == `["A","C","A","B"]`
    expect ann.get("/machines/1").json_at("cycles") == `[["B","A","C","A"]]`
    for made, move in moves {
      expect moves_in(send(ann, move)) == moves[made + 1..]
      kill()
      start([])
      expect moves_in(ann.get("/machines/1")) == moves[made + 1..]
    }
  })
}

test "the reel that moves first is one that leaves no cycle" {
  with_server(() => {
    Line { boss, ann, moves, .. } = set_up("AAB", ".BA")
    expect moves == moves_of("A 2 holding, B 3 2, A 1 3")
    expect ann.get("/machines/1").json_at("cycles") == "[]"
    expect moves_in(put_plan(boss, 1, ".BAA")) == moves_of("A 2 4, B 3 2, A 1 3")
  })
}

test "a slot is filled from a feeder, then from the holding area, then from the spare slot" {
  with_server(() => {
    Line { boss, ann, machine, moves } = set_up("AB", "BAA")
    expect moves == moves_of("A 1 3, B 2 1, A holding 2")
    expect ann.get("/machines/1").json_at("cycles") == "[]"

    expect put_report(machine, "AB", spare: :holds("A")).status() == 200
    expect moves_in(put_plan(boss, 1, "BA")) == moves_of("A 1 holding, B 2 1, A spare 2")
    expect put_report(machine, "A", spare: :holds("A")).status() == 200
    expect moves_in(put_plan(boss, 1, "AAA")) == moves_of("A holding 2, A spare 3")
  })
}

fn alternating(even: Text, odd: Text) -> List<Reel> {
  List.filled_by(1_000, slot => Reel { slot, part: if slot % 2 == 0 { even } else { odd } })
}

test "1,000 reels of two parts that all trade places are one cycle" {
  with_server(() => {
    Line { boss, machine, .. } = set_up("", "")
    (loaded, planned) = (alternating("A", "B"), alternating("B", "A"))
    expect put_reels(machine, loaded).status() == 200
    reply = put_job(boss, 1, "J", planned)
    moves = moves_in(reply)
    expect moves.size == 1_001 and reply.int_at("misplaced.size") == 1_000
    expect reply.int_at("cycles.size") == 1
    expect moves[..3] == moves_of("B 1 spare, A 0 1, B 3 0")
    expect moves[999..] == moves_of("A 998 999, B spare 998")
  })
}
