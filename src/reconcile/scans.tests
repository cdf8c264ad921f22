// Confirmations that leave `from` out.
import tasks
import server/scenarios { kill, start }
import ../layout { Reel, drawn, move_of, moves_of }
import ../main { new_key, new_machine, signed_in, with_server }
import ../reconcile {
  Line, confirmed_in, is_not_next, layout_in, moves_in, needs_from, put_bad_report, put_job,
  put_plan, put_reels, put_report, scan, send, set_up, stands_refused,
}

with scenarios

// ## A scan that fits a move

test "a whole changeover is confirmed by scans, and each is recorded with its from" {
  with_server(() => {
    Line { ann, machine, .. } = set_up("ABX", "BA")
    for words in ["X holding", "B spare", "A 2", "B 1"] { expect scan(ann, words).status() == 200 }

    now = ann.get("/machines/1")
    expect confirmed_in(now) == moves_of("X 3 holding, B 2 spare, A 1 2, B spare 1")
    expect now.text_at("status") == "needs_report"
    expect put_report(machine, "BA").text_at("status") == "ready"
  })
}

test "a scan counts in its turn, and once, whichever way it's sent again" {
  with_server(() => {
    Line { ann, moves, .. } = set_up("ABX", "BA")
    expect is_not_next(scan(ann, "A holding")) and is_not_next(scan(ann, "B spare"))
    for _ in 0..2 { expect confirmed_in(scan(ann, "X holding")) == moves[..1] }
    for _ in 0..2 { expect confirmed_in(scan(ann, "B spare")) == moves[..2] }
    expect confirmed_in(send(ann, move_of("B 2 spare"))) == moves[..2]
  })
}

test "a null from is a scan, which is a repeat once a report has shown its move" {
  with_server(() => {
    Line { ann, machine, .. } = set_up("AAB", "ABA")
    expect scan(ann, "B spare").status() == 200
    reply = ann.post("/machines/1/confirmations", `{"part":"A","from":null,"to":{"slot":3}}`)
    expect confirmed_in(reply) == moves_of("B 3 spare, A 2 3")

    expect put_report(machine, "A.A").status() == 200
    again = scan(ann, "A 3")
    expect confirmed_in(again).is_empty() and moves_in(again) == moves_of("B spare 2")
  })
}

test "a scan needs a report, a part and a place" {
  with_server(() => {
    boss = signed_in("boss")
    machine = new_key(boss, new_machine(boss, "One"))
    expect put_plan(boss, 1, "AB").status() == 200
    expect is_not_next(scan(boss, "X holding"))
    expect scan(machine, "X holding").status() == 401

    bodies: [Str] = [
      `{"part":"X"}`,
      `{"part":"X","from":{"slot":3}}`,
      `{"part":"X","to":null}`,
      `{"to":"holding"}`,
      `{"from":{"slot":3},"to":"holding"}`,
      // A slip in `from` doesn't make it a scan.
      `{"part":"X","from":"","to":"holding"}`,
      `{"part":"X","form":{"slot":3},"to":"holding"}`,
    ]
    for body in bodies {
      expect boss.post("/machines/1/confirmations", body).status() == 400
    }
  })
}

test "a scan confirms a move that a report caught halfway" {
  with_server(() => {
    Line { ann, machine, .. } = set_up("A", ".A")
    expect put_report(machine, "").status() == 200
    reply = scan(ann, "A 2")
    expect confirmed_in(reply) == moves_of("A holding 2") and moves_in(reply).is_empty()
  })
}

test "a scan confirms a move that kept its turn through a new plan" {
  with_server(() => {
    Line { boss, ann, .. } = set_up("AB", "BA")
    expect put_plan(boss, 1, "AB").status() == 200
    reply = scan(ann, "B spare")
    expect confirmed_in(reply) == moves_of("B 2 spare") and moves_in(reply) == moves_of("B spare 2")
  })
}

test "a scan counts in its turn while a report stands refused" {
  with_server(() => {
    Line { ann, machine, .. } = set_up("AB", "BA")
    refusal = put_bad_report(machine, :slot_twice)
    expect refusal.status() == 400 and refusal.text_at("error") == "slots[1] repeats a slot."

    reply = scan(ann, "B spare")
    expect confirmed_in(reply) == moves_of("B 2 spare") and stands_refused(reply, refusal)
    expect is_not_next(scan(ann, "B 1"))
    expect moves_in(put_report(machine, "A")) == moves_of("A 1 2, B spare 1")
  })
}

test "a scan that's refused doesn't use up its idempotency key" {
  with_server(() => {
    Line { ann, .. } = set_up("AB", "BA")
    once = ann.with_header("idempotency-key", "c")
    expect is_not_next(scan(once, "A 2"))
    expect scan(ann, "B spare").status() == 200
    expect confirmed_in(scan(once, "A 2")) == moves_of("B 2 spare, A 1 2")
  })
}

fn scan_at_once(line: Line, words: Str) -> List<Int> {
  tasks.map_index(3, i => scan(if i == 0 { line.boss } else { line.ann }, words).status()).sorted()
}

test "a move counts once when several operators scan it at once" {
  with_server(() => {
    line = set_up("AAAB", "AB")
    simulate(only: [], () => {
      expect scan_at_once(line, "A holding") == [200, 409, 409]
      expect confirmed_in(send(line.ann, line.moves[1])) == line.moves[..2]
      expect scan_at_once(line, "B 2") == [200, 200, 200]
    })

    expect confirmed_in(line.ann.get("/machines/1")) == moves_of("A 2 holding, A 3 holding, B 4 2")
  })
}

fn long_named(slot: Int, part: Int) -> Reel {
  Reel { slot, part: "🔩".repeat(96) + part.zero_pad(4) }
}

// A scene counts a request's steps against its limit. test/largest.py tries the real one.
test "a scan is recorded when 500 reels of one part trade places with 500 other parts" {
  with_server(() => {
    Line { boss, ann, machine, .. } = set_up("", "")
    loaded = List.filled_by(1_000, at => long_named(at + 1, max(at - 499, 0)))
    planned = List.filled_by(1_000, at => long_named(at + 1, if at < 500 { at + 1 } else { 0 }))
    expect put_reels(machine, loaded).status() == 200
    moves = moves_in(put_job(boss, 1, "J", planned))

    reply = scan(ann, "{moves[0].part} spare")
    expect confirmed_in(reply) == moves[..1] and moves_in(reply) == moves[1..]
  })
}

// ## A scan that needs `from`

test "a scan that fits two reels changes nothing, and has to be sent with its from" {
  with_server(() => {
    Line { boss, ann, .. } = set_up("AA", "A.A")
    before = put_plan(boss, 1, ".AA").body
    expect needs_from(scan(ann, "A 3"))
    expect ann.get("/machines/1").body == before

    reply = send(ann, move_of("A 2 3"))
    expect confirmed_in(reply) == moves_of("A 2 3") and moves_in(reply) == moves_of("A 1 2")
  })
}

test "a scan to the holding area never takes a second reel of its part off" {
  with_server(() => {
    Line { ann, machine, moves, .. } = set_up("AAA", "A")
    (is_confirmed, is_reported) = each((true, false), (true, true), (false, true))
    if is_confirmed { expect confirmed_in(scan(ann, "A holding")) == moves[..1] }
    if is_reported { expect put_report(machine, "A.A").status() == 200 }
    kill()
    start([])

    expect needs_from(scan(ann, "A holding"))
    expect moves_in(ann.get("/machines/1")) == moves[1..]
    expect moves_in(send(ann, moves[1])).is_empty()
    expect layout_in(scan(ann, "A holding")) == drawn("A")
  })
}

// ## A scan to the holding area that fits no move

test "a scan is a repeat if a report showed its reel gone, even after a new plan and a restart" {
  with_server(() => {
    Line { boss, ann, machine, .. } = set_up("AA", "A")
    expect put_report(machine, "A").status() == 200
    reply = scan(ann, "A holding")
    expect reply.status() == 200 and reply.text_at("status") == "ready"

    expect put_report(machine, "A").status() == 200 and put_plan(boss, 1, "AB").status() == 200
    kill()
    start([])
    again = scan(ann, "A holding")
    expect confirmed_in(again).is_empty() and moves_in(again) == moves_of("B holding 2")
  })
}

test "a scan of a part that hasn't come off is refused, whether or not it's on the machine" {
  with_server(() => {
    Line { ann, machine, .. } = set_up("AXY", "A")
    expect is_not_next(scan(ann, "Z holding"))

    expect put_report(machine, "A.Y").status() == 200
    expect confirmed_in(scan(ann, "X holding")).is_empty()
    expect is_not_next(scan(ann, "Z holding")) and is_not_next(scan(ann, "A holding"))
    expect confirmed_in(scan(ann, "Y holding")) == moves_of("Y 3 holding")

    expect put_report(machine, "A").status() == 200
    again = scan(ann, "Y holding")
    expect again.status() == 200 and again.text_at("status") == "ready"
  })
}
