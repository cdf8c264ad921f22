import sql
import tasks
import time
import server/db { Schema }
import server/scenarios { Reply, TestClient, anonymous, becomes_true, kill, start, wait }
import ./changeover
import ./database { Migrations }
import ./layout { Listing, drawn, move_of, moves_of, place_named }
import ./main {
  new_key, new_machine, new_operator, signed_in, with_key, with_server, with_old_rows,
}

with scenarios

// ## Requests

// Machine 1, which has reported `loaded` and needs `planned`.
data Line { boss: TestClient, ann: TestClient, machine: TestClient, moves: List<Move> }

fn set_up(loaded: Str, planned: Str) -> Line {
  boss = signed_in("boss")
  machine = new_key(boss, new_machine(boss, "One"))
  expect put_report(machine, loaded).status() == 200
  moves = moves_in(put_plan(boss, 1, planned))
  Line { ann: new_operator(boss, "ann"), boss, machine, moves }
}

fn reels(letters: Str) -> List<Reel> { drawn(letters).stand_in().slots }

fn put_job(client: TestClient, id: Int, job: Str, slots: [Reel]) -> Reply {
  client.put("/machines/{id}/plan", json.object().put("job", job).put("slots", slots).finish())
}

pub fn put_plan(client: TestClient, id: Int, letters: Str) -> Reply {
  put_job(client, id, "job {letters}", reels(letters))
}

fn put_reels(machine: TestClient, slots: [Reel], spare: Spare = :unseen) -> Reply {
  machine.put("/report", match spare {
    :unseen => json.object().put("slots", slots).finish()
    :empty => json.encode(Listing { slots, spare: none })
    :holds(part) => json.encode(Listing { slots, spare: part })
  })
}

pub fn put_report(machine: TestClient, letters: Str, spare: Spare = :unseen) -> Reply {
  put_reels(machine, reels(letters), spare)
}

table Fault        | body: Str {
  slot_twice       | `{"slots":[{"slot":1,"part":"A"},{"slot":1,"part":"B"}]}`
  slot_twice_alike | `{"slots":[{"slot":1,"part":"A"},{"slot":1,"part":"A"}]}`
  unread_spare     | `{"slots":[{"slot":1,"part":"A"}],"spare":""}`
  unread_label     | `{"slots":[{"slot":1,"part":""}]}`
  no_such_slot     | `{"slots":[{"slot":-1,"part":"A"}]}`
  odd_field        | `{"slots":[],"a\u0000b":1}`
  cut_short        | `{"slots":[`
}

fn put_bad_report(machine: TestClient, fault: Fault) -> Reply { machine.put("/report", fault.body) }

// The test client leaves out an empty idempotency key, and the server trims this one.
const empty_key: Str = " "

fn send(client: TestClient, move: Move) -> Reply {
  client.post("/machines/1/confirmations", json.encode(move))
}

// Sends a scan such as "B spare".
fn scan(client: TestClient, words: Str) -> Reply {
  [part, to] = words.words().list() else panic("a scan has two words")
  body = json.object().put("part", part).put("to", place_named(to)).finish()
  client.post("/machines/1/confirmations", body)
}

// ## Replies

fn moves_in(reply: Reply) -> List<Move> { json.decode<List<Move>>(reply.json_at("moves")) }

fn layout_in(reply: Reply) -> Layout {
  layout = json.decode<Layout>(reply.json_at("layout"))
  expect reply.json_at("layout") == json.encode(layout)
  expect layout.stand_in().slots.map(reel => reel.slot).is_sorted()
  layout
}

fn confirmed_in(reply: Reply) -> List<Move> {
  expect reply.status() == 200
  json.decode<List<Move>>(reply.json_at("confirmed"))
}

fn is_not_next(reply: Reply) -> Bool {
  reply.status() == 409 and reply.text_at("code") == "not_next"
}

fn needs_from(reply: Reply) -> Bool {
  reply.status() == 409 and reply.text_at("code") == "from_needed"
}

fn stands_refused(machine: Reply, refusal: Reply) -> Bool {
  machine.text_at("status") == "needs_report"
    and machine.json_at("moves") == "null"
    and machine.text_at("report_error") == refusal.text_at("error")
}

// ## Plans and reports

test "the admin sets one machine's plan, and operators see it" {
  with_server(() => {
    boss = signed_in("boss")
    (id, other) = (new_machine(boss, "One"), new_machine(boss, "Two"))
    ann = new_operator(boss, "ann")
    expect put_plan(ann, id, "AB").status() == 403
    expect put_plan(boss, 99, "AB").status() == 404 and ann.get("/machines/99").status() == 404

    expect put_plan(boss, id, "AB").status() == 200
    expect put_plan(boss, id, ".C").status() == 200
    expect ann.get("/machines/{id}").text_at("job") == "job .C"
    expect ann.get("/machines/{id}").json_at("plan") == `[{"slot":2,"part":"C"}]`
    expect ann.get("/machines/{other}").json_at("plan") == "null"
  })
}

test "a plan that no machine could hold is refused" {
  with_server(() => {
    boss = signed_in("boss")
    path = "/machines/{new_machine(boss, "One")}"
    refused: [(Str, Str)] = [
      (`{"slot":1,"part":"A"},{"slot":1,"part":"B"}`, "slots[1] repeats a slot"),
      (`{"slot":1,"part":"A"},{"slot":1,"part":"A"}`, "slots[1] repeats a slot"),
      (`{"slot":-1,"part":"A"}`, "slots[0].slot"),
      (`{"slot":1,"part":" "}`, "slots[0].part"),
      (`{"slot":1,"part":"A\u0000"}`, "NUL"),
    ]
    for (slots, reason) in refused {
      reply = boss.put("{path}/plan", "\{\"job\":\"J\",\"slots\":[{slots}]}")
      expect reply.status() == 400 and reply.contains(reason)
    }

    expect boss.get(path).json_at("plan") == "null"
  })
}

test "a report replaces the layout, and the spare slot's part is remembered if it can't be seen" {
  with_server(() => {
    boss = signed_in("boss")
    machine = new_key(boss, new_machine(boss, "One"))
    full = `{"slots":[{"slot":1,"part":"A"}],"spare":"S"}`
    expect machine.put("/report", full).json_at("layout") == full
    expect layout_in(put_report(machine, ".B")) == drawn(".B", spare: "S")
    expect layout_in(put_report(machine, "SB")) == drawn("SB")

    twice = `{"slots":[{"slot":1,"part":"A"}],"spare":"A"}`
    expect machine.put("/report", twice).json_at("layout") == twice
    empty = `{"slots":[],"spare":null}`
    expect machine.put("/report", empty).json_at("layout") == empty

    expect machine.put("/report", "\{}").status() == 400
    expect boss.get("/machines/1").json_at("layout") == empty
  })
}

test "there are moves once there's a report and a plan, and none once they match" {
  with_server(() => {
    boss = signed_in("boss")
    id = new_machine(boss, "One")
    machine = new_key(boss, id)
    expect boss.get("/machines/{id}").text_at("status") == "needs_report"
    unplanned = put_report(machine, "ABX")
    expect unplanned.text_at("status") == "needs_plan" and unplanned.json_at("moves") == "null"

    planned = put_plan(boss, id, "BAN")
    expect planned.text_at("status") == "needs_moves"
    expect planned.json_at("misplaced") == `["X","N","A","B"]`
    expect planned.json_at("cycles") == `[["B","A"]]`
    expect moves_in(planned) == moves_of("X 3 holding, N holding 3, B 2 spare, A 1 2, B spare 1")

    expect moves_in(put_report(machine, "ABN")) == moves_in(planned)[2..]
    done = put_report(machine, "BAN")
    expect done.text_at("status") == "ready" and moves_in(done).is_empty()
    expect put_plan(boss, id, "").text_at("status") == "needs_moves"
  })
}

test "moves are confirmed in turn, across a restart, and the machine has the last word" {
  with_server(() => {
    Line { ann, machine, moves, .. } = set_up("ABX", "BAN")
    expect is_not_next(send(ann, moves[1]))
    expect send(machine, moves[0]).status() == 401 and send(anonymous(), moves[0]).status() == 401
    expect ann.post("/machines/9/confirmations", json.encode(moves[0])).status() == 404

    for made, move in moves {
      reply = send(ann, move)
      expect moves_in(reply) == moves[made + 1..]
      expect confirmed_in(reply) == moves[..=made]
      kill()
      start([])
    }

    expect ann.get("/machines/1").text_at("status") == "needs_report"
    slip = put_report(machine, "BA.N")
    expect slip.text_at("status") == "needs_moves" and slip.int_at("confirmed.size") == 0
    expect moves_in(slip) == moves_of("N 4 3")
    expect put_report(machine, "BAN").text_at("status") == "ready"
  })
}

test "a new list starts from the moves made, and only the last list's next move still counts" {
  with_server(() => {
    Line { boss, ann, moves, .. } = set_up("AB", "BA")
    expect send(ann, moves[0]).status() == 200
    expect moves_in(put_plan(boss, 1, "AB")) == moves_of("B spare 2")
    expect send(ann, moves[1]).status() == 200
    expect send(ann, moves[2]).status() == 409
  })
}

test "a move counts once when several operators confirm it at once" {
  with_server(() => {
    Line { boss, ann, moves, .. } = set_up("AB", "BA")
    simulate(only: [], () => {
      for move in moves {
        statuses = tasks.map_index(3, i => send(if i == 0 { boss } else { ann }, move).status())
        expect statuses == [200, 200, 200]
      }
    })

    expect confirmed_in(ann.get("/machines/1")) == moves
  })
}

test "a confirmation and the report that shows it may come in either order" {
  with_server(() => {
    Line { ann, machine, moves, .. } = set_up("AB.", ".AB")
    simulate(only: [], () => {
      statuses = tasks.map_index(2, i => {
        if i == 0 { send(ann, moves[0]).status() } else { put_report(machine, "A.B").status() }
      })

      expect statuses == [200, 200]
    })

    now = ann.get("/machines/1")
    expect moves_in(now) == moves[1..] and now.int_at("confirmed.size") == 0
  })
}

test "a retry counts once, whatever went wrong with the first try" {
  with_server(() => {
    Line { ann, moves, .. } = set_up("AB", "BA")
    _ = simulate(() => send(ann, moves[0]))
    expect becomes_true(1m, () => send(ann, moves[0]).end is :status(200))

    now = ann.get("/machines/1")
    expect confirmed_in(now) == moves[..1]
    expect layout_in(now) == drawn("A", spare: "B")
  })
}

test "a late retry under the same idempotency key doesn't overrule the machine" {
  with_server(() => {
    Line { ann, machine, moves, .. } = set_up("A.", ".A")
    once = ann.with_header("idempotency-key", "first move")
    expect moves_in(send(once, moves[0])).is_empty()
    expect moves_in(put_report(machine, "A.")) == moves
    expect moves_in(send(once, moves[0])) == moves
  })
}

fn reported_at(reply: Reply) -> Moment? { time.parse(reply.text_at("reported_at")) }

test "reported_at is when the last report was taken, whatever has happened since" {
  with_server(() => {
    Line { boss, ann, machine, moves } = set_up("AB", "BA")
    wait(1m)
    once = machine.with_header("idempotency-key", "a report")
    (sent, first, answered) = (Clock.now(), reported_at(put_report(once, "AB")), Clock.now())
    expect first is some(at) and sent <= at <= answered

    wait(1m)
    expect reported_at(send(ann, moves[0])) == first
    expect reported_at(put_plan(boss, 1, "BA")) == first
    expect put_bad_report(machine, :slot_twice).status() == 400

    // A repeat isn't a new report, so it doesn't undo the move either.
    expect confirmed_in(put_report(once, "AB")) == moves[..1]
    expect reported_at(ann.get("/machines/1")) == first

    // A new one counts even if nothing has changed.
    later = Clock.now()
    expect reported_at(put_report(machine, "A")) is some(again) and again >= later
    expect boss.get("/machines/{new_machine(boss, "Two")}").json_at("reported_at") == "null"
  })
}

test "a move that a report caught halfway is confirmed, even after a restart" {
  with_server(() => {
    Line { ann, machine, moves, .. } = set_up("AB", ".AB")
    expect moves_in(put_report(machine, "A")) == [moves[1], Move { ..moves[0], from: :holding }]
    kill()
    start([])

    reply = send(ann, moves[0])
    expect layout_in(reply) == drawn("A.B") and moves_in(reply) == moves[1..]
  })
}

test "a machine that reported before moves under way were saved carries on" {
  rows: [Sql] = [
    "insert into machine (name) values ('One')",
    `insert into loading values (1, '{"slots":[{"slot":1,"part":"A"}],"spare":null}', now())`,
  ]
  with_old_rows(Migrations.steps[..10], rows, () => {
    boss = signed_in("boss")
    moves = moves_in(put_plan(boss, 1, ".A"))
    expect layout_in(send(boss, moves[0])) == drawn(".A")
  })
}

// A report may show anything, as one that's late does.
type Step =
  | plan(Choice)
  | report(Choice)
  | bad_report(Fault)
  | keyed_report(Key, Choice)
  | confirm_next
  | confirm_last
  | confirm_old
  | repeat

type Choice = Int where 0 <= it <= 3
type Steps = List<Step> where it.size <= 12

const choices: [Str] = ["ABX", "BA.", ".AB", "A.."]

table Key | header: Str | is_odd: Bool {
  first   | "k"         | false
  second  | "clé"       | false
  empty   | empty_key   | true
}

// All that's been sent to machine 1 since the last report that was accepted.
data History {
  planned: Str,
  reported: Str,
  confirmed: List<Move> = [],
  // What the latest report was told, if it was refused.
  refusal: Text? = none,
  // The moves that were next as a plan or a report changed that, since the last that was recorded.
  old_moves: List<Move> = [],
  // The report that was accepted under each idempotency key.
  keyed: Map<Key, Choice> = Map(),
}

fn History.was_refused(self) -> Bool { @refusal is not none }

fn History.check(self, reply: Reply) {
  var feeders = Map.of(reels(@reported), reel => (reel.slot, reel.part))
  for move in @confirmed {
    if move.from is :slot(slot) { expect feeders.swap_remove(slot) == move.part }
    if move.to is :slot(slot) {
      expect not feeders.has(slot)
      feeders[slot] = move.part
    }
  }

  shown = json.decode<List<Reel>>(reply.json_at("layout.slots"))
  expect Map.of(shown, reel => (reel.slot, reel.part)) == feeders
  expect confirmed_in(reply) == @confirmed

  // Operators are only told to start the job, or to move a reel, on the machine's latest word.
  is_ready = @reported == @planned and @confirmed.is_empty() and not @was_refused()
  expect (reply.text_at("status") == "ready") == is_ready
  for field in ["moves", "misplaced", "cycles"] {
    expect (reply.json_at(field) == "null") == @was_refused()
  }

  if @was_refused() { expect reply.text_at("status") == "needs_report" }
  expect json.decode<Text?>(reply.json_at("report_error")) == @refusal
}

// Sends a move that was next under an earlier plan, and returns whether it should be recorded.
fn History.confirm_old(edit self, client: TestClient, move: Move) -> Bool {
  layout = layout_in(client.get("/machines/1"))
  from = layout.place_of(move.part)
  next = changeover.between(layout, drawn(@planned)).moves.first()
  is_wrong_reel = move.to == :holding
    and next is some(other)
    and other == Move { ..move, part: other.part }
    and other != move
  reply = send(client, move)
  is_repeat = from == move.to or (move.to == :holding and from is :slot(_) and from != move.from)
  if is_repeat and is_wrong_reel {
    expect is_not_next(reply)
  } else if is_repeat {
    @check(reply)
    @old_moves.retain(other => other.part != move.part or other.to != move.to)
  } else if layout.part_in(move.to) is not none or (from is :slot(_) and from != move.from) {
    expect is_not_next(reply)
  } else {
    @record(Move { ..move, from })
    @check(reply)
    return true
  }

  false
}

fn History.record(edit self, move: Move) {
  @confirmed.push(move)
  @old_moves.clear()
}

fn History.accept(edit self, choice: Choice, before: Layout) {
  (now, plan) = (drawn(choices[choice]), drawn(@planned))
  if changeover.between(before, plan).moves.first() is some(next)
      and changeover.between(now, plan).moves.first() != next
      and (next.from == :holding or now.part_in(next.from) == next.part)
      and now.part_in(next.to) != next.part {
    @old_moves.push(next)
  }

  self = History { ..self, reported: choices[choice], confirmed: [], refusal: none }
}

// Whatever a machine is refused for, operators see what it was told.
fn History.refuse(edit self, reply: Reply, status: Int) {
  expect reply.status() == status
  @refusal = reply.text_at("error")
}

test "a machine shows its last report, changed by just the moves confirmed since" (steps: Steps) {
  check_steps(steps)
}

// Choice 1 matches the plan.
test "whatever keys its reports have, a machine is only ready if its latest was accepted" {
  first = Step.keyed_report(each(Key.all), 1)
  check_steps([first, :keyed_report(each(Key.all), each(1, 2)), first, :report(1), first])
}

fn check_steps(steps: Steps) {
  with_server(() => {
    Line { boss, ann, machine, .. } = set_up("ABX", "BA.")
    var history = History { planned: "BA.", reported: "ABX" }, last: Move? = none
    other = put_report(new_key(boss, new_machine(boss, "Two")), "ABX").body
    var moves = List<Move>()  // What's left of the last list that the operator was shown.
    for step in steps {
      before = ann.get("/machines/1")
      if not history.was_refused() { moves = moves_in(before) }
      match step {
        :plan(choice) => {
          // The reply has no moves while a report stands refused, so this asks the planner.
          until_now = changeover.between(layout_in(before), drawn(history.planned))
          if choices[choice] != history.planned and until_now.moves.first() is some(next) {
            history.old_moves.push(next)
          }

          history.planned = choices[choice]
          last = none
          moves.clear()
          history.check(put_plan(boss, 1, history.planned))
        }
        :report(choice) => {
          history.accept(choice, layout_in(before))
          last = none
          history.check(put_report(machine, history.reported, spare: :empty))
        }
        :bad_report(fault) => history.refuse(put_bad_report(machine, fault), 400)
        :keyed_report(key, choice) => {
          reply = put_report(
            machine.with_header("idempotency-key", key.header),
            choices[choice],
            spare: :empty,
          )
          if key.is_odd {
            history.refuse(reply, 400)
          } else if history.keyed.get(key) is some(earlier) {
            if earlier == choice { history.check(reply) } else { history.refuse(reply, 409) }
          } else {
            history.keyed[key] = choice
            history.accept(choice, layout_in(before))
            last = none
            history.check(reply)
          }
        }
        :confirm_next => if not moves.is_empty() {
          next = moves.remove(0)
          history.record(next)
          last = next
          reply = send(ann, next)
          history.check(reply)
          if not history.was_refused() { expect moves_in(reply) == moves }
        }
        :confirm_last => if moves.size > 1 {
          move = moves[moves.size - 1]
          if not history.old_moves.has(move) {
            expect is_not_next(send(ann, move))
          } else if history.confirm_old(ann, move) {
            last = move
            moves.clear()
          }
        }
        :confirm_old => if not history.old_moves.is_empty() {
          move = copy history.old_moves[0]
          if history.confirm_old(ann, move) {
            last = move
            moves.clear()
          }
        }
        :repeat => if last is some(move) { history.check(send(boss, move)) }
      }

      history.check(ann.get("/machines/1"))
    }

    expect ann.get("/machines/2").body == other
  })
}

test "a plan that's repeated under the same idempotency key doesn't replace a newer one" {
  with_server(() => {
    Line { boss, .. } = set_up("AB", "BA")
    once = boss.with_header("idempotency-key", "a plan")
    expect put_plan(once, 1, "A").text_at("job") == "job A"
    expect put_plan(boss, 1, "B").text_at("job") == "job B"
    expect put_plan(once, 1, "A").text_at("job") == "job B"
  })
}

test "names that differ only in case are different parts" {
  with_server(() => {
    expect set_up("a", "A").moves == moves_of("a 1 holding, A holding 1")
  })
}

test "after 10,000 confirmations with no report, the next is told that one is needed" {
  rows: [Sql] = [
    "insert into machine (name) values ('One')",
    `insert into loading values (1, '{"slots":[{"slot":1,"part":"A"}],"spare":null}', now())`,
    `insert into confirmed_move (machine_id, move) select 1, '{"part":"B","from":"spare","to":"holding"}' from generate_series(1, 9999)`,
  ]
  with_old_rows(Migrations.steps, rows, () => {
    boss = signed_in("boss")
    moves = moves_in(put_plan(boss, 1, "N"))
    expect send(boss, moves[0]).int_at("confirmed.size") == 10_000

    refused = send(boss, moves[1])
    expect refused.status() == 409 and refused.text_at("code") == "report_needed"
    expect put_report(new_key(boss, 1), "").status() == 200
    expect send(boss, moves[1]).int_at("confirmed.size") == 1
  })
}

test "a machine that reports one slot twice isn't ready, and gets no moves until it's put right" {
  with_server(() => {
    Line { boss, ann, machine, .. } = set_up("AB", "AB")
    expect put_reels(machine, reels("AB") + reels(".A")).text_at("code") == "duplicate_slot"
    expect ann.get("/machines/1").text_at("status") == "needs_report"

    // The older report has slot 3 empty.
    expect put_plan(boss, 1, "A.B").json_at("moves") == "null"
    expect moves_in(put_report(machine, "AB")) == moves_of("B 2 3")
  })
}

test "a refusal outlasts a restart, but doesn't lose the spare slot's part or use up its key" {
  with_server(() => {
    Line { ann, machine, moves, .. } = set_up("AB", "BA")
    expect put_bad_report(anonymous(), :slot_twice).status() == 401
    expect moves_in(send(ann, moves[0])) == moves[1..]

    once = machine.with_header("idempotency-key", "a report")
    expect put_bad_report(once, :slot_twice).status() == 400
    kill()
    start([])
    expect ann.get("/machines/1").text_at("status") == "needs_report"
    expect moves_in(put_report(once, "A")) == moves[1..]
  })
}

test "a good report and a bad one may come at once, and the good one is kept" {
  with_server(() => {
    Line { ann, machine, .. } = set_up("AB", "BA")
    simulate(only: [], () => {
      statuses = tasks.map_index(2, i => {
        if i == 0 { return put_report(machine, "BA").status() }
        put_bad_report(machine, :slot_twice).status()
      })

      expect statuses == [200, 400]
    })

    expect layout_in(ann.get("/machines/1")) == drawn("BA")
  })
}

test "a report that's sent again under its key counts once, whatever went wrong with the first try" {
  with_server(() => {
    Line { ann, machine, .. } = set_up("AB", "BA")
    once = machine.with_header("idempotency-key", "a report")
    _ = simulate(() => put_report(once, "ABX"))
    expect becomes_true(1m, () => put_report(once, "ABX").end is :status(200))

    expect send(ann, move_of("X 3 holding")).status() == 200
    expect layout_in(put_report(once, "ABX")) == drawn("AB")
  })
}

// ## A plan that changes between a move and its confirmation

const park_b = move_of("B 2 spare")

const after_parking_b = moves_of("B spare 2, D 4 spare, C 3 4, D spare 3")

// The plan is corrected while `park_b` is next.
fn set_up_corrected() -> Line {
  line = set_up("ABCD", "BACD")
  expect line.moves[0] == park_b
  moves = moves_in(put_plan(line.boss, 1, "ABDC"))
  Line { ..line, moves }
}

test "the move that was next when the plan changed counts, and only once" {
  with_server(() => {
    Line { ann, .. } = set_up_corrected()
    for _ in 0..2 {
      reply = send(ann, park_b)
      expect reply.status() == 200 and moves_in(reply) == after_parking_b
      expect confirmed_in(reply) == [park_b]
    }
  })
}

test "a move keeps its turn through a new plan, a report and a restart" {
  with_server(() => {
    Line { ann, machine, .. } = set_up_corrected()
    expect put_report(machine, "A.CD").status() == 200
    kill()
    start([])

    reply = send(ann, park_b)
    expect reply.status() == 200 and moves_in(reply) == after_parking_b
    expect confirmed_in(reply) == [Move { ..park_b, from: :holding }]
  })
}

test "a move keeps its turn even if the new job doesn't need its part, which then comes off" {
  with_server(() => {
    Line { boss, ann, machine, .. } = set_up_corrected()
    expect put_plan(boss, 1, "A.CD").status() == 200
    take_off = move_of("B spare holding")
    expect moves_in(send(ann, park_b)) == [take_off]

    reported = put_report(machine, "A.CD")
    expect moves_in(reported) == [take_off] and reported.text_at("status") == "needs_moves"
  })
}

test "an old list's later moves get no turn, and its next loses it once another is recorded" {
  with_server(() => {
    Line { ann, moves, .. } = set_up_corrected()
    expect is_not_next(send(ann, move_of("A 1 2")))
    expect moves == after_parking_b[1..]
    for move in moves { expect send(ann, move).status() == 200 }

    late = send(ann, park_b)
    expect is_not_next(late)
  })
}

test "a move from the last plan's list counts only if its slot is still free" {
  with_server(() => {
    Line { boss, ann, machine, moves } = set_up("A", "AB")
    expect moves == moves_of("B holding 2")
    expect put_plan(boss, 1, "AC").status() == 200
    if each(false, true) {
      expect put_report(machine, "AC").status() == 200
      refused = send(ann, moves[0])
      expect is_not_next(refused)
      expect ann.get("/machines/1").text_at("status") == "ready"
    } else {
      expect moves_in(send(ann, moves[0])) == moves_of("B 2 holding, C holding 2")
    }
  })
}

test "a new plan and two confirmations of the next move may come at once, and it counts once" {
  with_server(() => {
    Line { boss, ann, .. } = set_up("ABCD", "BACD")
    simulate(only: [], () => {
      statuses = tasks.map_index(3, i => {
        if i == 0 { put_plan(boss, 1, "ABDC").status() } else { send(ann, park_b).status() }
      })

      expect statuses == [200, 200, 200]
    })

    now = ann.get("/machines/1")
    expect moves_in(now) == after_parking_b and confirmed_in(now) == [park_b]
  })
}

// ## Refusals that operators can act on

test "confirming the wrong reel to the holding area is refused, and a repeat of the right one isn't" {
  with_server(() => {
    Line { ann, machine, moves, .. } = set_up("ABX", "BA")
    take_off = move_of("X 3 holding")
    expect moves[0] == take_off

    before = ann.get("/machines/1").body
    wrong = send(ann, Move { ..take_off, part: "Xx" })
    expect is_not_next(wrong)
    expect ann.get("/machines/1").body == before

    for _ in 0..2 { expect confirmed_in(send(ann, take_off)) == [take_off] }

    expect put_report(machine, "AB").status() == 200
    expect send(ann, take_off).status() == 200
  })
}

test "operators see why a machine's first report was refused, until it sends a good one" {
  with_server(() => {
    boss = signed_in("boss")
    (machine, ann) = (new_key(boss, new_machine(boss, "One")), new_operator(boss, "ann"))
    expect ann.get("/machines/1").json_at("report_error") == "null"

    expect put_bad_report(machine, :slot_twice).status() == 400
    (refused, planned) = (ann.get("/machines/1"), put_plan(boss, 1, "AB"))
    kill()
    start([])
    for reply in [refused, planned, ann.get("/machines/1")] {
      expect reply.text_at("status") == "needs_report"
      expect reply.text_at("report_error") == "slots[1] repeats a slot."
    }

    good = put_report(machine, "AB")
    expect good.text_at("status") == "ready" and good.json_at("report_error") == "null"
  })
}

test "a refusal that was recorded without its message is still shown" {
  rows: [Sql] = [
    "insert into machine (name) values ('One'), ('Two')",
    `insert into loading (machine_id, layout, reported_at, is_outdated) select id, '{"slots":[],"spare":null}', now(), id = 1 from machine`,
  ]
  with_old_rows(Migrations.steps[..12], rows, () => {
    boss = signed_in("boss")
    expect boss.get("/machines/1").text_at("report_error") == "The report was refused."
    expect boss.get("/machines/2").json_at("report_error") == "null"
    expect put_report(new_key(boss, 1), "A").json_at("report_error") == "null"
  })
}

test "a refusal's message isn't shown if it was left behind by a later good report" {
  rows: [Sql] = [
    "insert into machine (name) values ('One')",
    `insert into loading (machine_id, layout, reported_at) values (1, '{"slots":[],"spare":null}', now())`,
    "insert into refused_report values (1, 'An old refusal.')",
  ]
  with_old_rows(Migrations.steps[..14], rows, () => {
    planned = put_plan(signed_in("boss"), 1, "")
    expect planned.text_at("status") == "ready" and planned.json_at("report_error") == "null"
  })
}

test "a machine that has never had a good report shows just what its latest was told" {
  with_server(() => {
    boss = signed_in("boss")
    (machine, other) = (new_key(boss, new_machine(boss, "One")), new_machine(boss, "Two"))
    for fault in Fault.all {
      told = put_bad_report(machine, fault).text_at("error")
      expect boss.get("/machines/1").text_at("report_error") == told
    }

    expect boss.get("/machines/{other}").json_at("report_error") == "null"
  })
}

// ## Several reels of the same part

test "a part may be loaded twice, and a confirmation names which reel moved" {
  with_server(() => {
    Line { boss, ann, machine, .. } = set_up("AAB", "AAB")
    expect ann.get("/machines/1").text_at("status") == "ready"
    expect moves_in(put_plan(boss, 1, "ABA")) == moves_of("B 3 spare, A 2 3, B spare 2")
    expect send(ann, move_of("B 3 spare")).status() == 200
    expect is_not_next(send(ann, move_of("A 1 3")))

    refused = put_bad_report(machine, :slot_twice_alike)
    expect refused.status() == 400 and refused.text_at("code") == "duplicate_slot"
  })
}

test "cycles that share a part are one, and its list lasts across restarts" {
  with_server(() => {
    Line { ann, moves, .. } = set_up("ABAC", "BACA")
    expect moves == moves_of("B 2 spare, A 3 2, C 4 3, A 1 4, B spare 1")
    expect ann.get("/machines/1").json_at("misplaced") == `["A","C","A","B"]`
    expect ann.get("/machines/1").json_at("cycles") == `[["B","A","C","A"]]`
    for made, move in moves {
      expect moves_in(send(ann, move)) == moves[made + 1..]
      kill()
      start([])
      expect moves_in(ann.get("/machines/1")) == moves[made + 1..]
    }
  })
}

test "the reel that moves first is one that leaves no cycle" {
  with_server(() => {
    Line { boss, ann, moves, .. } = set_up("AAB", ".BA")
    expect moves == moves_of("A 2 holding, B 3 2, A 1 3")
    expect ann.get("/machines/1").json_at("cycles") == "[]"
    expect moves_in(put_plan(boss, 1, ".BAA")) == moves_of("A 2 4, B 3 2, A 1 3")
  })
}

test "a slot is filled from a feeder, then from the holding area, then from the spare slot" {
  with_server(() => {
    Line { boss, ann, machine, moves } = set_up("AB", "BAA")
    expect moves == moves_of("A 1 3, B 2 1, A holding 2")
    expect ann.get("/machines/1").json_at("cycles") == "[]"

    expect put_report(machine, "AB", spare: :holds("A")).status() == 200
    expect moves_in(put_plan(boss, 1, "BA")) == moves_of("A 1 holding, B 2 1, A spare 2")
    expect put_report(machine, "A", spare: :holds("A")).status() == 200
    expect moves_in(put_plan(boss, 1, "AAA")) == moves_of("A holding 2, A spare 3")
  })
}

test "surplus reels come off in turn, and one at a time however many operators confirm" {
  with_server(() => {
    Line { boss, ann, machine, moves } = set_up("AAA", "A")
    expect moves == moves_of("A 2 holding, A 3 holding")
    expect is_not_next(send(ann, moves[1]))
    simulate(only: [], () => {
      statuses = tasks.map_index(3, i => send(if i == 0 { boss } else { ann }, moves[0]).status())
      expect statuses == [200, 200, 200]
    })

    again = send(ann, moves[0])
    expect confirmed_in(again) == moves[..1] and moves_in(again) == moves[1..]
    expect put_report(machine, "A").text_at("status") == "ready"
    expect send(ann, moves[1]).text_at("status") == "ready"
  })
}

test "an unseen spare slot holds one reel of a part while another is in a feeder" {
  with_server(() => {
    Line { ann, machine, moves, .. } = set_up("BAA", "ABA")
    expect moves == moves_of("A 2 spare, B 1 2, A spare 1")
    for _ in 0..2 {
      reply = put_report(machine, "B.A")
      expect layout_in(reply) == drawn("B.A", spare: "A") and moves_in(reply) == moves[1..]
    }

    expect confirmed_in(send(ann, moves[0])).is_empty()
    done = put_report(machine, "ABA")
    expect done.text_at("status") == "ready" and layout_in(done) == drawn("ABA")
  })
}

test "a reel in the operator's hand keeps its turn, across a restart, though another is loaded" {
  with_server(() => {
    Line { ann, machine, .. } = set_up("AA", "A.A")
    expect put_report(machine, "A").status() == 200
    kill()
    start([])

    reply = send(ann, move_of("A 2 3"))
    expect confirmed_in(reply) == moves_of("A holding 3")
    expect moves_in(reply).is_empty()
  })
}

test "fetching a second reel keeps its turn through a new plan" {
  with_server(() => {
    Line { boss, ann, .. } = set_up("A", "AA")
    expect put_plan(boss, 1, "AB").status() == 200
    expect moves_in(send(ann, move_of("A holding 2"))) == moves_of("A 2 holding, B holding 2")
  })
}

test "1,000 reels of two parts that all trade places are one cycle" {
  with_server(() => {
    Line { boss, machine, .. } = set_up("", "")
    (loaded, planned) = (alternating("A", "B"), alternating("B", "A"))
    expect put_reels(machine, loaded).status() == 200
    reply = put_job(boss, 1, "J", planned)
    moves = moves_in(reply)
    expect moves.size == 1_001 and reply.int_at("misplaced.size") == 1_000
    expect reply.int_at("cycles.size") == 1
    expect moves[..3] == moves_of("B 1 spare, A 0 1, B 3 0")
    expect moves[999..] == moves_of("A 998 999, B spare 998")
  })
}

fn alternating(even: Text, odd: Text) -> List<Reel> {
  List.filled_by(1_000, slot => Reel { slot, part: if slot % 2 == 0 { even } else { odd } })
}

test "machines that were saved halfway through a move, with one reel of each part, carry on" {
  rows: [Sql] = [
    "insert into machine (name) values ('One'), ('Two'), ('Three')",
    `insert into plan select id, 'J', '{"slots":[{"slot":1,"part":"A"}],"spare":null}' from machine`,
    `insert into loading values (1, '{"slots":[],"spare":null}', now())`,
    `insert into loading values (2, '{"slots":[],"spare":"A"}', now())`,
    `insert into loading values (3, '{"slots":[{"slot":4,"part":"A"}],"spare":null}', now())`,
    `update loading set held_over = '[{"part":"A","from":{"slot":2},"to":{"slot":3}}]'`,
  ]
  with_old_rows(Migrations.steps[..14], rows, () => {
    boss = signed_in("boss")
    replies = [1, 2, 3].map(id => {
      boss.post("/machines/{id}/confirmations", json.encode(move_of("A 2 3")))
    })

    expect confirmed_in(replies[0]) == moves_of("A holding 3")
    expect confirmed_in(replies[1]) == moves_of("A spare 3")
    expect is_not_next(replies[2])
  })
}

// ## Confirming a move by a scan

test "a whole changeover is confirmed by scans, and each is recorded with its from" {
  with_server(() => {
    Line { ann, machine, .. } = set_up("ABX", "BA")
    for words in ["X holding", "B spare", "A 2", "B 1"] { expect scan(ann, words).status() == 200 }

    now = ann.get("/machines/1")
    expect confirmed_in(now) == moves_of("X 3 holding, B 2 spare, A 1 2, B spare 1")
    expect now.text_at("status") == "needs_report"
    expect put_report(machine, "BA").text_at("status") == "ready"
  })
}

test "a scan counts in its turn, and once, whichever way it's sent again" {
  with_server(() => {
    Line { ann, moves, .. } = set_up("ABX", "BA")
    expect is_not_next(scan(ann, "A holding")) and is_not_next(scan(ann, "B spare"))
    for _ in 0..2 { expect confirmed_in(scan(ann, "X holding")) == moves[..1] }
    for _ in 0..2 { expect confirmed_in(scan(ann, "B spare")) == moves[..2] }
    expect confirmed_in(send(ann, move_of("B 2 spare"))) == moves[..2]
  })
}

test "a null from is a scan, which is a repeat once a report has shown its move" {
  with_server(() => {
    Line { ann, machine, .. } = set_up("AAB", "ABA")
    expect scan(ann, "B spare").status() == 200
    reply = ann.post("/machines/1/confirmations", `{"part":"A","from":null,"to":{"slot":3}}`)
    expect confirmed_in(reply) == moves_of("B 3 spare, A 2 3")

    expect put_report(machine, "A.A").status() == 200
    again = scan(ann, "A 3")
    expect confirmed_in(again).is_empty() and moves_in(again) == moves_of("B spare 2")
  })
}

test "a scan confirms a move that a report caught halfway" {
  with_server(() => {
    Line { ann, machine, .. } = set_up("A", ".A")
    expect put_report(machine, "").status() == 200
    reply = scan(ann, "A 2")
    expect confirmed_in(reply) == moves_of("A holding 2") and moves_in(reply).is_empty()
  })
}

test "a scan confirms a move that kept its turn through a new plan" {
  with_server(() => {
    Line { boss, ann, .. } = set_up("AB", "BA")
    expect put_plan(boss, 1, "AB").status() == 200
    reply = scan(ann, "B spare")
    expect confirmed_in(reply) == moves_of("B 2 spare") and moves_in(reply) == moves_of("B spare 2")
  })
}

test "a scan that fits two reels changes nothing, and has to be sent with its from" {
  with_server(() => {
    Line { boss, ann, .. } = set_up("AA", "A.A")
    before = put_plan(boss, 1, ".AA").body
    expect needs_from(scan(ann, "A 3"))
    expect ann.get("/machines/1").body == before

    reply = send(ann, move_of("A 2 3"))
    expect confirmed_in(reply) == moves_of("A 2 3") and moves_in(reply) == moves_of("A 1 2")
  })
}

test "a scan needs a report, a part and a place" {
  with_server(() => {
    boss = signed_in("boss")
    machine = new_key(boss, new_machine(boss, "One"))
    expect put_plan(boss, 1, "AB").status() == 200
    expect is_not_next(scan(boss, "X holding"))
    expect scan(machine, "X holding").status() == 401

    bodies: [Str] = [
      `{"part":"X"}`,
      `{"part":"X","from":{"slot":3}}`,
      `{"part":"X","to":null}`,
      `{"to":"holding"}`,
      `{"from":{"slot":3},"to":"holding"}`,
      // A slip in `from` doesn't make it a scan.
      `{"part":"X","from":"","to":"holding"}`,
      `{"part":"X","form":{"slot":3},"to":"holding"}`,
    ]
    for body in bodies {
      expect boss.post("/machines/1/confirmations", body).status() == 400
    }
  })
}

test "a scan to the holding area never takes a second reel of its part off" {
  with_server(() => {
    Line { ann, machine, moves, .. } = set_up("AAA", "A")
    (is_confirmed, is_reported) = each((true, false), (true, true), (false, true))
    if is_confirmed { expect confirmed_in(scan(ann, "A holding")) == moves[..1] }
    if is_reported { expect put_report(machine, "A.A").status() == 200 }
    kill()
    start([])

    expect needs_from(scan(ann, "A holding"))
    expect moves_in(ann.get("/machines/1")) == moves[1..]
    expect moves_in(send(ann, moves[1])).is_empty()
    expect layout_in(scan(ann, "A holding")) == drawn("A")
  })
}

fn scan_at_once(line: Line, words: Str) -> List<Int> {
  tasks.map_index(3, i => scan(if i == 0 { line.boss } else { line.ann }, words).status()).sorted()
}

test "a move counts once when several operators scan it at once" {
  with_server(() => {
    line = set_up("AAAB", "AB")
    simulate(only: [], () => {
      expect scan_at_once(line, "A holding") == [200, 409, 409]
      expect confirmed_in(send(line.ann, line.moves[1])) == line.moves[..2]
      expect scan_at_once(line, "B 2") == [200, 200, 200]
    })

    expect confirmed_in(line.ann.get("/machines/1")) == moves_of("A 2 holding, A 3 holding, B 4 2")
  })
}

// ## A report that's refused for its idempotency key

test "a report under another's key stands refused, until a new one is accepted" {
  with_server(() => {
    Line { ann, machine, .. } = set_up("", "AB")
    once = machine.with_header("idempotency-key", "k")
    expect put_report(once, "AB").text_at("status") == "ready"

    refusal = put_report(once, "BA")
    expect refusal.status() == 409 and refusal.text_at("code") == "key_reused"
    expect refusal.header("x-key-conflict") == "key_reused" and not refusal.contains("partly-done")
    refused = ann.get("/machines/1")
    expect stands_refused(refused, refusal)

    retry = put_report(once, "AB")
    expect retry.status() == 200 and retry.body == refused.body
    good = put_report(machine, "AB")
    expect good.text_at("status") == "ready" and good.json_at("report_error") == "null"
  })
}

test "a report under an empty key stands refused, unless it isn't the machine's" {
  with_server(() => {
    Line { ann, machine, .. } = set_up("AB", "AB")
    stranger = with_key("key_made_up").with_header("idempotency-key", empty_key)
    expect put_report(stranger, "BA").status() == 401
    expect ann.get("/machines/1").text_at("status") == "ready"

    refusal = put_report(machine.with_header("idempotency-key", empty_key), "BA")
    expect refusal.status() == 400 and refusal.text_at("code") == "odd_key"
    expect not refusal.contains("partly-done")
    expect stands_refused(ann.get("/machines/1"), refusal)
  })
}

test "of two reports that race under one key, the second stands refused" {
  with_server(() => {
    Line { ann, machine, .. } = set_up("AB", "AB")
    once = machine.with_header("idempotency-key", "k")
    simulate(only: [], () => {
      statuses =
        tasks.map_index(2, i => put_report(once, if i == 0 { "AB" } else { "BA" }).status())
      expect statuses.sorted() == [200, 409]
    })

    expect ann.get("/machines/1").text_at("status") == "needs_report"
  })
}

test "a report of over 2 MiB counts as never sent, whatever its key" {
  with_server(() => {
    Line { ann, machine, .. } = set_up("AB", "AB")
    keyed = machine.with_header("idempotency-key", each("k", empty_key))
    expect keyed.put("/report", `{"slots":[]}` + " ".repeat(2 << 20)).status() == 413
    expect ann.get("/machines/1").text_at("status") == "ready"
  })
}

// ## The largest layouts

fn long_named(slot: Int, part: Int) -> Reel {
  Reel { slot, part: "🔩".repeat(96) + part.zero_pad(4) }
}

// A scene counts a request's steps against its limit. test/largest.py tries the real one.
test "a scan is recorded when 500 reels of one part trade places with 500 other parts" {
  with_server(() => {
    Line { boss, ann, machine, .. } = set_up("", "")
    loaded = List.filled_by(1_000, at => long_named(at + 1, max(at - 499, 0)))
    planned = List.filled_by(1_000, at => long_named(at + 1, if at < 500 { at + 1 } else { 0 }))
    expect put_reels(machine, loaded).status() == 200
    moves = moves_in(put_job(boss, 1, "J", planned))

    reply = scan(ann, "{moves[0].part} spare")
    expect confirmed_in(reply) == moves[..1] and moves_in(reply) == moves[1..]
  })
}

// ## A report that changes which move is next

// The first move is B from 3 to the holding area, and A runs out while it's being made.
fn set_up_run_out() -> Line {
  line = set_up("ABB", "B.A")
  expect line.moves[0] == move_of("B 3 holding")
  moves = moves_in(put_report(line.machine, ".BB"))
  expect moves[0] == move_of("B 2 holding")
  Line { ..line, moves }
}

test "the move that was next when another reel ran out counts, and only once" {
  with_server(() => {
    Line { ann, .. } = set_up_run_out()
    expect needs_from(scan(ann, "B holding"))
    replies = [
      send(ann, move_of("B 3 holding")),
      send(ann, move_of("B 3 holding")),
      scan(ann, "B holding"),
    ]
    for reply in replies {
      expect confirmed_in(reply) == moves_of("B 3 holding")
      expect moves_in(reply) == moves_of("B 2 1, A holding 3")
    }
  })
}

test "a fetch keeps its turn through reports and a restart" {
  with_server(() => {
    Line { ann, machine, .. } = set_up("AB", "ABC")
    for _ in 0..2 { expect put_report(machine, ".B").status() == 200 }
    kill()
    start([])

    reply = scan(ann, "C 3")
    expect confirmed_in(reply) == moves_of("C holding 3")
    expect moves_in(reply) == moves_of("A holding 1")
  })
}

test "a move that kept its turn through a report loses it once another is recorded" {
  with_server(() => {
    Line { ann, moves, .. } = set_up_run_out()
    expect confirmed_in(send(ann, moves[0])) == moves[..1]
    expect is_not_next(send(ann, move_of("B 3 holding")))
  })
}

test "a move out of an unseen spare slot keeps its turn when another reel runs out" {
  with_server(() => {
    Line { ann, machine, moves, .. } = set_up("CAB", "CBA")
    for move in moves[..2] { expect send(ann, move).status() == 200 }
    expect moves_in(put_report(machine, "..A")) == moves_of("C holding 1, B spare 2")
    expect confirmed_in(send(ann, moves[2])) == moves_of("B spare 2")
  })
}

test "a report that a reel has run out and two confirmations may come at once, and the move counts once" {
  with_server(() => {
    Line { boss, ann, machine, moves } = set_up("ABB", "B.A")
    simulate(only: [], () => {
      statuses = tasks.map_index(3, i => {
        if i == 0 { return put_report(machine, ".BB").status() }
        send(if i == 1 { boss } else { ann }, moves[0]).status()
      })

      // A report that comes after the move is recorded wins, and the move then has no turn.
      now = ann.get("/machines/1")
      if layout_in(now) == drawn(".B") {
        expect statuses == [200, 200, 200] and confirmed_in(now) == moves[..1]
      } else {
        expect layout_in(now) == drawn(".BB") and confirmed_in(now).is_empty()
        expect statuses is [200, 200, 200 | 409] | [200, 409, 200]
      }
    })
  })
}

// ## A scan to the holding area that fits no move

test "a scan is a repeat if a report showed its reel gone, even after a new plan and a restart" {
  with_server(() => {
    Line { boss, ann, machine, .. } = set_up("AA", "A")
    expect put_report(machine, "A").status() == 200
    reply = scan(ann, "A holding")
    expect reply.status() == 200 and reply.text_at("status") == "ready"

    expect put_report(machine, "A").status() == 200 and put_plan(boss, 1, "AB").status() == 200
    kill()
    start([])
    again = scan(ann, "A holding")
    expect confirmed_in(again).is_empty() and moves_in(again) == moves_of("B holding 2")
  })
}

test "a scan of a part that hasn't come off is refused, whether or not it's on the machine" {
  with_server(() => {
    Line { ann, machine, .. } = set_up("AXY", "A")
    expect is_not_next(scan(ann, "Z holding"))

    expect put_report(machine, "A.Y").status() == 200
    expect confirmed_in(scan(ann, "X holding")).is_empty()
    expect is_not_next(scan(ann, "Z holding")) and is_not_next(scan(ann, "A holding"))
    expect confirmed_in(scan(ann, "Y holding")) == moves_of("Y 3 holding")

    expect put_report(machine, "A").status() == 200
    again = scan(ann, "Y holding")
    expect again.status() == 200 and again.text_at("status") == "ready"
  })
}

test "reels that came off before losses were saved are still known to have" {
  rows: [Sql] = [
    "insert into machine (name) values ('One'), ('Two')",
    `insert into loading (machine_id, layout, reported_at) select id, '{"slots":[{"slot":1,"part":"A"}],"spare":null}', now() from machine`,
    `update loading set earlier_counts = '{"A":2}' where machine_id = 1`,
    `insert into confirmed_move (machine_id, move) values (1, '{"part":"X","from":{"slot":3},"to":"holding"}'), (2, '{"part":"Y","from":{"slot":3},"to":"holding"}')`,
  ]
  with_old_rows(Migrations.steps[..16], rows, () => {
    boss = signed_in("boss")
    expect put_report(new_key(boss, 1), "A").status() == 200
    expect scan(boss, "A holding").status() == 200 and scan(boss, "X holding").status() == 200
    expect is_not_next(scan(boss, "Y holding"))
  })
}

// ## Names, limits and idempotency keys

test "a part may have a place's name, and be in the first slot or the last" {
  with_server(() => {
    Line { boss, machine, .. } = set_up("", "")
    loaded = [Reel { slot: 0, part: "spare" }, Reel { slot: 999_999_999, part: "holding" }]
    planned = [Reel { slot: 0, part: "holding" }, Reel { slot: 999_999_999, part: "spare" }]
    expect put_reels(machine, loaded).status() == 200
    expect moves_in(put_job(boss, 1, "j".repeat(100), planned))
      == moves_of("holding 999999999 spare, spare 0 999999999, holding spare 0")
  })
}

test "a plan past a limit changes nothing, but a report past one stands refused" {
  with_server(() => {
    Line { boss, ann, machine, .. } = set_up("AB", "AB")
    long_job = put_job(boss, 1, "j".repeat(101), reels("AB"))
    expect long_job.status() == 400
    expect long_job.text_at("error") == "job: must have 1 to 100 characters, and no NUL"

    too_high = [Reel { slot: 1_000_000_000, part: "A" }]
    plan = put_job(boss, 1, "J", too_high)
    expect plan.status() == 400 and plan.text_at("field") == "slots[0].slot"
    expect ann.get("/machines/1").text_at("status") == "ready"

    report = put_reels(machine, too_high)
    expect report.status() == 400 and report.header("x-partly-done") != ""
    expect stands_refused(ann.get("/machines/1"), report)
  })
}

test "a scan counts in its turn while a report stands refused" {
  with_server(() => {
    Line { ann, machine, .. } = set_up("AB", "BA")
    refusal = put_bad_report(machine, :slot_twice)
    expect refusal.status() == 400 and refusal.text_at("error") == "slots[1] repeats a slot."

    reply = scan(ann, "B spare")
    expect confirmed_in(reply) == moves_of("B 2 spare") and stands_refused(reply, refusal)
    expect is_not_next(scan(ann, "B 1"))
    expect moves_in(put_report(machine, "A")) == moves_of("A 1 2, B spare 1")
  })
}

test "a report's idempotency key is forgotten when the machine's key is replaced" {
  with_server(() => {
    Line { boss, machine, .. } = set_up("", "AB")
    once = machine.with_header("idempotency-key", "k")
    expect put_report(once, "AB").status() == 200 and put_report(machine, "BA").status() == 200
    retry = put_report(once, "AB")
    expect retry.status() == 200 and retry.text_at("status") == "needs_moves"

    new = put_report(new_key(boss, 1).with_header("idempotency-key", "k"), "AB")
    expect new.status() == 200 and new.text_at("status") == "ready"
  })
}

test "a plan that's refused for its idempotency key leaves the machine ready" {
  with_server(() => {
    Line { boss, ann, .. } = set_up("AB", "")
    once = boss.with_header("idempotency-key", "p")
    expect put_plan(once, 1, "AB").status() == 200
    refusal = put_plan(once, 1, "BA")
    expect refusal.status() == 409 and refusal.text_at("code") == "key_reused"

    now = ann.get("/machines/1")
    expect now.text_at("status") == "ready" and now.json_at("report_error") == "null"
  })
}

test "a scan that's refused doesn't use up its idempotency key" {
  with_server(() => {
    Line { ann, .. } = set_up("AB", "BA")
    once = ann.with_header("idempotency-key", "c")
    expect is_not_next(scan(once, "A 2"))
    expect scan(ann, "B spare").status() == 200
    expect confirmed_in(scan(once, "A 2")) == moves_of("B 2 spare, A 1 2")
  })
}

test "a repeat doesn't overrule a guess about an unseen spare slot, but a report of it does" {
  with_server(() => {
    Line { boss, ann, machine, .. } = set_up("", "")
    expect put_report(machine, ".A", spare: :holds("A")).status() == 200
    expect moves_in(put_plan(boss, 1, "AA")) == moves_of("A spare 1")
    expect moves_in(put_report(machine, "")) == moves_of("A holding 1, A spare 2")
    expect put_report(machine, "A").status() == 200

    reply = send(ann, move_of("A spare 1"))
    expect confirmed_in(reply).is_empty() and moves_in(reply) == moves_of("A spare 2")
    expect moves_in(put_report(machine, "A", spare: :empty)) == moves_of("A holding 2")
  })
}
