// A slow model of what a machine shows, after any plans, reports and confirmations.
import json
import server/scenarios { Reply, TestClient }
import ../changeover
import ../layout { Layout, Move, Reel, drawn }
import ../main { new_key, new_machine, with_server }
import ../reconcile {
  Fault, Line, confirmed_in, empty_key, is_not_next, layout_in, moves_in, put_bad_report, put_plan,
  put_report, reels, send, set_up,
}

with scenarios

// A report may show anything, as one that's late does.
type Step =
  | plan(Choice)
  | report(Choice)
  | bad_report(Fault)
  | keyed_report(Key, Choice)
  | confirm_next
  | confirm_last
  | confirm_old
  | repeat

type Choice = Int where 0 <= it <= 3
type Steps = List<Step> where it.size <= 12

const choices: [Str] = ["ABX", "BA.", ".AB", "A.."]

table Key | header: Str | is_odd: Bool {
  first   | "k"         | false
  second  | "clé"       | false
  empty   | empty_key   | true
}

// All that's been sent to machine 1 since the last report that was accepted.
data History {
  planned: Str,
  reported: Str,
  confirmed: List<Move> = [],
  // What the latest report was told, if it was refused.
  refusal: Text? = none,
  // The moves that were next as a plan or a report changed that, since the last that was recorded.
  old_moves: List<Move> = [],
  // The report that was accepted under each idempotency key.
  keyed: Map<Key, Choice> = Map(),
}

fn History.was_refused(self) -> Bool { @refusal is not none }

fn History.check(self, reply: Reply) {
  var feeders = Map.of(reels(@reported), reel => (reel.slot, reel.part))
  for move in @confirmed {
    if move.from is :slot(slot) { expect feeders.swap_remove(slot) == move.part }
    if move.to is :slot(slot) {
      expect not feeders.has(slot)
      feeders[slot] = move.part
    }
  }

  shown = json.decode<List<Reel>>(reply.json_at("layout.slots"))
  expect Map.of(shown, reel => (reel.slot, reel.part)) == feeders
  expect confirmed_in(reply) == @confirmed

  // Operators are only told to start the job, or to move a reel, on the machine's latest word.
  is_ready = @reported == @planned and @confirmed.is_empty() and not @was_refused()
  expect (reply.text_at("status") == "ready") == is_ready
  for field in ["moves", "misplaced", "cycles"] {
    expect (reply.json_at(field) == "null") == @was_refused()
  }

  if @was_refused() { expect reply.text_at("status") == "needs_report" }
  expect json.decode<Text?>(reply.json_at("report_error")) == @refusal
}

// Sends a move that was next under an earlier plan, and returns whether it should be recorded.
fn History.confirm_old(edit self, client: TestClient, move: Move) -> Bool {
  layout = layout_in(client.get("/machines/1"))
  from = layout.place_of(move.part)
  next = changeover.between(layout, drawn(@planned)).moves.first()
  is_wrong_reel = move.to == :holding
    and next is some(other)
    and other == Move { ..move, part: other.part }
    and other != move
  reply = send(client, move)
  is_repeat = from == move.to or (move.to == :holding and from is :slot(_) and from != move.from)
  if is_repeat and is_wrong_reel {
    expect is_not_next(reply)
  } else if is_repeat {
    @check(reply)
    @old_moves.retain(other => other.part != move.part or other.to != move.to)
  } else if layout.part_in(move.to) is not none or (from is :slot(_) and from != move.from) {
    expect is_not_next(reply)
  } else {
    @record(Move { ..move, from })
    @check(reply)
    return true
  }

  false
}

fn History.record(edit self, move: Move) {
  @confirmed.push(move)
  @old_moves.clear()
}

fn History.accept(edit self, choice: Choice, before: Layout) {
  (now, plan) = (drawn(choices[choice]), drawn(@planned))
  if changeover.between(before, plan).moves.first() is some(next)
      and changeover.between(now, plan).moves.first() != next
      and (next.from == :holding or now.part_in(next.from) == next.part)
      and now.part_in(next.to) != next.part {
    @old_moves.push(next)
  }

  self = History { ..self, reported: choices[choice], confirmed: [], refusal: none }
}

// Whatever a machine is refused for, operators see what it was told.
fn History.refuse(edit self, reply: Reply, status: Int) {
  expect reply.status() == status
  @refusal = reply.text_at("error")
}

fn check_steps(steps: Steps) {
  with_server(() => {
    Line { boss, ann, machine, .. } = set_up("ABX", "BA.")
    var history = History { planned: "BA.", reported: "ABX" }, last: Move? = none
    other = put_report(new_key(boss, new_machine(boss, "Two")), "ABX").body
    var moves = List<Move>()  // What's left of the last list that the operator was shown.
    for step in steps {
      before = ann.get("/machines/1")
      if not history.was_refused() { moves = moves_in(before) }
      match step {
        :plan(choice) => {
          // The reply has no moves while a report stands refused, so this asks the planner.
          until_now = changeover.between(layout_in(before), drawn(history.planned))
          if choices[choice] != history.planned and until_now.moves.first() is some(next) {
            history.old_moves.push(next)
          }

          history.planned = choices[choice]
          last = none
          moves.clear()
          history.check(put_plan(boss, 1, history.planned))
        }
        :report(choice) => {
          history.accept(choice, layout_in(before))
          last = none
          history.check(put_report(machine, history.reported, spare: :empty))
        }
        :bad_report(fault) => history.refuse(put_bad_report(machine, fault), 400)
        :keyed_report(key, choice) => {
          reply = put_report(
            machine.with_header("idempotency-key", key.header),
            choices[choice],
            spare: :empty,
          )
          if key.is_odd {
            history.refuse(reply, 400)
          } else if history.keyed.get(key) is some(earlier) {
            if earlier == choice { history.check(reply) } else { history.refuse(reply, 409) }
          } else {
            history.keyed[key] = choice
            history.accept(choice, layout_in(before))
            last = none
            history.check(reply)
          }
        }
        :confirm_next => if not moves.is_empty() {
          next = moves.remove(0)
          history.record(next)
          last = next
          reply = send(ann, next)
          history.check(reply)
          if not history.was_refused() { expect moves_in(reply) == moves }
        }
        :confirm_last => if moves.size > 1 {
          move = moves[moves.size - 1]
          if not history.old_moves.has(move) {
            expect is_not_next(send(ann, move))
          } else if history.confirm_old(ann, move) {
            last = move
            moves.clear()
          }
        }
        :confirm_old => if not history.old_moves.is_empty() {
          move = copy history.old_moves[0]
          if history.confirm_old(ann, move) {
            last = move
            moves.clear()
          }
        }
        :repeat => if last is some(move) { history.check(send(boss, move)) }
      }

      history.check(ann.get("/machines/1"))
    }

    expect ann.get("/machines/2").body == other
  })
}

test "a machine shows its last report, changed by just the moves confirmed since" (steps: Steps) {
  check_steps(steps)
}

// Choice 1 matches the plan.
test "whatever keys its reports have, a machine is only ready if its latest was accepted" {
  first = Step.keyed_report(each(Key.all), 1)
  check_steps([first, :keyed_report(each(Key.all), each(1, 2)), first, :report(1), first])
}
