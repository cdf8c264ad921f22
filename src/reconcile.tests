// The helpers for the tests in src/reconcile/, which call the routes on a running server.
import server/scenarios { Reply, TestClient }
import ./layout { Listing, drawn, place_named }
import ./main { new_key, new_machine, new_operator, signed_in }

// ## Requests

// Machine 1, which has reported `loaded` and needs `planned`.
pub data Line { boss: TestClient, ann: TestClient, machine: TestClient, moves: List<Move> }

pub fn set_up(loaded: Str, planned: Str) -> Line {
  boss = signed_in("boss")
  machine = new_key(boss, new_machine(boss, "One"))
  expect put_report(machine, loaded).status() == 200
  moves = moves_in(put_plan(boss, 1, planned))
  Line { ann: new_operator(boss, "ann"), boss, machine, moves }
}

pub fn reels(letters: Str) -> List<Reel> { drawn(letters).stand_in().slots }

pub fn put_job(client: TestClient, id: Int, job: Str, slots: [Reel]) -> Reply {
  client.put("/machines/{id}/plan", json.object().put("job", job).put("slots", slots).finish())
}

pub fn put_plan(client: TestClient, id: Int, letters: Str) -> Reply {
  put_job(client, id, "job {letters}", reels(letters))
}

pub fn put_reels(machine: TestClient, slots: [Reel], spare: Spare = :unseen) -> Reply {
  machine.put("/report", match spare {
    :unseen => json.object().put("slots", slots).finish()
    :empty => json.encode(Listing { slots, spare: none })
    :holds(part) => json.encode(Listing { slots, spare: part })
  })
}

pub fn put_report(machine: TestClient, letters: Str, spare: Spare = :unseen) -> Reply {
  put_reels(machine, reels(letters), spare)
}

pub table Fault    | body: Str {
  slot_twice       | `{"slots":[{"slot":1,"part":"A"},{"slot":1,"part":"B"}]}`
  slot_twice_alike | `{"slots":[{"slot":1,"part":"A"},{"slot":1,"part":"A"}]}`
  unread_spare     | `{"slots":[{"slot":1,"part":"A"}],"spare":""}`
  unread_label     | `{"slots":[{"slot":1,"part":""}]}`
  no_such_slot     | `{"slots":[{"slot":-1,"part":"A"}]}`
  odd_field        | `{"slots":[],"a\u0000b":1}`
  cut_short        | `{"slots":[`
}

pub fn put_bad_report(machine: TestClient, fault: Fault) -> Reply {
  machine.put("/report", fault.body)
}

// The test client leaves out an empty idempotency key, and the server trims this one.
pub const empty_key: Str = " "

pub fn send(client: TestClient, move: Move) -> Reply {
  client.post("/machines/1/confirmations", json.encode(move))
}

// Sends a scan such as "B spare".
pub fn scan(client: TestClient, words: Str) -> Reply {
  [part, to] = words.words().list() else panic("a scan has two words")
  body = json.object().put("part", part).put("to", place_named(to)).finish()
  client.post("/machines/1/confirmations", body)
}

// ## Replies

pub fn moves_in(reply: Reply) -> List<Move> { json.decode<List<Move>>(reply.json_at("moves")) }

pub fn layout_in(reply: Reply) -> Layout {
  layout = json.decode<Layout>(reply.json_at("layout"))
  expect reply.json_at("layout") == json.encode(layout)
  expect layout.stand_in().slots.map(reel => reel.slot).is_sorted()
  layout
}

pub fn confirmed_in(reply: Reply) -> List<Move> {
  expect reply.status() == 200
  json.decode<List<Move>>(reply.json_at("confirmed"))
}

pub fn is_not_next(reply: Reply) -> Bool {
  reply.status() == 409 and reply.text_at("code") == "not_next"
}

pub fn needs_from(reply: Reply) -> Bool {
  reply.status() == 409 and reply.text_at("code") == "from_needed"
}

pub fn stands_refused(machine: Reply, refusal: Reply) -> Bool {
  machine.text_at("status") == "needs_report"
    and machine.json_at("moves") == "null"
    and machine.text_at("report_error") == refusal.text_at("error")
}
