import server/access_test { Customer }
import server/scenarios
import ./main { new_key, new_machine, new_operator, signed_in, with_server }
import ./reconcile { put_plan, put_report }

with scenarios

fn set_up_line(name: Str) -> Customer {
  boss = signed_in("boss")
  (id, operator) = (new_machine(boss, name), new_operator(boss, name))
  machine = new_key(boss, id)
  _ = put_report(machine, "ABX", spare: :holds("S"))

  // The first four moves use every kind of place, and each can be sent again afterward.
  planned = put_plan(boss, id, "BANS")
  for at in 0..4 {
    _ = operator.post("/machines/{id}/confirmations", planned.json_at("moves.{at}"))
  }

  Customer {
    people: [boss, operator, machine],
    refused: [
      (machine, "/* except /report /login /healthz"),
      (
        operator,
        "/* except /machines /machines/:id /machines/:id/confirmations /login /logout /password /healthz",
      ),
      (operator, "POST /machines"),
    ],
  }
}

// This finds each route by itself, including any that's added later. Everyone works on one line, so
// only the roles keep anything apart.
test "an operator and a machine can each use only their own routes" {
  set_time_limit(5m)
  access_test.run(with_server, set_up_line, [:shared("/*")])
}
