import tasks
import server/scenarios { anonymous, move_clock }
import ./main { ask_for_key, new_key, new_machine, new_operator, signed_in, with_key, with_server }
import ./reconcile { put_plan, put_report }

with scenarios

test "only the admin makes or revokes a key, and needs their password to make one" {
  with_server(() => {
    boss = signed_in("boss")
    (id, ann) = (new_machine(boss, "One"), new_operator(boss, "ann"))
    expect ann.post("/machines/{id}/key", `{"password":"the password of ann"}`).status() == 403
    expect ann.delete("/machines/{id}/key").status() == 403
    expect boss.post("/machines/{id}/key", `{"password":"a guess"}`).status() == 403
    expect ask_for_key(boss, 99).status() == 404 and boss.delete("/machines/99/key").status() == 404
  })
}

test "a key stops working once it's replaced or revoked, and other machines' go on" {
  with_server(() => {
    boss = signed_in("boss")
    (id, other) = (new_machine(boss, "One"), new_key(boss, new_machine(boss, "Two")))
    (first, second) = (new_key(boss, id), new_key(boss, id))
    expect put_report(first, "A").status() == 401 and put_report(second, "A").status() == 200

    expect boss.delete("/machines/{id}/key").status() == 204
    expect put_report(second, "A").status() == 401 and put_report(other, "A").status() == 200
  })
}

test "when three keys are made at once, only one works" {
  with_server(() => {
    boss = signed_in("boss")
    id = new_machine(boss, "One")
    simulate(only: [], () => {
      keys = tasks.map_index(3, _ => ask_for_key(boss, id).text_at("key"))
      expect keys.count(key => put_report(with_key(key), "A").status() == 200) == 1
    })
  })
}

test "a key reports for its own machine and does nothing else, and nobody else reports" {
  with_server(() => {
    boss = signed_in("boss")
    (id, other) = (new_machine(boss, "One"), new_machine(boss, "Two"))
    machine = new_key(boss, id)
    expect put_report(machine, "A").int_at("id") == id
    expect boss.get("/machines/{other}").json_at("layout") == "null"

    for stranger in [anonymous(), with_key("key_made_up"), boss, new_operator(boss, "ann")] {
      expect put_report(stranger, "B").status() == 401
    }

    for path in ["/machines", "/machines/{id}", "/machines/{other}", "/operators"] {
      expect machine.get(path).status() == 401
    }

    expect put_plan(machine, id, "A").status() == 401 and ask_for_key(machine, id).status() == 401
  })
}

test "a key outlasts the admin's session and password" {
  with_server(() => {
    boss = signed_in("boss")
    machine = new_key(boss, new_machine(boss, "One"))
    change = `{"password":"the password of boss","new_password":"only the boss knows this"}`
    expect boss.put("/password", change).status() == 200
    expect put_report(machine, "A").status() == 200

    move_clock(400 * 24h)
    expect put_report(machine, "A").status() == 200
  })
}

test "a report that races its key's revocation is saved only if it's accepted" {
  with_server(() => {
    boss = signed_in("boss")
    machine = new_key(boss, new_machine(boss, "One"))
    simulate(only: [], () => {
      layouts = tasks.map_index(2, i => {
        if i == 0 {
          expect boss.delete("/machines/1/key").status() == 204
          return boss.get("/machines/1").json_at("layout")
        }

        reply = put_report(machine, "A")
        if reply.status() == 401 { "null" } else { reply.json_at("layout") }
      })

      // Nothing is saved once the revocation has been answered.
      expect layouts[0] == layouts[1] and boss.get("/machines/1").json_at("layout") == layouts[0]
    })
  })
}
