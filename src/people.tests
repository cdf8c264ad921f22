import server/scenarios { anonymous, as_user, move_clock }
import ./main { new_operator, signed_in, password_of, try_login, with_server }

with scenarios

test "only an admin adds and removes operators, and a removed one is shut out" {
  with_server(() => {
    boss = signed_in("boss")
    ann = new_operator(boss, "ann")
    eve = `{"name":"eve","password":"a long password"}`
    expect anonymous().post("/operators", eve).status() == 401
    expect ann.post("/operators", eve).status() == 403
    expect ann.post("/machines", `{"name":"Line 1"}`).status() == 403

    listed = boss.get("/operators")
    expect listed.int_at("size") == 1 and listed.text_at("0.name") == "ann"
    expect ann.delete("/operators/{listed.text_at("0.id")}").status() == 403
    expect boss.delete("/operators/{listed.text_at("0.id")}").status() == 204
    expect ann.post("/logout", "").status() == 401
    expect try_login("ann", password_of("ann")).status() == 401

    boss_id = try_login("boss", password_of("boss")).text_at("id")
    expect boss.delete("/operators/{boss_id}").status() == 403
  })
}

test "a new password or logging out ends a session" {
  with_server(() => {
    ann = new_operator(signed_in("boss"), "ann")
    change = `{"password":"the password of ann","new_password":"only ann knows this"}`
    changed = as_user("ann").with_login(ann.put("/password", change))
    expect ann.post("/logout", "").status() == 401
    expect try_login("ann", password_of("ann")).status() == 401
    expect try_login("ann", "only ann knows this").status() == 200

    expect changed.post("/logout", "").status() == 204
    expect changed.post("/logout", "").status() == 401
  })
}

test "a session lasts 16 hours" {
  with_server(() => {
    ann = new_operator(signed_in("boss"), "ann")
    move_clock(15h + 59m)
    expect ann.get("/machines").status() == 200
    move_clock(2m)
    expect ann.get("/machines").status() == 401
  })
}

test "an account has 20 sessions at most, so another login ends the first" {
  with_server(() => {
    first = new_operator(signed_in("boss"), "ann")
    others = List.filled_by(20, _ => signed_in("ann"))
    expect first.get("/machines").status() == 401
    for ann in others { expect ann.get("/machines").status() == 200 }
  })
}
