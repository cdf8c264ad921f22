// These tests run the real server beside an empty database, on a simulated network and clock.
import json
import sql
import server/db { Schema }
import server/scenarios { Reply, TestClient, anonymous, as_user, checkpoint }
import server/test_db

with scenarios

pub fn with_server(scene: fn()) { with_old_rows(database.Migrations.steps, [], scene) }

// The database has had these steps and inserts before the server starts.
pub fn with_old_rows(steps: [db.Step], inserts: [Sql], scene: fn()) {
  settings: [Str] = ["ADMIN_NAME=boss", "ADMIN_PASSWORD={password_of("boss")}"]
  test_db.run(main, steps, settings: settings, inserts: inserts, scene)
}

pub fn password_of(name: Str) -> Text { "the password of {name}" }

pub fn try_login(name: Str, password: Str) -> Reply {
  anonymous().post("/login", json.object().put("name", name).put("password", password).finish())
}

pub fn signed_in(name: Str) -> TestClient {
  as_user(name).with_login(try_login(name, password_of(name)))
}

pub fn new_operator(boss: TestClient, name: Str) -> TestClient {
  body = json.object().put("name", name).put("password", password_of(name)).finish()
  expect boss.post("/operators", body).status() == 201
  signed_in(name)
}

fn try_machine(boss: TestClient, name: Str) -> Reply {
  boss.post("/machines", json.object().put("name", name).finish())
}

pub fn new_machine(boss: TestClient, name: Str) -> Int { try_machine(boss, name).int_at("id") }

pub fn ask_for_key(boss: TestClient, id: Int) -> Reply {
  boss.post("/machines/{id}/key", json.object().put("password", password_of("boss")).finish())
}

pub fn with_key(key: Str) -> TestClient {
  as_user("machine").with_header("authorization", "Bearer {key}")
}

pub fn new_key(boss: TestClient, id: Int) -> TestClient {
  with_key(ask_for_key(boss, id).text_at("key"))
}

test "an admin registers machines, each under its own name" {
  with_server(() => {
    boss = signed_in("boss")
    expect anonymous().post("/machines", `{"name":"Line 1"}`).status() == 401
    expect boss.post("/machines", `{"name":"Line 1"}`).body == `{"id":1,"name":"Line 1"}`
    expect boss.post("/machines", `{"name":"Line 1"}`).status() == 409
    expect boss.post("/machines", `{"name":" "}`).status() == 400
    expect new_operator(boss, "ann").get("/machines").text_at("items.0.name") == "Line 1"
  })
}

test "a NUL in a machine's name is refused as an empty name is, and logs no error" {
  with_server(() => {
    boss = signed_in("boss")
    since = checkpoint()
    refused = boss.post("/machines", `{"name":"a\u0000b"}`)
    expect refused.status() == 400 and refused.text_at("field") == "name"
    expect refused.body == boss.post("/machines", `{"name":""}`).body
    expect boss.get("/machines").int_at("items.size") == 0
    expect not since.was_logged("error")
  })
}

test "every name that's stored is either taken or refused by its field, whatever it has in it" {
  with_server(() => {
    boss = signed_in("boss")
    machine = new_key(boss, new_machine(boss, "One"))
    requests: [(TestClient, Str, Str, Str, Str)] = [
      (boss, "POST", "/machines", "name", `{"name":NAME}`),
      (boss, "POST", "/operators", "name", `{"name":NAME,"password":"a long password"}`),
      (boss, "PUT", "/machines/1/plan", "job", `{"job":NAME,"slots":[]}`),
      (
        boss,
        "PUT",
        "/machines/1/plan",
        "slots[0].part",
        `{"job":"J","slots":[{"slot":1,"part":NAME}]}`,
      ),
      (machine, "PUT", "/report", "slots[0].part", `{"slots":[{"slot":1,"part":NAME}]}`),
      (machine, "PUT", "/report", "spare", `{"slots":[],"spare":NAME}`),
    ]
    since = checkpoint()
    for (client, method, path, field, body) in requests {
      for odd in [`\u0000`, `\u0001`, `\n`, `\\`, `\u007f`, `\uffff`, `\udbff\udfff`] {
        for name in ["\"{odd}\"", "\"a{odd}b\""] {
          reply = client.call(method, path, body.replace("NAME", name))
          if reply.status() is 200 | 201 { continue }

          // The library that checks an operator's name says so by a code, and not always a field.
          expect reply.status() == 400
          expect if path == "/operators" {
            reply.text_at("code") == "bad_{field}"
          } else {
            reply.text_at("field") == field
          }
        }
      }
    }

    expect not since.was_logged("error")
  })
}

test "machines are listed 100 at a time" {
  with_server(() => {
    boss = signed_in("boss")
    for n in 1..=101 { expect new_machine(boss, "Line {n}") == n }

    first = boss.get("/machines")
    expect first.int_at("items.size") == 100
    expect every at in 0..100 { first.int_at("items.{at}.id") == at + 1 }
    rest = boss.get("/machines?after={first.text_at("next")}")
    expect rest.body == `{"items":[{"id":101,"name":"Line 101"}]}`
  })
}

test "a machine's name has 100 characters at most" {
  with_server(() => {
    boss = signed_in("boss")
    expect try_machine(boss, "x".repeat(100)).status() == 201
    refused = try_machine(boss, "x".repeat(101))
    expect refused.status() == 400 and refused.text_at("error") == "name: isn't valid"
  })
}

test "anyone may ask whether the service is up" {
  with_server(() => {
    reply = anonymous().get("/healthz")
    expect reply.status() == 200 and reply.body == "ok"
  })
}
