// Reports that are refused, and what operators see until a good one comes.
import tasks
import server/scenarios { anonymous, kill, start }
import ../layout { drawn, moves_of }
import ../main { new_key, new_machine, new_operator, signed_in, with_key, with_server }
import ../reconcile {
  Fault, Line, empty_key, layout_in, moves_in, put_bad_report, put_plan, put_reels, put_report,
  reels, send, set_up, stands_refused,
}

with scenarios

// ## For its body

test "a machine that reports one slot twice isn't ready, and gets no moves until it's put right" {
  with_server(() => {
    Line { boss, ann, machine, .. } = set_up("AB", "AB")
    expect put_reels(machine, reels("AB") + reels(".A")).text_at("code") == "duplicate_slot"
    expect ann.get("/machines/1").text_at("status") == "needs_report"

    // The older report has slot 3 empty.
    expect put_plan(boss, 1, "A.B").json_at("moves") == "null"
    expect moves_in(put_report(machine, "AB")) == moves_of("B 2 3")
  })
}

test "operators see why a machine's first report was refused, until it sends a good one" {
  with_server(() => {
    boss = signed_in("boss")
    (machine, ann) = (new_key(boss, new_machine(boss, "One")), new_operator(boss, "ann"))
    expect ann.get("/machines/1").json_at("report_error") == "null"

    expect put_bad_report(machine, :slot_twice).status() == 400
    (refused, planned) = (ann.get("/machines/1"), put_plan(boss, 1, "AB"))
    kill()
    start([])
    for reply in [refused, planned, ann.get("/machines/1")] {
      expect reply.text_at("status") == "needs_report"
      expect reply.text_at("report_error") == "slots[1] repeats a slot."
    }

    good = put_report(machine, "AB")
    expect good.text_at("status") == "ready" and good.json_at("report_error") == "null"
  })
}

test "a machine that has never had a good report shows just what its latest was told" {
  with_server(() => {
    boss = signed_in("boss")
    (machine, other) = (new_key(boss, new_machine(boss, "One")), new_machine(boss, "Two"))
    for fault in Fault.all {
      told = put_bad_report(machine, fault).text_at("error")
      expect boss.get("/machines/1").text_at("report_error") == told
    }

    expect boss.get("/machines/{other}").json_at("report_error") == "null"
  })
}

test "a refusal outlasts a restart, but doesn't lose the spare slot's part or use up its key" {
  with_server(() => {
    Line { ann, machine, moves, .. } = set_up("AB", "BA")
    expect put_bad_report(anonymous(), :slot_twice).status() == 401
    expect moves_in(send(ann, moves[0])) == moves[1..]

    once = machine.with_header("idempotency-key", "a report")
    expect put_bad_report(once, :slot_twice).status() == 400
    kill()
    start([])
    expect ann.get("/machines/1").text_at("status") == "needs_report"
    expect moves_in(put_report(once, "A")) == moves[1..]
  })
}

test "a good report and a bad one may come at once, and the good one is kept" {
  with_server(() => {
    Line { ann, machine, .. } = set_up("AB", "BA")
    simulate(only: [], () => {
      statuses = tasks.map_index(2, i => {
        if i == 0 { return put_report(machine, "BA").status() }
        put_bad_report(machine, :slot_twice).status()
      })

      expect statuses == [200, 400]
    })

    expect layout_in(ann.get("/machines/1")) == drawn("BA")
  })
}

// ## For its idempotency key

test "a report under another's key stands refused, until a new one is accepted" {
  with_server(() => {
    Line { ann, machine, .. } = set_up("", "AB")
    once = machine.with_header("idempotency-key", "k")
    expect put_report(once, "AB").text_at("status") == "ready"

    refusal = put_report(once, "BA")
    expect refusal.status() == 409 and refusal.text_at("code") == "key_reused"
    expect refusal.header("x-key-conflict") == "key_reused" and not refusal.contains("partly-done")
    refused = ann.get("/machines/1")
    expect stands_refused(refused, refusal)

    retry = put_report(once, "AB")
    expect retry.status() == 200 and retry.body == refused.body
    good = put_report(machine, "AB")
    expect good.text_at("status") == "ready" and good.json_at("report_error") == "null"
  })
}

test "a report under an empty key stands refused, unless it isn't the machine's" {
  with_server(() => {
    Line { ann, machine, .. } = set_up("AB", "AB")
    stranger = with_key("key_made_up").with_header("idempotency-key", empty_key)
    expect put_report(stranger, "BA").status() == 401
    expect ann.get("/machines/1").text_at("status") == "ready"

    refusal = put_report(machine.with_header("idempotency-key", empty_key), "BA")
    expect refusal.status() == 400 and refusal.text_at("code") == "odd_key"
    expect not refusal.contains("partly-done")
    expect stands_refused(ann.get("/machines/1"), refusal)
  })
}

test "of two reports that race under one key, the second stands refused" {
  with_server(() => {
    Line { ann, machine, .. } = set_up("AB", "AB")
    once = machine.with_header("idempotency-key", "k")
    simulate(only: [], () => {
      statuses =
        tasks.map_index(2, i => put_report(once, if i == 0 { "AB" } else { "BA" }).status())
      expect statuses.sorted() == [200, 409]
    })

    expect ann.get("/machines/1").text_at("status") == "needs_report"
  })
}

// ## Before it is read

test "a report of over 2 MiB counts as never sent, whatever its key" {
  with_server(() => {
    Line { ann, machine, .. } = set_up("AB", "AB")
    keyed = machine.with_header("idempotency-key", each("k", empty_key))
    expect keyed.put("/report", `{"slots":[]}` + " ".repeat(2 << 20)).status() == 413
    expect ann.get("/machines/1").text_at("status") == "ready"
  })
}
