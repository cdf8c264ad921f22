# Slot reconciler

On a circuit-board line, each placement machine holds reels of parts in numbered feeder slots, and operators have to rearrange them before each new job. This HTTP service tells them how. An admin sets the job's *plan*, the machine *reports* what's loaded, and the service lists the fewest moves that lead from one to the other. Operators *confirm* each move as they make it, and the machine's next report shows the result.

A reel can be in three kinds of place. A *feeder slot* takes one reel. The machine's one *spare slot* takes a reel while others trade places in a cycle. The *holding area* stands for anywhere off the machine.

## Running it
Postgres 14 or later has to be installed. This builds the service, and serves it at http://127.0.0.1:8080 on a development database:

    ADMIN_NAME=boss ADMIN_PASSWORD='choose a password' stet run

The admin is added at the first start. For production, `stet release` builds the service into out/. It then needs `DATABASE_URL` too, and reads `HOST`, `PORT` and `HOSTS`, the names that it answers to. Several copies can share a database, but not with a build from before the `add_loading_losses` migration.

## A changeover
Run these in Bash, in a second terminal, while the database is new. First log in, add a machine, and give it a key.

    api() { curl -s -X "$1" "127.0.0.1:8080$2" -H "Authorization: Bearer $3" --json "$4"; }
    field() { python3 -c "import json, sys; print(json.load(sys.stdin)['$1'])"; }
    moves() { python3 -c "import json, sys; [print(json.dumps(m)) for m in json.load(sys.stdin)['moves']]"; }

    admin=$(curl -s 127.0.0.1:8080/login --json '{"name":"boss","password":"choose a password"}' | field token)
    id=$(api POST /machines $admin '{"name":"Line 1"}' | field id)
    key=$(api POST /machines/$id/key $admin '{"password":"choose a password"}' | field key)

Set the plan, and then report as the machine would.

    api PUT /machines/$id/plan $admin '{"job":"board 7","slots":[{"slot":1,"part":"B"},{"slot":2,"part":"A"}]}' | field status
    api PUT /report $key '{"slots":[{"slot":1,"part":"A"},{"slot":2,"part":"B"},{"slot":3,"part":"X"}]}' | moves

The first prints `needs_report`, and the second prints the moves. X isn't needed, and A and B trade places, which costs one extra move.

    {"part": "X", "from": {"slot": 3}, "to": "holding"}
    {"part": "B", "from": {"slot": 2}, "to": "spare"}
    {"part": "A", "from": {"slot": 1}, "to": {"slot": 2}}
    {"part": "B", "from": "spare", "to": {"slot": 1}}

Confirm each move by sending it back. You may leave `from` out, as a scanner would.

    api POST /machines/$id/confirmations $admin '{"part":"X","from":{"slot":3},"to":"holding"}' | field status
    api POST /machines/$id/confirmations $admin '{"part":"B","to":"spare"}' | field status
    api POST /machines/$id/confirmations $admin '{"part":"A","to":{"slot":2}}' | field status
    api POST /machines/$id/confirmations $admin '{"part":"B","to":{"slot":1}}' | field status
    api PUT /report $key '{"slots":[{"slot":1,"part":"B"},{"slot":2,"part":"A"}]}' | field status

The status is `needs_moves` until the last move, and then `needs_report`. It's only `ready` once the machine's own report matches the plan.

## Confirming a move
A move is only recorded in its *turn*. The first move on the list has its turn. So may one that you're in the middle of: a move keeps its turn if a report catches its reel in your hand, or if it was first when a new plan or a report changed the list.

A *repeat* is a confirmation of something that the service already knows, because it was sent twice or the machine's report came first. It gets 200 and records nothing. A move to a feeder or the spare slot is a repeat if that place already holds the part. A move to `holding` that's out of turn is a repeat if its `from` doesn't hold the part, unless the first move takes a different part from there to `holding`. Anything else that's out of turn gets 409 `not_next`.

A *full confirmation* has `from`, which says which reel moved if the part has several. A *scan* leaves `from` out, or makes it null. It stands for the move with that `part` and `to` that has its turn, and is recorded with that move's `from`.
- A scan gets 409 `from_needed` if it fits two moves that would be recorded differently. So does one that fits a move to `holding` after another reel of the part was taken off, since it could be about that one. Check the list, and send the move with its `from`.
- A scan to `holding` that fits no move is a repeat if `confirmed` has the part going there, or the part has had a *loss*. That means that the machine has fewer reels of it than it lately had, for whatever reason.

## Routes
Send a session's token or a machine's key as a bearer token. The admin may do whatever an operator may. An error is JSON with an `error` message, and often a `code`.

| Route | Who | What it does |
|-|-|-|
| `POST /login` | anyone | Takes `name` and `password`, and replies with a `token` |
| `POST /logout` | operator | Ends the session |
| `PUT /password` | operator | Takes `password` and `new_password`, and replies with a new `token` |
| `POST /operators` | admin | Adds an operator with a `name` and a `password` |
| `GET /operators`, `DELETE /operators/:id` | admin | Lists or removes operators |
| `POST /machines` | admin | Adds a machine with a `name` |
| `GET /machines` | operator | Lists 100 ids and names. Pass the reply's `next` as `?after=` for more |
| `POST /machines/:id/key` | admin | Takes their `password`, shows a new `key` once, and ends the last one |
| `DELETE /machines/:id/key` | admin | Revokes the key |
| `PUT /machines/:id/plan` | admin | Replaces the plan with a `job` and its `slots` |
| `PUT /report` | machine | Takes `slots` and `spare`, which is a part, null if it's empty, or left out if the machine can't see it |
| `GET /machines/:id` | operator | Shows the machine |
| `POST /machines/:id/confirmations` | operator | Confirms a move |
| `GET /healthz` | anyone | Says that the service is up, without checking the database |

A plan, a report and a confirmation each reply with the machine, as `GET /machines/:id` does.

| Field | What it is |
|-|-|
| `id`, `name`, `job`, `plan` | The machine, and its job's planned slots |
| `status` | `needs_report`, `needs_plan`, `needs_moves` or `ready` |
| `report_error` | Why the latest report was refused, or null |
| `layout` | The last good report, changed by the moves in `confirmed` |
| `reported_at`, `confirmed` | When that report came, and the moves that were recorded since |
| `moves` | The moves that are left, in order, or null without both a report and a plan |
| `misplaced` | A part for each reel that's out of place, in the order that they arrive |
| `cycles` | For each move to the spare slot, that cycle's reels in the order that they first move |

A report can be refused for its body (400) or for its `idempotency-key` header (400 `odd_key` or 409 `key_reused`). Anything may then have changed, so the status is `needs_report` and `moves` is null until a good report comes.

A plan, a report or a confirmation that succeeded under an `idempotency-key` isn't made again if it's retried under that key within a day. The reply shows the machine as it is by then.

## Limits
- A plan or a report has up to 1,000 reels, in a body of up to 2 MiB. Slots are numbered from 0 to 999,999,999, and none may be listed twice. A part may be in any number of them, and in `spare` too.
- The name of a machine, a job or a part has 1 to 100 characters, and no NUL.
- A request that replies with a machine may use 10 s of CPU time, which is many times what the largest needs.
- After 10,000 recorded moves with no report, the next gets 409 `report_needed`.
- Reports keep the turns of the last 100 moves that they took off the top of the list. A turn that's kept through a new plan doesn't count toward that, and no number of reports ends it.
- A loss counts each time that a part falls to fewer reels, and is forgotten at the second change of the planned slots after it. Only the last 1,000 are kept, or all that the latest report with any showed, if that's more.
- A session lasts 16 hours. An account has 20 at most, so another login ends one.

## What the service can't know
- **A move that you haven't confirmed yet.** A new plan or a report applies at once, and the new list may send another reel to the slot that you've just filled. No report shows a move into a spare slot that the machine can't see. So confirm the move that you've made before you start on a new list.
- **Your stock.** A planned reel that wasn't reported is taken to be in the holding area, so a list may ask for one that you don't have.
- **The machine's slots.** It accepts a plan for any slot number, and takes there to be one spare slot. No list uses a second, or leaves a reel there for the job.
- **When a report was read.** A report always wins, so a late one looks like a move that was undone. Until the next, the list can ask for a move that's already made, or one into an occupied slot. It can also lose track of a spare slot that the machine can't see, which later reports don't put right.
- **What's in a spare slot that the machine can't see.** A reel that goes missing in its turn for that slot is taken to have gone there, and an unneeded reel that was there is taken to have come out first. If the reel only ran out, the machine can become `ready` with the unneeded one still there. A machine that sends `spare` needs no guess.
- **Whether a reel came from that spare slot or the holding area.** If both moves have a turn to fill one feeder, as they can after a new plan or when a reel runs out, a report is taken to show the one from the holding area. Confirming the other is then a repeat, which doesn't overrule the guess. So the list can ask for a reel from an empty spare slot, until a report sends `spare`.
- **Which of a part's reels a report shows.** A reel that's loaded off the list can be mistaken for one in your hand, whose move then gets 409, or for one in an unseen spare slot, which is then taken to be empty. If one reel runs out as another goes to the wrong feeder, the second is taken to be still in your hand or in the spare slot.
- **Which of a part's reels you scanned.** It's taken to be the listed one. If it was another, the layout is wrong until the next report.
- **Whether a repeat is really a slip.** A move to `holding` with the wrong `from` can get 200 and record nothing, and so can a stray scan of a part that's had a loss. Check that your move has left the reply's `moves`.
- **Whether a scan is a late retry.** It counts as new if a later list asks for the same `part` and `to`. For `holding`, that takes a report and a new plan in between, or the reel's being put back. An `idempotency-key` guards against that.

## What's proved
The proofs are about the layout that the service holds, which is only as true as what it's sent. They say nothing of a request that runs out of memory or time.

**The list is right,** for every layout and plan.
- Making the moves in order gives exactly the planned layout, and no move puts a reel into an occupied slot or takes one from where it isn't.
- There's one move for each misplaced reel and one for each cycle, and no shorter list exists.
- A reel that's in place never moves, a part that isn't needed only goes to the holding area, and no list both takes a part off and fetches it.
- The moves come in a fixed order, and planning again after some of them gives just the rest. Planning always ends, and never panics.

**A confirmation counts once, and in its turn.**
- It's only recorded in its turn, and then just one reel moves. A refused one changes nothing.
- A full confirmation in its turn is accepted, up to the limit on unreported moves. A scan records just what the full confirmation would, and is only refused for the reasons that are given above.
- If a confirmation is sent again straight away, the second records nothing. Nor does a scan that comes straight after its move was recorded in full.
- A new plan costs no move its turn. A report doesn't cost the first move its turn if it can still be made, though for a move from the holding area that's only proved of a report that shows no new reel.

**The machine has the last word.**
- A report sets the feeders to just what it says, and the spare slot too if it sends `spare`.
- The layout is always the last good report, changed by just the moves in `confirmed`. That includes any guess about an unseen spare slot.
- The status is `ready` exactly when that layout matches the plan, and no move or refusal has been recorded since the report. Only a good report clears a refusal.
- A reply's `status`, `report_error`, `layout`, `moves`, `confirmed` and `reported_at` are those of the machine that was loaded.

Three of those rules are proved for every route, even one that's added later: that a move is only recorded in its turn, that the layout is the last good report and the confirmed moves, and that only a good report clears a refusal. They rest on one line of `stored.update`, which applies them and which nothing checks. The compiler checks that no other code here changes a machine's rows, apart from a report and the route that adds a machine. That doesn't cover a library, a migration or another program.

Every change also checks, as it runs, that the machine's rows read back as they were saved.

## What's only tested
- Who may call each route, and that a key reports only for its own machine and stops when it's replaced or revoked.
- Reading and writing JSON, the limits on a request, a reply's other fields, that each route makes the right change, and locking, saving and loading.
- That each refused report is recorded with the message that the machine got, and that a true retry isn't.
- That a move counts once when operators race, on one copy of the server or two, and when a request is retried after a crash or a lost reply.
- Keeping track of which of a part's reels a move is about, spotting a kept move in a report, and which kept turn gives way at the limit.
- Noticing every reel that's taken off, how long that and a loss are remembered, and that a recorded scan ends the same turns as its full confirmation.
- That the list only passes over a reel when moving it would cost extra, and the order of the names in `misplaced` and `cycles`. Those are compared with a search of every layout of a small machine.
- That the guesses about the spare slot and a reel in your hand are what really happened. A model of an operator who follows the list tries that, with reports, new plans and reels that run out during a move. It leaves out late reports, and the other cases that the service can't know.
- That 1,000 reels get an answer within a second on the development build, and that four such machines at once get their proper answers.
