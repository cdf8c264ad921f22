# Slot reconciler

An HTTP service on Postgres. Each placement machine reports which part is in which feeder slot, and the service lists the fewest moves that lead to its job's planned layout. Operators confirm each move as they make it, and the machine's next report shows the result.

## Running it
Postgres 14 or later has to be installed. This builds the service, and serves it at http://127.0.0.1:8080 on a development database:

    ADMIN_NAME=boss ADMIN_PASSWORD='choose a password' stet run

For production, `stet release` builds it into out/. It then needs `DATABASE_URL` too, and reads `HOST`, `PORT` and `HOSTS`, the names that it answers to. Several copies can share a database, but not with a build from before a move kept its turn through a report. The admin is added at the first start.

## A changeover
    api() { curl -s -X "$1" "127.0.0.1:8080$2" -H "Authorization: Bearer $3" ${4:+--json "$4"}; echo; }
    field() { python3 -c "import json, sys; print(json.load(sys.stdin)['$1'])"; }

    admin=$(curl -s 127.0.0.1:8080/login --json '{"name":"boss","password":"choose a password"}' | field token)
    api POST /machines $admin '{"name":"Line 1"}'
    key=$(api POST /machines/1/key $admin '{"password":"choose a password"}' | field key)

    api PUT /machines/1/plan $admin '{"job":"board 7","slots":[{"slot":1,"part":"B"},{"slot":2,"part":"A"}]}'
    api PUT /report $key '{"slots":[{"slot":1,"part":"A"},{"slot":2,"part":"B"},{"slot":3,"part":"X"}]}'

The reply has these `moves`. A and B trade places, which costs one extra move, and X isn't needed.

    {"part":"X","from":{"slot":3},"to":"holding"}
    {"part":"B","from":{"slot":2},"to":"spare"}
    {"part":"A","from":{"slot":1},"to":{"slot":2}}
    {"part":"B","from":"spare","to":{"slot":1}}

Confirm each by sending it back. Its `from` says which reel it is, if the part has several. Or scan the reel and where it went, and leave `from` out. The service then takes the scanned reel to be the listed one. Once a report matches the plan, the status is `ready`.

    api POST /machines/1/confirmations $admin '{"part":"X","from":{"slot":3},"to":"holding"}'
    api POST /machines/1/confirmations $admin '{"part":"B","to":"spare"}'
    api PUT /report $key '{"slots":[{"slot":1,"part":"B"},{"slot":2,"part":"A"}]}' | field status

## Routes
Send a session's token or a machine's key as a bearer token. The admin may do whatever an operator may.

| Route | Who | Body, or what it does |
|-|-|-|
| `POST /login` | anyone | `name`, `password`. Replies with a `token` |
| `POST /logout` | operator | Ends the session |
| `PUT /password` | operator | `password`, `new_password`. Replies with a new `token` |
| `POST /operators` | admin | `name`, `password` |
| `GET /operators`, `DELETE /operators/:id` | admin | Lists or removes operators |
| `POST /machines` | admin | `name` |
| `GET /machines` | operator | Lists ids and names. Pass the reply's `next` as `?after=` for more |
| `POST /machines/:id/key` | admin | Their `password`. Shows a new `key` once, and ends the last one |
| `DELETE /machines/:id/key` | admin | Revokes the key |
| `PUT /machines/:id/plan` | admin | `job`, `slots` |
| `PUT /report` | machine | `slots`, and `spare`: a part, null if it's empty, or left out if the machine can't see it |
| `GET /machines/:id` | operator | Shows the machine |
| `POST /machines/:id/confirmations` | operator | The first of the `moves`. Any other gets 409 `not_next`, unless it's a repeat, a report caught it halfway, or it was next when a plan or a report changed that. It's a repeat if its `to` already holds the part, or if it's to `holding` and its `from` doesn't. Naming the wrong reel for the next move to `holding` gets 409 too. `from` may be left out or null, as below |
| `GET /healthz` | anyone | Says whether the service is up, without checking the database |

When a report changes which move is next, as when another reel runs out, and doesn't show the old one made or begun, that move keeps its turn until a move is recorded. Reports keep the turns of the last 100 moves that they displaced, and an older one then gets 409 `not_next`. A turn that's kept through a new plan doesn't count toward that, and no number of reports ends it.

A confirmation without `from` is a scan. It stands for the move with its `part` and `to` that has its turn, and `confirmed` gives that move's `from`.
- It gets 409 `from_needed` if two such moves would be recorded differently, or if it's to `holding` and another reel of the part has already come off, since it could then be a retry (NOTES.md says for how long). Nothing changes, so check the list and send the move with its `from`.
- If no move fits, it's a repeat when its `to` holds the part. For `holding`, it's one when the machine has fewer reels of the part than it had before, or `confirmed` has one going there. Anything else gets 409 `not_next`.
- "Before" goes back to when the plan before the current one was set, so a part's loss is forgotten at the second change of the planned slots after it. Only the last 1,000 losses are kept, or all that the latest report with any showed, if that's more. A loss is one part's falling to fewer reels in `layout`, by a report or a confirmation. Reports that show none forget nothing.

A plan, a report and a confirmation each reply with the machine, as `GET /machines/:id` does:

| Field | What it is |
|-|-|
| `id`, `name`, `job`, `plan` | The machine, and its job's planned slots |
| `status` | `needs_report`, `needs_plan`, `needs_moves` or `ready`. A report that's refused for its body (400) or its `idempotency-key` (400 `odd_key` or 409 `key_reused`) makes it `needs_report` |
| `report_error` | The `error` message that the machine's latest report got with that refusal, or null. Only a good report clears it |
| `layout` | The last report that was accepted, changed by the moves in `confirmed` |
| `reported_at`, `confirmed` | When that report came, and the moves confirmed since |
| `moves` | The moves that are left, in order. It's null until there's a report and a plan, and from such a report until a good one |
| `misplaced` | A part for each reel that's out of place, in the order that they arrive |
| `cycles` | For each move to the spare slot, that cycle's reels in the order that they first move |

A list of `slots` has up to 1,000 reels, with slot numbers from 0 to 999,999,999 and names of up to 100 characters. A part may be in any number of slots, and in `spare` too, but no slot may be listed twice. No name may have a NUL. A request that replies with a machine may use 10 s of CPU time, which is many times what the largest needs. An error is JSON with an `error` message, and often a `code`. The 400 for a report's body has the header `x-partly-done`, since the refusal is recorded. A refusal for its key is recorded too, but has no such header.

## What the service can't know
- A new plan or a report applies at once, and the move that was next keeps its turn. But the list can't know of such a move until it's confirmed or reported, and a machine that can't see its spare slot can't report a move into it. Until then the new list may send another reel to the same slot, so confirm the move that you've made before you start on a new list.
- A planned reel that wasn't reported is taken to be in the holding area. Stock isn't tracked, so a list may ask for a reel that you don't have.
- There's taken to be one spare slot, for one reel, apart from the holding area. No list uses a second, or leaves a reel there for the job.
- A report doesn't say when it was read, so one that's overtaken by a confirmation looks like a move that was undone, and it wins. Until the next report, the list can ask for a move that's already made, or one into an occupied slot. It can also lose track of a spare slot that the machine can't see, which later reports don't put right.
- Where a report leaves `spare` out, a reel that goes missing in its turn for the spare slot is taken to have gone there, and an unneeded reel that was there is taken to have come out first. If the reel only ran out, both guesses are wrong, and the machine can become `ready` with that reel still in the spare slot. A machine that sends `spare` needs no guess.
- A full confirmation to `holding` whose `from` doesn't hold the part looks like a repeat. So a slip in `from` can get 200, with nothing recorded. The move is then still in the reply's `moves`.
- A scan doesn't say which of a part's reels was moved, so the service takes it to be the listed one. If it was another, the layout is wrong until the next report. A stray scan to `holding` of a part that has lately lost a reel looks like a repeat, so it gets 200 and records nothing.
- A scan that's sent again after its move is over counts as new if a later list asks for the same `part` and `to`, even from another place. For `holding`, that takes a report and a new plan in between, or the reel's being put back. If the first try succeeded, a retry under the same `idempotency-key` doesn't count again for a day, whatever came between.
- A report can't tell a part's reels apart. It's read as if the moves that it shows were made as listed, and a reel is only taken to be in some other feeder if the feeders have more of its part than the other reels account for. So a reel that's loaded off the list is mistaken for one of its part that's in the operator's hand, whose move then gets 409, or for one in an unseen spare slot, which is then taken to be empty. And if one reel runs out as another goes to the wrong feeder, the second is taken to be still in hand, or still in the spare slot.
- If a move from an unseen spare slot and one from the holding area both have a turn to fill the same slot, as they can after a new plan or when a reel of the part runs out, a report can't show which was made. It's taken to be the fetch. If that's wrong, the list goes on to move a reel from a spare slot that's empty, until a report sends `spare`.

## What's proved
The proofs are about the layout that the service holds, which is only as true as the reports and confirmations that it's sent. They cover calls that finish, so they say nothing of one that runs out of memory or time.

For every layout and plan (src/changeover.stet, in the terms of src/rules.stet and src/order.stet):
- Making the moves in order gives exactly the planned layout.
- No move puts a reel into an occupied slot, or takes one from where it isn't.
- There's one move for each misplaced reel and one for each cycle, and no shorter list of moves reaches the plan, whichever reels it uses.
- No reel that's in place is moved. A part only goes to the holding area if the machine has too many, and only comes from there if it has too few, so no list does both.
- A part that the plan doesn't need is only ever moved to the holding area.
- The moves come in the order that NOTES.md gives. A reel is only passed over if moving it would leave others of its part in a cycle. It's only tested that moving it would make the list longer.
- Planning again after any number of the moves gives just the rest, and finding only the next move gives the list's first.
- Planning always ends, and never panics.

For each change to a machine (src/state.stet). A move *has its turn* if it's the next one, a report caught it halfway, or it kept its turn through a new plan or a report, as NOTES.md says.
- A report sets every feeder slot to just what it says, sets `reported_at` and clears the confirmed moves. If it sends `spare`, that's used too.
- If a report leaves `spare` out, the spare slot gets the reel that the reported moves would leave there, or else keeps the one that it had. It never gets a reel that's taken to be in a feeder.
- A confirmation is only recorded if its move has its turn, and then only one reel moves. A refused one changes nothing.
- A full confirmation in its turn is never refused if it has room and its reel is taken to be where NOTES.md allows, unless the machine has reached the limit on unreported moves.
- A full confirmation of the next move leaves the rest of the same list. Any move that's confirmed in full loses the turn that it had kept, and sending it again straight away changes nothing.
- A full confirmation that's a repeat succeeds, unless it names the wrong part for the next move to the holding area.
- A scan records just what the full confirmation of each move that fits it would. Below that same limit, it's only refused if two moves would be recorded differently, or it's to `holding` and a reel of its part is known to have come off.
- A scan that fits no move records nothing, and succeeds exactly when it's a repeat, going by the losses that the service remembers. A report that finds fewer reels of a part makes it remember that, and no report makes up a loss. That a confirmed take-off is remembered past the next report, and how long any loss is, are only tested.
- A scan records nothing if it comes straight after the same scan, or straight after its move was recorded in full. A later retry can count again (see "What the service can't know").
- When a reel is recorded as coming off and others of its part stay, the service remembers that. No plan makes it forget. Nor does a report, while the part has too many reels and fewer than before.
- A plan with the same slots changes only the job's name. One with other slots keeps the turn of just the next move, those caught halfway and those that were already kept. Any recorded move ends those turns. A report doesn't end one that a plan kept, but the move is refused while its slot is full or its reel is in another feeder.
- If the next move can still be made after a report, it still has its turn. For a fetch, that's only claimed of a report that shows no new reel. A report gives a kept turn to the move that it displaces, and to no other but one that an unseen spare slot hides. Reports keep 100 such turns at most, and end none while there are fewer. That the oldest goes first is only tested.
- Recording a refusal sets `report_error` to its message, and only a good report clears it. A plan or a full confirmation leaves it alone. While it's set, the status is `needs_report`.
- The status is `ready` exactly when the layout matches the plan, and no move or refusal has been recorded since the last good report.

Those rules rest on some jobs that are only tested:
- Keeping track of which of a part's reels a move is about, and spotting that a report shows a move that kept its turn.
- Knowing at any other time that a reel has come off, such as after another move is recorded, or when only a report showed it.
- That a scan has the same other effects as its full confirmation, such as ending its move's turn.

For every route, including any that's added later (src/stored.stet):
- A layout is the machine's last good report, changed by just the moves in `confirmed`. So a machine is only `ready` if that report matches the plan. Where a report leaves `spare` out, that includes what was assumed of it.
- Nothing but a good report changes `reported_at`, or removes a confirmed move or the record of a refusal.
- Any other change records one move at most, in its turn. If it records none, as with a plan, every move that could be recorded before it still can.

Those three rest on every change being saved by `stored.report` or `stored.update`. The compiler checks that the only other code here that writes to the database is the route that adds a machine. Nothing checks that `stored.update` itself applies the rules, which is one line. They don't cover a library's own writes, a migration or another program.

For requests and replies (src/reconcile.stet):
- Once its JSON is read, a list of slots becomes just that layout. It's refused only if it repeats a slot.
- A reply's `status`, `report_error`, `layout`, `moves`, `confirmed` and `reported_at` are those of the machine that was loaded. After a refusal is recorded, it has no `moves`.

## What's checked at run time
- That a machine's rows read back as they were saved, on every change.

## What's only tested
- Who may call each route, and that a key reports only for its own machine and stops when it's replaced or revoked.
- That each report that's refused for its body or its `idempotency-key` is recorded as a refusal, with the message that the machine was sent, and that a true retry isn't.
- Reading and writing JSON, the limits on a request, a reply's other fields, that each route makes the right change, and locking, saving and loading.
- That a move counts once when operators race, on one copy of the server or two, and when a request is retried after a crash or a lost reply.
- The order of the names in `misplaced`, and which reel each of the `cycles` starts with. Those, and that each move is the first that allows a shortest list, are compared with a search of every layout of five feeders and three parts, for eight plans.
- That a confirmation is read as a scan just when its `from` is missing or null.
- That 1,000 reels get an answer within a second, and that every request gets its proper answer with four such machines at once. Those are tried on the development build.
- That what's assumed of the spare slot, and of a reel in the operator's hand, is what really happened. A model of one machine and one operator tries that, with reports halfway through a move and ahead of several confirmations, and with every earlier confirmation sent again. In another, plans and reports come at any point in a move, and the operator confirms each before starting the next. Both run with one reel of each part and with several, and with scans and without. In both, the operator follows the list, no reel runs out and no report is late. In the second, the machine sends `spare` whenever a move from there could be taken for a fetch. In a third, other reels run out at any point in a move, and the spare slot has to be right unless it's one of the guesses above. For what can go wrong otherwise, see "What the service can't know".
