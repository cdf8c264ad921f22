# Reviews

## 2027-01-07, at 9b90f90
**One bug found**, at the largest size. This review looked where the one below didn't, and that one's nine gaps still stand.

### The bug
**A valid scan or report of 1,000 reels can get 500, for running out of CPU time.**

Input: part 0 is in slots 1 to 500, and parts 1 to 500 are in slots 501 to 1,000. The plan swaps the two halves, with parts 1 to 500 in slots 1 to 500. Each name is a prefix and then the part's number, as below. Set the plan, report with `"spare":null`, and scan each of the `moves` in turn, starting with part 1 to `spare`.

Right answer: 200 each time, with the move recorded. README.md allows 1,000 reels with names of 100 characters, and says that they get an answer within a second. The ticket says that a scan is recorded just as its full confirmation would be.

What it did: 500, "this needs more CPU time than a request's limit of 250 ms: it may have been done, so check before you try again". None of the scans that got it was recorded. These are the scans that failed, on four cores with no other load:

| Names | Build | One machine | Four machines at once |
|-|-|-|-|
| 96 × U+1F529 and 4 digits, as in test/largest.py | `stet release` | 1 of 20 | 23 of 40 (76 of 80 with eight) |
| The same | `stet run` | 20 of 20 | 40 of 40 |
| 96 × `x` and 4 digits | `stet run` | 19 of 20 | 40 of 40 |
| `GRM188R71C104KA01D-` and 5 digits | `stet run` | 0 of 20 | 17 of 40 |

- With the `x` names, the full confirmation got 200 after each of seven failed scans.
- With the longest names under `stet run`, full confirmations, plans, reports and `GET /machines/:id` got that 500 too, so the changeover couldn't go on.
- It doesn't take that layout. Two reels each of 500 parts, shuffled, with the longest names, failed 3 of 108 scans on the release, with 12 or 24 machines at once.
- How often it happens depends on the computer's speed. On the release, ASCII names never failed, even with 16 machines at once, and only scans did. No smaller layout was timed.

### What else was tried
None of this found a bug. It ran on Postgres, under `stet run` or on the release.
- **The ticket's promise that a confirmation with `from` gets the same answer as before.** About 61,000 random plans, reports and full confirmations got the same replies from this build and from 1f6ea14, sharing one database.
- **Upgrades.** 100 machines each were saved by 86a8cc4 and by e896460 partway through a changeover, the second's also with reels in hand and kept turns. Each read back the same, and was finished by scans.
- **A failing database.** Its connections were cut 218 times during about 1,100 changeovers on four machines, with retries. Each move counted once, and each refusal was recorded.
- **Reports** in other encodings and content types, gzipped, with a field twice, or with a NUL in a field's name. Each was accepted, or refused and recorded. Part names that look like JSON or SQL lasted through a changeover.
- **Accounts and lists:** an operator who's added with a `role`, odd operator names and ids, and paging through 254 machines.
- **A long backlog at the largest size:** 1,000 reels with 9,990 unreported moves, which were added by SQL. The release answered in 0.6 s at worst.

### For the owner to decide
1. **A session can end before its 16 hours.** Log in to one account 21 times, and the least recently used session gets 401. NOTES.md doesn't give that limit, which matters if scanners share an account.
2. **`GET /healthz` says `ok` while the database is unreachable,** and reports get 503. Should it say whether the service can work, or only that it's running?

## 2027-01-07, at 4ad93df
**No bug found.** Some gaps could hurt a user, and are listed below for the owner.

### What was tried
All of it was on the built server, with Postgres.
- About 5,000 random runs of a model machine and operator, with scans, retries, skipped confirmations, plans and reports during a move, reels that run out, and the spare slot seen and unseen. In the shortest runs where the layout went wrong, the cause was 1 or 5 below, or a reel that ran out between its move and its confirmation.
- Malformed and oversized reports, odd part names, odd headers, and the machine and operator routes as a stranger, a machine and an operator.
- Six scans and full confirmations of each move at once, over 60 changeovers. Each move counted once. A `kill -9` with a move held over lost nothing.
- 1,000 reels in rings, chains and hubs of repeated parts, with the longest names: 0.4 s at worst. 10,000 confirmations with no report: 0.22 s for the last, then 409 `report_needed`, and the next report was accepted.

### For the owner to decide
Each was seen. Letters are the parts in slots 1, 2, 3 and so on, and a dot is an empty slot. Reports leave `spare` out unless it's given. The first three go beyond what README.md and NOTES.md spell out.

1. **A scan can be recorded for the wrong reel, though the operator followed the list.** Report ABB, and plan B.A. The operator starts the first move, B from 3 to `holding`. A runs out, and the machine reports .BB. The operator's scan of B to `holding` gets 200 and records B from **2**, so the list next asks for B from 3, which is empty, until a report. The full confirmation gets 409. The ticket asks for this, but should a move keep its turn when a report changes the list, as it does for a plan? A fetch is refused that way too: report AB, plan ABC, report .B, and C from `holding` to 3 gets 409.
2. **A machine stays `ready` after a report that's refused for its header.** Plan AB, report AB, and then report BA with an `idempotency-key` that's empty or not ASCII. It gets 400 `odd_key`, but the status is still `ready` and `report_error` is null. NOTES.md makes that exception to rules 6 and 9 for a reused key (409) and a body over 2 MiB (413), which do the same, but doesn't name this one. Should any of the three leave a machine `ready`?
3. **An `idempotency-key` doesn't cover every retry.**
   - Plan AB, report AB under a key, report BA, and replace the machine's key. The first report, sent again, is taken as new, and the machine is `ready`.
   - A refused report that's sent again after a good one is recorded again.
   - Report AA, plan A, and report A. The scan of A to `holding` gets 409 (see 8), so its key isn't kept. Once the next job wants A off, a retry under that key takes the other reel off.
4. **A late retry of a scan takes off a second reel.** Report AA, plan A, scan A to `holding`, report A, and plan no reels. The same scan, with no key, records A from 1, which is still loaded. This is NOTES.md's second open question.
5. **Guesses about an unseen spare slot can be wrong, with no warning.** Sending `spare` avoids all of these.
   - Report AB with X in `spare`, and plan BA. B runs out, and the machine reports A. The move that clears X leaves the list, and report BA gives `ready` with X still there.
   - Report .CA, plan CB, and plan .AC while A is on its way to `holding`. Report .C puts A in the spare slot, until that move is confirmed.
   - Report A with A in `spare`, plan AA, and plan AAA. Move A from `spare` to 2, report AA and confirm it. The list still asks for A from the empty spare slot.
   - Report BAA, plan ABA, and report B.A. If a new A is then loaded in slot 4, the spare slot is taken to be empty.
6. **A late report, or a new plan, can send a reel to a full slot.** Report AB, plan BA, and confirm B to `spare`. A late report AB asks for that move again. Or report A, plan .A, and plan AB once A is in 2 but not confirmed: the list fetches B into 2.
7. **A slip can get 200.** Report AB, and plan A. B from 3 to `holding`, and a scan of `b` to `holding`, each succeed and record nothing. Or report AA, plan ..AA, and move the second A to 3: its scan records the first.
8. **A correct scan to `holding` is often refused when a part has several reels.** Nothing is lost, but the operator has to type `from`.
   - Report AAA, and plan A. The second reel's scan gets 409 `from_needed`, where the ticket would record it. This is NOTES.md's first open question.
   - Report AA, plan A, and report A before the scan. It gets 409 `not_next`, as the ticket says.
   - If reports always come before confirmations, no move is ever recorded, so that take-off isn't forgotten. Two jobs later, the scan that takes off the only A still gets `from_needed`.
9. **A kept turn has no time limit.** Report AB, plan A, and plan AB. However many reports then show `ready`, a stray scan of B to `holding` is recorded, and the list asks for B to be fetched into its own full slot.

### What's called proved
In a scratch copy, two slips left every claim proved: forgetting that a reel has come off when another move is recorded, and ignoring a kept move to a feeder when a report is read. README.md now says that both jobs are only tested.
