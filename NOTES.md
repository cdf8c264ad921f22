# Notes

## Rules that must always hold
1. If I make the moves in order, the machine ends up with exactly the planned layout.
2. I make one move for each misplaced reel and one more for each cycle, and there's no shorter way, whichever reels are used.
3. I'm never told to put a part into an occupied slot, or to take one from where it isn't.
4. No list sends a part that the job doesn't need anywhere but the holding area.
5. A move that I confirm moves one reel at most, and counts once and in its turn, however often I send it and whoever else is working on the machine.
6. A machine is only shown as ready when its own latest report matches the plan, and never while that report stands refused.
7. Only a machine's own current key can report its slots, and that key can do nothing else.
8. If I make the next move and confirm it, a plan that arrives in between doesn't lose it, and nor does a report that another reel has run out, within README.md's limit on displaced moves.
9. `report_error` is set exactly when the machine's latest report stands refused.
10. No list moves a reel that's already in place, or both takes a part to the holding area and fetches the same part from it.
11. A confirmation without `from`, which is called a scan, only records a move that a full confirmation could have recorded at that moment.

## Other rules
These are settled.
- Part names are compared exactly, so `r10k` and `R10K` are different parts.
- A plan or a report may name a part any number of times, counting `spare`, but a slot only once. Reels of one part stand in for each other.
- A machine whose report is refused, for its body or its `idempotency-key`, stays at `needs_report`, with no moves, until it sends a good one. A true retry of an accepted report isn't a new one, and changes nothing.
- A reel in a slot that's planned for its part never moves, and every other loaded reel is misplaced. If the machine, counting its spare slot, has more reels of a part than the plan, the surplus goes to the holding area, which stands for anywhere off the machine. If it has fewer, the rest come from there, and count as misplaced too. Stock isn't tracked.
- The spare slot takes one reel and has to end up empty. It's separate from the holding area, which takes any number.
- Each move is the first of these that still allows a shortest list:
  1. A misplaced reel of a part that the machine has too many of comes off, trying the spare slot and then the lowest feeder up.
  2. The lowest empty planned slot is filled by a misplaced reel of its part, trying the lowest feeder up. If no feeder has one, it's filled from the holding area while the machine has too few, and otherwise from the spare slot.
  3. With no planned slot empty, take the part that the lowest wrong slot needs. Its lowest misplaced reel goes to the spare slot.
- Cycles that share a part are one, and a cycle that shares a part with any other move costs nothing extra and isn't listed. `misplaced` names a part once for each reel, in the order that they arrive. `cycles` has an entry for each move to the spare slot, naming that cycle's reels in the order that they first move.
- A report always wins, even a late one, and machines send no time. If it doesn't show a confirmed move, even because it was read before the move was made, the list is planned again from what it does show.
- While a machine's latest report stands refused, a move from the list that an operator already has can still be confirmed. A report that's turned away before its body is read, as for a wrong key or for being over 2 MiB, counts as never sent.
- A refusal that an older build recorded shows as "The report was refused." Such a build recorded none for a machine with no good report.
- `spare` is optional. If a report leaves it out, the spare slot keeps the reel that was put there, unless the report shows that reel in a feeder. If the report shows every move before one to the spare slot, confirmed or not, and that move's reel has gone from the feeders, it's taken to be there. Feeders can't show a move from the spare slot to the holding area, so that one is assumed. If a missing reel of the same part then drops that move from the list, it counts as displaced, as below.
- A reel that a report finds in the operator's hand counts as in the holding area, so the list may change. If it went missing in its turn, the move that was under way can still be confirmed once, as long as there's room. It's recorded as coming from `holding`.
- A report can't tell a part's reels apart, so it's read as if the moves that it shows were made as listed, starting with any that kept a turn and whose reel is in no other feeder. A reel that either of two moves with a turn could have brought, from the spare slot or the holding area, is taken to be fetched. A reel that isn't where that leaves it is only taken to be in another feeder if the feeders have more of its part than the other reels account for. A reel in the operator's hand stays there while others of its part are fetched, until the machine no longer has too few.
- A full confirmation names a reel by its `from`, so moving another reel of the part isn't the next move.
- A scan stands for the move with its `part` and `to` that has its turn, and is recorded as that move's full confirmation would be. If two fit that would be recorded differently, it gets 409 `from_needed`.
- A scan to `holding` that fits a move also gets 409 `from_needed` if a reel of that part has already come off: one was confirmed, or a report found one gone while one was due to come off. That lasts until the machine has as many of the part as before, or a report that follows a recorded move finds no surplus of it and no more taken off. So the later reels of a part that come off need `from`.
- Once its move is over, a scan that a later list asks for again is new, even if it's only a late retry.
- A scan that fits no move is a repeat if its `to` holds the part. For `holding`, it's one if the machine has fewer reels of the part than it had before, or `confirmed` has one going there. README.md says how far back that goes. A reel that ran out, or that a report found in the operator's hand, makes it fewer too. As with any repeat, a move that was waiting for that confirmation loses its turn. Any other scan gets 409 `not_next`.
- A repeat succeeds and records nothing, so it doesn't overrule a guess about an unseen spare slot. That covers a retry, a second operator, and a report that arrived first. A confirmation to a feeder or the spare slot is a repeat when that place already holds the part, so a move to the spare slot gets 409 `not_next` once its reel has moved on.
- A full confirmation to `holding`, unless it's recorded in its turn, is a repeat when its `from` doesn't hold the part, even if another place does. But it gets 409 `not_next` if the next move takes a different part from that same place to `holding`. That goes for a move that kept its turn through a new plan too, unless the service has its reel in the spare slot, and then it's recorded.
- Confirmed moves are kept only until the next report. After 10,000 with no report, a confirmation gets 409 `report_needed`.
- A machine has one plan. A new one applies at once, from wherever the reels are.
- When the planned slots change, the move that was next, and any that a report had caught halfway, keep their turn. No later move from the old list gets one. Such a move can be confirmed once, whatever plans and reports come between, until another move is recorded. There's no time limit on a kept turn. The move gets 409 `not_next` unless its destination is free and its reel is in no other feeder. It's recorded as coming from wherever the service has that reel, even if the new job doesn't need it, and the list is planned again from the result.
- A report displaces the next move if the list then starts with another, unless the move's reel has left its `from` or its `to` holds the part. A displaced move keeps its turn just as through a new plan, up to the limit in README.md.
- The service doesn't know which slots a machine has, so it accepts a plan for any slot number.
- Every operator sees every machine, and may confirm its moves. A session lasts 16 hours. An account has 20 at most, so another login ends one.
- `/healthz` says that the service is running, and doesn't check the database.
- A plan, a report or a confirmation that's repeated under the same `idempotency-key` header isn't made again, and its reply shows the machine as it is now. A key covers only a request that succeeded, and not past the replacing of a machine's key.
