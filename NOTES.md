# Notes

## Open questions
- **Which wins when a move to `holding` has kept its turn through a new plan, but the next move takes a different part from the same slot to `holding`?** One rule accepts it and the other refuses it. If the service already has its part in the holding area, it gets 409 `not_next`, which loses nothing. If it has the part in the spare slot, the move is recorded, as rule 8 asks.

## Rules that must always hold
1. If I make the moves in order, the machine ends up with exactly the planned layout.
2. I make one move for each misplaced part and one more for each cycle, and there's no shorter way.
3. I'm never told to put a part into an occupied slot, or to take one from where it isn't.
4. No list sends a part that the job doesn't need anywhere but the holding area.
5. A move that I confirm counts once and in its turn, however often I send it and whoever else is working on the machine.
6. A machine is only shown as ready when its own latest report matches the plan.
7. Only a machine's own current key can report its slots, and that key can do nothing else.
8. If I make the next move and confirm it, a plan that arrives in between doesn't lose it.
9. `report_error` is set exactly when the machine's latest report stands refused.

## Other rules
- Part names are compared exactly, so `r10k` and `R10K` are different parts.
- A report or a plan that names a part twice is refused, for now. A machine whose report is refused stays at `needs_report`, with no moves, until it sends a good one.
- A planned part that wasn't reported comes from the holding area, which stands for anywhere off the machine. It counts as misplaced, and gets one move from there. Stock isn't tracked.
- The spare slot takes one part and has to end up empty. It's separate from the holding area, which takes any number.
- Unneeded parts come out first, from the spare slot and then from the lowest feeder up. Then the lowest empty slot is filled, until none is left. Then the part for the lowest slot that's still wrong goes to the spare slot, and its cycle is turned.
- A report always wins, even a late one, and machines send no time. If it doesn't show a confirmed move, even because it was read before the move was made, the list is planned again from what it does show.
- While a machine's latest report stands refused, a move from the list that an operator already has can still be confirmed. A report that's turned away before its body is read, as for a wrong key or for being over 2 MiB, counts as never sent. So does a good one that gets 409 for reusing another request's `idempotency-key`.
- A refusal that an older build recorded shows as "The report was refused." Such a build recorded none for a machine with no good report.
- `spare` is optional. If a report leaves it out, the spare slot keeps the part that was put there, unless the report shows that part in a feeder. If the report shows every move before one to the spare slot, confirmed or not, and that move's part has gone from the feeders, it's taken to be there. Feeders can't show a move from the spare slot to the holding area, so that one is assumed.
- A reel that a report finds in the operator's hand counts as in the holding area, so the list may change. If it went missing in its turn, the move that was under way can still be confirmed once, as long as there's room. It's recorded as coming from `holding`.
- Confirming a move whose part is already at its destination succeeds and records nothing. That covers a retry, a second operator, and a report that arrived first. But one to `holding` gets 409 `not_next` if the next move takes a different part from that same place to `holding`. Otherwise its `from` isn't checked, so any other unknown part that's sent to `holding` gets 200, and the list stays as it was. A move to the spare slot gets 409 `not_next` once its part has moved on.
- Confirmed moves are kept only until the next report. After 10,000 with no report, a confirmation gets 409 `report_needed`.
- A machine has one plan. A new one applies at once, from wherever the parts are.
- When the planned slots change, the move that was next, and any that a report had caught halfway, keep their turn. No later move from the old list gets one. Such a move can be confirmed once, whatever plans and reports come between, until another move is recorded. It gets 409 `not_next` unless its destination is free and its part is in no other feeder. It's recorded as coming from wherever the service has the part, even if the new job doesn't need it, and the list is planned again from the result.
- The service doesn't know which slots a machine has, so it accepts a plan for any slot number.
- Every operator sees every machine, and may confirm its moves. A session lasts 16 hours.
- A plan, a report or a confirmation that's repeated under the same `idempotency-key` header isn't made again, and its reply shows the machine as it is now.
