# Notes

## Rules that must always hold
1. If I make the moves in order, the machine ends up with exactly the planned layout.
2. I make one move for each misplaced reel and one more for each cycle, and there's no shorter way, whichever reels are used.
3. I'm never told to put a part into an occupied slot, or to take one from where it isn't.
4. No list sends a part that the job doesn't need anywhere but the holding area.
5. A move that I confirm moves one reel at most, and counts once and in its turn, however often I send it and whoever else is working on the machine.
6. A machine is only shown as ready when its own latest report matches the plan, and never while that report stands refused.
7. Only a machine's own current key can report its slots, and that key can do nothing else.
8. If I make the next move and confirm it, a plan that arrives in between doesn't lose it. Nor does a report that another reel has run out, unless reports displace 100 other moves first.
9. `report_error` is set exactly when the machine's latest report stands refused.
10. No list moves a reel that's already in place, or both takes a part to the holding area and fetches the same part from it.
11. A scan only records a move that a full confirmation could have recorded at that moment.

## Other rules

### The list
- Part names are compared exactly, so `r10k` and `R10K` are different parts. Reels of one part stand in for each other.
- A reel is misplaced unless its slot is planned for its part. If the machine, counting its spare slot, has more reels of a part than the plan, the surplus goes to the holding area. If it has fewer, the rest come from there, and count as misplaced too.
- Each move is the first of these that still allows a shortest list:
  1. A misplaced reel of a part that the machine has too many of comes off, trying the spare slot and then the lowest feeder up.
  2. The lowest empty planned slot is filled by a misplaced reel of its part, trying the lowest feeder up. If no feeder has one, it's filled from the holding area while the machine has too few, and otherwise from the spare slot.
  3. With no planned slot empty, take the part that the lowest wrong slot needs. Its lowest misplaced reel goes to the spare slot.
- Cycles that share a part are one. A cycle that shares a part with any other move costs nothing extra, and isn't listed.

### Reading a report
- A report is read as if the moves that it shows were made as listed, starting with any that kept a turn and whose reel is in no other feeder. A reel that isn't where that leaves it is only taken to be in another feeder if the feeders have more of its part than the other reels account for.
- An unseen spare slot keeps its reel until a report shows that reel in a feeder. A missing reel is only taken to have gone there if the report shows every earlier move, confirmed or not.
- A reel that goes missing in its turn, and isn't in the spare slot, is in the operator's hand. That counts as the holding area, so the list may change. It stays there while others of its part are fetched, until the machine no longer has too few.

### Turns
- When the planned slots change, the move that was next and any whose reel was in hand keep their turns. No later move from the old list gets one. A plan with the same slots changes only the job's name.
- A report displaces the next move, which then keeps its turn, if the list now starts with another. It doesn't if the move's reel has left its `from`, or its `to` holds the part. A move from an unseen spare slot to the holding area is also displaced if a missing reel of its part drops it from the list.
- A turn that's kept through a plan or a report has no time limit, and lasts until any move is recorded. A move whose reel is just in hand keeps its turn while others are recorded.
- Any such move gets 409 `not_next` unless its destination is free and its reel is in no other feeder. It's recorded as coming from wherever the service has that reel, even if the new job doesn't need it.

### Repeats and scans
- A repeat ends the turn of a move that was waiting for that confirmation.
- A part's scans to the holding area need `from` once one of its reels was confirmed as taken off, or a report found one gone while one was due to come off. That lasts until the machine has as many of the part as before, or a report that follows a recorded move finds no surplus of it and no more taken off.

### Refused reports and retries
- While a report stands refused, a move from the list that an operator already has can still be confirmed.
- A report that's turned away before its body is read, as for a wrong key or for being too large, counts as never sent.
- The 400 for a report's body has the header `x-partly-done`, since the refusal is recorded. A refusal for its `idempotency-key` has no such header.
- A refusal that an older build saved without its message shows as "The report was refused."
- A true retry of a good report doesn't clear a later refusal. A machine's idempotency keys are forgotten when its own key is replaced.

### People
- Every operator sees every machine, and may confirm its moves.
