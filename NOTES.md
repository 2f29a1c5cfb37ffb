# Notes

## Rules that must always hold
1. **Reports are never added together.** Of those for the same place, item and period, the largest
   counts. A district needs the larger of its own report and its villages' total. Only standing
   requests count: those for which no correction or withdrawal has been merged.
2. **Nothing is oversupplied.** No new order is larger or more urgent than the standing requests call
   for, counting what's on the way to its place and the places inside it. A village with a surplus
   counts in its district's total for all that it has. So a surplus lessens the remainders of the
   places around it, and no other place's orders.
3. **An order in doubt counts as on the way** until it's resolved, even after a crash. It's repeated
   unchanged, even if it's over a limit that has been set since.
4. **Nothing that's needed is forgotten.** What a warehouse doesn't accept, and what's over its order
   limit, stays in the queue with its urgency and its turn.
5. **A warehouse is offered the most urgent need that it could take,** and of those the oldest. That
   goes for needs that it has declined too, and for the rest of a need that a limit has split.
   - Right after a repeated 422, it can't take one for a place and item that it has declined since the
     last restart, if it could take any other. So a less urgent order may go between two parts of a
     split need, if the warehouse has ever declined that need's place.
   - It can't take an item that rule 7 has it keep back.
   - An item that it lacks is passed over for other items while it goes last. Each item's stock still
     goes to its most urgent need first.
6. **Nothing goes to a village by way of its district** while some warehouse could still be asked to
   deliver it there.
7. **Stock is kept back for a cut-off village.** No warehouse is offered a less urgent order for an item
   ahead of a more urgent need that it has declined, and could supply by way of a district. README.md
   gives the four exceptions. One of them is a rule itself: after 10 minutes of keeping an item back,
   a warehouse stops waiting for another that's getting nowhere.
8. **Warehouses never wait for each other for ever,** and thousands of declined needs don't delay the
   rest by much. Those take at most twice as long as with nothing declined. A flood may take longer
   than that if several warehouses each decline much of it, or if connecting is slow.
9. **A warehouse gets to ship what it has.** Items that it lacks and places that it declines never keep
   it from that, whatever their urgency, however slow it is, and whichever calls it's too busy for, so
   long as it goes on answering some. An item that it lacks is asked for again. An order that always
   gets a 4xx other than 429, and isn't in doubt, never keeps a more urgent need from being offered
   again, though it may block those behind it in the queue. Rules 5 and 6 win in three cases:
   - An order that keeps getting a 404 has each turn after a repeated 422, and each costs a pause.
     With the default `--retry`, only 20 declined needs are then offered in 10 minutes. The rest never
     are again, even if they're more urgent than it.
   - A 422 stands no longer for its warehouse being busy. If a cut-off village's lapses before the
     order by way of its district gets through, the village has to be declined afresh. Busy pauses also
     leave time for fewer declined needs, so the last may never be offered again.
   - A warehouse doesn't wait for a need that's out with another. If a slower one has the need out
     whenever this one's pause ends, this one may always spend its call on an item that it lacks, or on
     an order that gets a 404.
10. **No order is made for more than its warehouse's limit.** One that would have been is for exactly
    the limit, and the need is still met in full.
11. **Every team hears what became of its request,** and is never promised more than was accepted.
12. **A standing request keeps what it was promised.** No correction or withdrawal lowers what another
    standing request has accepted, or drops the rest of it from the queue. Nor is a surplus swapped for
    goods from above: any place keeps those up to its largest standing request, however much was
    delivered to it or inside it, so no neighbor is promised them.
13. **Exactly one of a request and its correction counts,** even after a kill, until that one is
    corrected or withdrawn. What's withdrawn never comes back.
14. **A place has the turn that its standing requests alone would have given it.** A need that's raised
    before it's met keeps its turn, even once the request that gave it that turn is covered.
15. **Journals from every earlier version open, and mean what they did.** Their shares never change.

## Other rules
### Requests and notices
- Needs in different periods are separate, and what's uncovered when one ends isn't carried over.
- Within one request, kits and loose items are added together. No item may come to more than 10^12.
- A request is refused whole if any of it is wrong, including a field or a name that isn't known, or
  a period that has ended. Names have to match the plan exactly.
- A different request with an id that its team has already used is refused, even if the first no
  longer stands. The first is left as it was.
- The hold starts at the first request, and later ones don't extend it. It ends with the input.
- Until a correction or a withdrawal is merged, the old request keeps its status, and is still
  ordered for if it was merged earlier. A withdrawal gets no notice until then.
- A correction for the same place and period has the old request's turn even for an item that it adds.
- Notices come at most once a second, so steps may be skipped. After a crash, one may be repeated.
  A kill leaves no half line in a pipe, unless it's over 4 KB. A full disk can leave one in a file.
- A team has heard once its notice is printed. If whatever reads the notices loses one, it's only
  repeated when the team sends its request again.
- An order in doubt is repeated even after its period ends, so `expired` may be followed by better news.

### Districts and their villages
- An urgency applies only to the quantity that was reported with it. A district's also applies to
  its villages' orders, and to their share of a province's shipment, up to the district's quantity.
- What a village has reported is ordered for the village, and the district gets only the remainder.
  In a district's turn, the needs inside it go first, most urgent first, and the remainder goes last.
  So of reports that are merged together, the more urgent are all met by stock that's enough for them.
  For a cut-off village, that's apart from rule 7's exceptions.
- Goods that were accepted for a district beyond its remainder are set aside for its villages, in
  that same order, for as long as their requests stand.
- Rule 12 counts a request that's still being held, since its team may have had a notice. Of its
  goods from above, a place keeps those that were delivered nearest. The rest go back to where they
  were delivered, and that place's remainder comes first, as with any shipment to it.
- An order by way of a district counts for its village until it's answered, even if the need has
  gone. What's accepted is then freed, as far as rule 12 allows.
- An order that goes by way of a district is about the district, both for what a warehouse has
  declined before and in the log. Once it's made, it stays so, even if the village's road reopens.

### Choosing orders
- Free warehouses are tried in the plan's order, after one whose pause has just ended. If several
  pauses end at once, those warehouses take turns to go first.
- While an order awaits its first response, no less urgent order for that item goes to any warehouse,
  even if the first one's request no longer stands. One that both have declined before doesn't delay
  the order that follows a repeated 422, unless the item is being kept back for it.
- Each part of a split need is an order of its own, and is routed afresh. A more urgent need that's
  merged meanwhile goes ahead of the rest, and a correction or a withdrawal applies to the rest.
- A warehouse lacks an item until it accepts some or answers 422 for it, even if it's no longer
  needed. It only counts as short of it for `--retry`, however long the item goes last.
- A 400 or 413 only uses up a lacked item's turn if its pause is 10 minutes or more. A 4xx that follows
  a repeated 422 only uses up the item's claim to that kind of turn, and not to an ordinary one.
- A warehouse is offered the needs that it rejected with 400 or 413 again once it has rejected none
  for 10 minutes. A restart forgets that, every 422, what it lacks, and every other pause.

### Keeping an item back
- An item is kept back from orders in every period, and even if the warehouse's own 422 has lapsed.
- If a district's critical or urgent report is for less than it needs, an order that only has its
  urgency from that report waits for a village in it that reported more urgently, as in rule 7. The
  district's remainder counts as routine for this. That item and period's later orders wait behind it.
- The 10 minutes of keeping an item back start again once the warehouse has no order for it to delay.
  They also do if it accepts some, or gives a first 422, for an order that it didn't give up for.

### The plan
- A limit is written in plain digits, like a kit's quantities, so `100.0` and `1e2` are refused.
  A name that's given twice is refused too, but that message only gives the plan's line.
- The worker won't start if the plan drops a place or an item that was requested for an open period,
  even by a request that no longer stands, or a warehouse with an unanswered order.
- Extending a period takes up its expired requests again.
