# Notes

## Open questions about the spec
Should older rules give way to rules 22 and 23 in these three cases? Here the older rules are kept.
- **May an order that keeps getting a 404 lose the turn after a repeated 422?** By rule 6 it gets each
  of those turns, and each costs a pause. With the default `--retry`, only 20 declined needs are then
  offered in 10 minutes, and by rule 10 the rest never are again, even if they're more urgent than it.
- **Should a 422 stand for longer while its warehouse is busy?** A cut-off village's can lapse before
  the order by way of its district gets through, and by rule 8 the village has to be declined afresh.
  Busy pauses also leave time for fewer declined needs, so by rule 10 the last may never be offered.
- **May a warehouse wait for a need that's out with another?** By rule 6 it's offered the next one at
  once. So if a slower warehouse has the need out whenever this one's pause ends, this one may always
  spend its call on an item that it lacks, or on an order that gets a 404.

## Rules that must always hold
1. Two reports for the same place, item and period are never added together. The larger one counts.
   Only standing requests count: those for which no correction or withdrawal has been merged.
2. A district needs the larger of its own report and its villages' total.
3. No new order gives a place more on the way than it needs, counting what's going to the places
   inside it. For this, a village with a surplus counts in its district's total for all that it has.
   So a surplus lessens the remainders of the places around it, and no other place's orders.
4. An order whose outcome is unknown counts as on the way until it's resolved, even after a crash.
5. Nothing that's needed is forgotten. What a warehouse doesn't accept goes back in the queue.
6. A warehouse is always offered the most urgent need that it could take. Right after a repeated
   422, it can't take one for a place and item that it has declined, if it could take any other.
   Nor can it take one that rule 11 keeps from it. An item that goes last by rule 21 is passed over
   for other items, but each item's stock still goes to its most urgent need first.
7. Every team hears what became of its request, and is never promised more than was accepted.
8. Nothing goes to a village by way of its district while some warehouse could still be asked to
   deliver it there. Rules 3, 4 and 7 hold whichever place an order is delivered to.
9. Journals from every earlier version open, and mean what they did. Their shares never change.
10. Declined needs keep the queue's order among themselves. A place and item stay among those that a
    warehouse has declined until a restart, even once it has delivered there.
11. Within README.md's limits, no warehouse is offered a less urgent order for an item ahead of a
    more urgent need that it has declined, and could supply by way of a district.
12. Warehouses never wait for each other for ever, and thousands of declined needs don't hold up
    the rest. Those take at most twice as long as with nothing declined. But a flood may take longer
   than that if several warehouses each decline much of it, or if connecting is slow.
13. After 10 minutes of keeping an item back, a warehouse stops waiting for one that's getting
   nowhere, as README.md says. This outranks rule 11.
14. No new order is larger or more urgent than the standing requests call for, counting what's
   already on the way.
15. No correction or withdrawal lowers what another standing request has accepted, or drops the rest
   of it from the queue.
16. Even after a kill, exactly one of a request and its correction counts, until that one is
   corrected or withdrawn. What's withdrawn never comes back.
17. A place has the turn that its standing requests alone would have given it. A covered request
   still lends its turn to a need that was raised before it was met.
18. A surplus isn't swapped for goods from above. Any place keeps those up to its largest standing
   request, however much was delivered to it or inside it, so no neighbor is promised them.
19. No order is made for more than its warehouse's limit. One that would have been is for exactly the
   limit. Repeating an order in doubt doesn't make a new one, so by rule 4 it keeps its quantity.
20. A need that's larger than a limit is still met in full, and splitting it lets nothing less urgent
   get ahead of it. The rest keeps its urgency and its turn, and rules 6, 8 and 11 apply to it as to
   any need in the queue. So after a repeated 422, one less urgent order may go between two parts,
   if the warehouse has declined the split need's place before.
21. A need that a warehouse could supply is never left unordered because of other items that it lacks,
   whatever its urgency, and however slow the warehouse is. An item that it lacks is asked for again.
22. Whichever calls a warehouse is too busy for, items that it lacks and places that it declines never
   keep it from shipping what it has, so long as it goes on answering some. An order that finds it
   busy uses up no turn. The open questions give the exceptions to this rule and the next.
23. An order that always gets a 4xx other than 429, and isn't in doubt, never keeps a more urgent need
   from being offered again. It may hold up the needs that are behind it in the queue.

## Other rules
- Needs in different periods are separate, and what's uncovered when one ends isn't carried over.
- A shipment to a district covers its villages, since the district's report includes them.
- A district keeps its own remainder of a shipment that falls short. If it reported 100 and got 50,
  a village that then reports a critical 30 gets none of those, and waits for an order of its own.
- An unknown outcome is resolved by repeating the order. If it's never answered, the operator does it.
- Only 400, 413 and 422 make the worker move on. After another 4xx, the same need is offered again,
  ahead of those behind it in the queue, unless its item goes last by rule 21. Accepting 0 is about
  the warehouse's stock of that item.
- A 400 or 413 only uses up a lacked item's turn if its pause is 10 minutes or more. A 4xx that follows
  a repeated 422 only uses up the item's claim to that kind of turn, and not to an ordinary one.
- A warehouse lacks an item until it accepts some or answers 422 for it, even if it's no longer
  needed. It only counts as short of it for `--retry`, however long the item goes last.
- A team has heard once its notice is printed. If whatever reads the notices loses one, it's only
  repeated when the team sends its request again.
- Within one request, kits and loose items are added together. No item may come to more than 10^12.
- A request is refused whole if any of it is wrong, including a field or a name that isn't known, or
  a period that has ended. Names have to match the plan exactly.
- A different request with an id that its team has already used is refused, even if the first no
  longer stands. The first is left as it was.
- Until a correction or a withdrawal is merged, the old request keeps its status, and is still
  ordered for if it was merged earlier. A withdrawal gets no notice until then.
- A correction for the same place and period has the old request's turn even for an item that it adds.
- The hold starts at the first request, and later ones don't extend it. It ends with the input.
- Among needs of equal urgency, the oldest goes first. One that's raised before it's met keeps its turn.
- An urgency applies only to the quantity that was reported with it. A district's also applies to
  its villages' orders, and to their share of a province's shipment, up to the district's quantity.
- What a village has reported is ordered for the village, and the district gets only the remainder.
  In a district's turn, the needs inside it go first, most urgent first, and the remainder goes last.
  So of reports that are merged together, the more urgent are all met by stock that's enough for them.
  For a cut-off village, that's within the limits of rule 11.
- Goods that were accepted for a district beyond its remainder are set aside for its villages, in
  that same order, for as long as their requests stand.
- Rule 18 counts a request that's still being held, since its team may have had a notice. Of its
  goods from above, a place keeps those that were delivered nearest. The rest go back to where they
  were delivered, and that place's remainder comes first, as with any shipment to it.
- An order by way of a district counts for its village until it's answered, even if the need has
  gone. What's accepted is then freed, as far as rule 18 allows.
- An order that goes by way of a district is about the district, both for what a warehouse has
  declined before and in the log. Once it's made, it stays so, even if the village's road reopens.
- Each part of a split need is an order of its own, and is routed afresh. A more urgent need that's
  merged meanwhile goes ahead of the rest, and a correction or a withdrawal applies to the rest.
- A limit is written in plain digits, like a kit's quantities, so `100.0` and `1e2` are refused.
  A name that's given twice is refused too, but that message only gives the plan's line.
- Each warehouse has one order at a time, so one with an order in doubt gets no others. Free
  warehouses are tried in the plan's order, except that one whose pause has just ended goes first. If
  several pauses end at once, those warehouses take turns at that.
- While an order awaits its first response, no less urgent order for that item goes to any warehouse.
  One that both have declined before doesn't hold up the order that follows a repeated 422, unless
  the item is being kept back for it. It makes no difference if its request no longer stands.
- An item is kept back from orders in every period, and even if the warehouse's own 422 has lapsed.
- If a district's critical or urgent report is for less than it needs, an order that only has its
  urgency from that report waits for a village in it that reported more urgently, as in rule 11. The
  district's remainder counts as routine for this. That item and period's later orders wait behind it.
- The 10 minutes of keeping an item back start again once the warehouse has no order for it to hold
  up. They also do if it accepts some, or gives a first 422, for an order that it didn't give up for.
- A warehouse is offered the needs that it rejected with 400 or 413 again once it has rejected none
  for 10 minutes. A restart forgets that, every 422, what it lacks, and every other pause.
- An order in doubt is repeated even after its period ends, so `expired` may be followed by better
  news. Extending a period in the plan takes up its expired requests again.
- Notices come at most once a second, so steps may be skipped. After a crash, one may be repeated.
  A kill leaves no half line in a pipe, unless it's over 4 KB. A full disk can leave one in a file.
- The worker won't start if the plan drops a place or an item that was requested for an open period,
  even by a request that no longer stands, or a warehouse with an unanswered order. A period that's
  dropped counts as ended.
