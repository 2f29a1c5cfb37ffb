# Relief request merger
A worker that merges field teams' overlapping supply requests into one need per place, and asks warehouses only for what's still uncovered. It reads requests, calls all the warehouses and tells the teams at the same time.

To build it and try it against two pretend warehouses:

    stet build
    python3 example/warehouses.py & sleep 1
    tmp/main run --plan example/plan.json --data data < example/requests.jsonl

Three teams ask for 40, 50 and 120 blankets, the first two for a village and the third for its district. 120 are shipped: 50 to the village, and 70 to the district.

## The plan
The plan, as in [example/plan.json](example/plan.json), lists the places, items, kits, periods and warehouses. A place is a path of any depth, so `delta/ashford` is inside `delta`. A period is a name and the time when it ends. Restart the worker to take up a change.

If a warehouse can only carry so much at a time, give it a limit in the plan's optional `order_limits`:

    "order_limits": {"north": 100}

A limit is a whole number from 1 to 10^12, and applies to every item and place. Any other value, or a name that isn't one of the plan's warehouses, is a bad plan. Where the worker would have ordered more from that warehouse, it orders exactly the limit. The rest stays in the queue with its urgency and its turn, for any warehouse to take. So 250 blankets may go as 100, 100 and 50, each as soon as the one before is accepted in full.

To add, change or remove a limit, edit the plan and restart on the same folder. **An order in doubt is still repeated unchanged, even if it's over the new limit,** since it may have shipped. That includes one that was out when the worker was stopped. If the warehouse only answers 413 to it, it gets no other order until you `resolve` that one, as described under [Warehouses](#warehouses).

## Requests and notices
Each line of standard input is a request or a withdrawal. A request has `items`, `kits` or both. `urgency` is `critical`, `urgent` or `routine`.

    {"team":"red","id":"1","place":"delta/ashford","period":"first-response","urgency":"urgent","items":{"blanket":40}}

Requests are gathered for `--hold` (5s) and then merged. Each line of standard output is a notice, printed whenever a request's position changes.

    {"team":"red","id":"1","status":"covered","items":{"blanket":{"requested":40,"accepted":40,"from_above":0}}}

| Status | Meaning |
|-|-|
| `waiting` | It's saved, and no warehouse has accepted any of it yet |
| `partial` | Some is accepted, and the rest is still being sought |
| `covered` | All of it is accepted |
| `expired` | Its period has ended, and nothing more will be ordered |
| `withdrawn` | Its team has taken it back |
| `replaced` | Its team has corrected it, and `by` is the correction's id |
| `refused` | It wasn't taken. `reason` says why, and `line` which line it was |

`accepted` is for the place, so teams that reported the same need hear of the same goods. `from_above` is the part that's in a shipment to the district, or another place above. A team that has heard nothing should send its request again with the same `id`, which is harmless and gets the current status.

## Corrections and withdrawals
A correction is a whole request with a new id, whose `replaces` names one of the same team's. Anything else may differ. A withdrawal has just the three fields below.

    {"team":"red","id":"2","replaces":"1","place":"delta/ashford","period":"first-response","urgency":"urgent","items":{"blanket":4}}
    {"team":"red","id":"2","withdraw":true}

**A correction gives the period's whole need, not what's still missing.** A team that needs 400 and has had 100 should say 400.

Both are saved and held like requests, so a mistake that's caught within the hold is never ordered for. Once they're merged, the old request no longer stands, even if it was covered or had expired. A correction keeps the old request's turn if it's for the same place and period. Sending either again is harmless. Otherwise it's refused if the team has no such request, or has already corrected or withdrawn it.

Nothing is recalled. **An order in doubt may still ship the mistaken quantity,** since it's repeated unchanged until it's resolved. So a place may end up with a surplus. That stays where it was delivered, and meets needs there and inside that place, including later ones. It counts toward the reports of the places around it, but never toward a neighbor's. Goods that were delivered to a place above, for a need that has gone, are shared out again. What a standing request has been promised stays with it: a place keeps goods from above up to its largest standing request, even if it also has a surplus. A new notice counts what was delivered to the place itself first, so its `from_above` may be lower.

## Warehouses
An order is `PUT URL/orders/ID`, with `place`, `item`, `period`, `quantity` and `urgency` in JSON. **Once a warehouse has accepted or declined an ID, it has to give that answer to every repeat, and ship nothing more.**

| Response | What the worker does |
|-|-|
| 2xx with `{"accepted": N}` | Queues the rest. If there is any, it doesn't ask this warehouse for that item for `--retry` (30s) |
| 422, for "not this item to this place" | Leaves that place and item to the other warehouses for 10 minutes. If it had declined them before, its next order is for ones that it hasn't, if it could take any |
| 400 or 413, for an order that it can't handle | Leaves that place and item to the others for at least 10 minutes, and pauses as for another 4xx. Only a 422 declines an order that's in doubt |
| 429, 503 with Retry-After, or no connection, for "busy" | Queues the order, and leaves this warehouse for `--retry`, or for Retry-After if that's longer |
| Another 4xx except 408 and 499 | Queues the order and pauses in the same way, but doesn't take the warehouse to be busy |
| Anything else, or nothing within `--timeout` (10s) | Logs the order as in doubt, counts it as on the way, and repeats it every `--retry` until it's accepted or declined |

A warehouse lacks an item if its last answer about it accepted none. **That item goes last, behind other items of any urgency, until the warehouse has had as many orders for items that it doesn't lack as there are items that it lacks.** If it could take nothing else, it's asked for the one that has waited longest, once `--retry` has passed. So one that lacks 8 items gets 8 other orders between one round of those and the next. A 404 or the like for one of them uses up its turn, so it can't keep the rest waiting for good. For the order that follows a repeated 422, only orders that it hadn't declined before are counted.

An order that finds a warehouse busy uses up no turn. It isn't one of the other orders that a lacked item waits for, or that item's own turn, or the order that follows a repeated 422. After the pause, the next order is chosen afresh, so a more urgent need that's merged meanwhile can go first. **A warehouse that only ever answers 429 to one particular order may hold up its others, even more urgent ones.**

A warehouse whose pause has just ended is offered an order before the others are. **It doesn't wait for a need that's already out with another,** so it can keep missing that need, if the order that it gets instead always leads to another pause.

Declined needs are offered again in the queue's order. **So if a warehouse has more of them than it can answer in 10 minutes, the last aren't offered to it again.** Pauses count toward that time, so with the default `--retry`, only 20 are offered again if each is followed by a 429 or a 404. A place and item count as declined before until the worker is restarted, even once that warehouse has delivered there.

A village is cut off for an item while every warehouse either has a 422 standing for it, or is being left alone as short of the item. A warehouse that declined it is then offered the same order, with `place` set to the nearest place around it that has a merged, standing report for that item and period, and for which that warehouse has no 422, 400 or 413 standing. The goods count for the village, and show as its `from_above`. If there's no such place, the village waits. **It also waits for as long as any other warehouse is busy, down or in doubt, or answers 400 or 413,** unless that one has a 422 standing or is short too. So take a warehouse that's gone for good out of the plan. If a village's 422 lapses during a pause, it has to be declined afresh.

A warehouse that has declined a need, and could supply it by way of a place around it, keeps the item back. It gets no less urgent order for that item until the others have answered about the need, though it may get other items. One that's short of the item isn't waited for. Nothing is kept back, **so a routine order may take the stock**:
- if there's no such place
- while a warehouse is paused, down or in doubt, or has a 400 or 413 standing for the need, unless it has a 422 standing or is short too
- from the order for a never-declined place that follows a repeated 422, if this warehouse has also declined the place that would take the goods
- after 10 minutes of keeping it back, while a warehouse that has yet to answer about the need is getting nowhere, as its last answer repeated a 422 or accepted nothing, even if it has been busy since. That one might never be asked about it

If a warehouse will never answer, find out what it shipped, stop the worker, and run `tmp/main resolve ORDER ACCEPTED --data data`. If that folder has no journal, it says so, creates nothing and exits with 1.

## Stopping
Everything is saved in the `--data` folder before anyone hears of it, so the worker can be killed at any time. Once its input ends, it exits with 0 when every request is covered, expired, withdrawn or replaced, and every order is answered. It exits with 2 for a bad option or plan, and with 1 if its journal or a standard stream fails, or another worker has the folder.

The journal is never trimmed, so use a new folder for each operation. A newer worker can take over an older one's journal, but not the other way round. 12,300 requests for 4,000 villages took 38,000 orders, 18 seconds and 8 MB of journal.

With half of those villages declined by a lone warehouse, the rest take about one and a half times as long. Each warehouse has to decline each of them for itself, and **each 422 costs a new connection,** since the HTTP client doesn't keep one after an error. So it can be more than twice as long if several warehouses decline them, or if connecting is slow.

## What's proved and what's tested
The proofs cover what the worker decides and records, for every input. They don't rule out a panic. **The way in and out is only tested.** That means reading the plan, the requests and the warehouses' responses, recording each request and answer once, and sending out each order and notice as it was decided.

### Needs
It's proved that:
- A request that's taken comes to exactly its loose items plus the contents of its kits.
- Of a place's merged reports that stand, only the largest counts. The place needs the larger of that and the total of the places directly inside it. In that total, a place with a surplus counts for all that it has.
- Every merged report that stands has been met, or is in the queue with its urgency and its turn. Exactly what a warehouse didn't accept goes back in the queue. If no place has been turned down, an item's queue only runs out once all that's needed is on the way.
- Handling a later request doesn't extend the hold.

It's only tested that a valid request is taken, and that the worker keeps asking until every need is met.

### Orders
It's proved that:
- A new order, plus what's accepted or unanswered, is never more than its place or any place around it needs. That counts goods which go by way of a place above. A village's surplus doesn't use up what its district may order for a neighbor.
- A new order has the urgency of a standing request for its place or one around it, and fits within that request beside what's on the way.
- No new order is for more than its warehouse's limit. One that would have been is for exactly the limit, and no other is cut. The rest stays in the queue with its urgency and its turn.
- An order counts as on the way until its answer is recorded. It's in doubt if a call went out and got no whole reply, or if it's taken over from an earlier run. A later call that has no effect doesn't end the doubt, and nor does a pause or another warehouse's order. A repeat is the very same order.

These are only tested:
- What each HTTP status means, and that a restart takes over every unanswered order.
- That only a correction or a withdrawal leads to a surplus.
- That a bad limit is refused, that a split need is met in full, and that each part goes as soon as the one before is accepted. A lone warehouse's stock goes to one batch's needs in the same order, with or without a limit.

### What teams hear
It's proved that:
- A notice's `accepted` is what's counted as accepted for its place, up to what the team asked for. It says `covered` just when that's all of it.
- Sharing out a shipment neither makes nor loses goods, and lowers no place's `accepted`. Places that don't overlap are never promised more, between them, than was accepted for the whole top-level place that they're in.
- Notices are written one whole line at a time.

These are only tested:
- That a team hears when its status or `accepted` changes, and what a notice gives as `from_above`.
- That a shipment is shared out, and to which villages.

### Corrections and withdrawals
It's proved that:
- A request is only ended by a correction or a withdrawal, just once and for good. It stops counting in the same merge in which its correction starts to.
- A need's turn is a standing request's. A correction has the old request's turn just if it's for the same place and period.
- Nothing lowers the total that a place has accepted, up to its largest merged request that stands.
- Nothing lowers how much a place has from above, up to its largest standing request, even one that's being held. That leaves out what an older journal's records freed.

These are only tested:
- Finding a request by its team and id, the refusals, and what survives a kill.
- Which standing request gives a need its turn, after a correction or a withdrawal.
- That a place's accepted total is also kept for a request that's still being held.
- Which goods are freed, that they stay within the place they were delivered to, and that a place keeps those that were delivered nearest.

### Which order goes next
It's proved that a free warehouse is offered the most urgent need that it could take, and of those the oldest, across all items and periods. In a district's turn, the needs inside it go in that order too. The proof lets a warehouse pass over a need only in these cases:
- It's short of the item, or it has turned the place down and can't go by way of another.
- A more urgent order for that item awaits its first response.
- It's keeping the item back, or the first order for that item and period has to wait because it only has its urgency from a district.
- The item goes last because the warehouse lacks it, and the other item doesn't, or has waited longer.
- It has just repeated a 422, and the other need is for a place and item that it has never declined.

It's also proved that:
- A warehouse is only offered an item that goes last if it could take no other, apart from those that go last too and have waited no longer.
- Unless the worker is restarted, no 422 is forgotten, and each stands for exactly 10 minutes. In that time, the warehouse gets no new order that names that place and item.
- Making an order and finding the warehouse busy doesn't change which items go last or for how long, and doesn't end the turn after a repeated 422. Any other outcome ends that turn.
- If an order that isn't in doubt gets a 404 or the like, and the warehouse lacks its item, that item goes last again for that kind of turn. If it doesn't lack the item, the order counts toward the ordinary turn of each item that it does lack.
- The charts by which the worker skips declined needs are never out of date, and never hide a need that could be ordered.

These are only tested:
- Which warehouse is asked, when one is paused or short, and how long a 400 or 413 stands.
- Which items go last, and for how long.
- That a lone warehouse that's slow or busy ships all that it has or gets, for places that it hasn't declined, and is asked again for the rest. It also gets to ship a critical need beside others that answer at once and ship nothing.
- That a lone warehouse is offered each more urgent need again while one order always gets a 400, 404, 413 or 422.
- That the last declined needs aren't offered again if there are too many.

### Cut-off villages
It's proved that:
- A new order only goes by way of another place if every warehouse has a 422 standing for its own place and item, or is short of the item. It names the nearest place around that has a report, and that this warehouse hasn't turned down. What's accepted counts for the village.
- A warehouse gets no new order for an item ahead of a more urgent need that it has declined, and could supply by way of a place around it. That need may be in the queue, or out with another warehouse. The proof allows the four exceptions that this page lists for keeping an item back.
- After exactly 10 minutes of keeping an item back, a warehouse doesn't wait for another that's getting nowhere.

These are only tested:
- When those 10 minutes start, and when a warehouse is getting nowhere.
- That the exception after a repeated 422 is only used for a place that was never declined.
- That an order which only has its urgency from a district waits too.
- That warehouses which reach different places don't all wait for each other, and that routine needs are met while another warehouse goes round up to 30 declined needs.
- That thousands of declined needs add little to the time for each order (test/declined.py), and that the rest take at most twice as long (slow/declined.py, which is run by hand).

### Saving and stopping
It's proved that:
- Orders and notices only go out once all that the worker has recorded has been written to the journal.
- The worker only finishes once the input has ended, no order is unanswered, and each request's last notice is recorded as `covered`, `expired`, `withdrawn` or `replaced`.

These are only tested:
- That the journal survives a crash, and reads back the same.
- That a record from the first version replays, and that each version's rule of sharing gives the shares that it gave then, on 1,000 random histories, and on 3,000 with withdrawals.

Some things are checked as the worker runs. A journal isn't opened unless its log says that it's safe on disk, and an event that conflicts with the earlier ones is refused. The worker panics if an answer would take back more than is awaited for its place, or if a place would pass on goods that it doesn't have.

The tests compare the ledger and the dispatcher with a plain model, on long drawn runs with several items, periods and warehouses (src/model.tests). They also run the whole program through simulated kills, power cuts, disk faults and unreliable warehouses.
