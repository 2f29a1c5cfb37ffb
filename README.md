# Relief request merger
A worker that merges field teams' overlapping supply requests into one need per place, and asks warehouses only for what's still uncovered. It reads requests, calls all the warehouses and tells the teams at the same time.

To build it and try it against two pretend warehouses:

    stet build
    python3 example/warehouses.py & sleep 1
    tmp/main run --plan example/plan.json --data data < example/requests.jsonl

Three teams ask for 40, 50 and 120 blankets, the first two for a village and the third for its district. 120 are shipped: 50 to the village, and 70 to the district.

## The plan
The plan, as in [example/plan.json](example/plan.json), lists the places, items, kits, periods and warehouses. A place is a path of any depth, so `delta/ashford` is inside `delta`. A period is a name and the time when it ends. Restart the worker to take up a change.

If a warehouse can only carry so much at a time, give it a limit in the plan's optional `order_limits`:

    "order_limits": {"north": 100}

A limit is a whole number from 1 to 10^12, and applies to every item and place. Any other value, or a name that isn't one of the plan's warehouses, is a bad plan. Where the worker would have ordered more from that warehouse, it orders exactly the limit. The rest stays in the queue with its urgency and its turn, for any warehouse to take. So 250 blankets may go as 100, 100 and 50, each as soon as the one before is accepted in full.

To add, change or remove a limit, edit the plan and restart on the same folder. **An order in doubt is still repeated unchanged, even if it's over the new limit,** since it may have shipped. That includes one that was out when the worker was stopped. If the warehouse only answers 413 to it, it gets no other order until you `resolve` that one, as described under [Warehouses](#warehouses).

## Requests and notices
Each line of standard input is a request or a withdrawal. A request has `items`, `kits` or both. `urgency` is `critical`, `urgent` or `routine`.

    {"team":"red","id":"1","place":"delta/ashford","period":"first-response","urgency":"urgent","items":{"blanket":40}}

Requests are gathered for `--hold` (5s) and then merged. Each line of standard output is a notice, printed whenever a request's position changes.

    {"team":"red","id":"1","status":"covered","items":{"blanket":{"requested":40,"accepted":40,"from_above":0}}}

| Status | Meaning |
|-|-|
| `waiting` | It's saved, and no warehouse has accepted any of it yet |
| `partial` | Some is accepted, and the rest is still being sought |
| `covered` | All of it is accepted |
| `expired` | Its period has ended, and nothing more will be ordered |
| `withdrawn` | Its team has taken it back |
| `replaced` | Its team has corrected it, and `by` is the correction's id |
| `refused` | It wasn't taken. `reason` says why, and `line` which line it was |

`accepted` is for the place, so teams that reported the same need hear of the same goods. `from_above` is the part that's in a shipment to the district, or another place above. A team that has heard nothing should send its request again with the same `id`, which is harmless and gets the current status.

## Corrections and withdrawals
A correction is a whole request with a new id, whose `replaces` names one of the same team's. Anything else may differ. A withdrawal has just the three fields below.

    {"team":"red","id":"2","replaces":"1","place":"delta/ashford","period":"first-response","urgency":"urgent","items":{"blanket":4}}
    {"team":"red","id":"2","withdraw":true}

**A correction gives the period's whole need, not what's still missing.** A team that needs 400 and has had 100 should say 400.

Both are saved and held like requests, so a mistake that's caught within the hold is never ordered for. Once they're merged, the old request no longer stands, even if it was covered or had expired. A correction keeps the old request's turn if it's for the same place and period. Sending either again is harmless. Otherwise it's refused if the team has no such request, or has already corrected or withdrawn it.

Nothing is recalled. **An order in doubt may still ship the mistaken quantity,** since it's repeated unchanged until it's resolved. So a place may end up with a surplus. That stays where it was delivered, and meets needs there and inside that place, including later ones. It counts toward the reports of the places around it, but never toward a neighbor's. Goods that were delivered to a place above, for a need that has gone, are shared out again. What a standing request has been promised stays with it.

## Warehouses
An order is `PUT URL/orders/ID`, with `place`, `item`, `period`, `quantity` and `urgency` in JSON. **Once a warehouse has accepted or declined an ID, it has to give that answer to every repeat, and ship nothing more.**

| Response | What the worker does |
|-|-|
| 2xx with `{"accepted": N}` | Queues the rest. If there is any, it doesn't ask this warehouse for that item for `--retry` (30s) |
| 422, for "not this item to this place" | Leaves that place and item to the other warehouses for 10 minutes. If it had declined them before, its next order is for ones that it hasn't, if it could take any |
| 400 or 413, for an order that it can't handle | Leaves that place and item to the others for at least 10 minutes, and pauses as for another 4xx. Only a 422 declines an order that's in doubt |
| Another 4xx except 408 and 499, 503 with Retry-After, or no connection | Queues the order, and leaves this warehouse for `--retry`, or for Retry-After if that's longer |
| Anything else, or nothing within `--timeout` (10s) | Logs the order as in doubt, counts it as on the way, and repeats it every `--retry` until it's accepted or declined |

Declined needs are offered again in the queue's order. **So if a warehouse has more of them than it can answer in 10 minutes, the last aren't offered to it again.** A place and item count as declined before until the worker is restarted, even once that warehouse has delivered there.

A village is cut off for an item while every warehouse either has a 422 standing for it, or is being left alone as short of the item. A warehouse that declined it is then offered the same order, with `place` set to the nearest place around it that has a merged, standing report for that item and period, and for which that warehouse has no 422, 400 or 413 standing. The goods count for the village, and show as its `from_above`. If there's no such place, the village waits. **It also waits for as long as any other warehouse is busy, down or in doubt, or answers 400 or 413,** unless that one has a 422 standing or is short too. So take a warehouse that's gone for good out of the plan.

A warehouse that has declined a need, and could supply it by way of a place around it, keeps the item back. It gets no less urgent order for that item until the others have answered about the need, though it may get other items. One that's short of the item isn't waited for. Nothing is kept back, **so a routine order may take the stock**:
- if there's no such place
- while a warehouse is paused, down or in doubt, or has a 400 or 413 standing for the need, unless it has a 422 standing or is short too
- from the order for a never-declined place that follows a repeated 422, if this warehouse has also declined the place that would take the goods
- after 10 minutes of keeping it back, while a warehouse that has yet to answer about the need is getting nowhere, as its last answer repeated a 422 or accepted nothing. That one might never be asked about it

If a warehouse will never answer, find out what it shipped, stop the worker, and run `tmp/main resolve ORDER ACCEPTED --data data`. If that folder has no journal, it says so, creates nothing and exits with 1.

## Stopping
Everything is saved in the `--data` folder before anyone hears of it, so the worker can be killed at any time. Once its input ends, it exits with 0 when every request is covered, expired, withdrawn or replaced, and every order is answered. It exits with 2 for a bad option or plan, and with 1 if its journal or a standard stream fails, or another worker has the folder.

The journal is never trimmed, so use a new folder for each operation. A newer worker can take over an older one's journal, but not the other way round. 12,300 requests for 4,000 villages took 38,000 orders, 18 seconds and 8 MB of journal.

## What's proved and what's tested
The numbers are those of the rules in [NOTES.md](NOTES.md). The proofs are about calls that return, so they don't rule out a panic.

| Rule | Proved | Only tested |
|-|-|-|
| Kits | A request that's taken comes to exactly its loose items plus its kits' contents | Reading JSON, and that a valid request is taken |
| 1, 2 | A place's own figure is the largest of its merged reports that stand. Its need is the larger of that and the total of the places directly inside it, in the tree that the names spell out. One with a surplus counts for all that it has | That the worker records each request that it reads, once |
| 3 | A new order, plus what's accepted or unanswered, is never more than its place needs, or any place around it. That counts goods which go by way of a place above. A neighbor's surplus takes none of a district's room for what a village lacks | That each order which is sent is the one that was recorded, and names the right place. That only a correction or a withdrawal leads to a surplus |
| 4 | An order counts as on the way until an answer to it is recorded. A call that went out and got no whole reply leaves it in doubt, and so does taking it over from an earlier run. Neither a later call that has no effect, nor a pause, nor another warehouse's order ends the doubt | What each HTTP status means, and that a restart takes over every unanswered order |
| 5 | Every merged report that stands has been met or is in the queue, with its urgency and its turn. An answer takes back exactly what wasn't accepted. With no place declined, an item's queue only runs out once all that's needed is on the way | That the worker keeps asking until every need is met |
| 6 | Of the reports that a free warehouse could be asked for, across all items and periods, none is passed over for a less urgent or a newer one. That leaves out those that rule 11 keeps from it. It also leaves out an item and period while their first order is held up because it would use up a district's urgency. Right after a repeated 422, that's among the places and items that it has never declined, if it could take any. A 422 stands for exactly 10 minutes, whatever other answers come, and no new order names that place and item meanwhile. An order is never for more than the need whose urgency it carries. An item's queue keeps that same order among the needs inside each place that it picks goods for | Which other pauses are in force, that the village which the queue picks is the one that's ordered for, and which warehouse is asked. That stock which is enough for a batch's more urgent reports meets them all, even in a flood |
| 7 | A notice has what's counted as accepted for its own place, up to what the team asked for, and says `covered` just when that's all of it. Sharing a shipment neither makes nor loses goods, and takes no promise back. Separate places are never promised more, between them, than warehouses accepted for their tree | That a shipment is shared out, and to which villages; which goods are freed, and that they stay within the place they were delivered to; that every team hears of each change; and the notice's text |
| 8 | A new order only goes by way of another place if every warehouse has a 422 standing for its own place and item, or is short of the item. It names the nearest place around that has a report, and that this warehouse hasn't turned down. Such a need isn't passed over, as in rule 6, and what's accepted counts for its own place | When a warehouse counts as short |
| 9 | Nothing | That a record from the first version replays, and that each version's rule of sharing gives the shares that it gave then, on 1,000 drawn histories |
| 10 | Rule 6's order holds among declined needs too. No answer and no new order makes a warehouse's 422 be forgotten | That the last aren't offered again if there are too many |
| 11 | No new order is less urgent than a need for that item which its warehouse has declined, and could supply by way of a place around it, within the four limits above. That need may be in the queue, or out with another warehouse | When a warehouse is paused. That an order which only has its urgency from a district is held up too |
| 12 | Nothing | That warehouses which reach different places don't all wait, and that routine needs are met while another goes round up to 30 declined needs |
| 13 | After exactly 10 minutes of keeping an item back, a warehouse that's getting nowhere isn't waited for, in rules 6 and 11 | When the 10 minutes start, and when a warehouse is getting nowhere |
| 14 | A new order has the urgency of a standing request for its place or one around it, and fits within that request beside what's on the way. Its turn is a standing request's too. A correction has the old request's turn just if it's for the same place and period | As for rule 3 |
| 15 | Nothing lowers what a place has accepted, up to its largest merged request that stands. By rule 5, the rest stays in the queue | The same for a request that's still being held |
| 16 | A request is only ended by a correction or a withdrawal, just once and for good. It stops counting in the same merge in which its correction starts to | Finding the request by its team and id, the refusals, and what survives a kill |
| 17 | A need's turn is a standing request's, as in rule 14 | Which of them, after a correction or a withdrawal |
| 18 | Nothing beyond rule 15 | That a district's surplus doesn't free its village's goods for another district |
| 19 | No new order is for more than its warehouse's limit. It's for all that the queue would have asked of that warehouse, or else for exactly the limit. A repeat is the very same order | Reading the limits from the plan, and refusing bad ones |
| 20 | Rules 5, 6 and 11 hold whatever the limits are. So the rest of a split need stays in the queue with its urgency and its turn, and is only passed over where those rules allow | That it's met in full, and that the next order goes at once. That a lone warehouse's stock goes to one batch's needs in the same order, with or without a limit |

Also proved: handling a later request doesn't extend the hold; the loop only hands on orders and notices when all that it has recorded has been appended to the journal; notices are written one whole line at a time; and it only finishes once the input has ended, no order is unanswered, and each request's last notice is recorded as `covered`, `expired`, `withdrawn` or `replaced`. That the journal survives a crash, and reads back the same, is only tested.

Checked at run time: a journal isn't opened unless its log says that it's safe on disk, an event that conflicts with the earlier ones is refused, and the worker panics if an answer would take back more than is awaited for its place, or a place would pass on goods that it doesn't hold.

The tests compare the ledger and the dispatcher with a plain model, on long drawn runs with several items, periods and warehouses (src/model.tests). They also run the whole program through simulated kills, power cuts, disk faults and unreliable warehouses.
