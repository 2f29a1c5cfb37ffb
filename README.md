# Relief request merger
After a flood, several relief teams may report the same village's need for blankets, while another reports for the whole district. Adding those reports up would send too much to some places, and leave too little for others.

This worker merges the reports into one need for each place. It subtracts what's already on the way, orders the rest from warehouses with the most urgent first, and tells every team what became of its request.

## Try it
From the top of the project, build the worker, start two pretend warehouses, and give it three requests:

    stet build
    python3 example/warehouses.py > tmp/shipped.txt & sleep 1
    tmp/main run --plan example/plan.json --data data < example/requests.jsonl
    sort tmp/shipped.txt

Red asks for 40 blankets for the village of Ashford. Blue asks for 25 family kits for the same village, which come to 50 blankets and 500 water. Green asks for 120 blankets for all of Delta, the district that Ashford is in.

The worker logs that it has created a journal in `data`. It then tells each team that its request is waiting, and a second later that it's covered:

    {"team":"red","id":"1","status":"waiting","items":{"blanket":{"requested":40,"accepted":0,"from_above":0}}}
    {"team":"blue","id":"1","status":"waiting","items":{"blanket":{"requested":50,"accepted":0,"from_above":0},"water":{"requested":500,"accepted":0,"from_above":0}}}
    {"team":"green","id":"1","status":"waiting","items":{"blanket":{"requested":120,"accepted":0,"from_above":0}}}
    {"team":"red","id":"1","status":"covered","items":{"blanket":{"requested":40,"accepted":40,"from_above":0}}}
    {"team":"blue","id":"1","status":"covered","items":{"blanket":{"requested":50,"accepted":50,"from_above":0},"water":{"requested":500,"accepted":500,"from_above":0}}}
    {"team":"green","id":"1","status":"covered","items":{"blanket":{"requested":120,"accepted":120,"from_above":0}}}

The last command shows what the warehouses shipped:

    north ships 30 of 50 blanket to delta/ashford
    south ships 20 of 20 blanket to delta/ashford
    south ships 500 of 500 water to delta/ashford
    south ships 70 of 70 blanket to delta

The teams asked for 210 blankets between them, and 120 were shipped. Ashford gets 50, which is the larger of its two reports, and the district gets the other 70. North only had 30, so south sent the rest, along with the 500 water.

The pretend warehouses stop after a minute. The worker remembers what it has shipped, so delete `data` before you try the example again.

## Running an operation
Write a plan, choose a new folder for the worker's journal, and start the worker:

    tmp/main run --plan plan.json --data data

It reads requests from standard input for as long as that stays open, and prints notices for the teams on standard output. It calls all the warehouses at the same time, and logs their problems on standard error.

| Option | Default | What it sets |
|-|-|-|
| `--hold` | 5s | How long requests are gathered before they're merged |
| `--retry` | 30s | How long a warehouse is left alone when it's busy, or short of an item |
| `--timeout` | 10s | How long a warehouse has to answer |

### The plan
The plan, as in [example/plan.json](example/plan.json), lists the places, items, kits, periods and warehouses. A place is a path of any depth, so `delta/ashford` is inside `delta`. A period is a name and the time when it ends. To change the plan, edit it and restart the worker on the same folder, but read [Changing the plan](#changing-the-plan) first.

If a warehouse can only carry so much at a time, give it a limit in the plan's optional `order_limits`:

    "order_limits": {"north": 100}

A limit is a whole number from 1 to 10^12, and applies to every item and place. Any other value, or a name that isn't one of the plan's warehouses, is a bad plan. Where the worker would have ordered more from that warehouse, it orders exactly the limit. The rest stays in the queue, for any warehouse to take. So 250 blankets may go as 100, 100 and 50, each as soon as the one before is accepted in full.

### Requests and notices
Each line of input is a request or a withdrawal. A request has `items`, `kits` or both, and its `urgency` is `critical`, `urgent` or `routine`.

    {"team":"red","id":"1","place":"delta/ashford","period":"first-response","urgency":"urgent","items":{"blanket":40}}

Requests are held for a few seconds, so that those which arrive together are merged before anything is ordered. Each line of output is a notice, which is printed when a request's status changes, or more of it is accepted.

    {"team":"red","id":"1","status":"covered","items":{"blanket":{"requested":40,"accepted":40,"from_above":0}}}

| Status | Meaning |
|-|-|
| `waiting` | It's saved, and no warehouse has accepted any of it yet |
| `partial` | Some is accepted, and the rest is still being sought |
| `covered` | All of it is accepted |
| `expired` | Its period has ended, and nothing more will be ordered |
| `withdrawn` | Its team has taken it back |
| `replaced` | Its team has corrected it, and `by` is the correction's id |
| `refused` | It wasn't taken. `reason` says why, and `line` which line it was |

`accepted` is for the place, so teams that reported the same need hear of the same goods. A district's report includes its villages, so a shipment to the district can cover them. `from_above` is the part that's in such a shipment, to the district or another place above.

A team that has heard nothing should send its request again with the same `id`, which is harmless and gets the current status.

### Corrections and withdrawals
A correction is a whole request with a new id, whose `replaces` names one of the same team's. Anything else may differ. A withdrawal has just the three fields below.

    {"team":"red","id":"2","replaces":"1","place":"delta/ashford","period":"first-response","urgency":"urgent","items":{"blanket":4}}
    {"team":"red","id":"2","withdraw":true}

**A correction gives the period's whole need, not what's still missing.** A team that needs 400 and has had 100 should say 400.

Both are saved and held like requests, so a mistake that's caught within the hold is never ordered for. Once they're merged, the old request no longer stands, even if it was covered or had expired. A correction keeps the old request's turn in the queue if it's for the same place and period. Sending either again is harmless. Otherwise it's refused if the team has no such request, or has already corrected or withdrawn it.

Nothing is recalled, so a place may end up with a surplus. That stays where it was delivered, and meets needs there and inside that place, including later ones. It counts toward the reports of the places around it, but never toward a neighbor's. Goods that were delivered to a place above, for a need that has gone, are shared out again.

What a standing request has been promised stays with it. A place keeps goods from above up to its largest standing request, even if it also has a surplus. A new notice counts what was delivered to the place itself first, so its `from_above` may be lower.

### Stopping and restarting
Everything is saved in the `--data` folder before anyone hears of it, so the worker can be killed at any time, and carries on when it's started again.

Once its input ends, it exits with 0 when every request is covered, expired, withdrawn or replaced, and every order is answered. It exits with 2 for a bad option or plan. It exits with 1 if its journal or a standard stream fails, or another worker has the folder.

### An order that's never answered
An order is *in doubt* if the worker can't tell whether it shipped. The worker logs its id, counts it as on the way, and repeats it unchanged until the warehouse answers. If that warehouse never will, find out how much it shipped, stop the worker, and record the answer yourself:

    tmp/main resolve ORDER ACCEPTED --data data

The next run tells the teams, and orders the rest. If the folder has no journal, `resolve` says so, creates nothing and exits with 1.

## Limits that a coordinator should know
### Requests
- **A correction or a withdrawal that overtakes its request is refused,** and has to be sent again. Otherwise the mistake ships.
- **An order in doubt may still ship a mistaken quantity,** even after a correction, since it's repeated unchanged.
- **Under a small order limit, one huge request takes up the warehouse until it's corrected.** Needs that are behind it in the queue wait for all of its parts.
- **A district's routine request can keep a critical village waiting.** A district keeps its own remainder of a shipment that falls short. If it reported 100 and got 50, a village that then reports a critical 30 gets none of those, and waits for an order of its own. If the district's order is in doubt, the village waits for that answer.
- **A team gets no new notice if only its `from_above` changes.**

### Changing the plan
- **A kit that's changed in the plan doesn't reach requests already taken.** The team has to send a correction.
- **A warehouse's name takes its order in doubt along to a new address,** where it may ship a second time. So give another depot another name.
- **An order in doubt is repeated even if it's over a new limit.** That includes one that was out when the worker was stopped. If the warehouse only answers 413 to it, `resolve` it.
- **A period that's dropped from the plan counts as ended.** So mistyping its name expires its requests, with no warning. Putting the name right takes them up again.

### Warehouses
- **A warehouse has one order at a time,** so one with an order in doubt gets no others.
- **One order can block a warehouse.** If it always gets a 404 or the like, the needs behind it in the queue may never be offered there. If it always gets a 429, even more urgent ones may not.
- **Each 400 or 413 pauses the whole warehouse.** An item that it rejects for 12 villages costs 12 pauses, which is 6 minutes by default.
- **A warehouse that's down keeps a village waiting if the others can't reach it,** and a routine order may take the stock meanwhile. So take a warehouse that's gone for good out of the plan. [Cut-off villages](#cut-off-villages) has the other cases.
- **If a warehouse has declined more needs than it can answer in 10 minutes, the last aren't offered to it again,** even if their roads reopen. Pauses count toward that time. So with the default `--retry`, only 20 are offered again if each is followed by a 429 or a 404.
- **A warehouse doesn't wait for a need that's already out with another.** It can keep missing that need, if the order that it gets instead always leads to another pause.

### The journal
- **A journal that's cut short, as by a failed copy, is taken for one that a crash tore.** The worker carries on from what's left, and what was lost may ship again.
- **The journal is never trimmed,** so use a new folder for each operation.
- **A newer worker can take over an older one's journal,** but not the other way round.

### Speed
In one trial, 12,300 requests for 4,000 villages took 38,000 orders, 18 seconds and 8 MB of journal. With half of those villages declined by a lone warehouse, the rest take about one and a half times as long.

Each warehouse has to decline each village for itself, and each 422 costs a new connection, since the HTTP client doesn't keep one after an error. So the rest can take more than twice as long if several warehouses decline them, or if connecting is slow.

## What a warehouse has to do
An order is `PUT URL/orders/ID`, with `place`, `item`, `period`, `quantity` and `urgency` in JSON. **Once a warehouse has accepted or declined an ID, it has to give that answer to every repeat, and ship nothing more.**

| Response | What the worker does |
|-|-|
| 2xx with `{"accepted": N}` | It queues the rest. If there is any, the warehouse is *short* of that item, and isn't asked for it for `--retry`, whatever the place |
| 422, which *declines* this item to this place | It leaves that place and item to the other warehouses. The 422 *stands* for 10 minutes |
| 400 or 413, for an order that it can't handle | It leaves that place and item to the others for at least 10 minutes, and pauses as for another 4xx |
| 429, 503 with Retry-After, or no connection, which all mean *busy* | It queues the order, and leaves this warehouse for `--retry`, or for Retry-After if that's longer |
| Another 4xx except 408 and 499 | It queues the order and pauses in the same way, but doesn't take the warehouse to be busy. The need keeps its place in the queue |
| Anything else, or nothing within `--timeout` | It takes the order to be in doubt, and repeats it every `--retry`. Only a quantity or a 422 ends the doubt |

## The fine points of choosing orders
A free warehouse is offered the most urgent need that it could take, and of those the oldest. The rest of this section only matters when warehouses run out, are busy or can't reach a place.

### Places that a warehouse declines
Once its 422 has lapsed, a declined need is offered again in the queue's order. If the warehouse declines it again, its next order is for a place and item that it has never declined, if it could take any. A place and item count as declined before until the worker is restarted, even once that warehouse has delivered there.

### Items that a warehouse lacks
A warehouse *lacks* an item if its last answer about it accepted none. That item goes last, behind other items of any urgency, until the warehouse has had as many orders for items that it doesn't lack as there are items that it lacks. So one that lacks 8 items gets 8 other orders between one round of those and the next. If it could take nothing else, it's asked for the one that has waited longest, once `--retry` has passed.

A 404 or the like for a lacked item uses up its turn, so it can't keep the rest waiting for good. For the order that follows a repeated 422, only orders that the warehouse hadn't declined before are counted.

### Busy warehouses
An order that finds a warehouse busy uses up no turn. It isn't one of the other orders that a lacked item waits for, or that item's own turn, or the order that follows a repeated 422. After the pause, the next order is chosen afresh, so a more urgent need that's merged meanwhile can go first. A warehouse whose pause has just ended is offered an order before the others are.

### Cut-off villages
A village is *cut off* for an item while every warehouse either has a 422 standing for it, or is short of the item. A warehouse that declined it is then offered the same order for the nearest place around it that can take the goods. That place has to have a merged, standing report for the same item and period, and no 422, 400 or 413 standing from that warehouse. The goods count for the village, and show as its `from_above`.

If there's no such place, the village waits. It also waits for as long as any other warehouse is busy, down or in doubt, or answers 400 or 413, unless that one has a 422 standing or is short too. If a village's 422 lapses during a pause, it has to be declined afresh.

A warehouse that has declined a need, and could supply it by way of a place around it, *keeps the item back*. It gets no less urgent order for that item until the others have answered about the need, though it may get other items. One that's short of the item isn't waited for. There are four exceptions, in which a routine order may take the stock:
- No place around the village can take the goods.
- A warehouse is paused, down or in doubt, or has a 400 or 413 standing for the need, and it neither has a 422 standing nor is short.
- The order is the one for a never-declined place that follows a repeated 422, and this warehouse has also declined the place that would take the goods.
- The item has been kept back for 10 minutes, and a warehouse that has yet to answer about the need is *getting nowhere*, so it might never be asked. That means that its last answer repeated a 422 or accepted nothing, even if it has been busy since.

## What's proved and what's tested
The proofs cover what the worker decides and records, for every input. They don't rule out a panic. **The way in and out is only tested.** That means reading the plan, the requests and the warehouses' responses, recording each request and answer once, and sending out each order and notice as it was decided.

### Needs
It's proved that:
- A request that's taken comes to exactly its loose items plus the contents of its kits.
- Of a place's merged reports that stand, only the largest counts. The place needs the larger of that and the total of the places directly inside it. In that total, a place with a surplus counts for all that it has.
- Every merged report that stands has been met, or is in the queue with its urgency and its turn. Exactly what a warehouse didn't accept goes back in the queue. If no place has been turned down, an item's queue only runs out once all that's needed is on the way.
- Handling a later request doesn't extend the hold.

It's only tested that a valid request is taken, and that the worker keeps asking until every need is met.

### Orders
It's proved that:
- A new order, plus what's accepted or unanswered, is never more than its place or any place around it needs. That counts goods which go by way of a place above. A village's surplus doesn't use up what its district may order for a neighbor.
- A new order has the urgency of a standing request for its place or one around it, and fits within that request beside what's on the way.
- No new order is for more than its warehouse's limit. One that would have been is for exactly the limit, and no other is cut. The rest stays in the queue with its urgency and its turn.
- An order counts as on the way until its answer is recorded. It's in doubt if a call went out and got no whole reply, or if it's taken over from an earlier run. A later call that has no effect doesn't end the doubt, and nor does a pause or another warehouse's order. A repeat is the very same order.

These are only tested:
- What each HTTP status means, and that a restart takes over every unanswered order.
- That only a correction or a withdrawal leads to a surplus.
- That a bad limit is refused, that a split need is met in full, and that each part goes as soon as the one before is accepted. A lone warehouse's stock goes to one batch's needs in the same order, with or without a limit.

### What teams hear
It's proved that:
- A notice's `accepted` is what's counted as accepted for its place, up to what the team asked for. It says `covered` just when that's all of it.
- Sharing out a shipment neither makes nor loses goods, and lowers no place's `accepted`. Places that don't overlap are never promised more, between them, than was accepted for the whole top-level place that they're in.
- Notices are written one whole line at a time.

These are only tested:
- That a team hears when its status or `accepted` changes, and what a notice gives as `from_above`.
- That a shipment is shared out, and to which villages.

### Requests that are corrected or withdrawn
It's proved that:
- A request is only ended by a correction or a withdrawal, just once and for good. It stops counting in the same merge in which its correction starts to.
- A need's turn is a standing request's. A correction has the old request's turn just if it's for the same place and period.
- Nothing lowers the total that a place has accepted, up to its largest merged request that stands.
- Nothing lowers how much a place has from above, up to its largest standing request, even one that's being held. That leaves out what an older journal's records freed.

These are only tested:
- Finding a request by its team and id, the refusals, and what survives a kill.
- Which standing request gives a need its turn, after a correction or a withdrawal.
- That a place's accepted total is also kept for a request that's still being held.
- Which goods are freed, that they stay within the place they were delivered to, and that a place keeps those that were delivered nearest.

### Which order goes next
It's proved that a free warehouse is offered the most urgent need that it could take, and of those the oldest, across all items and periods. In a district's turn, the needs inside it go in that order too. The proof lets a warehouse pass over a need only in these cases:
- It's short of the item, or it has turned the place down and can't go by way of another.
- A more urgent order for that item awaits its first response.
- It's keeping the item back, or the first order for that item and period has to wait because it only has its urgency from a district.
- The item goes last because the warehouse lacks it, and the other item doesn't, or has waited longer.
- It has just repeated a 422, and the other need is for a place and item that it has never declined.

It's also proved that:
- A warehouse is only offered an item that goes last if it could take no other, apart from those that go last too and have waited no longer.
- Unless the worker is restarted, no 422 is forgotten, and each stands for exactly 10 minutes. In that time, the warehouse gets no new order that names that place and item.
- Making an order and finding the warehouse busy doesn't change which items go last or for how long, and doesn't end the turn after a repeated 422. Any other outcome ends that turn.
- If an order that isn't in doubt gets a 404 or the like, and the warehouse lacks its item, that item goes last again for that kind of turn. If it doesn't lack the item, the order counts toward the ordinary turn of each item that it does lack.
- The charts by which the worker skips declined needs are never out of date, and never hide a need that could be ordered.

These are only tested:
- Which warehouse is asked, when one is paused or short, and how long a 400 or 413 stands.
- Which items go last, and for how long.
- That a lone warehouse that's slow or busy ships all that it has or gets, for places that it hasn't declined, and is asked again for the rest. It also gets to ship a critical need beside others that answer at once and ship nothing.
- That a lone warehouse is offered each more urgent need again while one order always gets a 400, 404, 413 or 422.
- That the last declined needs aren't offered again if there are too many.

### Villages that can't be reached
It's proved that:
- A new order only goes by way of another place if every warehouse has a 422 standing for its own place and item, or is short of the item. It names the nearest place around that has a report, and that this warehouse hasn't turned down. What's accepted counts for the village.
- A warehouse gets no new order for an item ahead of a more urgent need that it has declined, and could supply by way of a place around it. That need may be in the queue, or out with another warehouse. The proof allows the four exceptions under [Cut-off villages](#cut-off-villages).
- After exactly 10 minutes of keeping an item back, a warehouse doesn't wait for another that's getting nowhere.

These are only tested:
- When those 10 minutes start, and when a warehouse is getting nowhere.
- That the exception after a repeated 422 is only used for a place that was never declined.
- That an order which only has its urgency from a district waits too.
- That warehouses which reach different places don't all wait for each other, and that routine needs are met while another warehouse goes round up to 30 declined needs.
- That thousands of declined needs add little to the time for each order (test/cost_per_order.py), and that the rest take at most twice as long, or three times if four warehouses all decline them (slow/declined.py, which is run by hand).

### Saving and stopping
It's proved that:
- Orders and notices only go out once all that the worker has recorded has been written to the journal.
- The worker only finishes once the input has ended, no order is unanswered, and each request's last notice is recorded as `covered`, `expired`, `withdrawn` or `replaced`.

These are only tested:
- That the journal survives a crash, and reads back the same.
- That a record from the first version replays, and that each version's rules give the shares that they gave then. That's on 1,000 random histories, and on 6,000 more for the versions that have withdrawals.

Some things are checked as the worker runs. A journal isn't opened unless its log says that it's safe on disk, and an event that conflicts with the earlier ones is refused. The worker panics if an answer would take back more than is awaited for its place, or if a place would pass on goods that it doesn't have.

The tests compare the ledger and the dispatcher with a plain model, on long drawn runs with several items, periods and warehouses (src/model.tests). They also run the whole program through simulated kills, power cuts, disk faults and unreliable warehouses.
