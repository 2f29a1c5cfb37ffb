# Relief request merger
A worker that merges field teams' overlapping supply requests into one need per place, and asks warehouses only for what's still uncovered. It reads requests, calls all the warehouses and tells the teams at the same time.

To build it and try it against two pretend warehouses:

    stet build
    python3 example/warehouses.py & sleep 1
    tmp/main run --plan example/plan.json --data data < example/requests.jsonl

Three teams ask for 40, 50 and 120 blankets, the first two for a village and the third for its district. 120 are shipped: 50 to the village, and 70 to the district.

## The plan
The plan, as in [example/plan.json](example/plan.json), lists the places, items, kits, periods and warehouses. A place is a path of any depth, so `delta/ashford` is inside `delta`. A period is a name and the time when it ends. Restart the worker to take up a change.

## Requests and notices
Each line of standard input is a request, with `items`, `kits` or both. `urgency` is `critical`, `urgent` or `routine`.

    {"team":"red","id":"1","place":"delta/ashford","period":"first-response","urgency":"urgent","items":{"blanket":40}}

Requests are gathered for `--hold` (5s) and then merged. Each line of standard output is a notice, printed whenever a request's position changes.

    {"team":"red","id":"1","status":"covered","items":{"blanket":{"requested":40,"accepted":40,"from_above":0}}}

| Status | Meaning |
|-|-|
| `waiting` | It's saved, and no warehouse has accepted any of it yet |
| `partial` | Some is accepted, and the rest is still being sought |
| `covered` | All of it is accepted |
| `expired` | Its period has ended, and nothing more will be ordered |
| `refused` | It wasn't taken. `reason` says why, and `line` which line it was |

`accepted` is for the place, so teams that reported the same need hear of the same goods. `from_above` is the part that's in a shipment to the district, or another place above. A team that has heard nothing should send its request again with the same `id`, which is harmless and gets the current status.

## Warehouses
An order is `PUT URL/orders/ID`, with `place`, `item`, `period`, `quantity` and `urgency` in JSON. **Once a warehouse has accepted or declined an ID, it has to give that answer to every repeat, and ship nothing more.**

| Response | What the worker does |
|-|-|
| 2xx with `{"accepted": N}` | Queues the rest. If there is any, it doesn't ask this warehouse for that item for `--retry` (30s) |
| 422, for "not this item to this place" | Leaves that need to the other warehouses for at least 10 minutes |
| Another 4xx except 408 and 499, 503 with Retry-After, or no connection | Queues the order, and leaves this warehouse for `--retry`, or for Retry-After if that's longer |
| Anything else, or nothing within `--timeout` (10s) | Logs the order as in doubt, counts it as on the way, and repeats it every `--retry` until it's accepted or declined |

If a warehouse will never answer, find out what it shipped, stop the worker, and run `tmp/main resolve ORDER ACCEPTED --data data`.

## Stopping
Everything is saved in the `--data` folder before anyone hears of it, so the worker can be killed at any time. Once its input ends, it exits with 0 when every request is covered or expired and every order is answered. It exits with 2 for a bad option or plan, and with 1 if its journal or a standard stream fails, or another worker has the folder.

The journal is never trimmed, so use a new folder for each operation. 12,300 requests for 4,000 villages took 38,000 orders, 18 seconds and 8 MB of journal.

## What's proved and what's tested
Proved, for one item in one period:
- A place's own figure is the largest of its reports, and its need is the larger of that and the total of the places directly inside it.
- No place is ever counted as having more on the way than it needs, including what's going to the places inside it.
- A need that could be ordered is never passed over for a less urgent one.

Also proved:
- A call that times out or is lost leaves its order in doubt, and a later call that has no effect doesn't end the doubt. The order stays on the books until an answer to it is recorded.
- A notice's figure is what's counted as accepted for the place, up to what the team asked for, and it says `covered` just when those figures meet the whole request.

Only tested: the code that joins those parts, converting kits, finding a place in the tree by its name, keeping the counts in step with the warehouses' answers, sharing a district's shipment, which needs can be ordered, urgency between items and warehouses, that every need is met and every team hears in the end, and all saving and I/O. The queue is compared with a plain model, and the whole program is run through simulated kills, power cuts, disk faults and unreliable warehouses.
