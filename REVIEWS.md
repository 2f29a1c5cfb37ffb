# Reviews

Bugs 1 to 5 below have been fixed, and the owner has confirmed the first gap, which rule 20 now gives. The other gaps are open.

## 2027-01-08, at f5753c3
I ran the built worker against pretend warehouses on real sockets, and tried:
- 900 random runs with four levels of places, changing limits, corrections, withdrawals, lost answers and kills, checked against what the warehouses shipped. No goods were lost or shipped twice, and no team's `accepted` fell.
- The edges of `order_limits` and of the options, odd responses, odd text, a 30 MB line, and the worker's own output as its input.
- A journal that's damaged, cut short, replaced while in use or reached through a link, a second worker, and `resolve`.
- Floods of up to 12,300 requests, slow warehouses, and the gaps that README.md and NOTES.md name, with the real 10-minute timers.

Below, north is the only warehouse unless another is named, and ashford and brook are in delta.

### Bugs, worst first
**1. A slow warehouse is never asked for what it has, if it lacks enough other items.**
- Input: default options. North takes 5 s over each answer. It has plenty of blankets, and answers `{"accepted":0}` for item1 to item8. Red reports a critical 10 of each of those eight for ashford. Then blue reports a critical 40 blankets for brook.
- Right answer: north is asked for the blankets, and blue is `covered`. The spec has the worker submit what's uncovered, and by rule 5 no need is forgotten. Each single order keeps to rule 6, but no owner would want a critical need never to be ordered while the goods are in stock.
- What it did: it went round item1 to item7 again and again. In the 4 minutes that I gave it, none of its 47 orders was for blankets or item8. Blue stayed `waiting`, and nothing was logged about it.

**2. Goods that one team was promised are promised to another, and the first isn't told.**
- Input, with 2 s between steps, `--hold 100ms` and `--retry 300ms`:
  1. Green reports 50 blankets for delta, and north ships them. All the reports here are routine.
  2. Red reports 100 for ashford, and gold 50. Gold hears `covered`, with `from_above` 50. North keeps answering 500 to the order for ashford's other 50.
  3. Red withdraws.
  4. North accepts the order in doubt.
  5. Blue reports 50 for brook.
- Right answer: gold keeps its 50 in delta's shipment, ashford has a surplus, and 50 are ordered for brook. Rule 18 says "A surplus isn't swapped for goods from above", and README.md says "What a standing request has been promised stays with it". If the owner does want the swap, gold has to get a new notice, by rule 7.
- What it did: blue heard `covered`, with `from_above` 50. Nothing was ordered, gold heard nothing more, and the worker exited with 0. So two villages' last notices send them to delta for the same 50 blankets, and neither team at ashford has heard of the 50 that are going there. It's the same if red is alone and corrects its 100 to 50. Sending that correction again then gets `from_above` 0.

**3. Declined needs make the others take minutes instead of seconds.**
- Input: default options, and requests drawn as in test/flood.py with `DISTRICTS=100`. That's 12,300 requests, for 100 districts of 40 villages and 10 items. North answers at once. It gives 422 for every odd-numbered district and its villages, and accepts all else.
- Right answer: the other districts are covered in about 15 s. That's how long the whole flood takes when nothing is declined, with more orders (37,175) and 4 s of processor time. Rule 12 says that "thousands of declined needs don't hold up the rest".
- What it did: it took 151 s to cover them, with 34,676 orders and 132 s of processor time. With a limit of 30 it took 238 s, against 27 s with nothing declined. With four such warehouses and no limit it took 274 s, against 7 s.

### For the owner to decide
I saw each of these. All but the last two are in README.md or NOTES.md.
- **A routine order can take the stock between two parts of an urgent need,** which the ticket says must not happen. This is NOTES.md's open question. North had 250 blankets and a limit of 100. It had once declined ashford, and still declined a third, critical village. Ashford's urgent 250 got 100, then brook's routine 80 went, and ashford ended with 170.
- **Restarting to add a limit can strand the need that it's for.** An order for a critical 250 was out at a SIGTERM. Under the new limit of 100 it was repeated as 250, and got 413 each time. Ashford got nothing until `resolve`, though south was idle and had plenty.
- **One warehouse that's down lets a routine order take a cut-off village's goods.** With south down, north declined a critical 100 for ashford, and sent its last 100 to a routine brook, though delta had a team. A routine order also goes ahead after rule 13's 10 minutes if south is caught in bug 1.
- **A 404 for one place blocks the whole warehouse.** North answered 404 for ashford's blankets, and was never asked for brook's critical water.
- **A district's routine request can keep a critical village waiting.** Delta got 50 of a routine 100, and ashford's later critical 30 got none of them. While delta's order was in doubt instead, an idle south wasn't asked for ashford's 30.
- **The last of many declined villages isn't asked about again,** as rule 10 allows. With 72 villages and 9 s for each answer, the last one's road reopened, and the next round passed it by.
- **A period's name that's mistyped in the plan expires its requests,** with no warning. Correcting the name takes them up again.
- **Under a limit, one huge request takes up the whole warehouse.** With a limit of 1, a critical 10^12 blankets made 158,000 orders and 29 MB of journal in 20 s. A later critical 5 of water was never ordered.
- **A journal that's cut short, as by a failed copy, is taken for one that a crash tore.** With its second half gone, the worker logged that it had removed 7 bytes, and went on. A request that was then sent again was shipped a second time.

## 2027-01-08, at d2e3799
A second look at the same code, where the review above didn't go. Its three bugs are still open. I tried:
- Upgrades, with six earlier versions built from the history. In 300 random runs, three of them took turns on one folder, with lost answers and kills. This version always gave the same notices from their journals as they did, and then met every need. Versions from before corrections refuse a journal that has one.
- Connections: a warehouse that crashes on a reused one or closes an idle one, a connect or a TLS handshake that hangs, odd URLs, and 300 warehouses on one host.
- Closed standard streams, a journal that can't grow, signals while nobody reads the notices, and a period that ends between the parts of a split need.
- Repeats with their fields in another order, a byte order mark, nulls, odd times in the plan, and plans that change between runs.
- Other shapes of large input: hundreds of items in several periods, 20,000 villages, a country's shipment shared among them, and 168,000 expired requests.

As above, north is the only warehouse unless another is named, and ashford and brook are in delta.

### Bugs, worst first
**4. A plain withdrawal sends two villages to the district for the same goods.** This is bug 2's harm, but it needs no order in doubt and no failed call.
- Input, with 2 s between steps and `--hold 100ms`. North accepts everything, and all the reports are routine.
  1. Green reports 50 blankets for delta, and north ships them.
  2. Gold reports 50 for ashford, and hears `covered`, with `from_above` 50.
  3. Red reports 100 for ashford, and north ships 50 there.
  4. Red withdraws.
  5. Blue reports 50 for brook.
- Right answer: gold keeps its 50 at delta, and 50 are ordered for brook. README.md says "What a standing request has been promised stays with it". NOTES.md disagrees with itself here: rule 18 says "A surplus isn't swapped for goods from above", but under "Other rules" a place "keeps those that were delivered nearest". If the swap is wanted, gold has to hear of it, by rule 7.
- What it did: blue heard `covered`, with `from_above` 50. Nothing was ordered for brook, gold heard nothing more, and the worker exited with 0. So gold's and blue's last notices both send them to delta for the same 50 blankets.

**5. With many items and periods, one declined village makes 80 requests take minutes.** Unlike bug 3, this needs few places and few 422s, and it happens even if another warehouse supplies the village.
- Input: default options. The plan has 10 villages in delta, 8 open periods, and a `health` kit with 5 each of 250 items. Each village asks for one kit in each period, all in one batch. The first village's requests are critical, and the rest routine. North answers at once. It gives 422 for the first village, which comes to 250 of them, and accepts all else.
- Right answer: the other nine villages are covered in about 20 s. That's how long all ten take when nothing is declined, with more orders (20,000). By rule 12, declined needs don't hold up the rest.
- What it did: it took 175 s, with 18,250 orders and 165 s of processor time. With four such warehouses it took 138 s, against 11 s. With a second warehouse that accepts everything, so that no need is left waiting, it took 64 s, against 13 s.

### For the owner to decide
I saw each of these. The first two follow from README.md, and the others aren't written down.
- **An item that a warehouse answers 400 for pauses it once for every village.** With default options, 12 villages asked for critical insulin, which north rejects. Brook's later critical water, which it had, waited 6 minutes. Each such village adds 30 s.
- **A correction or a withdrawal that overtakes its request is refused, and the mistake then ships.** Red's correction to 4 came one line ahead of its request for 400, within the same hold, and 400 were ordered. The team does hear of the refusal.
- **Correcting a kit in the plan doesn't reach the requests already taken, and nothing says so.** A `family` kit was mistyped as 200 blankets, and red asked for 10 kits. Before anything had shipped, I changed it to 2 blankets and 20 water, restarted, and sent the request again. North was asked for 2,000 blankets and no water, and red heard `covered`. README.md says "Restart the worker to take up a change".
- **Giving a warehouse's name another depot's address takes its order in doubt along.** The old depot had got an order for 40, and never answered. After a restart the new one shipped the same order, with no warning. Dropping the name instead is refused until `resolve`.
