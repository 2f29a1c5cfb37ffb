# Notes

## Open questions about the spec
SPEC.md is a brief, so these were decided here. Each is the owner's to overrule.
- **Can a team lower or withdraw a report?** Not today. Of several reports for one place, item and
  period, the largest counts, so a number that's mistyped too high stands until its period ends.
- **What is a period?** A name in the plan, with the time at which it ends. Needs in different
  periods are separate, and what's uncovered at the end isn't carried over.
- **Does a shipment to a district cover its villages?** Yes, since the district's report includes
  them. A village's team is told how much of its supply it has to get from a place above it.
- **How is an unknown outcome resolved?** The same order is sent again until the warehouse answers,
  so a warehouse has to recognize an order's id. If it never answers, the operator resolves it.

## Rules that must always hold
1. Two reports for the same place, item and period are never added together. The larger one counts.
2. A district needs the larger of its own report and its villages' total.
3. No place ever has more on the way than it needs, counting what's going to the places inside it.
4. An order whose outcome is unknown counts as on the way until it's resolved, even after a crash.
5. Nothing that's needed is forgotten. What a warehouse doesn't accept goes back in the queue.
6. A warehouse is always offered the most urgent need that it could take.
7. Every team hears what became of its request, and is never promised more than was accepted.
