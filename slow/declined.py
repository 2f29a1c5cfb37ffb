#!/usr/bin/env python3
# Checks that the built program, $PROGRAM, doesn't take much longer to cover the rest when many needs are declined.
# It goes by the clock and takes a few minutes, so run it by hand on an idle machine.
import os
import sys

sys.dont_write_bytecode = True
sys.path.insert(0, os.path.join(os.path.dirname(__file__), "..", "test"))
import load

# This is the promise of NOTES.md's rule 8.
promised = 2

# That rule leaves out several warehouses that each decline much of a flood. Each has to decline every need for itself,
# and each 422 costs a new connection. Four take 1.9 to 2.3 times as long, so this bound leaves some room.
with_four_declining = 3

flood, kits = load.flood(districts=100), load.kits(villages=10, item_count=250)
for name, batch, is_flooded, warehouses, limit, bound in [
    ("flood", flood, load.odd_districts, ["road"], None, promised),
    ("flood", flood, load.odd_districts, ["road"], 30, promised),
    ("flood", flood, load.odd_districts, ["road", "boat"], None, promised),
    ("kits", kits, load.first_village, ["road"], None, promised),
    ("kits", kits, load.first_village, ["road"], 3, promised),
    ("kits", kits, load.first_village, ["road", "boat"], None, promised),
    ("kits", kits, load.first_village, ["road"] * 4, None, with_four_declining),
]:
    usual = load.run(batch, warehouses, limit=limit).seconds
    declined = load.run(batch, warehouses, is_flooded, limit, most_seconds=bound * usual).seconds
    print(f"{name}, {warehouses}, limit {limit}: {declined:.0f} s, against {usual:.0f} s")
