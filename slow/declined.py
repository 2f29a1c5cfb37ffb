#!/usr/bin/env python3
# Checks that the built program, $PROGRAM, covers the rest in at most twice the time when many needs are declined.
# It goes by the clock and takes a few minutes, so run it by hand on an idle machine.
import os
import sys

sys.dont_write_bytecode = True
sys.path.insert(0, os.path.join(os.path.dirname(__file__), "..", "test"))
import load

flood, kits = load.flood(districts=100), load.kits(villages=10, item_count=250)
for name, batch, is_flooded, warehouses, limit in [
    ("flood", flood, load.odd_districts, ["road"], None),
    ("flood", flood, load.odd_districts, ["road"], 30),
    ("flood", flood, load.odd_districts, ["road", "boat"], None),
    ("kits", kits, load.first_village, ["road"], None),
    ("kits", kits, load.first_village, ["road"], 3),
    ("kits", kits, load.first_village, ["road", "boat"], None),
    ("kits", kits, load.first_village, ["road"] * 4, None),
]:
    usual = load.run(batch, warehouses, limit=limit).seconds
    declined = load.run(batch, warehouses, is_flooded, limit, most_seconds=2 * usual).seconds
    print(f"{name}, {warehouses}, limit {limit}: {declined:.0f} s, against {usual:.0f} s")
