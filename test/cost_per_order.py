#!/usr/bin/env python3
# Checks that the built program, $PROGRAM, doesn't spend much longer on each order when thousands of needs are declined,
# whichever they are and whatever the other warehouses do. It goes by processor time, since other tests may be running.
# SEED draws other cases.
import os
import random
import sys

sys.dont_write_bytecode = True
import load

rng = random.Random(int(os.environ.get("SEED", 1)))


def any_half_of_the_districts(has_dry_centers):
    flooded = {f"d{n}" for n in rng.sample(range(30), 15)}
    share = rng.choice([0.7, 1])
    places = [f"province/{district}/v{n}" for district in sorted(flooded) for n in range(40) if rng.random() < share]
    return set(places + ([] if has_dry_centers else [f"province/{district}" for district in flooded])).__contains__


cases = [
    (load.flood(districts=30, periods=rng.randint(1, 2)), any_half_of_the_districts(rng.random() < 0.3), ["road"] + others)
    for others in [[], ["road"], ["boat"], ["busy"]]
]
cases.append((load.kits(villages=4, item_count=100), load.first_village, rng.choice([["road"], ["road", "boat"]])))

for batch, is_flooded, warehouses in cases:
    limit = rng.choice([None, 80])
    usual = load.run(batch, warehouses, limit=limit)
    declined = load.run(batch, warehouses, is_flooded, limit)
    ratio = (declined.processor_seconds / declined.orders) / (usual.processor_seconds / usual.orders)
    print(f"{len(batch.requests)} requests, {warehouses}, limit {limit}: each order took {ratio:.1f} times as long")

    # Declining an order takes a new connection and a line in the log, and a busy machine adds its own noise.
    assert ratio < 4
