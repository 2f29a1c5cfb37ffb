#!/usr/bin/env python3
# Kills the built program, $PROGRAM, while its notices wait on a full pipe, and restarts it on the same pipe.
import json
import os
import select
import subprocess
import time

teams = [f"team {n} " + "x" * 300 for n in range(5000)]  # Their notices are more than a pipe holds.
with open("requests.jsonl", "w") as file:
    for team in teams:
        request = {"team": team, "id": "1", "place": "delta", "period": "w1", "urgency": "urgent", "items": {"tent": 4}}
        file.write(json.dumps(request) + "\n")


def start(end, stdin):
    plan = {"places": ["delta"], "items": ["tent"], "periods": {"w1": end}, "warehouses": {"north": os.environ["URL"]}}
    with open("plan.json", "w") as file:
        json.dump(plan, file)
    return subprocess.Popen([os.environ["PROGRAM"], "run", "--plan", "plan.json", "--data", "data"], stdin=stdin, stdout=writer)


reader, writer = os.pipe()
first = start("2099-01-01T00:00:00Z", open("requests.jsonl"))
try:
    deadline = time.monotonic() + 60
    while select.select([], [writer], [], 0)[1]:
        assert time.monotonic() < deadline, "the pipe never filled"
        time.sleep(0.05)
finally:
    first.kill()
    first.wait()

# The period has ended, so each team hears that its request has expired, or else that it's refused.
second = start("2020-01-01T00:00:00Z", open("requests.jsonl"))
os.close(writer)
lines = os.fdopen(reader).readlines()
assert second.wait() == 0

last_heard = {notice["team"]: notice["status"] for notice in map(json.loads, lines)}
assert last_heard.keys() == set(teams) and set(last_heard.values()) <= {"expired", "refused"}
