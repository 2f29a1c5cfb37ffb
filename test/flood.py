#!/usr/bin/env python3
# Runs the built program, $PROGRAM, on a whole flood's requests against four warehouses on real sockets. It's killed
# partway through, and then left for a while with nobody reading its notices. Last, every request is corrected or
# withdrawn. Two of the warehouses have an order limit. DISTRICTS sets the size.
import collections
import http.server
import json
import os
import random
import subprocess
import sys
import threading
import time

sys.dont_write_bytecode = True
import load

random.seed(1)
plan, requests = load.flood(districts=int(os.environ.get("DISTRICTS", 10)))
items = plan["items"]
limits = {"w1": 30, "w3": 200}

villages = {}
for place in plan["places"]:
    if place.count("/") == 2:
        villages.setdefault(place.rpartition("/")[0], []).append(place)


def largest_reports(lines):
    largest = collections.Counter()
    for line in lines:
        for item, quantity in line.get("items", {}).items():
            largest[line["place"], item] = max(largest[line["place"], item], quantity)
    return largest


reported = largest_reports(requests)


def is_cut_off(place, item):
    """No warehouse can reach every tenth village with the items that its district has reported."""
    return place.endswith("7") and reported[place.rpartition("/")[0], item] > 0


lock = threading.Lock()
answers = {}
shipped = collections.Counter()
largest_order = collections.Counter()


class Warehouses(http.server.BaseHTTPRequestHandler):
    protocol_version = "HTTP/1.1"
    wbufsize = -1

    def do_PUT(self):
        order = json.loads(self.rfile.read(int(self.headers["Content-Length"])))
        # The first warehouse only serves every other district.
        is_declined = self.path.startswith("/w0/") and order["place"].split("/")[1][-1] in "13579"
        is_declined = is_declined or is_cut_off(order["place"], order["item"])
        name = self.path.split("/")[1]
        with lock:
            largest_order[name] = max(largest_order[name], order["quantity"])
            if self.path not in answers:
                answers[self.path] = 0 if is_declined else order["quantity"] // (2 if random.random() < 0.02 else 1)
                shipped[order["place"], order["item"]] += answers[self.path]
        body = json.dumps({"accepted": answers[self.path]}).encode()
        self.send_response(422 if is_declined else 200)
        self.send_header("Content-Length", str(len(body)))
        self.end_headers()
        self.wfile.write(body)

    def log_message(self, *_):
        pass


server = http.server.ThreadingHTTPServer(("127.0.0.1", int(os.environ["PORT"])), Warehouses)
server.handle_error = lambda *_: None  # The kill resets its connections.
threading.Thread(target=server.serve_forever, daemon=True).start()

with open("plan.json", "w") as file:
    json.dump({
        **plan,
        "places": [village for inside in villages.values() for village in inside],  # These imply their districts.
        "warehouses": {f"w{n}": f"http://127.0.0.1:{server.server_port}/w{n}" for n in range(4)},
        "order_limits": limits,
    }, file)
with open("requests.jsonl", "w") as file:
    file.writelines(json.dumps(request) + "\n" for request in requests)


def run_until_orders(count):
    """Starts the worker, and returns once the warehouses have had this many orders. Nothing reads its output meanwhile."""
    command = [os.environ["PROGRAM"], "run", "--plan", "plan.json", "--data", "data", "--retry", "50ms"]
    worker = subprocess.Popen(command, stdin=open("requests.jsonl"), stdout=subprocess.PIPE, stderr=open("log", "a"))
    deadline = time.monotonic() + 120
    while len(answers) < count:
        if worker.poll() is not None or time.monotonic() > deadline:
            worker.kill()
            raise SystemExit(f"the worker stopped after {len(answers)} orders")
        time.sleep(0.01)
    return worker


def finish(worker):
    """Waits for the worker to exit, and returns the last status of each request that it spoke of."""
    try:
        output, _ = worker.communicate(timeout=300)
    finally:
        worker.kill()
    assert worker.returncode == 0, worker.returncode
    return {(notice["team"], notice["id"]): notice["status"] for notice in map(json.loads, output.splitlines())}


first = run_until_orders(len(requests) // 2)
first.kill()
first.wait()

last_heard = finish(run_until_orders(len(requests)))

for district, inside in villages.items():
    for item in items:
        need = max(reported[district, item], sum(reported[village, item] for village in inside))
        assert sum(shipped[place, item] for place in [district] + inside) == need, (district, item)
        assert all(shipped[village, item] <= reported[village, item] for village in inside), (district, item)

assert last_heard == {(request["team"], request["id"]): "covered" for request in requests}

# A district keeps its items, so that its cut-off villages can still be supplied.
changes, expected = [], {}
for request in requests:
    team, old_id = request["team"], request["id"]
    if request["place"] not in villages and random.random() < 0.3:
        changes.append({"team": team, "id": old_id, "withdraw": True})
        expected[team, old_id] = "withdrawn"
    else:
        wanted = {item: random.randint(1, 2 * quantity) for item, quantity in request["items"].items()}
        changes.append({**request, "id": f"{old_id} again", "replaces": old_id, "items": wanted})
        expected[team, old_id], expected[team, f"{old_id} again"] = "replaced", "covered"
with open("requests.jsonl", "w") as file:
    file.writelines(json.dumps(change) + "\n" for change in changes)

before, corrected = shipped.copy(), largest_reports(changes)
assert finish(run_until_orders(0)) == expected

for district, inside in villages.items():
    for item in items:
        most = {village: max(corrected[village, item], before[village, item]) for village in inside}
        had, has = (sum(counts[place, item] for place in [district] + inside) for counts in (before, shipped))
        assert has == max(had, corrected[district, item], sum(most.values())), (district, item)
        assert all(shipped[village, item] <= most[village] for village in inside), (district, item)

assert {name: largest_order[name] for name in limits} == limits, largest_order

print(f"{len(requests)} requests, {len(answers)} orders")
