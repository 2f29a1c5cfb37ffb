# Draws large batches of requests, and times the built program, $PROGRAM, on one, against warehouses that answer at once.
import collections
import json
import os
import random
import selectors
import signal
import socket
import subprocess
import tempfile
import threading
import time

Load = collections.namedtuple("Load", "plan requests")
Timing = collections.namedtuple("Timing", "seconds processor_seconds orders")


def plan_of(places, items, periods, kits={}):
    return {"places": places, "items": items, "kits": kits, "periods": dict.fromkeys(periods, "2099-01-01T00:00:00Z")}


def flood(districts, periods=1):
    """Three teams each report 4 of 10 items for each district and each of its 40 villages."""
    rng = random.Random(1)
    items, names = [f"item{n}" for n in range(10)], [f"w{n}" for n in range(periods)]
    most = {f"province/d{n}": 3000 for n in range(districts)}
    most |= {f"{district}/v{n}": 100 for district in most for n in range(40)}
    requests = [
        {
            "team": team, "id": place, "place": place, "period": rng.choice(names),
            "urgency": rng.choice(["critical", "urgent", "routine"]),
            "items": {item: rng.randint(1, most[place]) for item in rng.sample(items, 4)},
        }
        for place in most for team in ["red", "blue", "green"]
    ]
    rng.shuffle(requests)
    return Load(plan_of(list(most), items, names), requests)


def kits(villages, item_count):
    """Each village asks for a kit of every item in each of 8 periods. Only the first is critical."""
    items, periods = [f"item{n}" for n in range(item_count)], [f"w{n}" for n in range(8)]
    places = [f"delta/v{n}" for n in range(villages)]
    requests = [
        {
            "team": place, "id": period, "place": place, "period": period,
            "urgency": "critical" if place == places[0] else "routine", "kits": {"health": 1},
        }
        for place in places for period in periods
    ]
    return Load(plan_of(places, items, periods, {"health": dict.fromkeys(items, 5)}), requests)


def odd_districts(place):
    return int(place.split("/")[1][1:]) % 2 == 1


def first_village(place):
    return place == "delta/v0"


def serve(listener, is_flooded, orders):
    """The worker reconnects after each 422, and http.server would spend longer on that than on the orders."""
    selector = selectors.DefaultSelector()
    selector.register(listener, selectors.EVENT_READ)
    while listener.fileno() >= 0:
        for key, _ in selector.select(0.1):
            connection, received = key.fileobj, key.data
            try:
                if connection is listener:
                    selector.register(listener.accept()[0], selectors.EVENT_READ, bytearray())
                elif piece := connection.recv(65536):
                    received += piece
                    if received.endswith(b"}"):
                        order = json.loads(received.partition(b"\r\n\r\n")[2])
                        kind = received.split(b"/")[1]
                        received.clear()
                        orders.append(order)
                        status = 429 if kind == b"busy" else 422 if kind == b"road" and is_flooded(order["place"]) else 200
                        body = b'{"accepted":%d}' % order["quantity"]
                        connection.sendall(b"HTTP/1.1 %d -\r\ncontent-length: %d\r\n\r\n%s" % (status, len(body), body))
                else:
                    raise ConnectionResetError
            except OSError:
                selector.unregister(connection)
                connection.close()


def run(load, warehouses, is_flooded=lambda _: False, limit=None, most_seconds=300):
    """Times the worker until it has covered the places that aren't flooded, and have no flooded place inside.

    A warehouse is a "road" one, which declines flooded places, a "boat" one, which doesn't, or always "busy".
    """
    wet = {place for place in load.plan["places"] if is_flooded(place)}
    wet |= {place.rpartition("/")[0] for place in wet}
    waiting = {(request["team"], request["id"]) for request in load.requests if request["place"] not in wet}
    orders = []
    with socket.create_server(("127.0.0.1", 0)) as listener, tempfile.TemporaryDirectory(dir=".") as folder:
        threading.Thread(target=serve, args=(listener, is_flooded, orders), daemon=True).start()
        urls = {f"{kind}{n}": f"http://127.0.0.1:{listener.getsockname()[1]}/{kind}" for n, kind in enumerate(warehouses)}
        with open(f"{folder}/plan.json", "w") as file:
            json.dump({**load.plan, "warehouses": urls, "order_limits": {name: limit for name in urls if limit}}, file)
        with open(f"{folder}/requests.jsonl", "w") as file:
            file.writelines(json.dumps(request) + "\n" for request in load.requests)

        started = time.monotonic()
        worker = subprocess.Popen(
            [os.path.abspath(os.environ["PROGRAM"]), "run", "--plan", "plan.json", "--data", "data"],
            cwd=folder, stdin=open(f"{folder}/requests.jsonl"), stdout=subprocess.PIPE, stderr=subprocess.DEVNULL,
        )
        timer = threading.Timer(most_seconds, os.kill, (worker.pid, signal.SIGKILL))
        timer.start()
        try:
            for notice in map(json.loads, worker.stdout):
                if notice["status"] == "covered":
                    waiting.discard((notice["team"], notice["id"]))
                if not waiting:
                    break
        finally:
            timer.cancel()
            os.kill(worker.pid, signal.SIGKILL)
            usage = os.wait4(worker.pid, 0)[2]
        assert not waiting, f"{len(waiting)} requests weren't covered in {most_seconds:.0f} s"
        return Timing(time.monotonic() - started, usage.ru_utime, len(orders))
