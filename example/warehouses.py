# Two pretend warehouses for example/plan.json. North has only 30 of each item. Stops after a minute.
import collections
import http.server
import json
import threading
import time

stock = {"north": collections.defaultdict(lambda: 30), "south": collections.defaultdict(lambda: 1000)}
answers = {}


class Warehouses(http.server.BaseHTTPRequestHandler):
    def do_PUT(self):
        _, name, _, order_id = self.path.split("/")
        order = json.loads(self.rfile.read(int(self.headers["Content-Length"])))
        if order_id not in answers:  # A repeat gets the same answer, and ships nothing more.
            answers[order_id] = min(order["quantity"], stock[name][order["item"]])
            stock[name][order["item"]] -= answers[order_id]
            print(f"{name} ships {answers[order_id]} of {order['quantity']} {order['item']} to {order['place']}", flush=True)
        body = json.dumps({"accepted": answers[order_id]}).encode()
        self.send_response(200)
        self.send_header("Content-Length", str(len(body)))
        self.end_headers()
        self.wfile.write(body)

    def log_message(self, *_):
        pass


server = http.server.HTTPServer(("127.0.0.1", 8700), Warehouses)
threading.Thread(target=server.serve_forever, daemon=True).start()
time.sleep(60)
