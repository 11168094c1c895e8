#!/usr/bin/env python3
"""controller.py PLANT PORT

A pretend factory to try the keeper on. Type a machine's name to switch it on or off, and
"break NAME" or "mend NAME" to jam a gate or trip a fan. It ends when its input does.
"""
import http.server
import json
import sys
import threading
import time

TRAVEL_SECONDS = 1


class Device:
    def __init__(self):
        self.ordered_on = False
        self.is_broken = False
        self.progress = 0.0

    def move(self, seconds):
        if not self.is_broken:
            step = seconds / TRAVEL_SECONDS * (1 if self.ordered_on else -1)
            self.progress = min(1.0, max(0.0, self.progress + step))

    def position(self):
        return {0.0: "off", 1.0: "on"}.get(self.progress, "moving")

    def report(self):
        return {"ordered_on": self.ordered_on, "position": self.position()}


class Factory:
    def __init__(self, plant):
        self.lock = threading.Lock()
        self.running = {machine["name"]: False for machine in plant["machines"]}
        self.gates = {gate["name"]: Device() for gate in plant["machines"] + plant.get("extra_gates", [])}
        self.fans = {fan["name"]: Device() for fan in plant["fans"]}
        self.orders = {"keeper": "", "expires_ms": 0, "cleared": []}
        self.revision = 0
        self.clock = time.monotonic()

    def catch_up(self):
        """Moves the gates and fans on to the present, and returns the clock in milliseconds."""
        now = time.monotonic()
        for device in [*self.gates.values(), *self.fans.values()]:
            device.move(now - self.clock)
        self.clock = now
        return int(now * 1000)

    def state(self):
        with self.lock:
            return {
                "revision": self.revision,
                "clock_ms": self.catch_up(),
                "keeper": self.orders["keeper"],
                "expires_ms": self.orders["expires_ms"],
                "running": dict(self.running),
                "gates": {name: gate.report() for name, gate in self.gates.items()},
                "fans": {name: fan.report() for name, fan in self.fans.items()},
            }

    def accept(self, orders):
        with self.lock:
            if self.catch_up() >= orders["expires_ms"] or orders["revision"] != self.revision:
                return False
            self.revision += 1
            self.orders = orders
            for kind, devices in [("gates", self.gates), ("fans", self.fans)]:
                for name, device in devices.items():
                    device.ordered_on = name in orders[kind]
            return True

    def cleared(self):
        with self.lock:
            return self.orders["cleared"] if self.catch_up() < self.orders["expires_ms"] else []

    def command(self, line):
        with self.lock:
            self.catch_up()
            verb, _, name = line.partition(" ")
            if line in self.running:
                self.running[line] = not self.running[line]
            elif verb in ("break", "mend") and name in self.gates:
                self.gates[name].is_broken = verb == "break"
            elif verb in ("break", "mend") and name in self.fans:
                self.fans[name].is_broken = verb == "break"
                if verb == "break":
                    self.fans[name].progress = 0.0
            else:
                print("Type a machine's name, or break or mend and a gate's or a fan's.")


def serve(factory, port):
    """Answers the keeper in the background, until the process ends."""

    class Handler(http.server.BaseHTTPRequestHandler):
        def do_GET(self):
            self.reply(200, factory.state())

        def do_PUT(self):
            orders = json.loads(self.rfile.read(int(self.headers["Content-Length"])))
            self.reply(200 if factory.accept(orders) else 409, {})

        def reply(self, status, value):
            body = json.dumps(value).encode()
            self.send_response(status)
            self.send_header("Content-Length", str(len(body)))
            self.end_headers()
            self.wfile.write(body)

        def log_message(self, *_):
            pass

    server = http.server.ThreadingHTTPServer(("127.0.0.1", port), Handler)
    threading.Thread(target=server.serve_forever, daemon=True).start()


if __name__ == "__main__":
    if len(sys.argv) != 3:
        sys.exit(__doc__)
    with open(sys.argv[1]) as file:
        factory = Factory(json.load(file))
    serve(factory, int(sys.argv[2]))
    for line in sys.stdin:
        factory.command(line.strip())
