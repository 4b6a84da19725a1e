"""Files a fleet's reports in a random order from several threads, with one arrival left out for
each boat, and checks that the board names just those, and that Ask all asks for them. Each heading
home is filed an hour late, and then corrected.
Usage: large_fleet.py PROGRAM [BOATS TRIPS]
"""
import datetime
import http.client
import json
import os
import random
import subprocess
import sys
import tempfile
import time
from concurrent.futures import ThreadPoolExecutor

STEPS = ["departure", "heading_home", "arrival", "unloading"]
BOATS, TRIPS = map(int, sys.argv[2:] or [16, 200])
LOGIN = {"email": "clerk@example.com", "password": "a-long-test-password"}


class Client:
    def __init__(self, port, cookie=""):
        self.connection = http.client.HTTPConnection("127.0.0.1", port, timeout=30)
        self.cookie = cookie

    def call(self, name, **arguments):
        headers = {"content-type": "application/json", "cookie": self.cookie}
        self.connection.request("POST", f"/_calls/{name}", json.dumps(arguments).encode(), headers)
        reply = self.connection.getresponse()
        body = reply.read()
        assert reply.status in (200, 204), (name, reply.status, body)
        self.cookie = reply.getheader("set-cookie", self.cookie).split(";")[0]
        return json.loads(body or "null")


def time_of(step_number):
    return datetime.datetime(2020, 1, 1) + datetime.timedelta(hours=6 * step_number)


def time_filed(step_number):
    is_late = STEPS[step_number % 4] == "heading_home"
    return time_of(step_number) + datetime.timedelta(hours=1 if is_late else 0)


def lost_step(boat_number):
    return boat_number % TRIPS * 4 + STEPS.index("arrival")


def sail(client, number, skipper_id):
    details = {"name": "Alda", "mark": str(number), "home_port": "Rif", "skipper_ids": [skipper_id]}
    boat_id = client.call("fleet/register", details=details)
    order = [n for n in random.Random(number).sample(range(TRIPS * 4), TRIPS * 4) if n != lost_step(number)]
    for n in order:
        at, step = time_filed(n), STEPS[n % 4]
        filing = {"day": f"{at:%F}", "time": f"{at:%R}"}
        effect = client.call("reports/preview", boat_id=boat_id, step=step, at=f"{at:%FT%T}Z")
        gaps = effect.get("leaves_missing", []) if isinstance(effect, dict) else []
        client.call("reports/file", boat_id=boat_id, warned_of=gaps, step=step, filing=filing)

    for entry, n in enumerate(order, 1):
        if time_filed(n) != time_of(n):
            report = {"boat_id": boat_id, "number": entry}
            shown = client.call("corrections/preview", **report, at=f"{time_of(n):%FT%T}Z")
            amendment = {"day": f"{time_of(n):%F}", "time": f"{time_of(n):%R}", "reason": "þ" * 300}
            seen_at = f"{time_filed(n):%FT%T}Z"
            client.call("corrections/correct", **report, seen_at=seen_at, shown=shown, amendment=amendment)


def sign_in(port):
    for _ in range(200):
        try:
            client = Client(port)
            client.call("account/sign_in", **LOGIN)
            return client.cookie
        except ConnectionError:
            time.sleep(0.1)
    sys.exit("The server didn't start.")


def check(port):
    cookie = sign_in(port)
    [me] = Client(port, cookie).call("people/list")
    with ThreadPoolExecutor(8) as pool:
        list(pool.map(lambda number: sail(Client(port, cookie), number, me["id"]), range(BOATS)))

    terms = {"day": "9999-12-31", "time": "23:59", "message": "þ" * 300}
    for expected in [BOATS, 0]:
        assert Client(port, cookie).call("requests/ask_all", terms=terms) == {"asked": expected, "skipped": []}

    started = time.monotonic()
    board = Client(port, cookie).call("board/boats")
    print(f"The board of {BOATS} boats with {TRIPS} trips each took {time.monotonic() - started:.3f} s.")
    assert len(board) == BOATS
    for boat in board:
        lost = lost_step(int(boat["mark"]))
        span = {"after": f"{time_of(lost - 1):%FT%T}.000Z", "before": f"{time_of(lost + 1):%FT%T}.000Z"}
        assert [hole["gaps"] for hole in boat["holes"]] == [[{"step": "arrival", "span": span}]], boat
        assert [(it["gap"]["span"], it["is_overdue"]) for it in boat["asked"]] == [(span, False)], boat


def main():
    port = int(os.environ.get("PORT", 8080))
    with tempfile.TemporaryDirectory() as folder:
        settings = os.environ | {
            "DATA": folder,
            "SMTP": "log",
            "ADMIN_EMAIL": LOGIN["email"],
            "ADMIN_PASSWORD": LOGIN["password"],
        }
        server = subprocess.Popen([sys.argv[1]], env=settings, stderr=subprocess.DEVNULL)
        try:
            check(port)
        finally:
            server.terminate()
            server.wait()


main()
