#!/usr/bin/env python3
# Runs the built program, $PROGRAM, against a real HTTP server that stands in for both services:
# on a small storeroom, on a large one for a whole year, on lines with very many deliveries, on a
# supply with very many old codes, and on one with very many shortages.
import datetime
import http.server
import json
import os
import subprocess
import threading
import time
import urllib.parse

PAGE_SIZE = 1000

# In this zone it's about noon, so the date can't change while the test runs.
now = datetime.datetime.now(datetime.timezone.utc)
zone = f"LOCAL{now.hour - 12:+d}"
lists = {}


def day(offset):
    return (now.date() + datetime.timedelta(days=offset)).isoformat()


class Servers(http.server.BaseHTTPRequestHandler):
    def do_GET(self):
        url = urllib.parse.urlsplit(self.path)
        query = dict(urllib.parse.parse_qsl(url.query))
        records = lists[url.path]
        if url.path == "/receipts":
            records = records.get(query["order"], [])
        elif url.path == "/usage":
            records = [used for used in records if query["from"] <= used["date"] <= query["to"]]
        elif url.path == "/order-lines" and query["status"] != "open":
            records = []
        start = int(query.get("after", 0))
        end = start + PAGE_SIZE
        page = {"records": records[start:end], "next": str(end) if end < len(records) else None}
        body = json.dumps(page).encode()
        self.send_response(200)
        self.send_header("Content-Length", str(len(body)))
        self.end_headers()
        self.wfile.write(body)

    def log_message(self, *_):
        pass


class Listener(http.server.ThreadingHTTPServer):
    request_queue_size = 64


server = Listener(("127.0.0.1", int(os.environ["PORT"])), Servers)
threading.Thread(target=server.serve_forever, daemon=True).start()


def report(*arguments):
    url = f"http://127.0.0.1:{server.server_port}"
    settings = {"STOREROOM_URL": url, "STOREROOM_TOKEN": "a", "SUPPLIER_URL": url, "SUPPLIER_TOKEN": "b"}
    run = subprocess.run(
        [os.environ["PROGRAM"], *arguments],
        env={**os.environ, **settings, "TZ": zone},
        capture_output=True,
        text=True,
        timeout=120,
    )
    assert run.returncode == 1 and run.stderr == "", (run.returncode, run.stderr)
    return run.stdout


# Returns the plan's rows, with one space between words.
def plan(*arguments):
    started = time.monotonic()
    rows = report("--plan", *arguments).split("\n\nNeeded by")[1].splitlines()[1:]
    print(f"a plan of {len(rows)} rows took {time.monotonic() - started:.1f} s")
    return [" ".join(row.split()) for row in rows]


def daily_usage(item, quantity):
    return [
        {"id": f"{item}-{ago}", "item": item, "quantity": quantity, "unit": "each", "date": day(-ago)}
        for ago in range(1, 29)
    ]


def small_storeroom():
    lists["/items"] = [
        {"code": "GLV-M", "name": "Gloves, M", "per_box": 100, "per_case": 1000, "substitutes": ["GLV-L"]},
        {"code": "GLV-L", "name": "Gloves, L", "per_box": 100},
        {"code": "IV-1", "name": "IV tubing", "per_case": 50},
    ]
    lists["/usage"] = daily_usage("GLV-M", 200) + daily_usage("GLV-L", 50) + daily_usage("IV-1", 10)
    lists["/lots"] = [
        {"id": "1", "item": "GLV-M", "quantity": 1, "unit": "case"},
        {"id": "2", "item": "GLV-L", "quantity": 10, "unit": "box"},
        {"id": "3", "item": "IV-1", "quantity": 4, "unit": "case", "expires": day(10)},
    ]
    lists["/order-lines"] = [
        {
            "order": "PO-81", "line": 1, "item": "GLV-M", "unit": "case", "ordered": 3, "delivered": 0,
            "deliveries": [{"quantity": 1, "promised": day(1)}, {"quantity": 2, "promised": day(9)}],
        },
        {"order": "PO-84", "line": 2, "item": "IV-1", "unit": "case", "ordered": 2, "delivered": 0},
    ]
    lists["/receipts"] = {"PO-81": [{"id": "1", "order": "PO-81", "line": 1, "quantity": 10, "unit": "box"}]}

    text = report("--weeks", "2")
    print(text)
    assert [" ".join(line.split()) for line in text.splitlines()] == [
        f"From {day(0)} through {day(13)}, 2 of 3 supplies will run short.",
        "",
        "Short from Through Days of cover Supply Short by Order to chase",
        f"{day(6)} {day(8)} 6 GLV-M Gloves, M 500 PO-81 line 1: 2,000 promised for {day(9)}",
        f"{day(11)} {day(13)} 11 IV-1 IV tubing 30 PO-84 line 2: 100 with no promised date",
        "",
        "Substitute from Through Supply Items Covered by",
        f"{day(5)} {day(6)} GLV-M Gloves, M 300 GLV-L Gloves, L",
    ]


# Half of the supplies have no stock, and ask three of the others for a loan on every day of the year.
def large_storeroom(pairs=1000):
    empty = [f"E{n}" for n in range(pairs)]
    stocked = [f"S{n}" for n in range(pairs)]
    lists["/items"] = [{"code": code, "name": "Stocked"} for code in stocked] + [
        {"code": code, "name": "Empty", "substitutes": [stocked[n - back] for back in range(3)]}
        for n, code in enumerate(empty)
    ]
    lists["/usage"] = [used for code in empty + stocked for used in daily_usage(code, 10)]
    lists["/lots"] = [
        {"id": f"{code}-{n}", "item": code, "quantity": 250, "unit": "each", "expires": day(400 + n)}
        for code in stocked
        for n in range(20)
    ]
    lists["/order-lines"] = [
        {"order": f"PO-{code}", "line": 1, "item": code, "unit": "each", "ordered": 9, "delivered": 0}
        for code in empty
    ]
    lists["/receipts"] = {}

    started = time.monotonic()
    text = report("--weeks", "52")
    print(f"{2 * pairs} supplies for a year took {time.monotonic() - started:.1f} s")

    # Each stocked supply can spare 5,000 - 3,640, which lasts its borrower 136 days.
    shortages = [line.split() for line in text.splitlines() if "with no promised date" in line]
    assert len(shortages) == pairs
    assert all(row[:3] == [day(136), day(363), "136"] and row[5] == "2,280" for row in shortages)

    assert plan("--weeks", "52") == [
        f"{day(0)} {code} Empty short from {day(136)} {to_do}"
        for code in sorted(empty)
        for to_do in [f"Chase PO-{code} line 1: 9 with no promised date", "Order 3,631 items"]
    ]


# The line nearly fills a page of 16 MiB. Each delivery but the last is booked in under its id, and the
# supplier calls as many delivered that never came.
def long_order_line(count=250_000):
    lists["/items"] = [{"code": "GLV", "name": "Gloves"}]
    lists["/usage"] = daily_usage("GLV", 1)
    lists["/lots"] = []
    deliveries = [{"id": f"D{n}", "quantity": 1, "promised": day(0)} for n in range(count)]
    lists["/order-lines"] = [
        {
            "order": "PO-1", "line": 1, "item": "GLV", "unit": "each", "ordered": 2 * count,
            "delivered": count, "deliveries": deliveries,
        }
    ]
    lists["/receipts"] = {
        "PO-1": [
            {"id": str(n), "order": "PO-1", "line": 1, "delivery": f"D{n}", "quantity": 1, "unit": "each"}
            for n in range(count - 1)
        ]
    }

    started = time.monotonic()
    text = report()
    print(f"{count} deliveries on a line took {time.monotonic() - started:.1f} s")
    assert " ".join(text.splitlines()[-1].split()) == (
        f"{day(1)} {day(41)} 1 GLV Gloves 41 PO-1 line 1: {count:,} said to be delivered, but not booked in"
    )


# Each delivery is promised for after the year's end, and has to be chased for one of its days.
def long_plan(count=250_000, daily=687):
    lists["/items"] = [{"code": "GLV", "name": "Gloves", "per_box": 50, "lead_days": 363}]
    lists["/usage"] = daily_usage("GLV", daily)
    lists["/lots"] = []
    dates = [400 + n * 7 % 1000 for n in range(count)]
    lists["/order-lines"] = [
        {
            "order": "PO-1", "line": 1, "item": "GLV", "unit": "each", "ordered": count, "delivered": 0,
            "deliveries": [{"quantity": 1, "promised": day(date)} for date in dates],
        }
    ]
    lists["/receipts"] = {}

    supply = f"GLV Gloves short from {day(0)}"
    assert plan("--weeks", "52") == [
        f"{day(n // daily)} {supply} Chase PO-1 line 1: 1 promised for {day(date)}"
        for n, date in enumerate(sorted(dates))
    ] + [f"{day(363)} {supply} Order 2 boxes (100 items) by {day(0)}"]


# The item nearly fills a page of 16 MiB. Every tenth old code has a lot of one, and the last has the usage.
def many_old_codes(count=1_400_000):
    codes = [f"X{n}" for n in range(count)]
    lists["/items"] = [{"code": "GLV", "name": "Gloves", "old_codes": codes}]
    lists["/usage"] = daily_usage(codes[-1], count // 100)
    lists["/lots"] = [{"id": code, "item": code, "quantity": 1, "unit": "each"} for code in codes[::10]]
    lists["/order-lines"] = []
    lists["/receipts"] = {}

    assert plan("--weeks", "52") == [
        f"{day(10)} GLV Gloves short from {day(10)} Order {354 * count // 100:,} items"
    ]


# Each even day's need comes on that day, so each odd day is a shortage. The other parts are overdue,
# and none may be named twice. Only one week of the history has any usage.
def many_shortages(count=250_000):
    lists["/items"] = [{"code": "GLV", "name": "Gloves"}]
    lists["/usage"] = daily_usage("GLV", 1)[:7]
    lists["/lots"] = []
    dates = [*range(0, 364, 2)] + [-1] * (count - 181) + [-2] * 181
    deliveries = [{"quantity": 1, "promised": day(date)} for date in dates]
    line = {"line": 1, "item": "GLV", "unit": "each", "delivered": 0}
    lists["/order-lines"] = [
        {**line, "order": "PO-1", "ordered": len(dates), "deliveries": deliveries},
        {**line, "order": "PO-2", "ordered": 0, "deliveries": deliveries[:1]},
    ]
    lists["/receipts"] = {}

    started = time.monotonic()
    rows = [" ".join(row.split()) for row in report("--weeks", "52", "--history", "52").splitlines()]
    print(f"182 shortages with {count} parts took {time.monotonic() - started:.1f} s")
    assert rows[3:] == [
        f"{day(2 * n + 1)} {day(2 * n + 1)} {'again' if n else 1} GLV Gloves 1 "
        f"PO-1 line 1: 1 overdue since {day(-2 if n < 181 else -1)}"
        for n in range(182)
    ] + [
        "",
        "Averaged without its unused weeks: GLV",
        "",
        "Promised more than was ordered, so check the dates: PO-2 line 1",
    ]


small_storeroom()
large_storeroom()
long_order_line()
long_plan()
many_old_codes()
many_shortages()
