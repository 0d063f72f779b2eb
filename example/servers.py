# Stands in for the storeroom's and the supplier's servers on this machine, for one run of the program.
import dataclasses
import datetime
import http.server
import json
import os
import subprocess
import threading
import urllib.parse

PAGE_SIZE = 1000

# In this zone it's about noon, so the date can't change during a run.
NOW = datetime.datetime.now(datetime.timezone.utc)
ZONE = f"LOCAL{NOW.hour - 12:+d}"


def day(offset):
    return (NOW.date() + datetime.timedelta(days=offset)).isoformat()


def daily_usage(item, quantity):
    return [
        {"id": f"{item}-{ago}", "item": item, "quantity": quantity, "unit": "each", "date": day(-ago)}
        for ago in range(1, 29)
    ]


# What the two servers list. `receipts` has a list for each order.
@dataclasses.dataclass
class Records:
    items: list
    usage: list
    lots: list = dataclasses.field(default_factory=list)
    open_lines: list = dataclasses.field(default_factory=list)
    receipts: dict = dataclasses.field(default_factory=dict)

    def listed(self, path, query):
        if path == "/receipts":
            return self.receipts.get(query["order"], [])
        if path == "/usage":
            return [used for used in self.usage if query["from"] <= used["date"] <= query["to"]]
        if path == "/order-lines":
            return self.open_lines if query["status"] == "open" else []
        return {"/items": self.items, "/lots": self.lots}[path]


class Handler(http.server.BaseHTTPRequestHandler):
    def do_GET(self):
        url = urllib.parse.urlsplit(self.path)
        query = dict(urllib.parse.parse_qsl(url.query))
        listed = self.server.records.listed(url.path, query)
        start = int(query.get("after", 0))
        end = start + PAGE_SIZE
        page = {"records": listed[start:end], "next": str(end) if end < len(listed) else None}
        body = json.dumps(page).encode()
        self.send_response(200)
        self.send_header("Content-Length", str(len(body)))
        self.end_headers()
        self.wfile.write(body)

    def log_message(self, *_):
        pass


class Server(http.server.ThreadingHTTPServer):
    request_queue_size = 64

    def __init__(self, records):
        super().__init__(("127.0.0.1", 0), Handler)
        self.records = records


# Serves the records until the command ends. `options` are for subprocess.run.
def run(records, command, **options):
    with Server(records) as server:
        threading.Thread(target=server.serve_forever, args=[0.01], daemon=True).start()
        url = f"http://127.0.0.1:{server.server_port}"
        settings = {"STOREROOM_URL": url, "STOREROOM_TOKEN": "a", "SUPPLIER_URL": url, "SUPPLIER_TOKEN": "b"}
        try:
            return subprocess.run(command, env={**os.environ, **settings, "TZ": ZONE}, timeout=120, **options)
        finally:
            server.shutdown()
