#!/usr/bin/env python3
"""Runs the built program against a county that's busy on every other call, for about 45 s.

That's how a pair of servers looks when one is down. This needs the real clock, since the simulated
one doesn't vary the waits between tries, and so stays within the client's budget for retries.
"""
import http.server
import itertools
import json
import os
import pathlib
import subprocess
import threading
import urllib.parse

PAGES = {"alder": 60, "birch": 1}
port = int(os.environ["PORT"])
calls = itertools.count()


class County(http.server.BaseHTTPRequestHandler):
    def do_GET(self):
        url = urllib.parse.urlsplit(self.path)
        county = url.path.split("/")[1]
        offset = dict(urllib.parse.parse_qsl(url.query))["offset"]
        left = {"town": county, "from": 1, "to": 9, "station": "1"}
        segment = {"id": offset, "street": f"Route {offset}", "left": left}
        page = {"county": county, "edition": "1", "total": PAGES[county], "segments": [segment]}
        status, body = (200, json.dumps(page).encode()) if next(calls) % 2 else (503, b"")
        self.send_response(status)
        self.send_header("Content-Length", str(len(body)))
        self.end_headers()
        self.wfile.write(body)

    def log_message(self, *_):
        pass


server = http.server.ThreadingHTTPServer(("127.0.0.1", port), County)
threading.Thread(target=server.serve_forever, daemon=True).start()
pathlib.Path("config.json").write_text(json.dumps({
    "counties": [{"name": name, "url": f"http://127.0.0.1:{port}/{name}"} for name in PAGES],
}))
os.mkdir("tables")

command = [os.environ["PROGRAM"], "refresh", "--tables", "tables", "--config", "config.json"]
done = subprocess.run(command, capture_output=True, text=True)
assert done.returncode == 0, done.stderr
assert pathlib.Path("tables/candidate.csv").read_text().count("\n") == sum(PAGES.values()) + 1
