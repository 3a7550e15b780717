"""Stands in for the counties' servers for ten minutes: python3 serve.py [PORT [FOLDER]]

It serves each COUNTY.json in the folder a page at a time, at /COUNTY/segments.
"""
import functools
import http.server
import json
import pathlib
import sys
import threading
import urllib.parse

port = int(sys.argv[1]) if len(sys.argv) > 1 else 8700
folder = pathlib.Path(sys.argv[2]) if len(sys.argv) > 2 else pathlib.Path(__file__).parent


@functools.cache
def listing_of(county):
    return json.loads((folder / f"{county}.json").read_text())


class County(http.server.BaseHTTPRequestHandler):
    def do_GET(self):
        url = urllib.parse.urlsplit(self.path)
        query = dict(urllib.parse.parse_qsl(url.query))
        offset, limit = int(query["offset"]), int(query["limit"])
        listing = listing_of(url.path.split("/")[1])
        body = json.dumps({**listing, "segments": listing["segments"][offset:offset + limit]}).encode()
        self.send_response(200)
        self.send_header("Content-Type", "application/json")
        self.send_header("Content-Length", str(len(body)))
        self.end_headers()
        self.wfile.write(body)

    def log_message(self, *_):
        pass


server = http.server.ThreadingHTTPServer(("127.0.0.1", port), County)
threading.Thread(target=server.serve_forever, daemon=True).start()
print(f"serving on port {port}", flush=True)
threading.Event().wait(600)
