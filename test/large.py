#!/usr/bin/env python3
"""Runs the built program over real HTTP, on two counties of 200,000 segments each.

Both list one highway of 50,000 blocks, in opposite directions and under different names. Each
also has a ramp. The config leaves out Birch's station 0, and renames streets that nobody lists.
A later refresh adds 2,000 stretches, half of them on the highway, and 100 pairs of border towns.
The last one has a gap to fill after every block.
"""
import json
import os
import pathlib
import subprocess
import sys
import time

STREETS, BLOCKS, HIGHWAY_BLOCKS = 7_500, 20, 50_000
JOINED = 1_000  # This many stretches are on the highway, and as many on the streets.
port = os.environ["PORT"]


def block(street, town, number, station, is_reversed=False):
    odd, even = (
        {"town": town, "from": number * 100 + low, "to": number * 100 + low + 98, "station": station}
        for low in (1, 0)
    )
    if is_reversed:
        odd, even = ({**side, "from": side["to"], "to": side["from"]} for side in (even, odd))
    return {"id": f"{street}/{number}", "street": street, "left": odd, "right": even}


def write_listing(county, highway):
    segments = highway + [{"id": "ramp", "street": None}] + [
        block(f"{street}th Street", county, number, str(number))
        for street in range(STREETS)
        for number in range(BLOCKS)
    ]
    listing = {"county": county, "edition": "1", "total": len(segments), "segments": segments}
    pathlib.Path(f"{county}.json").write_text(json.dumps(listing))


def shorten_blocks(county):
    """Writes the listing again with no numbers above 49 in any block, and returns its URL."""
    listing = json.loads(pathlib.Path(f"{county}.json").read_text())
    for segment in listing["segments"]:
        for side in filter(None, (segment.get("left"), segment.get("right"))):
            side[max("from", "to", key=side.get)] -= 50
    pathlib.Path(f"short-{county}.json").write_text(json.dumps(listing))
    return f"http://127.0.0.1:{port}/short-{county}"


def stretch(side, low, high, *names):
    return {"id": f"{names[0]}/{low}", "side": side, "from": low, "to": high, "names": [
        {"town": town, "street": street, "callers_only": town == "Postal"} for town, street in names
    ]}


def run(expected_code, *arguments):
    started = time.monotonic()
    command = [os.environ["PROGRAM"], *arguments, "--tables", "tables"]
    done = subprocess.run(command, capture_output=True, text=True)
    print(f"{arguments[0]}: exit code {done.returncode} in {time.monotonic() - started:.1f} s")
    assert done.returncode == expected_code, done.stderr
    return done.stdout.splitlines()


def refresh(expected_code):
    return run(expected_code, "refresh", "--config", "config.json")


highway = range(HIGHWAY_BLOCKS)
write_listing("alder", [block("Highway 9", "Border", n, "1") for n in highway])
write_listing("birch", [block("OLD POST RD", "BORDER", n, "1", True) for n in reversed(highway)])
config = {
    "counties": [
        {"name": name, "url": f"http://127.0.0.1:{port}/{name}"} for name in ("alder", "birch")
    ],
    "stations": [f"alder/{n}" for n in range(BLOCKS)] + [f"birch/{n}" for n in range(1, BLOCKS)],
    "former_names": [{"town": "Border", "former": "Old Post Road", "current": "Hwy 9"}] + [
        {"town": "Nowhere", "former": f"Old {n} Rd", "current": f"New {n} Rd"} for n in range(STREETS)
    ],
    "agreements": [{
        "id": "1", "town": "Border", "street": "Hwy 9", "side": "odd",
        "from": 1, "to": HIGHWAY_BLOCKS * 100 - 1, "station": "birch/1", "instead_of": ["alder/1"],
    }],
}
pathlib.Path("config.json").write_text(json.dumps(config))
os.mkdir("tables")

serve = pathlib.Path(__file__).resolve().parent.parent / "example" / "serve.py"
server = subprocess.Popen([sys.executable, serve, port, "."], stdout=subprocess.PIPE)
try:
    server.stdout.readline()
    unknown = STREETS * 2
    rows = 2 * STREETS * BLOCKS * 2 + 2 - unknown
    *_, findings, changes, candidate = refresh(1)
    assert findings == (
        f"findings: {HIGHWAY_BLOCKS} conflict, 0 unassigned, 0 gap, 0 against_agreement, "
        f"{HIGHWAY_BLOCKS} settled, {unknown} unknown_station, {STREETS} unlisted_name"
    ), findings
    assert changes == f"changes: {rows:,} ranges, 0 left with no station", changes

    run(0, "promote", "--candidate", candidate.removeprefix("candidate: "))
    table = pathlib.Path("tables/table.csv").read_text()
    assert table.count("\n") == rows + 1
    assert [row for row in table.splitlines() if row.startswith("BORDER,")] == [
        "BORDER,HWY 9,odd,1,4999999,birch/1",
        "BORDER,OLD POST RD,odd,1,4999999,birch/1",
    ]
    assert refresh(1)[-2] == "changes: 0 ranges, 0 left with no station"

    # Each stretch of the highway has 50 blocks, and each street's has the odd side of block 1.
    config["stretches"] = [
        stretch("both", n * 5_000, n * 5_000 + 4_999, ("Border", "Old Post Rd"), ("Postal", f"Rte {n}"))
        for n in range(JOINED)
    ] + [
        stretch("odd", 101, 199, ("alder", f"{n}th St"), ("birch", f"{n}th St")) for n in range(JOINED)
    ]
    config["border_towns"] = [["birch", "alder"]] + [["alder", f"Town {n}"] for n in range(99)]
    pathlib.Path("config.json").write_text(json.dumps(config))
    *lines, findings, changes, _ = refresh(1)
    assert findings == (
        f"findings: {2 * HIGHWAY_BLOCKS + 2 * JOINED} conflict, 0 unassigned, 0 gap, "
        f"0 against_agreement, {2 * HIGHWAY_BLOCKS} settled, {unknown} unknown_station, "
        f"{STREETS} unlisted_name"
    ), findings
    assert changes == f"changes: {3 * JOINED:,} ranges, {2 * JOINED} left with no station", changes
    assert "change: POSTAL, RTE 1, odd 5001-9999: none -> birch/1" in lines
    lookalikes = [line for line in lines if line.startswith("lookalike: ")]
    assert len(lookalikes) == STREETS * (BLOCKS - 1) * 2 - JOINED, len(lookalikes)
    assert lookalikes[0] == "lookalike: ALDER, 0TH ST, odd 201-299: alder/2, but birch/2 in BIRCH"

    # Only the highway's odd side has one station throughout. Its gaps at the ends of stretches are
    # filled under the postal names too, though those have no house above them.
    for county in config["counties"]:
        county["url"] = shorten_blocks(county["name"])
    config["fill_gaps"] = 1_000_000
    pathlib.Path("config.json").write_text(json.dumps(config))
    *_, findings, _, _ = refresh(1)
    assert findings.endswith(f", {2 * (HIGHWAY_BLOCKS - 1)} filled"), findings
    rows = pathlib.Path("tables/candidate.csv").read_text().splitlines()
    assert "BORDER,OLD POST RD,odd,1,4999949,birch/1" in rows
    assert "POSTAL,RTE 1,odd,5001,9999,birch/1" in rows
    last_candidate = pathlib.Path("tables/candidate.csv").read_text()
finally:
    server.kill()
    server.wait()

# The counties can't be reached now.
assert refresh(3) == []
assert pathlib.Path("tables/table.csv").read_text() == table
assert pathlib.Path("tables/candidate.csv").read_text() == last_candidate
