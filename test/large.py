#!/usr/bin/env python3
"""Kills the built program as it ingests a quarter-degree global run, resumes it, and checks slices.

The run has 48 fields (200 MB), or as many as FIELDS says, which has to be a multiple of 4.
"""
import array
import hashlib
import json
import os
import re
import subprocess
import time

PROGRAM = os.environ["PROGRAM"]
FIELDS, ROWS, COLUMNS = int(os.environ.get("FIELDS", 48)), 721, 1440
CHUNKS = FIELDS * 3 * 6
CHUNKS_FOLDER = "store/runs/big/chunks"
HEADER = {
    "run": "big",
    "issued": "2027-01-06T00:00:00Z",
    "variables": ["t"],
    "hours": list(range(FIELDS // 4)),
    "levels": [1000, 850, 500, 250],
    "latitudes": [90 - row / 4 for row in range(ROWS)],
    "longitudes": [column / 4 for column in range(COLUMNS)],
}

# Each field is this count, from its own number on. So no two fields or rows are alike.
COUNT = array.array("f", range(ROWS * COLUMNS + FIELDS)).tobytes()


def values(field, row, first_column, count):
    start = 4 * (field + row * COLUMNS + first_column)
    return COUNT[start : start + 4 * count]


def run(*arguments):
    start = time.monotonic()
    output = subprocess.run([PROGRAM, "store", *arguments], check=True, stdout=subprocess.PIPE).stdout
    print(f"{time.monotonic() - start:.2f} s: {' '.join(arguments)}")
    return output


def saved_chunks():
    names = os.listdir(CHUNKS_FOLDER) if os.path.isdir(CHUNKS_FOLDER) else []
    return [name for name in names if name.isdigit()]


def inodes(names):
    return {name: os.stat(f"{CHUNKS_FOLDER}/{name}").st_ino for name in names}


whole = hashlib.sha256()
with open("big.grid", "wb") as file:
    file.write(json.dumps(HEADER).encode() + b"\n")
    for field in range(FIELDS):
        data = values(field, 0, 0, ROWS * COLUMNS)
        file.write(data)
        whole.update(data)

for goal in [1, CHUNKS // 4, CHUNKS // 2]:
    ingest = subprocess.Popen([PROGRAM, "store", "ingest", "big.grid"])
    while ingest.poll() is None and len(saved_chunks()) < goal:
        time.sleep(0.002)
    ingest.kill()
    ingest.wait()
    assert run("list") == b""

survivors = inodes(saved_chunks())
written, kept = map(int, re.findall(rb"\d+", run("ingest", "big.grid")))
print(f"{kept} of {CHUNKS} chunks survived the kills")
assert CHUNKS // 2 <= kept == len(survivors) and written == CHUNKS - kept
assert inodes(survivors) == survivors, "an intact chunk was written again"
assert len(os.listdir(CHUNKS_FOLDER)) == CHUNKS
run("publish", "big")
os.remove("store/catalog")
assert run("recover") == b"recovered 1 published runs\n"

# From 170 east to 170 west, and from 60 north to 30 north.
header, _, body = run("slice", "--lon", "170:-170", "--lat", "30:60", "--format", "grid").partition(b"\n")
assert json.loads(header)["longitudes"] == HEADER["longitudes"][680:761]
assert body == b"".join(values(field, row, 680, 81) for field in range(FIELDS) for row in range(120, 241))

# A margin that crosses Greenwich, where the run's rows begin, and stops at the pole.
header, _, body = run("slice", "--lat", "89.5", "--lon", "-0.45", "--margin", "1", "--format", "grid").partition(b"\n")
assert json.loads(header)["longitudes"] == [358.75, 359, 359.25, 359.5, 359.75, 0, 0.25, 0.5]
assert body == b"".join(values(field, row, 1435, 5) + values(field, row, 0, 3) for field in range(FIELDS) for row in range(7))

# One field as text, around the globe from the date line.
lines = run("slice", "--hours", "0", "--levels", "850", "--lon", "-180:180").splitlines()[1:]
printed = array.array("f", (float(line.rpartition(b",")[2]) for line in lines))
assert printed.tobytes() == b"".join(values(1, row, 720, 720) + values(1, row, 0, 720) for row in range(ROWS))
from_date_line = [f"{longitude:g}" for longitude in HEADER["longitudes"][720:] + HEADER["longitudes"][:720]]
points = (f"big,t,0,850,{latitude:g},{longitude}" for latitude in HEADER["latitudes"] for longitude in from_date_line)
assert all(line.rpartition(b",")[0].decode() == point for line, point in zip(lines, points, strict=True))

with subprocess.Popen([PROGRAM, "store", "slice", "--format", "grid"], stdout=subprocess.PIPE) as reader:
    assert json.loads(reader.stdout.readline())["hours"] == HEADER["hours"]
    read_back = hashlib.sha256()
    while piece := reader.stdout.read(1 << 20):
        read_back.update(piece)
assert reader.returncode == 0 and read_back.digest() == whole.digest()

assert run("remove", "big") == b"removed big\n" and os.listdir("store/runs") == []
