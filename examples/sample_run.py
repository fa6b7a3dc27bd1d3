"""Writes a small made-up global run to standard output. It shows how to make a run file."""
import json
import math
import struct
import sys

header = {
    "run": "demo-2027010600",
    "issued": "2027-01-06T00:00:00Z",
    "variables": ["temperature"],
    "hours": [0, 6, 12],
    "levels": [1000, 850, 500],
    "latitudes": [90 - row * 2.5 for row in range(73)],
    "longitudes": [-180 + column * 2.5 for column in range(144)],
}


def temperature(hour, level, latitude, longitude):
    sun = -math.cos(math.radians(longitude + 15 * hour))
    return round(250 + math.cos(math.radians(latitude)) * (45 + 5 * sun) - (1000 - level) / 15, 2)


out = sys.stdout.buffer
out.write(json.dumps(header).encode() + b"\n")
for hour in header["hours"]:
    for level in header["levels"]:
        for latitude in header["latitudes"]:
            for longitude in header["longitudes"]:
                out.write(struct.pack("<f", temperature(hour, level, latitude, longitude)))
