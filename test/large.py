#!/usr/bin/env python3
# Writes a large survey from FORMAT.md alone, and checks the built program, $PROGRAM, against plain
# geometry. The cavern is a ball, and every direction has a repeat and another false echo, as well as
# the wall's.
import csv
import math
import os
import struct
import subprocess
import zlib

CENTER = 1200.0
DIRECTIONS = 720


def stations():
    level = [(CENTER + n / 10, 0.0) for n in range(-400, 401)]
    tilted = [(CENTER - sign * 40, sign * n / 2) for sign in (1, -1) for n in range(1, 180)]
    return level + tilted


def correction(sweep, year):
    return (sweep * year % 1201 - 600) / 100


def wall_range(radius, depth, tilt):
    height = CENTER - depth
    along = height * math.sin(math.radians(tilt))
    return round(1000 * (math.sqrt(along**2 + radius**2 - height**2) - along))


def write_survey(name, year, radius):
    out = bytearray(b"SCS1\x04Ball" + struct.pack("<HBBBH", year, 6, 1, 10, len(stations())))
    for sweep, (depth, tilt) in enumerate(stations()):
        turn = round(100 * correction(sweep, year))
        out += struct.pack("<IhhH", round(1000 * depth), round(100 * tilt), turn, DIRECTIONS)
        wall = wall_range(radius, depth, tilt)
        out += struct.pack("<BIBIBIB", 3, 2 * wall, 60, wall, 150, 3 * wall // 2, 60) * DIRECTIONS
    with open(name, "wb") as file:
        file.write(out + struct.pack("<I", zlib.crc32(out)))


def run(*arguments):
    return subprocess.check_output([os.environ["PROGRAM"], *arguments], encoding="utf-8")


write_survey("earlier", 2024, 50.0)
write_survey("later", 2026, 49.0)

summary = run("build", "later", "--step", "0.25", "--bearings", "360")
volume = float(summary.split("Volume:")[1].split()[0].replace(",", ""))
assert abs(volume / (4 / 3 * math.pi * 49.0**3) - 1) < 0.002, summary

# Each measured point is the wall's echo, and lies where the readings that it names put it.
all_stations = stations()
rows = csv.DictReader(run("outlines", "later").splitlines())
measured = [row for row in rows if row["status"] == "measured"]
assert len(measured) > 130_000
for row in measured:
    sweep, direction = int(row["sweep"]) - 1, int(row["direction"]) - 1
    depth, tilt = all_stations[sweep]
    distance = wall_range(49.0, depth, tilt) / 1000
    bearing = 360 * direction / DIRECTIONS + correction(sweep, 2026)
    assert row["echo"] == "2", row
    assert abs(float(row["radius_m"]) - distance * math.cos(math.radians(tilt))) < 0.001, row
    assert abs(float(row["depth_m"]) - depth + distance * math.sin(math.radians(tilt))) < 0.126, row
    assert abs((float(row["bearing_deg"]) - bearing + 180) % 360 - 180) < 0.501, row

report = run("compare", "earlier", "later")
assert "all around" in report and "inward" in report and "outward" not in report, report

# Over the level sweeps, 40 m each way, the ball has lost a ring of one area at every depth.
lost = (50.0**2 - 49.0**2) / (50.0**2 - 40.0**2 / 3)
report = run("creep", "earlier", "later")
assert abs(float(report.split("shrunk by ")[1].split("%")[0]) - 100 * lost) < 0.05, report

# Each point of a map is the wall's echo, from a sweep that was tilted that way, at its own depth.
run("build", "later", "--ring", "0.5")
for surface, upward in (("roof", 1), ("floor", -1)):
    rows = list(csv.DictReader(run(surface, "later").splitlines()))
    cells = [(float(row["ring_m"]), float(row["bearing_deg"])) for row in rows]
    assert len(cells) > 15_000 and cells == sorted(set(cells))
    for row in rows:
        depth, tilt = all_stations[int(row["sweep"]) - 1]
        distance = wall_range(49.0, depth, tilt) / 1000
        assert row["echo"] == "2" and tilt * upward > 0, row
        assert abs(float(row["ring_m"]) - distance * math.cos(math.radians(tilt))) < 0.251, row
        assert abs(float(row["depth_m"]) - depth + distance * math.sin(math.radians(tilt))) < 0.001, row

# The ball has shrunk, so its roof has come down and its floor has come up.
roof, floor = run("compare", "earlier", "later").split("Roof:")[1].split("Floor:")
assert "all around" in roof and " down " in roof and " up " not in roof, roof
assert "all around" in floor and " up " in floor and " down " not in floor, floor
