#!/usr/bin/env python3
"""Runs a million shuffled receptions through $PROGRAM, and checks every position of the track.

The anchor numbers wrap five times, some anchors are never heard, no copy of any message is whole,
and each message has a stray copy as well. A second download repeats a quarter of the lines.
Then it's run again with tens of thousands of deployments.
"""
import datetime
import functools
import random

import harness
from harness import decode, packed, write

LAYOUT = """
epoch 2026-01-01T00:00:00Z
window 2d
anchor fix
  field type 2 = 1
  field collar 6
  field number 8
  field minutes 21 scale 60
  field lat 25 signed scale 0.00001
  field lon 26 signed scale 0.00001
  checksum crc 16 poly 0x1021 init 0xffff
  animal collar
  identify number
  position minutes lat lon
offset step
  field type 2 = 2
  field collar 6
  field fix 8
  field index 4
  field minutes 12 scale 60
  field north 12 signed scale 0.00001
  field east 12 signed scale 0.00001
  checksum crc 16 poly 0x1021 init 0xffff
  animal collar
  identify fix index
  from fix number=fix
  position minutes north east
"""
timestamp = functools.partial(harness.timestamp, epoch=datetime.datetime(2026, 1, 1))
rng = random.Random(1)
lines, expected, withheld = [], [], 0


def send(minutes, fields):
    whole = packed(fields, init=0xFFFF)
    message, size = int.from_bytes(whole, "big"), 8 * len(whole)
    # The stray claims to be from a collar that isn't in the study.
    for position in rng.sample(range(20, size), 3) + [2]:
        damaged = message ^ 1 << (size - 1 - position)
        lines.append(f"{timestamp(minutes + rng.randrange(600))} {damaged:0{size // 4}X}")


for collar in range(32):
    lat, lon = 6_100_000, -14_900_000
    for turn in range(1400):
        minutes, number = turn * 360, turn % 256
        lat, lon = lat + rng.randint(-2000, 2000), lon + rng.randint(-2000, 2000)
        is_heard = rng.random() < 0.9
        if is_heard:
            send(minutes, [(2, 1), (6, collar), (8, number), (21, minutes), (25, lat), (26, lon)])
            expected.append((collar, timestamp(minutes), lat, lon))
        for index in range(5):
            later, north, east = 60 * (index + 1), rng.randint(-999, 999), rng.randint(-999, 999)
            identity = [(2, 2), (6, collar), (8, number), (4, index)]
            send(minutes + later, identity + [(12, later), (12, north), (12, east)])
            if is_heard:
                expected.append((collar, timestamp(minutes + later), lat + north, lon + east))
            else:
                withheld += 1

rng.shuffle(lines)
repeats = lines[::4]
write("again", "\n".join(repeats).lower())


def positions(run):
    return [(r[0], r[1], round(float(r[2]) * 1e5), round(float(r[3]) * 1e5)) for r in run.rows]


run = decode(LAYOUT, lines, more_files=["again"])
found = positions(run)
assert len(lines) > 1_000_000
assert found == [(str(collar), *rest) for collar, *rest in expected]
assert run.account.count("never arrived within the window") == withheld
assert run.account.count("probably a damaged copy") == len(lines) // 4
assert f"0 unreadable, {len(repeats)} repeated\n" in run.account

# Every five hours, each collar is put on the next animal for four.
deployments, wearers = [], {}
for collar in range(32):
    for turn, start in enumerate(range(0, 1400 * 360, 300)):
        animal = f"F{(collar + turn) % 32}"
        deployments.append(f"{animal},{collar},{timestamp(start)},{timestamp(start + 240)}\n")
        wearers.update({(collar, timestamp(start + 60 * hour)): animal for hour in range(4)})
rng.shuffle(deployments)
write("worn.csv", "animal,collar,start,end\n" + "".join(deployments))

run = decode(LAYOUT, lines, ["--deployments", "worn.csv"], more_files=["again"])
found = positions(run)
assert found == sorted((wearers[row[:2]], *row[1:]) for row in expected if row[:2] in wearers)
assert run.account.count("wasn't on an animal") == len(expected) - len(found)
assert run.account.count("\ndeployment ") == len(deployments)
assert run.account.endswith(f"{len(found)} placed, {withheld + len(expected) - len(found)} withheld\n")
