#!/usr/bin/env python3
"""Runs a million receptions through $PROGRAM --no-duplicates, and checks every row that's kept.

Each step repeats the position of the one before it. One collar's clock is stuck, so that all its
positions are at one time.
"""
import random

from harness import decode, packed, timestamp, write

LAYOUT = """
anchor fix
  field collar 8
  field number 16
  field minutes 24 scale 60
  field zero 8
  checksum crc 16 poly 0x1021
  animal collar
  identify number
  position minutes zero zero
offset step
  field collar 8
  field fix 16
  field index 8
  field before 8 scale 60
  field latest 8 scale 60
  field zero 16
  checksum crc 16 poly 0x1021
  animal collar
  identify fix index
  from fix number=fix
  position before zero zero
  position latest zero zero
"""
rng = random.Random(1)
lines, ranks = [], {}


def send(name, fields, times):
    message = packed(fields)
    heard = rng.sample(range(1000), rng.randint(1, 3))
    lines.extend(f"{timestamp(minutes)} {message.hex()}" for minutes in heard)
    rank = (name.startswith("step"), -len(heard), min(heard), len(lines), name)
    for minutes in times:
        ranks.setdefault((fields[0][1], minutes), []).append(rank)


for collar in range(8):
    pace = 0 if collar == 7 else 10
    for number in range(11_000):
        start = 5 * pace * number
        identity = [(8, collar), (16, number)]
        send(f"fix collar={collar} number={number}", identity + [(24, start), (8, 0)], [start])
        for index in range(5):
            before, latest = pace * index, pace * (index + 1)
            fields = identity + [(8, index), (8, before), (8, latest), (16, 0)]
            name = f"step collar={collar} fix={number} index={index}"
            send(name, fields, [start + before, start + latest])

assert len(lines) > 1_000_000
rng.shuffle(lines)
deployments = [f"{collar},{collar},{timestamp(0)},\n" for collar in range(8)]
write("worn.csv", "animal,collar,start,end\n" + "".join(deployments))

expected = [(str(key[0]), timestamp(key[1]), min(ranks[key])[-1]) for key in sorted(ranks)]
withheld = sum(len(rivals) - 1 for rivals in ranks.values())
for options in [], ["--deployments", "worn.csv"]:
    run = decode(LAYOUT, lines, ["--no-duplicates", *options])
    assert [(row[0], row[1], row[4]) for row in run.rows] == expected
    assert run.account.count(": same time as ") == withheld
    assert run.account.endswith(f"positions: {len(expected)} placed, {withheld} withheld\n")
