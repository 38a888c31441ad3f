#!/usr/bin/env python3
"""Checks that $PROGRAM's time doesn't depend on how often a number comes round.

The same messages are sent by one collar over years, and by many collars over days.
"""
import binascii
import datetime
import os
import resource
import subprocess

LAYOUT = """
window 50m
anchor fix
  field collar 8
  field number 2
  field minutes 22 scale 60
  field zero 8
  checksum crc 16 poly 0x1021
  animal collar
  identify number
  position minutes zero zero
offset step
  field collar 8
  field fix 2
  field minutes 14 scale 60
  field zero 8
  checksum crc 16 poly 0x1021
  animal collar
  identify fix
  from fix number=fix
  position minutes zero zero
"""
TURNS = 100_000


def cpu_seconds(collars):
    lines = []
    for count in range(TURNS):
        turn, collar = divmod(count, collars)
        heard = (datetime.datetime(1970, 1, 1) + datetime.timedelta(minutes=30 * turn)).isoformat()
        for width, minutes in (22, 30 * turn), (14, 10):
            fields = (((collar << 2 | turn % 4) << width | minutes) << 8).to_bytes((width + 18) // 8, "big")
            message = fields + binascii.crc_hqx(fields, 0).to_bytes(2, "big")
            lines.append(f"{heard}Z {message.hex()}")
        # A stray of the step, with a bit of its anchor's number flipped.
        lines.append(f"{heard}Z {message[0]:02x}{message[1] ^ 0x80:02x}{message[2:].hex()}")

    before = resource.getrusage(resource.RUSAGE_CHILDREN)
    run = subprocess.run(
        [os.environ["PROGRAM"], "layout"], input="\n".join(lines), capture_output=True, text=True
    )
    after = resource.getrusage(resource.RUSAGE_CHILDREN)
    assert run.stderr.endswith(f"positions: {2 * TURNS} placed, 0 withheld\n"), run.stderr[-1000:]
    return after.ru_utime + after.ru_stime - before.ru_utime - before.ru_stime


with open("layout", "w") as file:
    file.write(LAYOUT)
many, one = cpu_seconds(250), cpu_seconds(1)
assert one < 3 * many, f"one collar took {one:.1f} s, and 250 took {many:.1f} s"
