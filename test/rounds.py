#!/usr/bin/env python3
"""Checks that $PROGRAM's time doesn't depend on how often a number comes round.

The same messages are sent by one collar over years, and by many collars over days.
"""
from harness import decode, packed, timestamp

LAYOUT = """
window 50m
anchor fix
  field collar 8
  field number 2
  field minutes 22 scale 60
  field zero 8
  checksum crc 16 poly 0x1021
  animal collar
  identify number
  position minutes zero zero
offset step
  field collar 8
  field fix 2
  field minutes 14 scale 60
  field zero 8
  checksum crc 16 poly 0x1021
  animal collar
  identify fix
  from fix number=fix
  position minutes zero zero
"""
TURNS = 100_000


def cpu_seconds(collars):
    lines = []
    for count in range(TURNS):
        turn, collar = divmod(count, collars)
        heard = timestamp(30 * turn)
        for width, minutes in (22, 30 * turn), (14, 10):
            message = packed([(8, collar), (2, turn % 4), (width, minutes), (8, 0)])
            lines.append(f"{heard} {message.hex()}")
        # A stray of the step, with a bit of its anchor's number flipped.
        lines.append(f"{heard} {message[0]:02x}{message[1] ^ 0x80:02x}{message[2:].hex()}")

    run = decode(LAYOUT, lines)
    assert run.account.endswith(f"positions: {2 * TURNS} placed, 0 withheld\n"), run.account[-1000:]
    return run.cpu_seconds


many, one = cpu_seconds(250), cpu_seconds(1)
assert one < 3 * many, f"one collar took {one:.1f} s, and 250 took {many:.1f} s"
