#!/usr/bin/env python3
"""Checks that $PROGRAM settles tied votes on long messages about as fast as other votes."""
import binascii
import os
import random
import resource
import subprocess

LAYOUT = """
anchor long
  field collar 8
  field number 16
{fields}
  checksum crc 16 poly 0x1021
  animal collar
  identify number
  position number collar collar
"""
PAYLOAD = 42 * 8
VOTES = 10_000
rng = random.Random(1)


def sealed(number, payload):
    body = number.to_bytes(3, "big") + payload
    return body + binascii.crc_hqx(body, 0).to_bytes(2, "big")


def decode(votes):
    """Returns the account, and the seconds of CPU time that it took."""
    text = "\n".join(copy.hex() for copies in votes for copy in copies)
    before = resource.getrusage(resource.RUSAGE_CHILDREN)
    run = subprocess.run(
        [os.environ["PROGRAM"], "layout"], input=text, capture_output=True, text=True, timeout=60
    )
    after = resource.getrusage(resource.RUSAGE_CHILDREN)
    assert run.returncode == 0, run.stderr[-1000:]
    return run.stderr, after.ru_utime + after.ru_stime - before.ru_utime - before.ru_stime


with open("layout", "w") as file:
    file.write(LAYOUT.format(fields="\n".join(f"  field more{at} 64" for at in range(42))))
pairs = [[sealed(number, rng.randbytes(PAYLOAD)) for _ in range(2)] for number in range(VOTES)]
_, untied = decode([first, first] for first, _ in pairs)
account, tied = decode(pairs)
assert account.count("the vote is tied") == VOTES
assert tied < 10 * untied, f"ties took {tied:.1f} s, and other votes {untied:.1f} s"
