#!/usr/bin/env python3
"""Checks that $PROGRAM settles tied votes on long messages nearly as fast as other votes.

It tries every method of checksum, on every way in which two copies come to tie.
"""
import binascii
import random

from harness import decode

LAYOUT = """
anchor long
  field collar 8
  field number 16
{fields}
  checksum {checksum}
  animal collar
  identify number
  position number collar collar
"""
BITS = 42 * 64
VOTES = 10_000
rng = random.Random(1)


def words(body, size):
    body += bytes(-len(body) % size)
    return [int.from_bytes(body[at : at + size], "big") for at in range(0, len(body), size)]


def xor(body):
    total = 0
    for byte in body:
        total ^= byte
    return total


# Each has its width in bytes, and how to work it out.
CHECKSUMS = {
    "crc 16 poly 0x1021": (2, lambda body: binascii.crc_hqx(body, 0)),
    "crc 32 poly 0x04c11db7 reflect init 0xffffffff xorout 0xffffffff": (4, binascii.crc32),
    "xor 8": (1, xor),
    "sum 8": (1, lambda body: sum(body) % 2**8),
    "sum 16 word 8": (2, lambda body: sum(body) % 2**16),
    "sum 64": (8, lambda body: sum(words(body, 8)) % 2**64),
}


def sealed(checksum, number, payload):
    size, compute = CHECKSUMS[checksum]
    body = (number << BITS | payload).to_bytes(3 + BITS // 8, "big")
    return body + compute(body).to_bytes(size, "big")


def with_payload(message, payload):
    return message[:3] + payload.to_bytes(BITS // 8, "big") + message[3 + BITS // 8 :]


def two_messages(checksum, number):
    return [sealed(checksum, number, rng.getrandbits(BITS)) for _ in range(2)]


def dropped_bit(checksum, number):
    payload, kept = rng.getrandbits(BITS), rng.randrange(BITS)
    whole = sealed(checksum, number, payload)
    return [whole, with_payload(whole, payload >> kept << kept | (payload << 1) % 2**kept)]


def few_flips(checksum, number):
    payload = rng.getrandbits(BITS)
    flips = sum(1 << at for at in rng.sample(range(BITS), rng.randint(1, 70)))
    whole = sealed(checksum, number, payload)
    return [whole, with_payload(whole, payload ^ flips)]


def noise_on_zeros(checksum, number):
    """A wide sum breaks this tie, however many bits it has."""
    whole = sealed(checksum, number, 0)
    return [whole, with_payload(whole, rng.getrandbits(BITS))]


def settle(layout, votes):
    return decode(layout, [copy.hex() for copies in votes for copy in copies], timeout=60)


fields = "\n".join(f"  field more{at} 64" for at in range(BITS // 64))
for checksum in CHECKSUMS:
    layout = LAYOUT.format(fields=fields, checksum=checksum)
    for tie in two_messages, dropped_bit, few_flips, noise_on_zeros:
        count = VOTES if (checksum, tie) == ("crc 16 poly 0x1021", two_messages) else VOTES // 10
        pairs = [tie(checksum, number) for number in range(count)]
        _, account, untied = settle(layout, [[whole, whole] for whole, _ in pairs])
        assert f"messages: {count} recovered" in account
        _, account, tied = settle(layout, pairs)
        if tie is two_messages:
            assert account.count("the vote is tied") == count
        if (checksum, tie) == ("sum 16 word 8", noise_on_zeros):
            assert f"messages: {count} recovered" in account
        assert tied < 15 * untied, f"{checksum}, {tie.__name__}: {tied:.2f} s against {untied:.2f} s"
