"""What the Python scripts share. It isn't a test, so it has no #! line."""
import binascii
import collections
import datetime
import os
import resource
import subprocess

Run = collections.namedtuple("Run", "rows account cpu_seconds")


def decode(layout, lines, options=(), more_files=(), timeout=None):
    """Runs $PROGRAM with the lines on standard input, and checks that it exits with 0.

    Returns the cells of the track's rows, the account, and the CPU time that it took.
    """
    write("layout", layout)
    command = [os.environ["PROGRAM"], *options, "layout"]
    if more_files:
        command += ["-", *more_files]

    before = children_cpu_seconds()
    run = subprocess.run(
        command, input="\n".join(lines), capture_output=True, text=True, timeout=timeout
    )
    seconds = children_cpu_seconds() - before
    assert run.returncode == 0, run.stderr[-1000:]
    return Run([row.split(",") for row in run.stdout.splitlines()[1:]], run.stderr, seconds)


def children_cpu_seconds():
    usage = resource.getrusage(resource.RUSAGE_CHILDREN)
    return usage.ru_utime + usage.ru_stime


def write(name, text):
    with open(name, "w") as file:
        file.write(text)


def timestamp(minutes, epoch=datetime.datetime(1970, 1, 1)):
    return (epoch + datetime.timedelta(minutes=minutes)).isoformat() + "Z"


def packed(fields, init=0):
    """Returns each (width in bits, value) in turn, and then their CRC under the poly 0x1021."""
    number = size = 0
    for width, value in fields:
        number = number << width | value % (1 << width)
        size += width
    body = number.to_bytes(size // 8, "big")
    return body + binascii.crc_hqx(body, init).to_bytes(2, "big")
