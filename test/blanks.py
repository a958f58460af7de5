#!/usr/bin/env python3
# Stores large noisy grids around a solid body, and measures their room and errors from outside.
import array
import math
import os
import random
import subprocess

ROWS, COLUMNS = 1200, 1000  # The record of blank cells needs more than one strip.
BODIES = {
    "disc": lambda x, y: (x - 500) ** 2 + (y - 700) ** 2 < 400 ** 2,
    "blade": lambda x, y: abs(x - 0.7 * y - 80) < 20,
}

# The second is the harder: it has little noise, and its fill costs nothing as a value.
FIELDS = {
    -9999: lambda x, y: 2 * int(-5000 + 1500 * math.sin(x / 200) + random.randrange(20)),
    0: lambda x, y: random.randrange(1, 16),
}


def strata(*arguments, data=None):
    command = [os.environ["PROGRAM"], "db", *map(str, arguments)]
    return subprocess.run(command, input=data, capture_output=True, check=True)


def bytes_on_disk():
    return sum(entry.stat().st_size for entry in os.scandir("db/grids"))


def room(name, raw, *options):
    before = bytes_on_disk()
    strata("put", "wing", name, "-", "-f", "i32", "--shape", f"{ROWS}x{COLUMNS}", *options, data=raw)
    return bytes_on_disk() - before


def check_coarse_read(name, values, fill):
    other = -2 ** 31
    result = strata("get", "wing", name, "-f", "i32", "-t", 200, "--fill", other)
    pairs = list(zip(values, array.array("i", result.stdout)))
    assert len(pairs) == len(values) and all((a == fill) == (b == other) for a, b in pairs)
    error = max(abs(a - b) for a, b in pairs if a != fill)
    assert result.stderr.decode().endswith(f": ±{error}\n"), result.stderr


random.seed(1)
strata("init", "--capacity", "1G")
strata("study", "wing", "--accuracy", 0)
for body, is_inside in BODIES.items():
    for fill, field in FIELDS.items():
        values = array.array("i", (
            fill if is_inside(x, y) else field(x, y) for y in range(ROWS) for x in range(COLUMNS)
        ))
        raw = values.tobytes()
        for tile in [128, 8]:
            name = f"{body}-{fill}-{tile}"
            plain = room(f"{name}-plain", raw, "--tile", tile)
            blank = room(name, raw, "--tile", tile, "--fill", fill)
            assert blank <= 1.01 * plain, (name, blank, plain)
            assert strata("get", "wing", name, "-f", "i32").stdout == raw

        check_coarse_read(name, values, fill)
