#!/usr/bin/env python3
# Overfills a store with pressure fields, and measures every stated bound from outside.
import array
import math
import os
import random
import subprocess

ROWS, COLUMNS, CAPACITY = 700, 900, 2_500_000
ACCURACY = {"certification": 0, "flutter": 10, "sketch": 5000}


def strata(*arguments, data=None):
    command = [os.environ["PROGRAM"], "db", *map(str, arguments)]
    return subprocess.run(command, input=data, capture_output=True, check=True)


def field(phase):
    noise = random.Random(phase)
    return array.array("i", (
        101_325_000 + int(4e6 * math.sin(x / 700 + phase) * math.cos(y / 500)) + noise.randrange(40)
        for y in range(ROWS) for x in range(COLUMNS)
    ))


def measured_error(study, grid, *options):
    result = strata("get", study, grid, "--format", "i32", *options)
    values = array.array("i", result.stdout)
    assert len(values) == ROWS * COLUMNS
    error = max(abs(a - b) for a, b in zip(values, originals[study, grid]))
    assert result.stderr.decode().endswith(f": ±{error}\n" if error else ": exact\n"), result.stderr
    return error


strata("init", "--capacity", CAPACITY)
originals = {}
for study, accuracy in ACCURACY.items():
    strata("study", study, "--accuracy", accuracy)

for phase, study in enumerate(["certification", "flutter", "sketch", "flutter", "sketch", "sketch"]):
    grid = f"run{phase}"
    originals[study, grid] = field(phase)
    shape, raw = f"{ROWS}x{COLUMNS}", originals[study, grid].tobytes()
    strata("put", study, grid, "-", "-f", "i32", "--shape", shape, data=raw)
    assert sum(entry.stat().st_size for entry in os.scandir("db/grids")) <= CAPACITY

errors = {key: measured_error(*key) for key in originals}
assert all(error <= ACCURACY[study] for (study, _), error in errors.items()), errors
assert max(errors.values()) > ACCURACY["flutter"], errors

for tolerance in [0, 8, 127, 128, 10**9]:
    assert measured_error("certification", "run0", "--tolerance", tolerance) <= tolerance
