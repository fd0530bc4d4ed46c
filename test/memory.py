#!/usr/bin/env python3
"""Checks that the memory of the built program, $PROGRAM, doesn't grow with the number of matches.

Each run's peak is compared with that of counting the same web's links, which takes just the indexes.
"""
import math
import os
import subprocess
import time

from helpers import command, write_web

# Each run with short names finds at least 12 million matches, so keeping even 4 bytes of each would
# take 48 MB.
ALLOWED_MB = 24

# Each thread may have some lines waiting, so their number mustn't depend on the machine.
os.environ["STET_CORES"] = "4"


def ring(size, predators):
    return ((prey, (prey + k) % size) for prey in range(size) for k in range(1, predators + 1))


def run(verb, web, sketch, options=(), pause=0):
    """Returns the number of matches, and the peak in MB. Nothing is read for `pause` seconds."""
    words = command(verb, web, sketch, *options)
    process = subprocess.Popen(words, stdout=subprocess.PIPE)
    time.sleep(pause)
    if verb == "count":
        matches = int(process.stdout.read())
    else:
        matches = sum(chunk.count(b"\n") for chunk in iter(process.stdout.read1, b"")) - 1
    _, status, usage = os.wait4(process.pid, 0)
    assert status == 0, f"{words} ended with status {status}"
    return matches, usage.ru_maxrss / 1024


def expect_flat(verb, web, sketch, expected, options=(), pause=0):
    _, indexes = run("count", web, "a -> b")
    matches, peak = run(verb, web, sketch, options, pause)
    job = f"{verb} {web} '{sketch}'"
    print(f"{job}: {matches} matches in {peak:.0f} MB, and the indexes take {indexes:.0f} MB")
    assert matches == expected, f"{job}: expected {expected} matches"
    assert peak <= indexes + ALLOWED_MB, f"{job}: its memory grew"


write_web("sparse", ring(20_000, 9), prefix="s")
write_web("dense", ring(500, 30), prefix="s")
write_web("hub", [(0, 1)] + [(1, grazer) for grazer in range(2, 5002)], prefix="s")

# A count visits every way to fill all of these roles but the last.
expect_flat("count", "sparse", "a -> b -> c -> d -> e", 20_000 * 9**4)
expect_flat("count", "dense", "a -> b -> c -> d -> e", 500 * 30**4)

# The ring has many parts, each small enough to wait its turn. The hub's matches all begin with one
# link, so they're in one part, which has to be written as it goes.
for pause in [0, 3]:
    expect_flat("list", "sparse", "a -> b -> c -> d", 20_000 * 9**3, pause=pause)
    order = ["--order", "soil,plant,a,b"]
    expect_flat("list", "hub", "soil -> plant, a <- plant -> b", math.comb(5000, 2), order, pause)

# Nor do absent links keep anything. A chain in a ring only goes forward, and no grazer eats another.
expect_flat("count", "sparse", "a -> b -> c -> d -> e -/> a", 20_000 * 9**4)
expect_flat("count", "dense", "a -> b -> c -> d -> e -/> a", 500 * 30**4)
expect_flat("list", "hub", "a <- plant -> b", math.comb(5000, 2), ["--induced"])

# Nor does a pin, though it leaves just one first species.
expect_flat("count", "dense", "a -> b -> c -> d -> e -> f", 30**5, ["--pin", "a=s7"])
expect_flat("list", "hub", "soil -> plant, a <- plant -> b", math.comb(5000, 2), ["--pin", "soil=s0"])

# Any two competitors in this ring have one link, so most matches need their roles exchanged.
write_web("rivals", ring(1000, 160), prefix="s")
for verb in ["count", "list"]:
    order = ["--order", "food,a,b"]
    expect_flat(verb, "rivals", "a <- food -> b, a -/> b", 1000 * math.comb(160, 2), order)

# Long names, such as lineages or DNA barcodes, mustn't make the waiting lines take more.
write_web("barcodes", [("ACGT" * 250, "ACGT" * 250 + str(grazer)) for grazer in range(2000)], prefix="s")
expect_flat("list", "barcodes", "a <- plant -> b", math.comb(2000, 2))
