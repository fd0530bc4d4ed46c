#!/usr/bin/env python3
"""Checks that the built program, $PROGRAM, is quick and right around one huge hub.

The hub's prey and predators overlap in several ways, and it's named first, last or halfway through the
web. Each run takes well under a second, where one that paired the hub's neighbors would take minutes.
"""
import collections
import itertools
import random
import re

from helpers import expect_count, motifs, write_web

SIZE = 200_000
HUB = SIZE
SECONDS = 20
LOOP = "a -> b -> c -> d -> a"

# The hub's prey, and its predators.
HUBS = {
    "detritus": (range(SIZE), range(0, SIZE, 4)),
    "plankton": (range(0, SIZE, 4), range(SIZE)),
    "apart": (range(0, SIZE, 2), range(1, SIZE, 2)),
    "mutual": (range(SIZE), range(SIZE)),
}


def write_with_hub(name, others, hub_links, place):
    """Names every other species in order, and the hub after `place` of them."""
    named = [(species, species) for species in range(SIZE)]
    named.insert(place, (HUB, HUB))
    write_web(name, itertools.chain(named, others, hub_links))


def shape_of(links, three):
    """Returns the same for any two triples whose links have the same pattern."""
    return min(
        tuple(pair in links for pair in itertools.permutations(order, 2))
        for order in itertools.permutations(three)
    )


def arrows_of(sketch):
    arrows = set()
    for left, arrow, right in re.findall(r"(\w) (\S+) (?=(\w))", sketch):
        arrows |= {(left, right)} if ">" in arrow else set()
        arrows |= {(right, left)} if "<" in arrow else set()
    return arrows


def census_of(links):
    """Counts each species' pairs of neighbors by the kinds of their links, and then corrects that
    for the triangles. A kind says whether there's a link out, and whether there's one back."""
    kinds = collections.defaultdict(dict)
    for a, b in links:
        is_mutual = (b, a) in links
        kinds[a][b], kinds[b][a] = (True, is_mutual), (is_mutual, True)

    # Each key has the kinds from a middle to its two ends, and from one end to the other.
    triples, unlinked = collections.Counter(), (False, False)
    degrees = collections.Counter(tuple(sorted(row.values())) for row in kinds.values())
    for row, species_count in degrees.items():
        for (x, m), (y, n) in itertools.product(collections.Counter(row).items(), repeat=2):
            triples[x, y, unlinked] += 3 * species_count * m * (n - (x == y))
    for a, row in kinds.items():
        for b in row if a != HUB else []:
            for c in row.keys() & kinds[b].keys() if a < b < HUB else []:
                for middle, x, y in itertools.permutations((a, b, c)) if b < c else []:
                    triples[kinds[middle][x], kinds[middle][y], unlinked] -= 3
                    triples[kinds[middle][x], kinds[middle][y], kinds[x][y]] += 1

    # Every triple has now been counted six times.
    counts = collections.Counter()
    for key, count in triples.items():
        pairs = [(0, 1), (1, 0), (0, 2), (2, 0), (1, 2), (2, 1)]
        counts[shape_of(set(itertools.compress(pairs, sum(key, ()))), range(3))] += count
    return {shape: count // 6 for shape, count in counts.items()}


def count_loops(others, prey, predators):
    """Follows each chain of three among the other species, and closes it by the hub or a fourth."""
    eaters = collections.defaultdict(set)
    for a, b in others:
        eaters[a].add(b)
    chains = [(a, b, c) for a, b in set(others) for c in eaters[b] if c != a]
    without_hub = sum(d != b and a in eaters[d] for a, b, c in chains for d in eaters[c]) // 4
    return without_hub + sum(a in predators and c in prey for a, _, c in chains)


def linked_orders(sketch):
    """Returns each order in which every role has an arrow to an earlier one."""
    arrows = arrows_of(sketch)
    return [
        ",".join(order)
        for order in itertools.permutations(sorted(set(sum(arrows, ()))))
        if all(any({(a, b), (b, a)} & arrows for a in order[:at]) for at, b in enumerate(order) if at)
    ]


rng = random.Random(1)
others = [(a, (a + rng.choice([-2, -1, 1, 2, 3])) % SIZE) for a in rng.choices(range(SIZE), k=SIZE // 2)]
for name, (prey, predators) in HUBS.items():
    hub_links = [(a, HUB) for a in prey] + [(HUB, b) for b in predators]
    census, loops = census_of({*others, *hub_links}), count_loops(others, prey, predators)
    for place in [0, SIZE // 2, SIZE]:
        web = f"{name}{place}"
        write_with_hub(web, others, hub_links, place)
        expect_count(loops, web, LOOP, seconds=SECONDS)

        # Any other order is a rotation of one of these.
        for order in ["a,b,c,d", "a,b,d,c", "a,d,b,c", "a,d,c,b"]:
            expect_count(loops, web, LOOP, "--order", order, seconds=SECONDS)
        for line in motifs("census", web, seconds=SECONDS).splitlines():
            count, sketch = line.split("\t")
            assert int(count) == census.get(shape_of(arrows_of(sketch), "abc"), 0), f"{web}: {line}"

            # In another web, the planner might choose any of these.
            for order in linked_orders(sketch) if place == SIZE // 2 else []:
                expect_count(int(count), web, sketch, "--induced", "--order", order, seconds=SECONDS)
