#!/usr/bin/env python3
"""Compares the built program, $PROGRAM, with a search that shares none of its code.

The patterns are made up, with 5 to 7 roles, and most have a symmetry. The sparse web has more species
than a sieve has cells, and hubs that are shared among threads. The dense one is counted in bits.
Each pattern is tried as it is, with some crossed arrows, and with those and --induced. Each of
those is tried with some pins too.
"""
import collections
import itertools
import random

from helpers import expect_count, motifs, write_web

rng = random.Random(1)
pin_rng = random.Random(2)


def make_pattern(size):
    """Returns the arrows among roles 0..size. Each role from the third on is linked to two earlier
    ones, or copies the arrows of one that is, so a search in that order stays small."""
    arrows = {(0, 1)}
    for role in range(2, size):
        if role > 2 and rng.random() < 0.5:
            model = rng.randrange(2, role)
            arrows |= {tuple(role if end == model else end for end in a) for a in arrows if model in a}
        else:
            for other in rng.sample(range(role), 2):
                arrows.add(rng.choice([(other, role), (role, other)]))
    if rng.random() < 0.3:
        arrows.add(rng.choice(sorted(arrows))[::-1])
    if rng.random() < 0.3:
        arrows.add((rng.randrange(size),) * 2)
    return sorted(arrows)


def make_web(patterns, species, links, hubs, hub_links, copies):
    """Returns random links, with copies of each pattern, of which some have a hub, lack a link or
    have further links."""
    web = {(rng.randrange(species), rng.randrange(species)) for _ in range(links)}
    for hub in range(hubs):
        web |= {(hub, other)[::rng.choice([1, -1])] for other in rng.sample(range(species), hub_links)}
    for arrows in patterns * copies:
        filling = rng.sample(range(hubs, species), 7)
        if rng.random() < 0.5:
            filling[rng.randrange(7)] = rng.randrange(hubs)
        web |= {(filling[a], filling[b]) for a, b in arrows if rng.random() < 0.95}
        web |= {(rng.choice(filling), rng.choice(filling)) for _ in range(rng.choice([0, 0, 8]))}

    # Those may all have further links by chance, so one copy has species of its own.
    for first, arrows in zip(itertools.count(species, 7), patterns):
        web |= {(first + a, first + b) for a, b in arrows}
    return web


def used_links(arrows, filling):
    return tuple(sorted((filling[a], filling[b]) for a, b in arrows))


def obeys(web, crossed, filling):
    return web.isdisjoint(used_links(crossed, filling))


def has_pins(filling, pins):
    return all(filling[role] == species for role, species in pins.items())


def make_pins(fillings):
    """Returns up to three of one filling's roles, with their species."""
    filling = pin_rng.choice(fillings)
    return dict(pin_rng.sample(list(enumerate(filling)), pin_rng.choice([1, 1, 2, 3])))


def all_fillings(web, arrows, size):
    """Returns each way to give the roles different species, so that the arrows land on links."""
    prey, predators = collections.defaultdict(set), collections.defaultdict(set)
    for eaten, eater in web:
        prey[eater].add(eaten)
        predators[eaten].add(eater)
    fillings = [(species,) for species in list(predators)]
    for role in range(1, size):
        sources = [(predators, a) for a, b in arrows if a < b == role]
        sources += [(prey, b) for a, b in arrows if b < a == role]
        fillings = [
            (*filling, species)
            for filling in fillings
            for species in set.intersection(*(rows[filling[other]] for rows, other in sources))
            if species not in filling
        ]
    return [filling for filling in fillings if web.issuperset(used_links(arrows, filling))]


def make_order(arrows, size, wants_loop):
    """Returns an order in which each role has an arrow to an earlier one. If a loop is wanted and
    there is one, its far end comes second, and is looked for among the species that are met twice."""
    linked = set(arrows) | {arrow[::-1] for arrow in arrows}

    def is_loop(near, far):
        routes = itertools.product([1, -1], repeat=2)
        return (near, far) not in linked and (far, far) not in linked and any(
            sum((near, m)[::i] in arrows and (m, far)[::j] in arrows for m in range(size)) >= 2
            for i, j in routes
        )

    loops = [pair for pair in itertools.permutations(range(size), 2) if is_loop(*pair)]
    order = list(rng.choice(loops)) if wants_loop and loops else [rng.randrange(size)]
    while len(order) < size:
        # A role with the most arrows comes next, as a loose order around a hub would take minutes.
        rest = [role for role in range(size) if role not in order]
        order.append(max(rest, key=lambda r: sum((r, o) in linked for o in order) + rng.random()))
    return ["--order", ",".join(f"r{role}" for role in order)]


def check(name, web, patterns):
    write_web(name, rng.sample(sorted(web), len(web)))
    for arrows in patterns:
        size = max(map(max, arrows)) + 1
        fillings = all_fillings(web, arrows, size)
        orders = [[], make_order(arrows, size, False), make_order(arrows, size, True)]
        undrawn = [pair for pair in itertools.product(range(size), repeat=2) if pair not in arrows]
        some = rng.sample(undrawn, 3)
        for crossed, options in [([], []), (some, []), (some, ["--induced"])]:
            absent = crossed + [(a, b) for a, b in undrawn if options and a != b]
            chains = [f"r{a} -> r{b}" for a, b in arrows] + [f"r{a} -/> r{b}" for a, b in crossed]
            sketch = ", ".join(chains)
            obeying = sorted(f for f in fillings if obeys(web, absent, f))
            assert obeying, f"{name} should have a copy of {sketch}"
            for pins in [{}, make_pins(obeying)]:
                expected = sorted({used_links(arrows, f) for f in obeying if has_pins(f, pins)})
                pinning = [f"--pin=r{role}={species}" for role, species in pins.items()]
                for order in orders:
                    job = [name, sketch, *order, *options, *pinning]
                    check_job(job, web, arrows, absent, pins, expected)


def check_job(job, web, arrows, absent, pins, expected):
    expect_count(len(expected), *job)
    header, *lines = (line.split("\t") for line in motifs("list", *job).splitlines())
    roles = [int(role[1:]) for role in header]
    listed = [dict(zip(roles, map(int, line))) for line in lines]
    assert sorted(used_links(arrows, f) for f in listed) == expected, f"list {job} is wrong"
    assert all(obeys(web, absent, f) for f in listed), f"list {job} has a link that's crossed out"
    assert all(has_pins(f, pins) for f in listed), f"list {job} has another species in a pinned role"


patterns = [make_pattern(5 + number % 3) for number in range(30)]
check("sparse", make_web(patterns, 12_000, 15_000, hubs=3, hub_links=300, copies=12), patterns)
check("dense", make_web(patterns[:12], 600, 3000, hubs=1, hub_links=30, copies=12), patterns[:12])
assert "count joins: rows of bits" in motifs("explain", "dense", "a -> b")
