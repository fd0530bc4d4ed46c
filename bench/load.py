"""Times builds of the program on README.md's table of sketches, and checks that their answers agree.

    python3 bench/load.py FOLDER PROGRAM... [--scale N] [--runs N] [--only WORD]

The webs are made in FOLDER, once. Each figure is the median time and the highest peak of memory.
"""
import argparse
import hashlib
import os
import random
import statistics
import subprocess
import time

SKETCHES = {
    "triangle": "a -> b -> c, a -> c",
    "cycle": "a -> b -> c -> a",
    "diamond": "a -> b -> d, a -> c -> d",
    "shared prey": "x <- a -> y, x <- b -> y",
    "all linked": "a -> b -> c -> d, a -> c, a -> d, b -> d",
}


def generate(program, path, species, links):
    with open(path, "w") as out:
        recipe = ["--species", str(species), "--links", str(links)]
        subprocess.run([program, "generate", *recipe], stdout=out, check=True)


def shuffle_with_latin_names(source, path):
    rng = random.Random(1)

    def word(size):
        return "".join(rng.choice("bcdglmnprstv") + rng.choice("aeiou") for _ in range(size))[:size]

    genera = [word(rng.randint(6, 14)).capitalize() for _ in range(50_000)]
    latin, taken = {}, set()

    def name(old):
        while old not in latin:
            genus = rng.choice(genera)
            new = genus + " " + word(rng.randint(max(15, len(genus) + 4), 30) - len(genus))
            if new not in taken:
                taken.add(new)
                latin[old] = new
        return latin[old]

    lines = open(source).read().splitlines()
    rng.shuffle(lines)
    with open(path, "w") as out:
        out.writelines(" -> ".join(map(name, line.split(" -> "))) + "\n" for line in lines)


def run(command, output):
    """Returns the seconds, the peak in MB, and a digest of the lines, whatever their order."""
    with open(output, "w") as out:
        start = time.perf_counter()
        done = subprocess.run(
            ["/usr/bin/time", "-f", "%M", *command], stdout=out, stderr=subprocess.PIPE, check=True
        )
        seconds = time.perf_counter() - start
    digest = hashlib.sha256(b"".join(sorted(open(output, "rb")))).digest()
    return seconds, int(done.stderr) / 1024, digest


def main():
    parser = argparse.ArgumentParser()
    parser.add_argument("folder")
    parser.add_argument("programs", nargs="+")
    parser.add_argument("--scale", type=int, default=1, help="multiply the links by this")
    parser.add_argument("--runs", type=int, default=5)
    parser.add_argument("--only", default="", help="time just the rows that have this word")
    args = parser.parse_args()

    scale, first = args.scale, args.programs[0]
    webs = {web: f"{args.folder}/{web}{scale}.txt" for web in ["sparse", "latin", "dense"]}
    if not os.path.exists(webs["dense"]):
        generate(first, webs["sparse"], 1_000_000 * scale, 5_000_000 * scale)
        shuffle_with_latin_names(webs["sparse"], webs["latin"])
        generate(first, webs["dense"], round(2000 * scale**0.5), 200_000 * scale)

    jobs = [(web, "count", sketch) for web in webs for sketch in SKETCHES]
    jobs += [(web, "list", sketch) for web in ["sparse", "latin"] for sketch in ["triangle", "diamond"]]
    for web, verb, sketch in jobs:
        row = f"{web:7}{verb:6}{sketch:12}"
        if args.only not in row:
            continue
        digests = set()
        for program in args.programs:
            command = [program, verb, webs[web], SKETCHES[sketch]]
            times, peaks, found = zip(*(run(command, f"{args.folder}/out") for _ in range(args.runs)))
            row += f"{1000 * statistics.median(times):9.0f} ms{max(peaks):5.0f} MB"
            digests.update(found)
        print(row, flush=True)
        assert len(digests) == 1, "the answers differ"


main()
