#!/usr/bin/env python3
"""Times builds on the load that the program is tuned for, and checks that they print the same.

    slow/time_load.py tmp/old tmp/main

The load is 40 districts of 600 to 900 villages, and one of 3,000. The other districts show whether
a gain was made at their cost. All are written to tmp/load, the first time.
"""
import math
import os
import random
import statistics
import subprocess
import sys
import time
from collections import defaultdict

FOLDER = "tmp/load"
CLASSES = {  # slowness, and capacities
    "light": (1.0, [1200, 2000]),
    "medium": (1.1, [3500, 5000]),
    "heavy": (1.25, [8000, 10000]),
}


def write(path, header, rows):
    with open(path, "w") as file:
        file.writelines(",".join(map(str, row)) + "\n" for row in [header] + rows)


def roads(rng, spots):
    """A tree of roads out from the depot, and then short roads until there are two a village."""
    def distance_from(a):
        return lambda b: math.dist(spots[a], spots[b])

    order = sorted(range(len(spots)), key=distance_from(0))
    pairs = {tuple(sorted((a, min(order[:n], key=distance_from(a))))) for n, a in enumerate(order) if n}
    near = [sorted(range(len(spots)), key=distance_from(a))[1:7] for a in range(len(spots))]
    while len(pairs) < 2 * (len(spots) - 1):
        a = rng.randrange(len(spots))
        pairs.add(tuple(sorted((a, rng.choice(near[a])))))

    return sorted(pairs)


def make_district(folder, seed, villages, per_truck, every_pair=False, ways_back=0.0,
                  winding=(1.0, 1.2), priorities=3, odd_capacities=False, name="Village {}",
                  width=260, least_minutes=1, unloading=(10, 25), kg=None):
    """`ways_back` is the share of links whose way back has a row of its own. `width` is the district's,
    in minutes. With `kg`, every truck carries that much."""
    rng = random.Random(seed)
    names = ["depot"] + [name.format(n) for n in range(1, villages + 1)]
    polar = [(width / 2 * math.sqrt(rng.random()), rng.uniform(0, math.tau)) for _ in range(villages)]
    spots = [(0, 0)] + [(radius * math.cos(angle), radius * math.sin(angle)) for radius, angle in polar]
    pairs = [(a, b) for b in range(len(spots)) for a in range(b)] if every_pair else roads(rng, spots)
    links = []
    for a, b in sorted(pairs + [(b, a) for a, b in pairs if rng.random() < ways_back]):
        minutes = math.dist(spots[a], spots[b]) * rng.uniform(*winding)
        cells = [max(least_minutes, round(minutes * slowness)) for slowness, _ in CLASSES.values()]
        links.append([names[a], names[b], *cells[:2], "closed" if rng.random() < 0.1 else cells[2]])

    def need():
        return rng.randint(100, 1500) if rng.random() < 0.9 else rng.randint(1500, 9000)

    def capacity(kind):
        return rng.randint(*CLASSES[kind][1]) if odd_capacities else rng.choice(CLASSES[kind][1])

    fleet = [list(CLASSES)[n % 3] for n in range(villages // per_truck)]
    os.makedirs(folder)
    write(f"{folder}/links.csv", ["from", "to", *CLASSES], links)
    write(f"{folder}/villages.csv", ["village", "need_kg", "priority", "unload_minutes"], [
        [village, need(), rng.randint(1, priorities), rng.randint(*unloading)] for village in names[1:]
    ])
    write(f"{folder}/trucks.csv", ["truck", "driver", "class", "capacity_kg"], [
        [f"T{n}", f"Driver {n}", kind, kg or capacity(kind)] for n, kind in enumerate(fleet)
    ])


def districts():
    """Yields each district's group and shape."""
    for seed in range(40):
        shape = dict(villages=random.Random(seed).randint(600, 900), per_truck=20 if seed % 2 else 5)
        if seed < 10:
            winding = (1.2, 1.2) if seed % 8 < 4 else (1.1, 1.4)
            yield "every pair", dict(shape, every_pair=True, ways_back=seed % 3 == 2, winding=winding)
        else:
            yield "road maps", shape

    yield "3,000", dict(villages=3000, per_truck=5)
    yield "(3,000, few trucks)", dict(villages=3000, per_truck=20)
    yield "(900 priorities)", dict(villages=900, per_truck=10, priorities=10**6)
    yield "(uneven ways back)", dict(villages=900, per_truck=5, ways_back=0.5)
    yield "(8 villages)", dict(villages=8, per_truck=4)
    yield "(no two trucks alike)", dict(villages=900, per_truck=5, odd_capacities=True)
    yield "(quoted, every pair)", dict(villages=750, per_truck=10, every_pair=True, name='"Village, {}"')
    yield "(a short stock)", dict(villages=900, per_truck=20, options=["--stock", "300000"])
    yield "(a stock, and turns)", dict(villages=900, per_truck=20, ways_back=0.5,
                                       options=["--stock", "300000", "--urgent-first"])
    yield "(a camp)", dict(villages=900, per_truck=900, every_pair=True, priorities=10, width=4,
                           least_minutes=0, unloading=(1, 1), kg=10**7)
    yield "(a town of carts)", dict(villages=600, per_truck=4, width=10, unloading=(1, 10), kg=100,
                                    options=["--loading", "10", "--stock", "270000"])


def measure(command):
    """Returns the output, the peak megabytes, and the median milliseconds of a few runs."""
    first = subprocess.run(["time", "-f", "%M"] + command, check=True, capture_output=True)
    times = []
    while len(times) < 15 and sum(times) < 0.3:
        began = time.perf_counter()
        subprocess.run(command, check=True, stdout=subprocess.DEVNULL)
        times.append(time.perf_counter() - began)

    return first.stdout, int(first.stderr) / 1024, statistics.median(times) * 1000


if __name__ == "__main__":
    programs = sys.argv[1:] or [os.environ["PROGRAM"]]
    results = defaultdict(list)
    for seed, (group, shape) in enumerate(districts()):
        folder = f"{FOLDER}/{seed}"
        arguments = [folder, "--start", "06:00", "--deadline", "18:00", *shape.pop("options", [])]
        if not os.path.exists(folder):
            make_district(folder, seed, **shape)
        runs = [measure([program, *arguments]) for program in programs]
        assert all(output == runs[0][0] for output, _, _ in runs), f"the sheets differ for {folder}"
        for name in [group] if group.startswith("(") else ["the load", group]:
            results[name].append(runs)

    for name, rows in results.items():
        print(f"{name:22}", *(
            f"{sum(ms for _, _, ms in runs):8.1f} ms {max(mb for _, mb, _ in runs):5.1f} MB"
            for runs in zip(*rows)
        ), sep=" |")
