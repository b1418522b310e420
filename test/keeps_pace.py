#!/usr/bin/env python3
"""Times the built program on awkward districts. Each is allowed some multiple of the processor time that
an easy one of its size takes, so that the limits hold on a slow or busy machine."""
import math
import os
import random
import resource

from harness import Day, audit, plan, write_links, write_trucks, write_villages

TOWN_DAY = Day("06:00", "20:00", loading=10)
CAMP_DAY = Day("06:00", "20:00")


def seconds_used():
    usage = resource.getrusage(resource.RUSAGE_CHILDREN)
    return usage.ru_utime + usage.ru_stime


def timed(folder, day, stock=None, limit=600):
    """Audits the sheets, and returns the unmet kilograms and the processor's seconds."""
    before = seconds_used()
    code, output, errors = plan(folder, day, stock, cpu_limit=limit)
    seconds = seconds_used() - before
    print(f"{folder}, stock {stock}: {seconds:.2f} s of {limit:.0f}")
    assert code == 0, errors
    return audit(folder, output, day, stock), seconds


def write_district(folder, villages, trucks, classes, links):
    names = ["depot"] + [f"V{n}" for n in range(1, len(villages) + 1)]
    os.makedirs(folder)
    write_villages(folder, [[name, *village] for name, village in zip(names[1:], villages)])
    write_trucks(folder, trucks)
    write_links(folder, classes, [[names[a], names[b], *cells] for a, b, cells in links])


def check_town(seed, villages=300, need=1_000_000, priorities=3, carts=200, capacities=(100,), percent=95):
    """Carts make thousands of rounds, and the stock is just under what they could deliver. Each capacity
    is a class of its own, which takes a minute longer on each link than the one before."""
    folder, rng = f"town-{seed}", random.Random(seed)
    spots = [(0.5, 0.5)] + [(rng.random(), rng.random()) for _ in range(villages)]
    kinds = [(f"cart{kg}", kg) for kg in capacities]
    write_district(
        folder,
        [(need, rng.randint(1, priorities), rng.randint(1, 10)) for _ in range(villages)],
        [kinds[n % len(kinds)] for n in range(carts)],
        [name for name, _ in kinds],
        [(b, a, [1 + n + int(10 * math.dist(spot, spots[b])) for n in range(len(kinds))])
         for a, spot in enumerate(spots) for b in sorted(range(a), key=lambda b: math.dist(spot, spots[b]))[:2]],
    )
    unmet, seconds = timed(folder, TOWN_DAY)
    timed(folder, TOWN_DAY, stock=(villages * need - unmet) * percent // 100, limit=25 * seconds)


def check_camp(seed, x, y, needs=(20,), priorities=10, unloading=1, trucks=1, kg=20_000, whole=round, reach=math.inf):
    """There are 900 drop points, and many links take no time. Every pair within `reach` minutes is listed.
    The easy district is the same, with its minutes rounded up."""
    rng = random.Random(seed)
    spots = [(0, 0)] + [(rng.uniform(-x, x), rng.uniform(-y, y)) for _ in range(900)]
    villages = [(needs[n % len(needs)], rng.randint(1, priorities), unloading) for n in range(900)]
    pairs = [(a, b, math.dist(spots[a], spots[b])) for a in range(len(spots)) for b in range(a)]

    def rounded_by(rounding):
        folder = f"camp-{seed}-{x}-by-{y}-{trucks}-{rounding.__name__}"
        links = [(a, b, [rounding(minutes)]) for a, b, minutes in pairs if minutes <= reach]
        write_district(folder, villages, [("lorry", kg)] * trucks, ["lorry"], links)
        return folder

    _, seconds = timed(rounded_by(math.ceil), CAMP_DAY)
    timed(rounded_by(whole), CAMP_DAY, limit=50 * seconds)


if __name__ == "__main__":
    check_town(seed=18)
    for seed in range(10):
        check_town(seed)
    for seed in range(100, 108):
        choose = random.Random(seed).choice
        check_town(seed, villages=choose([30, 100, 300, 600]), need=choose([10**5, 10**6, 10**9]),
                   priorities=choose([1, 3, 10]), carts=choose([100, 200]),
                   capacities=choose([[20], [100], [100, 130], [50, 100, 300]]), percent=choose([90, 95, 99, 100]))

    check_camp(seed=0, x=10, y=0.3)
    check_camp(seed=0, x=2, y=2)
    check_camp(seed=0, x=10, y=0.3, needs=[100], unloading=3, trucks=3, kg=8000)
    for seed in range(1, 11):
        choose = random.Random(seed).choice
        check_camp(seed, *choose([(10, 0.3), (20, 0.1), (2, 2), (4, 4)]), needs=choose([[20], range(5, 40)]),
                   priorities=choose([1, 3, 10, 100]), trucks=choose([1, 1, 2]), whole=choose([round, int]),
                   reach=0.6 if seed % 2 else math.inf)
