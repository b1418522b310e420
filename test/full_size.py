#!/usr/bin/env python3
"""Runs the built program on large districts, and drives the printed sheets against the input files."""
import math
import os
import random
import re
import time

from harness import Day, audit, minutes, number, plan, read, write_links, write_trucks, write_villages

DAY = Day("06:00", "18:00")
PATIENCE = 20  # seconds, where no district here takes more than 1
CLASSES = {"heavy": (9000, 1.3), "medium": (4000, 1.1), "light": (1200, 1.0)}  # kg, slowness


def make_district(folder, villages, trucks, neighbors, priorities=3, seed=1):
    """Each place has links to its nearest neighbors. Rivers cut off the east and the far north."""
    rng = random.Random(seed)
    names = ["depot"] + [f"V{n}" for n in range(villages)]
    spots = [(0, 0)] + [(rng.uniform(-90, 90), rng.uniform(-90, 90)) for _ in range(villages)]
    pairs = set()
    for a, spot in enumerate(spots):
        nearest = sorted(range(len(spots)), key=lambda b: math.dist(spot, spots[b]))
        for b in nearest[1:neighbors + 1]:
            pairs |= {(a, b), (b, a)}

    links = []
    for a, b in sorted(pairs):
        (ax, ay), (bx, by) = spots[a], spots[b]
        closed = {"heavy": (ax > 50) != (bx > 50), "medium": False, "light": False}
        if (ay > 75) != (by > 75):
            closed.update(heavy=True, medium=True)
        minutes = math.dist(spots[a], spots[b]) * rng.uniform(1.0, 1.2)
        cells = ["closed" if closed[c] else math.ceil(minutes * CLASSES[c][1]) for c in CLASSES]
        links.append([names[a], names[b]] + cells)

    os.makedirs(folder)
    write_links(folder, CLASSES, links)
    write_villages(folder, [
        [name, int(rng.lognormvariate(6, 0.9)), rng.randint(1, priorities), rng.randint(5, 15)]
        for name in names[1:]
    ])
    fleet = [list(CLASSES)[n % 3] for n in range(trucks)]
    write_trucks(folder, [(kind, CLASSES[kind][0]) for kind in fleet])


def unmet_in(folder, stock=None):
    began = time.monotonic()
    code, output, errors = plan(folder, DAY, stock, patience=PATIENCE)
    print(f"{folder}, stock {stock}: {time.monotonic() - began:.2f} s")
    assert code == 0, errors
    return audit(folder, output, DAY, stock)


def run(folder, villages=900, **shape):
    make_district(folder, villages, **shape)
    return unmet_in(folder)


def check_lopsided_fleet(folder):
    """Trucks of 1 kg could fill those of a million tonnes by way of exchanges, a kilogram at a time."""
    make_district(folder, villages=200, trucks=0, neighbors=4)
    write_villages(folder, [
        [f"V{n}", 1 if n % 2 else 10**9 - n, 2 - n % 2, 5] for n in range(200)
    ])
    write_trucks(folder, [("light", 10**9), ("light", 1)] * 3)
    assert unmet_in(folder) > 0


def check_stocks(folder):
    """Tries stocks from nothing to more than the trucks can deliver."""
    needed = sum(int(row["need_kg"]) for row in read(f"{folder}/villages.csv"))
    most = needed - unmet_in(folder)
    for stock in [0, 500, most * 6 // 10, most * 9 // 10, most, most + 1]:
        unmet_in(folder, min(stock, 10**9))


def rounds_in(output):
    """Each printed round's truck and number, with (village, kg, minutes out) for each of its drops."""
    for sheet in re.split(r"^== ", output, flags=re.M)[1:-2]:
        heading, *rounds = sheet.strip().split("\n\n")
        for text in rounds if rounds != ["No rounds today."] else []:
            title, _, first, *rows = text.split("\n")
            drops = [row.split() for row in rows if " kg " in row]
            yield (heading, title.split(" at ")[0]), [
                (place, kg, minutes(arrives) - minutes(first.split()[0]))
                for arrives, _, kg, _, place in drops
            ]


def turned_rounds(folder, stock=None):
    """Each round is as it was, or makes its drops in reverse and reaches the urgent sooner."""
    priority = {row["village"]: int(row["priority"]) for row in read(f"{folder}/villages.csv")}

    def urgent_wait(drops):
        most = min(priority[place] for place, _, _ in drops)
        return sum(wait for place, _, wait in drops if priority[place] == most)

    _, usual, _ = plan(folder, DAY, stock, patience=PATIENCE)
    code, output, errors = plan(folder, DAY, stock, "--urgent-first", patience=PATIENCE)
    assert code == 0, errors
    audit(folder, output, DAY, stock)
    before, after = dict(rounds_in(usual)), dict(rounds_in(output))
    assert list(before) == list(after) and before != after
    for name, drops in after.items():
        if drops != before[name]:
            assert [drop[:2] for drop in reversed(drops)] == [drop[:2] for drop in before[name]], name
            assert urgent_wait(drops) < urgent_wait(before[name]), name
    return after


def check_turns(folder):
    """Tries no stock, a short one and an ample one, which changes nothing."""
    rounds = turned_rounds(folder)
    most = sum(number(kg) for drops in rounds.values() for _, kg, _ in drops)
    turned_rounds(folder, most * 9 // 10)
    assert turned_rounds(folder, most + 1) == rounds


def check_huge_needs(folder, capacity):
    """Every round is full, so the stock is evened out along chains of them."""
    make_district(folder, villages=900, trucks=0, neighbors=4)
    write_villages(folder, [
        [f"V{n}", 10**9 - n, 1, 1 + n % 5] for n in range(900)
    ])
    write_trucks(folder, [("light", capacity)] * 150)
    check_stocks(folder)


def check_last_row(folder):
    """A large links.csv is scanned in parts. A quote or a mistake sends it to the general reader."""
    with open(f"{folder}/links.csv", "rb") as file:
        lines = file.readlines()

    def plan_with(last_row):
        with open(f"{folder}/links.csv", "wb") as file:
            file.writelines(lines[:-1] + [last_row])
        return plan(folder, DAY, patience=PATIENCE)

    assert plan_with(lines[-1]) == plan_with(b'"' + lines[-1].replace(b",", b'",', 1))
    repeated = f"convoy: links.csv, line {len(lines)}: the link from depot to V0 is listed twice\n"
    assert plan_with(lines[1]) == (2, "", repeated)


if __name__ == "__main__":
    assert run("enough-trucks", trucks=120, neighbors=8) == 0
    assert run("too-few-trucks", trucks=30, neighbors=8) > 0
    assert run("ranked-one-by-one", trucks=45, neighbors=8, priorities=10**6) > 0
    assert run("3000-villages", villages=3000, trucks=100, neighbors=4) > 0
    assert run("every-pair-listed", trucks=45, neighbors=900) > 0
    assert run("every-pair-and-no-trucks", villages=300, trucks=0, neighbors=300) > 0
    for folder in ["enough-trucks", "too-few-trucks", "ranked-one-by-one", "3000-villages", "every-pair-listed"]:
        check_turns(folder)
    check_last_row("every-pair-listed")
    check_lopsided_fleet("lopsided-fleet")
    for folder in ["enough-trucks", "too-few-trucks", "ranked-one-by-one", "3000-villages", "lopsided-fleet"]:
        check_stocks(folder)
    check_huge_needs("huge-needs", capacity=4000)
    check_huge_needs("huge-needs-and-trucks", capacity=1_000_000)
