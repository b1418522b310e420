"""What the Python scripts share: writing a district, running the built program on it, and driving the
printed sheets against the input files."""
import csv
import math
import os
import re
import resource
import signal
import subprocess
from collections import Counter, namedtuple

USUAL_LOADING = 30
Day = namedtuple("Day", "start deadline loading", defaults=[USUAL_LOADING])


def write(path, header, rows):
    with open(path, "w", newline="") as file:
        csv.writer(file).writerows([header] + rows)


def read(path):
    with open(path, newline="") as file:
        return list(csv.DictReader(file))


def write_villages(folder, rows):
    write(f"{folder}/villages.csv", ["village", "need_kg", "priority", "unload_minutes"], rows)


def write_trucks(folder, kinds):
    """Takes each truck's class and capacity."""
    write(f"{folder}/trucks.csv", ["truck", "driver", "class", "capacity_kg"],
          [[f"T{n}", f"D{n}", *kind] for n, kind in enumerate(kinds)])


def write_links(folder, classes, rows):
    write(f"{folder}/links.csv", ["from", "to", *classes], rows)


def plan(folder, day, stock=None, *options, patience=None, cpu_limit=600):
    """Runs the program for at most `patience` seconds on the clock, and `cpu_limit` on the processor.
    Returns its exit code, its output and its errors."""
    command = [os.environ["PROGRAM"], folder, "--start", day.start, "--deadline", day.deadline, *options]
    if day.loading != USUAL_LOADING:
        command += ["--loading", str(day.loading)]
    if stock is not None:
        command += ["--stock", str(stock)]
    limit = math.ceil(cpu_limit)
    done = subprocess.run(command, capture_output=True, text=True, timeout=patience,
                          preexec_fn=lambda: resource.setrlimit(resource.RLIMIT_CPU, (limit, limit)))
    assert done.returncode != -signal.SIGKILL, f"{folder} was stopped, with a limit of {limit} s"
    return done.returncode, done.stdout, done.stderr


def minutes(clock):
    return int(clock[:2]) * 60 + int(clock[3:])


def number(text):
    return int(text.replace(",", ""))


def drive(text, truck, links, villages, free_at, delivered, day):
    """Follows one printed round, and returns when it ends."""
    title, _, first, *rows, last = text.split("\n")
    load, loads_at = re.fullmatch(r"Round \d+: load (\S+) kg at (\S+)", title).groups()
    assert number(load) <= int(truck["capacity_kg"]) and minutes(loads_at) >= free_at, text
    leaves, at = first.split()
    now, on_board = minutes(leaves), number(load)
    assert at == "depot" and now == minutes(loads_at) + day.loading, text
    for row in rows + [last]:
        arrives, *middle, place = row.split()
        link = (links.get((at, place)) or links[place, at])[truck["class"]]
        assert link != "closed" and minutes(arrives) == now + int(link), text
        at, now = place, minutes(arrives)
        if middle not in ([], ["via"]):
            leaves, kg, _ = middle
            now += int(villages[place]["unload_minutes"])
            assert minutes(leaves) == now, text
            delivered[place] += number(kg)
            on_board -= number(kg)

    assert at == "depot" and now <= minutes(day.deadline) and on_board == 0, text
    return now


def audit(folder, output, day, stock):
    """Returns the unmet kilograms."""
    villages = {row["village"]: row for row in read(f"{folder}/villages.csv")}
    links = {(row["from"], row["to"]): row for row in read(f"{folder}/links.csv")}
    trucks = read(f"{folder}/trucks.csv")
    *sheets, unmet_list, totals = re.split(r"^== ", output, flags=re.M)[1:]
    assert len(sheets) == len(trucks)
    delivered, unmet = Counter(), Counter()
    for truck, sheet in zip(trucks, sheets):
        heading, *rounds = sheet.strip().split("\n\n")
        assert heading.startswith(f"{truck['driver']}: truck {truck['truck']},")
        free_at = minutes(day.start)
        for text in rounds if rounds != ["No rounds today."] else []:
            free_at = drive(text, truck, links, villages, free_at, delivered, day)

    for row in unmet_list.strip().split("\n")[3:]:
        name, _, _, kg, _reason = row.split(maxsplit=4)
        unmet[name] += number(kg)

    for name, village in villages.items():
        assert delivered[name] + unmet[name] == int(village["need_kg"]), name

    expected = [sum(kgs.values()) for kgs in (delivered + unmet, delivered, unmet)]
    if stock is not None:
        assert expected[1] <= stock, totals
        expected.append(stock - expected[1])
    assert [number(kg) for kg in re.findall(r" kg +(\S+)", totals)] == expected, totals
    return expected[2]
