"""Draws the tables that the scripts try. Each is written to a file, and is the same every time."""
import random
import re
import string
from pathlib import Path

from .model import CODES, NIGHT, OLD_CLOSING_TIMES, PROJECT, SERVICES, SYMBOLS, Table, positions

GROUPS = [[], ["all"], ["express"], ["standard,economy"], ["economy", "standard,express"], SERVICES]


def nested_ranges(rng, first, last, depth):
    yield f"{CODES[first]}-{CODES[last]}"
    if depth > 0 and last - first > 4:
        cuts = [first, *sorted(rng.sample(range(first + 1, last + 1), 4)), last + 1]
        for start, stop in rng.sample(list(zip(cuts, cuts[1:])), 3):
            yield from nested_ranges(rng, start, stop - 1, depth - 1)


def nested_prefixes(rng, prefix):
    """Yields prefixes of every length, with ranges and single codes among them."""
    if len(prefix) == 5:
        yield prefix + rng.choice(["", "*"])
        return

    yield prefix + "*"
    symbols = SYMBOLS if len(prefix) < 2 else string.digits
    low, high = sorted(rng.sample(symbols[1:], 2))
    yield f"{CODES[positions(prefix + low + '*')[0]]}-{CODES[positions(prefix + high + '*')[-1]]}"
    for symbol in sorted({"0", "9", symbols[-1], low}):
        yield from nested_prefixes(rng, prefix + symbol)


def random_table(seed, draw_patterns):
    """Writes a table in no particular order. The first pattern that's drawn covers every code."""
    rng = random.Random(seed)
    names = [f"F{chute}" for chute in range(1, 9)]
    closings = OLD_CLOSING_TIMES + ["12:00", "11:59"] + rng.sample(NIGHT, 4)
    flights = [f"flight {name} {name[1:]} {rng.choice(closings)}" for name in names]
    routes = []
    for pattern in draw_patterns(rng):
        services = rng.choice(["all", *SERVICES, "economy,express"]) if routes else "all"
        choices = " ".join(rng.choices(names, k=rng.randint(1, 4)))
        routes.append(f"route {pattern} {services} {choices}")

    rng.shuffle(routes)
    path = Path(f"random{seed}.table")
    path.write_text("\n".join(flights + routes))
    return Table(path)


def sample_tables():
    last = len(CODES) - 1
    return [
        Table(PROJECT / "hub.table"),
        *(random_table(seed, lambda rng: nested_ranges(rng, 0, last, 5)) for seed in (1, 2)),
        *(random_table(seed, lambda rng: nested_prefixes(rng, "")) for seed in (3, 4)),
    ]


def edited(table):
    """Renames a flight, swaps the chutes of two, moves a closing time and drops some exceptions."""
    rng = random.Random(table.path.name)
    flights = {name: [chute, NIGHT[closes]] for name, (chute, closes) in table.flights.items()}
    renamed, a, b, moved = rng.sample(sorted(flights), 4)
    flights[a][0], flights[b][0] = flights[b][0], flights[a][0]
    flights[moved][1] = rng.choice(NIGHT)
    lines = [f"flight {name} {chute} {closes}" for name, (chute, closes) in flights.items()]
    for codes, services, names in table.routes:
        if len(codes) > 50_000 or rng.random() < 0.8:
            pattern = f"{CODES[codes[0]]}-{CODES[codes[-1]]}"
            lines.append(f"route {pattern} {','.join(services)} {' '.join(names)}")

    path = Path(f"edited-{table.path.name}")
    path.write_text(re.sub(rf"\b{renamed}\b", "STORM", "\n".join(lines)))
    return Table(path)


def with_cutoffs(table, seed):
    """Adds cutoffs anywhere below the flights. They're before, at and after the flights' times."""
    rng = random.Random(seed)
    lines = table.path.read_text().splitlines()
    below = 1 + max(at for at, line in enumerate(lines) if line.startswith("flight"))
    clocks = [NIGHT[minute] for minute in sorted(table.turning_points)]
    clocks += ["12:00", "23:50", "00:15", "11:59"]
    for name in table.flights:
        for services in rng.choice(GROUPS):
            at = rng.randint(below, len(lines))
            lines.insert(at, f"cutoff {name} {services} {rng.choice(clocks)}")

    path = Path(f"cutoffs{seed}-{table.path.name}")
    path.write_text("\n".join(lines))
    return Table(path)
