#!/usr/bin/env python3
"""Checks `sort` and each form of `compare` against the model, on tables that have cutoff lines."""
import random
from pathlib import Path

from edits import check_replay
from every_code import check_sort
from model import NIGHT, SERVICES, OldTable, Routine, Table, check_compare, sample_tables

GROUPS = [[], ["all"], ["express"], ["standard,economy"], ["economy", "standard,express"], SERVICES]


def with_cutoffs(table, seed):
    """Adds cutoffs anywhere below the flights. They're before, at and after the flights' times."""
    rng = random.Random(seed)
    lines = table.path.read_text().splitlines()
    below = 1 + max(at for at, line in enumerate(lines) if line.startswith("flight"))
    clocks = [NIGHT[minute] for minute in sorted(table.turning_points)] + ["12:00", "23:50", "00:15", "11:59"]
    for name in table.flights:
        for services in rng.choice(GROUPS):
            lines.insert(rng.randint(below, len(lines)), f"cutoff {name} {services} {rng.choice(clocks)}")

    path = Path(f"cutoffs{seed}-{table.path.name}")
    path.write_text("\n".join(lines))
    return Table(path)


hub, ranges, _, prefixes, _ = sample_tables()
for seed, plain in enumerate([hub, ranges, prefixes]):
    tonight = with_cutoffs(plain, seed)
    sides = {(minute > tonight.flights[name][1]) for (name, _), minute in tonight.cutoffs.items()}
    assert sides == {False, True}, "the table needs both earlier and later cutoffs"
    assert tonight.warnings, "the table needs a cutoff that gets a message"

    check_sort(tonight)
    for before in [Routine, OldTable(plain, tonight), OldTable(with_cutoffs(plain, seed + 10), tonight)]:
        check_replay(before, tonight, check_compare(before, tonight), 5_000)
