"""Checks what `compare --parcels` counts against the model."""
import bisect
import itertools
import os
import random
import re
import subprocess
from collections import Counter
from pathlib import Path

from .compare_checks import read_report
from .model import CODES, HAND, HOLD, NIGHT, SERVICES, either_side

MALFORMED = ["4123", "96700x", "qa123", "0", "", "71;230", "712300"]
UNREADABLE = ["71230,overnight,23:10", "71,230,express,23:10", "04123,exp71230,express,23:10"]


def draw_parcels(before, table, ranges, count):
    """Returns sorted codes for each service and minute. Half are at the edge of a range."""
    rng = random.Random(count)
    edges = either_side({end for codes in ranges for end in (codes.start, codes.stop)}, len(CODES))
    minutes = either_side(before.turning_points | table.turning_points, len(NIGHT))
    half = count // (2 * len(SERVICES) * len(minutes)) + 1
    return {
        when: sorted(rng.choices(edges, k=half) + rng.choices(range(len(CODES)), k=half))
        for when in itertools.product(SERVICES, minutes)
    }


def expected_loads(before, table, old_loads, new_loads):
    def order(chute):
        return chute == HAND, chute == HOLD, chute % 100, chute < 100

    labels = before.labels | table.labels
    return [["Chute", "Before", "After"]] + [
        [labels[chute], f"{old_loads[chute]:,}", f"{new_loads[chute]:,}"]
        for chute in sorted(old_loads | new_loads, key=order)
    ]


def check_replay(before, table, report, count):
    """Replays at least `count` parcels, which has to add the model's counts to the plain report."""
    _, ranges, rows = read_report(report, before, table)
    drawn = draw_parcels(before, table, ranges, count)
    lines, changed, malformed = list(UNREADABLE), 0, 0
    old_loads, new_loads = Counter({HAND: len(UNREADABLE)}), Counter({HAND: len(UNREADABLE)})
    for (service, minute), codes in drawn.items():
        texts = [CODES[code] for code in codes] + MALFORMED
        lines += [f"{text},{service},{NIGHT[minute]}" for text in texts]
        old, new = before.chutes(service, minute), table.chutes(service, minute)
        old_malformed = [before.malformed(code, service, minute) for code in MALFORMED]
        old_loads.update([old[code] for code in codes] + old_malformed)
        new_loads.update([new[code] for code in codes] + [HAND] * len(MALFORMED))
        changed += sum(old[code] != new[code] for code in codes)
        malformed += sum(chute != HAND for chute in old_malformed)

    column = [
        sum(
            bisect.bisect_left(parcels, codes.stop) - bisect.bisect_left(parcels, codes.start)
            for (service, minute), parcels in drawn.items()
            if service in services and minute in minutes
        )
        for codes, services, minutes, _, _ in rows
    ]
    assert sum(column) == changed > 0 and len(lines) >= count

    random.Random(count).shuffle(lines)
    Path("night.csv").write_text("\n".join(lines))
    command = [os.environ["PROGRAM"], "compare", table.path, *before.options, "--parcels", "night.csv"]
    outcome = subprocess.run(command, capture_output=True, text=True)
    assert outcome.returncode == 1, outcome.stderr
    warnings, messages = table.warnings + before.warnings, outcome.stderr.splitlines()
    assert messages[:len(warnings)] == warnings, outcome.stderr
    assert len(messages) == len(warnings) + len(UNREADABLE), outcome.stderr

    *listed, totals, loads = outcome.stdout.split("\n\n")
    summary, *plain = filter(None, report.splitlines())
    cells = ["Parcels", *(f"{parcels:,}" for parcels in column)]
    width = max(map(len, plain)) + 2 + max(map(len, cells))
    assert "\n".join(listed).splitlines() == [summary] + [
        line + cell.rjust(width - len(line)) for line, cell in zip(plain, cells)
    ]
    assert totals.splitlines() == [
        f"Parcels read: {len(lines):,}",
        f"Changed, in the ranges: {changed:,}",
        f"Changed, with a malformed code: {malformed:,}",
    ]
    assert len(set(map(len, loads.splitlines()))) == 1
    assert [re.split(" {2,}", line) for line in loads.splitlines()] \
        == expected_loads(before, table, old_loads, new_loads)
