"""Checks what `compare --parcels` counts against the model."""
import bisect
import itertools
import random
import re
from collections import Counter
from pathlib import Path

from .compare_checks import read_report
from .model import CODES, HAND, HOLD, NIGHT, SERVICES, either_side
from .program import run_replay

MALFORMED = ["4123", "96700x", "qa123", "0", "", "71;230", "712300"]
UNREADABLE = ["71230,overnight,23:10", "71,230,express,23:10", "04123,exp71230,express,23:10"]


def draw_parcels(baseline, table, ranges, count):
    """Returns sorted codes for each service and minute. Half are at the edge of a range."""
    rng = random.Random(count)
    edges = either_side({end for codes in ranges for end in (codes.start, codes.stop)}, len(CODES))
    minutes = either_side(baseline.turning_points | table.turning_points, len(NIGHT))
    half = count // (2 * len(SERVICES) * len(minutes)) + 1
    return {
        when: sorted(rng.choices(edges, k=half) + rng.choices(range(len(CODES)), k=half))
        for when in itertools.product(SERVICES, minutes)
    }


def night_lines(drawn):
    """Returns the parcels that were drawn, MALFORMED at each of their times, and UNREADABLE."""
    return UNREADABLE + [
        f"{text},{service},{NIGHT[minute]}"
        for (service, minute), codes in drawn.items()
        for text in [CODES[code] for code in codes] + MALFORMED
    ]


class Counts:
    """What the model says of `night_lines(drawn)`. The loads are counted by the sides' bytes."""

    def __init__(self, baseline, table, drawn):
        self.changed, self.malformed = 0, 0
        self.old_loads = Counter({HAND: len(UNREADABLE)})
        self.new_loads = Counter({HAND: len(UNREADABLE)})
        for (service, minute), codes in drawn.items():
            old, new = baseline.chutes(service, minute), table.chutes(service, minute)
            old_malformed = [baseline.malformed(code, service, minute) for code in MALFORMED]
            self.old_loads.update([old[code] for code in codes] + old_malformed)
            self.new_loads.update([new[code] for code in codes] + [HAND] * len(MALFORMED))
            self.changed += sum(old[code] != new[code] for code in codes)
            self.malformed += sum(chute != HAND for chute in old_malformed)


def parcels_column(rows, drawn):
    return [
        sum(
            bisect.bisect_left(parcels, codes.stop) - bisect.bisect_left(parcels, codes.start)
            for (service, minute), parcels in drawn.items()
            if service in services and minute in minutes
        )
        for codes, services, minutes, _, _ in rows
    ]


def check_messages(outcome, warnings):
    """The tables' warnings come first, and then there's one message for each unreadable line."""
    messages = outcome.stderr.splitlines()
    assert outcome.returncode == 1, outcome.stderr
    assert messages[:len(warnings)] == warnings, outcome.stderr
    assert len(messages) == len(warnings) + len(UNREADABLE), outcome.stderr


def check_ranges(printed, report, column):
    """The ranges are those of the plain report, with the column on their right."""
    summary, *plain = filter(None, report.splitlines())
    cells = ["Parcels", *(f"{parcels:,}" for parcels in column)]
    width = max(map(len, plain)) + 2 + max(map(len, cells))
    assert printed.splitlines() == [summary] + [
        line + cell.rjust(width - len(line)) for line, cell in zip(plain, cells)
    ]


def check_totals(printed, parcels_read, counts):
    assert printed.splitlines() == [
        f"Parcels read: {parcels_read:,}",
        f"Changed, in the ranges: {counts.changed:,}",
        f"Changed, with a malformed code: {counts.malformed:,}",
    ]


def check_loads(printed, baseline, table, counts):
    # Where both sides have a byte, the row takes its name from the new table.
    destinations = baseline.destinations | table.destinations

    def order(byte):
        """Goes by chute, with hold and hand last, and a chute's old flight before its new one."""
        chute = destinations[byte].chute
        return chute == HAND, chute == HOLD, chute, byte in table.destinations

    expected = [["Chute", "Before", "After"]] + [
        [str(destinations[byte]), f"{counts.old_loads[byte]:,}", f"{counts.new_loads[byte]:,}"]
        for byte in sorted(counts.old_loads | counts.new_loads, key=order)
    ]
    assert len(set(map(len, printed.splitlines()))) == 1
    assert [re.split(" {2,}", line) for line in printed.splitlines()] == expected


def check_replay(baseline, table, report, count):
    """Replays at least `count` parcels, which has to add the model's counts to the plain report."""
    _, ranges, rows = read_report(report, baseline, table)
    drawn = draw_parcels(baseline, table, ranges, count)
    lines = night_lines(drawn)
    counts, column = Counts(baseline, table, drawn), parcels_column(rows, drawn)
    assert sum(column) == counts.changed > 0 and len(lines) >= count

    random.Random(count).shuffle(lines)
    Path("night.csv").write_text("\n".join(lines))
    outcome = run_replay(baseline, table, "night.csv")

    check_messages(outcome, table.warnings + baseline.warnings)
    *listed, totals, loads = outcome.stdout.split("\n\n")
    check_ranges("\n".join(listed), report, column)
    check_totals(totals, len(lines), counts)
    check_loads(loads, baseline, table, counts)
