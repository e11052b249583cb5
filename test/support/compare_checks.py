"""Reads the ranges that `compare` prints, and checks them against the model."""
import itertools
import re

from .model import CODES, NIGHT, SERVICES, either_side, positions, service_list
from .program import run_compare


def read_report(text, baseline, table):
    """Returns the summary, the ranges, and rows of (codes, services, minutes, old, new)."""
    old_bytes = {str(destination): byte for byte, destination in baseline.destinations.items()}
    new_bytes = {str(destination): byte for byte, destination in table.destinations.items()}
    summary, _, _headings, *lines = text.splitlines()
    ranges, rows = [], []
    for line in filter(None, lines):
        *labels, times, old, new = re.split(" {2,}", line.strip())
        if len(labels) == 3:
            ranges.append(positions(labels[0]))
            assert labels[1] == f"{len(ranges[-1]):,}", line
        if labels:
            services = service_list(labels[-1])
        minutes = range(NIGHT.index(times[:5]), NIGHT.index(times[6:]) + 1)
        rows.append((ranges[-1], services, minutes, old_bytes[old], new_bytes[new]))
    return summary, ranges, rows


def check_compare(baseline, table):
    """Making the reported changes to the old chutes has to give the new ones, and each is real."""
    report = run_compare(baseline, table)
    summary, ranges, rows = read_report(report, baseline, table)
    assert all(a.stop <= b.start for a, b in zip(ranges, ranges[1:]))
    share = f"{sum(map(len, ranges)):,} of {len(CODES):,} codes"
    assert summary == f"{share} would {baseline.effect}, in {len(ranges):,} ranges."
    assert all(len(codes) > 0 and len(period) > 0 for codes, _, period, _, _ in rows)

    edges = baseline.turning_points | table.turning_points
    edges |= {edge for row in rows for edge in (row[2].start, row[2].stop)}
    for service, minute in itertools.product(SERVICES, either_side(edges, len(NIGHT))):
        chutes = baseline.chutes(service, minute)
        for codes, services, period, old, new in rows:
            if service in services and minute in period:
                assert old != new and chutes.count(old, codes.start, codes.stop) == len(codes)
                chutes[codes.start:codes.stop] = bytes([new]) * len(codes)
        assert chutes == table.chutes(service, minute), (table.path, service, NIGHT[minute])
    return report
