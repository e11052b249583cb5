#!/usr/bin/env python3
"""Checks `sort` and each form of `compare` against the model, on tables that have cutoff lines."""
from support.compare_checks import check_compare
from support.model import OldTable, Routine
from support.replay_checks import check_replay
from support.sort_checks import check_sort
from support.tables import sample_tables, with_cutoffs

hub, ranges, _, prefixes, _ = sample_tables()
for seed, plain in enumerate([hub, ranges, prefixes]):
    tonight = with_cutoffs(plain, seed)
    sides = {(minute > tonight.flights[name][1]) for (name, _), minute in tonight.cutoffs.items()}
    assert sides == {False, True}, "the table needs both earlier and later cutoffs"
    assert tonight.warnings, "the table needs a cutoff that gets a message"

    check_sort(tonight)
    last_night = with_cutoffs(plain, seed + 10)
    for baseline in [Routine, OldTable(plain, tonight), OldTable(last_night, tonight)]:
        check_replay(baseline, tonight, check_compare(baseline, tonight), 5_000)
