#!/usr/bin/env python3
"""Checks what `compare` prints with its options against the model, on every code."""
from support.compare_checks import check_compare
from support.model import OldTable, Routine
from support.program import run_compare
from support.replay_checks import check_replay
from support.tables import edited, sample_tables

for table, count in zip(sample_tables(), [1_000_000, 5_000, 5_000, 5_000, 5_000]):
    tonight = edited(table)
    baseline = OldTable(table, tonight)
    check_replay(baseline, tonight, check_compare(baseline, tonight), count)
    check_replay(Routine, tonight, run_compare(Routine, tonight), count)
