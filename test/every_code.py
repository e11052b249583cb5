#!/usr/bin/env python3
"""Checks what `legacy`, `sort` and a plain `compare` print against the model, on every code."""
from support.compare_checks import check_compare
from support.model import Routine
from support.sort_checks import check_legacy, check_sort
from support.tables import sample_tables

check_legacy()
for table in sample_tables():
    check_compare(Routine, table)
    check_sort(table)
