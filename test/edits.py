#!/usr/bin/env python3
"""Checks what `compare` prints with its options against the model, on every code."""
import random
import re
from pathlib import Path

from model import CODES, NIGHT, OldTable, Table, check_compare, sample_tables


def edited(table):
    """Renames a flight, swaps the chutes of two, moves a closing time and drops some exceptions."""
    rng = random.Random(table.path.name)
    flights = {name: [chute, NIGHT[closes]] for name, (chute, closes) in table.flights.items()}
    renamed, a, b, moved = rng.sample(sorted(flights), 4)
    flights[a][0], flights[b][0] = flights[b][0], flights[a][0]
    flights[moved][1] = rng.choice(NIGHT)
    lines = [f"flight {name} {chute} {closes}" for name, (chute, closes) in flights.items()]
    for codes, services, names in table.routes:
        if len(codes) > 50_000 or rng.random() < 0.8:
            pattern = f"{CODES[codes[0]]}-{CODES[codes[-1]]}"
            lines.append(f"route {pattern} {','.join(services)} {' '.join(names)}")

    path = Path(f"edited-{table.path.name}")
    path.write_text(re.sub(rf"\b{renamed}\b", "STORM", "\n".join(lines)))
    return Table(path)


for table in sample_tables():
    tonight = edited(table)
    check_compare(OldTable(table, tonight), tonight)
