"""Checks what `sort` and `legacy` print against the model."""
import itertools

from .model import CHUTE_NAMES, CODES, NIGHT, SERVICES, Routine, either_side, old_chutes
from .program import run


def check_sorted(command, chutes_at, codes_at):
    """Sorts the codes that are listed for each service and minute, and checks every line."""
    parcels, expected = [], []
    for (service, minute), codes in codes_at.items():
        chutes, rest = chutes_at(service, minute), f",{service},{NIGHT[minute]}"
        parcels += [CODES[code] + rest for code in codes]
        expected += [f"{CODES[code]}{rest} -> {CHUTE_NAMES[chutes[code]]}" for code in codes]
    printed = run(*command, text="\n".join(parcels)).splitlines()
    assert printed == expected, (command, next(p for p in zip(printed, expected) if p[0] != p[1]))


def deal_codes(minutes):
    """Gives every code one of the minutes, for each service."""
    return {
        (service, minute): range((turn + shift) % len(minutes), len(CODES), len(minutes))
        for shift, service in enumerate(SERVICES)
        for turn, minute in enumerate(minutes)
    }


def check_sort(table):
    command = ["sort", table.path]
    minutes = either_side(table.turning_points, len(NIGHT))
    check_sorted(command, table.chutes, {("express", NIGHT.index("00:45")): range(len(CODES))})
    check_sorted(command, table.chutes, deal_codes(minutes))

    # Chutes only change where a route ends or a flight closes, so try all those combinations.
    ends = {end for codes, _, _ in table.routes for end in (codes.start, codes.stop)}
    codes = either_side(ends, len(CODES))
    check_sorted(command, table.chutes, dict.fromkeys(itertools.product(SERVICES, minutes), codes))


def check_legacy():
    minutes = either_side(Routine.turning_points, len(NIGHT))
    check_sorted(["legacy"], old_chutes, deal_codes(minutes))
