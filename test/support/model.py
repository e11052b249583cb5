"""A plain model of the program on all 1,296,000 codes.

The model has one byte for each code, which is its chute, and each side has `destinations` that say
what its bytes stand for. It gets the old chutes by calling the C routine itself, and shares nothing
with the program.
"""
import bisect
import ctypes
import itertools
import os
import string
import subprocess
from pathlib import Path
from typing import NamedTuple

PROJECT = Path(__file__).resolve().parents[2]
SYMBOLS = string.digits + string.ascii_uppercase
CODES = ["".join(code) for code in itertools.product(*[SYMBOLS] * 2, *[string.digits] * 3)]
POSITION = {code: position for position, code in enumerate(CODES)}
PACKED = "\0".join(CODES).encode()
SERVICES = ["express", "standard", "economy"]
NIGHT = [f"{hour % 24:02}:{minute:02}" for hour in range(12, 36) for minute in range(60)]
OLD_CLOSING_TIMES = ["23:30", "00:45", "01:30", "02:00", "03:30"]
HAND, HOLD = 0, 99
CHUTE_NAMES = {HAND: "hand", HOLD: "hold", **{chute: f"chute {chute}" for chute in range(1, HOLD)}}


class Destination(NamedTuple):
    chute: int
    flight: str | None = None

    def __str__(self):
        return CHUTE_NAMES[self.chute] + (f" ({self.flight})" if self.flight else "")


def build_old_routine():
    Path("all.c").write_text("""
        #include "chute.h"
        void all(const char *codes, int count, int service, int hhmm, char *chutes) {
          for (int i = 0; i < count; i++) chutes[i] = chute_for(codes + 6 * i, service, hhmm);
        }""")
    legacy = PROJECT / "legacy"
    flags = ["-O2", "-shared", "-fPIC", "-I", legacy, "-o", "all.so"]
    subprocess.run([os.environ.get("CC", "cc"), *flags, "all.c", legacy / "chute.c"], check=True)
    return ctypes.CDLL("./all.so")


OLD_ROUTINE = build_old_routine()


def old_chutes(service, minute):
    chutes = ctypes.create_string_buffer(len(CODES))
    hhmm = int(NIGHT[minute].replace(":", ""))
    OLD_ROUTINE.all(PACKED, len(CODES), SERVICES.index(service), hhmm, chutes)
    return bytearray(chutes.raw)


class Routine:
    """The old side of a comparison, which names no flights."""
    path, warnings, effect = None, [], "go down a different chute"
    turning_points = {NIGHT.index(closes) for closes in OLD_CLOSING_TIMES}
    destinations = {chute: Destination(chute) for chute in CHUTE_NAMES}
    chutes = staticmethod(old_chutes)

    @staticmethod
    def malformed(code, service, minute):
        hhmm = int(NIGHT[minute].replace(":", ""))
        return OLD_ROUTINE.chute_for(code.encode(), SERVICES.index(service), hhmm)


def positions(pattern):
    if pattern.endswith("*"):
        prefix = pattern[:-1]
        return range(bisect.bisect_left(CODES, prefix), bisect.bisect_left(CODES, prefix + "~"))
    return range(POSITION[pattern[:5]], POSITION[pattern[-5:]] + 1)


def service_list(word):
    return SERVICES if word == "all" else word.split(",")


def either_side(edges, count):
    """Returns the positions just before and at each edge, along with the first and the last."""
    return sorted({at % count for edge in edges | {0} for at in (edge - 1, edge)})


class Table:
    def __init__(self, path):
        self.path, self.flights, self.routes, self.cutoffs = path, {}, [], {}
        self.warnings = []
        for number, line in enumerate(path.read_text().splitlines(), 1):
            kind, *words = line.split("#")[0].split() or [""]
            if kind == "flight":
                self.flights[words[0]] = (int(words[1]), NIGHT.index(words[2]))
            elif kind == "route":
                self.routes.append((positions(words[0]), service_list(words[1]), words[2:]))
            elif kind == "cutoff":
                for service in service_list(words[1]):
                    self.cutoffs[words[0], service] = NIGHT.index(words[2])
                closes = NIGHT[self.flights[words[0]][1]]
                if closes != "12:00" and words[2] in NIGHT[NIGHT.index(closes) + 1:]:
                    reason = f"the cutoff has no effect, since the flight closes first, at {closes}"
                    self.warnings.append(f"chutes: {path}: line {number}: {reason}")

        # The minutes at which an answer may change.
        self.turning_points = {closes for _, closes in self.flights.values()}
        self.turning_points |= set(self.cutoffs.values())
        self.destinations = {HAND: Destination(HAND), HOLD: Destination(HOLD)}
        for name, (chute, _) in self.flights.items():
            self.destinations[chute] = Destination(chute, name)

    def is_open(self, name, service, minute):
        has_closed = minute >= self.flights[name][1]
        is_cut_off = minute >= self.cutoffs.get((name, service), len(NIGHT))
        return not has_closed and not is_cut_off

    def chutes(self, service, minute):
        """Paints the routes from the widest to the narrowest."""
        chutes = bytearray(len(CODES))
        for codes, services, names in sorted(self.routes, key=lambda route: -len(route[0])):
            if service in services:
                choices = (name for name in names if self.is_open(name, service, minute))
                chute = next((self.flights[name][0] for name in choices), HOLD)
                chutes[codes.start:codes.stop] = bytes([chute]) * len(codes)
        return chutes


class OldTable:
    """The old side of a comparison between tables.

    The checks find changes by comparing bytes. So a chute whose flight isn't the new table's stands
    here as a byte above HOLD, which the new table can't have.
    """
    effect = "get a different chute or flight"

    def __init__(self, old, new):
        self.table, self.path, self.turning_points = old, old.path, old.turning_points
        self.byte_of_chute, self.destinations, self.warnings = bytearray(256), {}, old.warnings
        spare_bytes = itertools.count(HOLD + 1)
        for chute, destination in old.destinations.items():
            byte = chute if new.destinations.get(chute) == destination else next(spare_bytes)
            self.byte_of_chute[chute], self.destinations[byte] = byte, destination

    def chutes(self, service, minute):
        return self.table.chutes(service, minute).translate(self.byte_of_chute)

    def malformed(self, _code, _service, _minute):
        return HAND
