"""Staffing estimates and break times for the contact center.

This stands in for the center's own module, which didn't come with the spec. Times are minutes
since midnight, and a break is a (start, end) pair.
"""
import math

INTERVAL_SECONDS = 15 * 60
TARGET_SHARE = 0.8  # of calls are answered
TARGET_SECONDS = 20  # within this time
MAX_LOAD = 100_000  # calls in progress at once

# For a shift of at least so many hours, each break's offset and length in minutes.
BREAKS_BY_HOURS = [
    (12, [(120, 15), (240, 30), (375, 15), (495, 30), (615, 15)]),
    (10, [(120, 15), (240, 30), (375, 15), (495, 15)]),
    (8, [(120, 15), (240, 30), (375, 15)]),
    (6, [(120, 15), (240, 30)]),
    (3, [(120, 15)]),
    (0, []),
]


def agents_needed(calls, handle_seconds):
    """Returns the fewest agents who meet the target, by the Erlang C formula."""
    load = calls * handle_seconds / INTERVAL_SECONDS
    if load > MAX_LOAD:
        raise ValueError(f"that's over {MAX_LOAD:,} calls in progress at once")
    if load == 0:
        return 0

    agents, blocked = 0, 1.0
    while True:
        agents += 1
        blocked = load * blocked / (agents + load * blocked)
        if agents > load:
            waiting = agents * blocked / (agents - load * (1 - blocked))
            late = waiting * math.exp(-(agents - load) * TARGET_SECONDS / handle_seconds)
            if 1 - late >= TARGET_SHARE:
                return agents


def place_breaks(start, end, pinned=()):
    """Returns a shift's breaks in order, each as near its fixed offset as the pinned ones allow."""
    offsets = next(breaks for hours, breaks in BREAKS_BY_HOURS if end - start >= hours * 60)
    lengths = {start + offset: length for offset, length in offsets}
    allowance = sum(lengths.values())
    if sum(pin_end - pin_start for pin_start, pin_end in pinned) > allowance:
        raise ValueError(f"the pinned breaks are longer than the shift's {allowance} break minutes")

    for pin_start, pin_end in pinned:
        _deduct(lengths, pin_start, pin_end - pin_start)

    placed = list(pinned)
    for usual_start, length in lengths.items():
        if length > 0:
            placed.append(_nearest_free(usual_start, length, start, end, placed))
    return sorted(placed)


def _deduct(lengths, pin_start, owed):
    """Takes a pin's minutes from the nearest break of its length, or else from the nearest ones."""
    for at in sorted(lengths, key=lambda at: (lengths[at] != owed, abs(at - pin_start))):
        taken = min(owed, lengths[at])
        lengths[at] -= taken
        owed -= taken


def _nearest_free(usual_start, length, start, end, placed):
    for at in sorted(range(start, end - length + 1), key=lambda at: abs(at - usual_start)):
        if all(at + length <= other_start or other_end <= at for other_start, other_end in placed):
            return at, at + length
    raise ValueError(f"the pinned breaks leave no room for one of {length} minutes")
