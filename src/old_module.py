"""The Python side of old_module.stet. Only this file knows the old module's names."""
import workforce
from stet import Span


def agents_needed(calls, handle_seconds):
    return workforce.agents_needed(calls, handle_seconds)


def fixed_breaks(shift, pinned):
    pins = [(pin.start, pin.end) for pin in pinned]
    return [Span(start, end) for start, end in workforce.place_breaks(shift.start, shift.end, pins)]
