#!/usr/bin/env python3
"""Plans a day for 1,000 agents, and checks what's printed with none of the program's own code."""
import collections
import math
import os
import pathlib
import random
import re
import subprocess
import sys

sys.dont_write_bytecode = True
sys.path.insert(0, str(pathlib.Path(__file__).resolve().parent.parent / "legacy"))
import workforce

LANGUAGES = ["Arabic", "English", "French", "German", "Italian"]
PRAYERS = [320, 722, 893, 1032, 1115]
DAY = 1440
Agent = collections.namedtuple("Agent", "name languages start end pinned prayers")
rng = random.Random(1)


def clock(minute):
    return f"{minute // 60 % 24:02}:{minute % 60:02}"


def random_agent(number):
    languages = frozenset(rng.choices(LANGUAGES, [8, 5, 2, 1, 1], k=rng.choice([1, 1, 2, 3])))
    start = rng.choice([0, 6, 8, 9, 9, 10, 12, 14, 16, 22]) * 60 + rng.choice([0, 0, 0, 30, 7])
    end = start + rng.choice([4, 6, 8, 8, 9, 10, 12]) * 60
    pinned = [(start + 150, start + 165)] if rng.random() < 0.1 else []
    return Agent(f"Agent {number}", languages, start, end, pinned, rng.choice([[], PRAYERS]))


def write_roster(agents):
    with open("roster.csv", "w") as file:
        print("agent,languages,start,end,pinned,prayers", file=file)
        for agent in agents:
            pinned = ";".join(f"{clock(start)}-{clock(end)}" for start, end in agent.pinned)
            cells = [agent.name, ";".join(sorted(agent.languages)), clock(agent.start)]
            cells += [clock(agent.end), pinned, ";".join(map(clock, agent.prayers))]
            print(",".join(cells), file=file)


def write_forecast(agents):
    """Writes a demand that rises and falls around what the roster can handle. Returns the needs."""
    staff = collections.Counter()
    for agent in agents:
        for quarter in range(agent.start // 15, agent.end // 15):
            for language in agent.languages:
                staff[quarter % 96, language] += 1 / len(agent.languages)

    needs = collections.Counter()
    with open("forecast.csv", "w") as file:
        print("time,language,calls,handle_seconds", file=file)
        for (quarter, language), count in sorted(staff.items()):
            calls = round(count * 5 * (0.76 + 0.12 * math.sin(quarter * 0.8)))
            print(f"{clock(quarter * 15)},{language},{calls},180", file=file)
            needs[quarter, language] = workforce.agents_needed(calls, 180)
    return needs


def check_card(agent, card, old_breaks):
    """Returns the minutes that the card gives off."""
    assert card.startswith(f"{agent.name} ("), card
    assert f"{clock(agent.start)}-{clock(agent.end)}  shift" in card, card

    breaks = []
    for line in re.findall(r"(\d\d):(\d\d)-(\d\d:\d\d)  (\d+)-minute", card):
        start = agent.start + (int(line[0]) * 60 + int(line[1]) - agent.start) % DAY
        breaks.append((start, start + int(line[3])))
        assert clock(breaks[-1][1]) == line[2] and breaks[-1][1] <= agent.end, card

    off = minutes_in(breaks)
    assert len(off) == len(minutes_in(old_breaks)), card
    assert all(pin in breaks for pin in agent.pinned), card
    day = "".join(" " if minute in off else "w" for minute in range(agent.start, agent.end))
    assert max(map(len, day.split())) <= 180, card

    for time in agent.prayers:
        at = (time - agent.start) % DAY
        is_free = at + 30 >= len(day) or " " * 10 in day[at : at + 40]
        assert is_free or f"NO BREAK could be fitted for the {clock(time)}" in card, card
    return off


def minutes_in(breaks):
    return {minute for start, end in breaks for minute in range(start, end)}


def least_shortage(agents, minutes_off, needs):
    """By Hall's theorem, it's the most that any set of queues needs beyond all who could help."""
    working = [collections.Counter() for _ in range(DAY)]
    for agent, off in zip(agents, minutes_off):
        for minute in set(range(agent.start, agent.end)) - off:
            working[minute % DAY][agent.languages] += 1

    subsets = [set()]
    for language in LANGUAGES:
        subsets += [subset | {language} for subset in subsets]

    def excess(minute, subset):
        helpers = sum(count for spoken, count in working[minute].items() if spoken & subset)
        return sum(needs[minute // 15, language] for language in subset) - helpers

    return sum(max(excess(minute, subset) for subset in subsets) for minute in range(DAY))


agents = [random_agent(number) for number in range(1000)]
write_roster(agents)
needs = write_forecast(agents)
command = [os.environ["PROGRAM"], "roster.csv", "forecast.csv"]
output = subprocess.run(command, check=True, stdout=subprocess.PIPE, text=True).stdout

cards = output.split("AGENTS SHORT")[0].strip().split("\n\n")[1:]
old = [workforce.place_breaks(agent.start, agent.end, agent.pinned) for agent in agents]
new = [check_card(*each) for each in zip(agents, cards, old, strict=True)]

totals = re.search(r"short in all +([\d,]+) +([\d,]+)", output).groups()
before, after = (int(total.replace(",", "")) for total in totals)
assert before == least_shortage(agents, map(minutes_in, old), needs), before
assert after == least_shortage(agents, new, needs), after
assert after < before / 2, (before, after)
