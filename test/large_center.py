#!/usr/bin/env python3
"""Plans a day for 1,000 agents, and for some small centers whose times are at any minute, and
then replans it, with and without a notice. Checks every card and every figure that's printed, with
none of the program's own code."""
import collections
import fractions
import functools
import itertools
import math
import os
import pathlib
import random
import re
import subprocess
import sys

sys.dont_write_bytecode = True
sys.path.insert(0, str(pathlib.Path(__file__).resolve().parent.parent / "legacy"))
import workforce

LANGUAGES = ["Arabic", "English", "French", "German", "Italian"]
PRAYERS = [320, 722, 893, 1032, 1115]
DAY = 1440
Agent = collections.namedtuple("Agent", "name languages start end pinned prayers")
rng = random.Random(1)


def clock(minute):
    return f"{minute // 60 % 24:02}:{minute % 60:02}"


def random_agent(number):
    languages = frozenset(rng.choices(LANGUAGES, [8, 5, 2, 1, 1], k=rng.choice([1, 1, 2, 3])))
    start = rng.choice([0, 6, 8, 9, 9, 10, 12, 14, 16, 22]) * 60 + rng.choice([0, 0, 0, 30, 7])
    end = start + rng.choice([4, 6, 8, 8, 9, 10, 12]) * 60
    pinned = [(start + 150, start + 165)] if rng.random() < 0.1 else []
    return Agent(f"Agent {number}", languages, start, end, pinned, rng.choice([[], PRAYERS]))


def odd_agent(number, most_languages):
    languages = frozenset(rng.sample(LANGUAGES[:3], rng.randint(1, most_languages)))
    start = rng.choice([9, 11, 21]) * 60 + rng.randrange(90)
    end = start + rng.randrange(360, 480)
    pin = start + rng.randrange(100, 140)
    pinned = [(pin, pin + rng.randint(5, 15))] if rng.random() < 0.4 else []
    prayers = [(start + at) % DAY for at in rng.sample(range(500), rng.randrange(5))]
    return Agent(f"Agent {number}", languages, start, end, pinned, prayers)


def write_roster(agents):
    with open("roster.csv", "w") as file:
        print("agent,languages,start,end,pinned,prayers", file=file)
        for agent in agents:
            pinned = ";".join(f"{clock(start)}-{clock(end)}" for start, end in agent.pinned)
            cells = [agent.name, ";".join(sorted(agent.languages)), clock(agent.start)]
            cells += [clock(agent.end), pinned, ";".join(map(clock, agent.prayers))]
            print(",".join(cells), file=file)


def write_forecast(agents, calls_per_agent):
    """Writes a demand that rises and falls around what the roster can handle. Returns the needs."""
    staff = collections.Counter()
    for agent in agents:
        for quarter in range(agent.start // 15, agent.end // 15):
            for language in agent.languages:
                staff[quarter % 96, language] += 1 / len(agent.languages)

    needs = collections.Counter()
    with open("forecast.csv", "w") as file:
        print("time,language,calls,handle_seconds", file=file)
        for (quarter, language), count in sorted(staff.items()):
            calls = round(count * calls_per_agent * (0.76 + 0.12 * math.sin(quarter * 0.8)))
            print(f"{clock(quarter * 15)},{language},{calls},180", file=file)
            needs[quarter, language] = workforce.agents_needed(calls, 180)
    return needs


def check_card(agent, card, old_breaks, max_stretch):
    """Returns the card's breaks."""
    assert card.startswith(f"{agent.name} ("), card
    assert f"{clock(agent.start)}-{clock(agent.end)}  shift" in card, card

    breaks = []
    for line in re.findall(r"(\d\d):(\d\d)-(\d\d:\d\d)  (\d+)-minute", card):
        start = agent.start + (int(line[0]) * 60 + int(line[1]) - agent.start) % DAY
        breaks.append((start, start + int(line[3])))
        assert clock(breaks[-1][1]) == line[2] and breaks[-1][1] <= agent.end, card

    off = minutes_in(breaks)
    assert len(off) == len(minutes_in(old_breaks)), card
    assert all(pin in breaks for pin in agent.pinned), card
    assert longest_stretch(agent, breaks) <= max_stretch, card

    owned_up = re.findall(r"NO BREAK could be fitted for the (\S+) prayer", card)
    assert sorted(owned_up) == sorted(map(clock, missed_prayers(agent, breaks))), card
    return breaks


def minutes_in(breaks):
    return {minute for start, end in breaks for minute in range(start, end)}


def longest_stretch(agent, breaks):
    off = minutes_in(breaks)
    day = "".join(" " if minute in off else "w" for minute in range(agent.start, agent.end))
    return max(map(len, day.split()))


def missed_prayers(agent, breaks):
    def is_free(at):
        on_break = any(start <= at and at + 10 <= end for start, end in breaks)
        return at + 10 <= agent.start or on_break or at >= agent.end

    times = [time + days * DAY for time in agent.prayers for days in (-1, 0, 1)]
    return [time for time in times if not any(map(is_free, range(time, time + 31)))]


def subsets(languages):
    sizes = range(len(languages) + 1)
    return [frozenset(each) for size in sizes for each in itertools.combinations(languages, size)]


@functools.cache
def count_minute(working, needs):
    """Returns the least total shortage, and each language's share if agents could be divided."""
    excess = {
        subset: sum(need for language, need in needs if language in subset)
        - sum(count for spoken, count in working if spoken & subset)
        for subset in subsets(LANGUAGES)
    }

    # The set of queues that lacks the most per queue gets all who could help it, and so on down.
    shares = {}
    while len(shares) < len(LANGUAGES):
        done = frozenset(shares)
        means = {
            group: fractions.Fraction(excess[done | group] - excess[done], len(group))
            for group in subsets([each for each in LANGUAGES if each not in done])[1:]
        }
        worst = max(means, key=means.get)
        shares |= dict.fromkeys(worst, max(means[worst], 0))

    # By Hall's theorem, the total is the most that any set of queues needs beyond its helpers.
    return max(excess.values()), shares


def count_day(agents, days, needs):
    """Returns the day's total shortage, and each language's share of each minute."""
    working = [collections.Counter() for _ in range(DAY)]
    for agent, breaks in zip(agents, days):
        for minute in set(range(agent.start, agent.end)) - minutes_in(breaks):
            working[minute % DAY][agent.languages] += 1

    counts = [
        count_minute(
            frozenset(working[minute].items()),
            tuple((language, needs[minute // 15, language]) for language in LANGUAGES),
        )
        for minute in range(DAY)
    ]
    shares = {language: [share[language] for _, share in counts] for language in LANGUAGES}
    return sum(total for total, _ in counts), shares


def check_share(printed, combine, shares, where):
    """A share is only a fraction where a bilingual agent's queues tie, and then goes either way."""
    low, high = combine(map(math.floor, shares)), combine(map(math.ceil, shares))
    assert low <= printed <= high, (where, printed, low, high)


def check_table(table, needs, plans):
    """`plans` has the shares under the old plan and the new. Returns the languages in the table."""
    names, headings, *lines = table.splitlines()
    languages = names.split()
    called = [key for key, need in needs.items() if need > 0]
    quarters = sorted({quarter for quarter, _ in called})
    assert sorted(languages) == sorted({language for _, language in called}), names

    sums = []
    for quarter, line in zip(quarters, lines, strict=True):
        time, *cells = line.replace(".", "0").replace("#", "").split()
        rows = list(zip(*[map(int, cells)] * 3, strict=True))
        assert time == clock(quarter * 15), line
        for language, (need, *worst) in zip(languages, rows, strict=True):
            assert need == needs[quarter, language], line
            for printed, shares in zip(worst, plans):
                check_share(printed, max, shares[language][quarter * 15 :][:15], (line, language))
        sums.append([sum(row[1] for row in rows), sum(row[2] for row in rows)])

    scale = max(20, *map(max, sums))
    middle = headings.index("new, in all")
    for line, both in zip(lines, sums):
        bars = [line[:middle].count("#"), line[middle:].count("#")]
        assert bars == [math.ceil(count * 20 / scale) for count in both], line
    return languages


def run_program(max_stretch, *options):
    command = [os.environ["PROGRAM"], "roster.csv", "forecast.csv", "--save", "cards.csv", *options]
    command += [] if max_stretch == 180 else ["--max-stretch", str(max_stretch)]
    return subprocess.run(command, capture_output=True, text=True)


def fixed_breaks(agent):
    return workforce.place_breaks(agent.start, agent.end, agent.pinned)


def check_report(report, agents, old, needs, max_stretch):
    """Returns the new days, and the total shortage under the old plan and under the new."""
    _, *cards, _, table, last = report.split("\n\n")
    new = [
        check_card(agent, card, fixed_breaks(agent), max_stretch)
        for agent, card in zip(agents, cards, strict=True)
    ]
    totals, plans = zip(*(count_day(agents, days, needs) for days in (old, new)))
    languages = check_table(table, needs, plans)

    figures = {
        label: [int(figure.replace(",", "")) for figure in both]
        for label, *both in (line.rsplit(None, 2) for line in last.splitlines()[1:])
    }
    for column, days in enumerate((old, new)):
        printed = {each: figures[f"Agent-minutes short in {each}"][column] for each in languages}
        for language, minutes in printed.items():
            check_share(minutes, sum, plans[column][language], language)
        assert sum(printed.values()) == totals[column], (last, totals)
        assert figures["Agent-minutes short in all"][column] == totals[column], (last, totals)

        missed = sum(len(missed_prayers(*each)) for each in zip(agents, days))
        overworked = sum(longest_stretch(*each) > max_stretch for each in zip(agents, days))
        assert figures["Prayer times missed"][column] == missed, (last, missed)
        assert figures["Agents over the allowed stretch"][column] == overworked, (last, overworked)
    return new, totals


def listed(breaks, separator):
    return separator.join(f"{clock(start)}-{clock(end)}" for start, end in breaks)


def cards_file(days):
    return "agent,breaks\n" + "".join(f"{name},{listed(day, ';')}\n" for name, day in days.items())


def check_center(agents, calls_per_agent, max_stretch, now):
    """Returns the total shortage under the old plan and under the first new one."""
    write_roster(agents)
    needs = write_forecast(agents, calls_per_agent)
    run = run_program(max_stretch)
    assert run.returncode == 0, run.stderr
    old = [fixed_breaks(agent) for agent in agents]
    new, totals = check_report(run.stdout, agents, old, needs, max_stretch)

    handed = {agent.name: day for agent, day in zip(agents, new)}
    assert pathlib.Path("cards.csv").read_text() == cards_file(handed)

    # A card that was legal this morning still is, unless it or its shift has changed.
    present, cards = disturbed(agents, handed)
    left_out, _ = check_replan(present, cards, needs, max_stretch, now, 0)
    upset = set(left_out)
    for notice in [45, 2880]:
        stuck, hurried = check_replan(present, cards, needs, max_stretch, now, notice)
        assert set(stuck) <= set(left_out), (notice, stuck)
        upset.update(hurried)

    for agent in present:
        if agent.name in upset:
            assert agent not in agents or cards.get(agent.name) != handed[agent.name], agent
    return totals


def disturbed(agents, handed):
    """Returns the roster and the cards, once some have left, come late or taken a long break."""
    draw = random.Random(len(agents))
    present, cards = [], dict(handed)
    for agent in agents:
        event = draw.randrange(12)
        if event == 0:
            continue
        if event == 1:
            del cards[agent.name]
        if event == 2 and not agent.pinned:
            agent = agent._replace(start=agent.start + 50, end=agent.end + draw.choice([-50, 50]))
        if event == 3:
            (start, end), *later = cards[agent.name]
            cards[agent.name] = later + [(start - 4, end)]
        present.append(agent)
    return present, cards


def held_by(agent, handed):
    row = handed.get(agent.name, [])
    return sorted((start, end) for start, end in row if agent.start <= start and end <= agent.end)


def check_replan(agents, handed, needs, max_stretch, now, notice):
    """Returns the names of those who have no card, and of those whose notice wasn't kept."""
    write_roster(agents)
    saved = pathlib.Path("cards.csv")
    saved.write_text(cards_file(handed))
    time = f"{now // 60}:{now % 60:02}"
    options = ["--cards", "cards.csv", "--now", time] + ["--notice", str(notice)] * (notice > 0)
    run = run_program(max_stretch, *options)
    left_out = re.findall(r"^NO CARD for (.*), who", run.stdout, re.MULTILINE)
    assert run.returncode == (1 if left_out else 0), run.stderr
    *blocks, changes, report = run.stdout.split("\n\n", len(left_out) + 1)

    carded = [agent for agent in agents if agent.name not in left_out]
    old = [held_by(agent, handed) for agent in carded]
    new, _ = check_report(report, carded, old, needs, max_stretch)

    lines, days, hurried = [], dict(handed), []
    for agent, held, day in zip(carded, old, new):
        past = {rest for rest in held + agent.pinned if rest[0] < now}
        assert past == {rest for rest in day if rest[0] < now}, (agent, held, day)
        if any(now <= start < now + notice for start, _ in set(held) ^ set(day)):
            hurried.append(agent.name)

        row = handed.get(agent.name, [])
        if set(row) != set(day):
            went = listed([rest for rest in row if rest not in day], ", ") or "none"
            came = listed([rest for rest in day if rest not in row], ", ") or "none"
            lines.append(f"  {agent.name}: was {went}; now {came}")
        days[agent.name] = day

    assert hurried == re.findall(r"warning: (.*)'s breaks have to change during", run.stderr)

    names = [agent.name for agent in agents]
    lines += [f"  {name}: no longer on the roster" for name in handed if name not in names]
    heading = f"CHANGES, as of {time}" + f" ({notice}-minute notice)" * (notice > 0)
    assert changes.splitlines() == [heading] + lines, changes
    expected_file = cards_file({name: days[name] for name in names if name in days})
    assert saved.read_text() == expected_file

    again = run_program(max_stretch, *options)
    assert again.stdout.split("\n\n")[: len(blocks) + 1] == blocks + [heading + "\n  None."]
    assert saved.read_text() == expected_file
    return left_out, hurried


before, after = check_center([random_agent(number) for number in range(1000)], 5, 180, 680)
assert after < before / 2, (before, after)

# Where everyone speaks one language there are no ties, so every figure is checked exactly.
for most_languages, max_stretch in itertools.product([1, 2, 3], [140, 160, 180]):
    agents = [odd_agent(number, most_languages) for number in range(30)]
    check_center(agents, 3, max_stretch, now=[650, 797, 1460][most_languages - 1])
