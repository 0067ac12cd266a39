"""Carries out the steps as they're printed, and checks every rule against the text.

It works out the old module's plan for itself, so it shares no code with the program.
"""
import collections
import re

from sites import retune

# One radio's channel before and after a step, which is None while it's off.
Step = collections.namedtuple("Step", "cell before after")

Column = collections.namedtuple("Column", "retuned twice off locked stranded barred", defaults=[None])
ROWS = Column(
    "Radios retuned", "Radios retuned twice", "Radios switched off temporarily",
    "Locked radios disturbed", "Cells left without a channel", "Cells left on a barred channel",
)


def wording(site, step):
    cell, before, after = step
    name = cell if cell in site.start else f"new cell {cell}"
    if not after:
        return f"Switch off {name}"
    if before:
        return f"Retune {cell} from channel {before} to {after}"
    if cell in site.start:
        return f"Switch {cell} back on, on channel {after}"
    return f"Switch on {name} on channel {after}"


def follow(site, listing, live):
    """Carries out a list of printed steps on `live`, and returns them. Each has to be safe."""
    lines = [] if listing == "Nothing has to change." else listing.splitlines()
    steps, marks = [], collections.defaultdict(list)
    for number, line in enumerate(lines, 1):
        action = line.removesuffix(" (temporarily)")
        cell = re.match(r"\d+\. (?:Retune|Switch(?: on| off)?(?: new cell)?) (\S+)", action)[1]
        after = None if ". Switch off " in action else int(action.split()[-1])
        step = Step(cell, live.pop(cell, None), after)
        assert action == f"{number}. {wording(site, step)}" and cell not in site.locked, line
        if after is None:
            assert step.before, line
        else:
            assert 1 <= after <= site.band and not site.is_barred(cell, after), line
            assert site.is_clear(cell, after, live), line
            live[cell] = after
        steps.append(step)
        marks[cell].append(action != line)

    for cell, (*earlier, last) in marks.items():
        assert all(earlier) and not last, f"all but the last step of {cell} should be temporary"
    return steps


def outage_line(names):
    return "Switched off temporarily: " + ", ".join(names)


def carry_out(site, printed):
    """Checks the plan and the table, and returns the table's two columns."""
    listing, summary, totals = printed.split("\n\n")
    live = dict(site.start)
    steps = follow(site, listing, live)
    assert sorted(live) == sorted(site.cells)
    assert all(site.is_clear(*each, live) and not site.is_barred(*each) for each in live.items())

    were_off = [step.cell for step in steps if not step.after]
    assert all(cell in site.start for cell in were_off), were_off
    assert summary.splitlines()[0] == (outage_line(were_off) if were_off else "No radio has to be switched off.")

    retuned = sum(live[cell] != channel for cell, channel in site.start.items())
    times_tuned = collections.Counter(step.cell for step in steps if step.after)
    twice = sum(times > 1 for times in times_tuned.values())
    ours, theirs = read_columns(site, totals)
    assert ours == Column(retuned, twice, len(were_off), 0, 0, barred=0 if site.bars else None), totals
    check_old_column(site, theirs)
    return ours, theirs


def read_columns(site, totals):
    header, *lines = totals.splitlines()
    assert header.split() == "This plan Old module".split(), header
    labels, ours, theirs = zip(*(line.rsplit(maxsplit=2) for line in lines))
    assert labels == (ROWS if site.bars else ROWS[:-1]), totals
    return Column(*map(int, ours)), Column(*map(int, theirs))


def check_old_column(site, printed):
    start, plan = site.start, {}
    for cell in site.cells:
        if channel := next(site.clear_channels(cell, plan), None):
            plan[cell] = channel

    movers = [cell for cell in start if cell in plan and plan[cell] != start[cell]]
    assert printed.retuned == len(movers), printed
    assert printed.locked == sum(plan.get(cell) != start[cell] for cell in site.locked), printed
    assert printed.stranded == len(site.cells) - len(plan), printed
    assert not site.bars or printed.barred == sum(site.is_barred(*each) for each in plan.items()), printed

    # Which radios step aside is the program's choice. But one has to wherever two wait for each
    # other, and only those that a ring holds up may.
    waits = {
        cell: {
            other for other, gap in site.gaps[cell].items()
            if other in start and abs(plan[cell] - start[other]) < gap
        }
        for cell in movers
    }
    paired = set()
    for cell in movers:
        for other in sorted(waits[cell]):
            if cell in waits.get(other, ()) and not paired & {cell, other}:
                paired |= {cell, other}
    held_up = set(movers)
    while free := {cell for cell in held_up if not waits[cell] & held_up}:
        held_up -= free
    assert len(paired) // 2 <= printed.twice + printed.off <= len(held_up), printed


def back_out(site, printed):
    """Runs it again with --back-out, and carries that out too. Returns the radios that stay."""
    both = retune(site, "--back-out")
    assert both.startswith(printed + "\nTo back out:\n")
    listing, summary = both.removeprefix(printed + "\nTo back out:\n").split("\n\n")

    start, live = site.start, dict(site.start)
    plan = follow(site, printed.split("\n\n")[0], live)
    back = follow(site, listing, live)
    assert sorted(live) == sorted(start)

    staying = {cell: live[cell] for cell in site.cells if live.get(cell) != start.get(cell)}
    for cell in staying:
        assert site.is_barred(cell, start[cell]) or not site.is_clear(cell, start[cell], live), cell
    opposites = [Step(cell, after, before) for cell, before, after in reversed(plan) if cell not in staying]
    assert [step.cell for step in back] == [step.cell for step in opposites]
    assert staying or back == opposites

    were_off = [step.cell for step in back if not step.after and step.cell in start]
    expected = [outage_line(were_off)] if were_off else []
    if staying:
        where = (f"{cell} stays on channel {live[cell]} instead of {start[cell]}" for cell in staying)
        expected.append(f"Not as it was, to avoid a clash or a barred channel: {', '.join(where)}.")
    else:
        expected.append("Everything is then as it was.")
    assert summary.splitlines() == expected, summary
    return set(staying)
