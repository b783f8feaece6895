#!/usr/bin/env python3
"""Runs the built program on whole seasons, and checks what it prints against the spec's rules.

The checks use only the files and the printed plan, so they also cover the reading and the wording.
"""
import os
import random
import re
import subprocess
from collections import defaultdict
from datetime import date, timedelta

TODAY = date(2027, 6, 10)
NIGHT = timedelta(1)
HOOKUPS = ["", "power", "water power", "water power sewer"]
MIXED_SITES = dict(lengths=[20, 30, 45], hookups=HOOKUPS)
ALIKE_SITES = dict(lengths=[45], hookups=HOOKUPS[-1:])


def nights(party):
    return [party["arrive"] + NIGHT * n for n in range((party["depart"] - party["arrive"]).days)]


def suits(site, party):
    return (party["vehicle_length"] <= site["max_length"]
            and set(party["hookups"].split()) <= set(site["hookups"].split()))


def make_season(site_count, day_count, lengths, hookups):
    """Takes requests in no order, as a campground does, and gives each a site that's free."""
    rng = random.Random(site_count)
    sites = {f"S{n}": dict(site=f"S{n}", max_length=rng.choice(lengths),
                           hookups=rng.choice(hookups)) for n in range(site_count)}
    names, parties, booked = list(sites), {}, set()
    for number in range(site_count * day_count // 4):
        arrive = TODAY + NIGHT * rng.randrange(-10, day_count)
        party = dict(id=f"R{number}", arrive=arrive,
                     depart=arrive + NIGHT * rng.choice([1, 2, 2, 2, 3, 3, 4, 7, 14]),
                     vehicle_length=rng.choice([0, 18, 20, 28.5, 40]), hookups=rng.choice(HOOKUPS),
                     guaranteed=rng.choice(["yes", "no", "no", "no", "no"]))
        wanted = nights(party)
        for name in rng.choices(names, k=40):
            if suits(sites[name], party) and not any((name, night) in booked for night in wanted):
                booked.update((name, night) for night in wanted)
                parties[party["id"]] = dict(party, site=name)
                break
    return sites, parties


def save(path, rows):
    rows = list(rows.values())
    with open(path, "w") as file:
        for cells in [rows[0].keys()] + [row.values() for row in rows]:
            print(*cells, sep=",", file=file)


def gaps(parties):
    taken = [(party["site"], night) for party in parties.values() for night in nights(party)]
    booked = set(taken)
    assert len(booked) == len(taken), "a site is booked twice"
    return {(str(night - NIGHT), site) for site, night in booked
            if night > TODAY and (site, night - NIGHT) not in booked
            and (night - NIGHT == TODAY or (site, night - 2 * NIGHT) in booked)}


def in_order(gaps, sites):
    """Sorts gaps by night, and then as their sites are in the file."""
    names = list(sites)
    return sorted(gaps, key=lambda gap: (gap[0], names.index(gap[1])))


def tables_under(title, output):
    found = re.findall(rf"^{title}.*\n.*\n((?:  .*\n)*)", output, re.MULTILINE)
    return [[tuple(line.split()) for line in table.splitlines()] for table in found]


def rows_under(title, output):
    return [row for table in tables_under(title, output) for row in table]


def check_steps(parties, output):
    """Makes the steps in a random order, and checks each against its title and its gaps."""
    titles = re.findall(r"^Step (\d+), for (\d+) gaps? fewer", output, re.MULTILINE)
    assert [int(number) for number, _ in titles] == list(range(1, len(titles) + 1))
    closed, created = rows_under("Gaps closed", output), rows_under("Gaps created", output)
    by_site = defaultdict(dict)
    for name, party in parties.items():
        by_site[party["site"]][name] = party

    steps = list(zip(titles, tables_under("Step", output)))
    random.Random(1).shuffle(steps)
    for (number, saving), moves in steps:
        touched = {site for move in moves for site in move[3:]}
        before = set().union(*(gaps(by_site[site]) for site in touched))
        for name, _, _, source, target in moves:
            by_site[target][name] = dict(by_site[source].pop(name), site=target)
        after = set().union(*(gaps(by_site[site]) for site in touched))
        assert len(before) - len(after) == int(saving) > 0
        assert before - after == {row[:2] for row in closed if row[2] == number}
        assert after - before == {row[:2] for row in created if row[2] == number}


def run(command):
    """The seasons have no guests' names, so each run warns of that, and of nothing else."""
    outcome = subprocess.run(command, capture_output=True, text=True)
    assert outcome.returncode == 0, outcome.stderr
    assert re.fullmatch(r".* has no column named guest, .*\n", outcome.stderr), outcome.stderr
    return outcome.stdout


def run_with_refusals(command, share):
    """Has a share of the plan's parties refuse, and compares the two reports' steps."""
    whole = tables_under("Step", run(command))
    names = [move[0] for step in whole for move in step]
    refused = set(random.Random(1).sample(names, round(share * len(names))))
    output = run(command + [f"--refused={name}" for name in sorted(refused)])

    left = tables_under("Step", output)
    moves = {move for step in left for move in step}
    assert moves < {move for step in whole for move in step}
    assert not any(move[0] in refused for move in moves)
    assert all(step in left for step in whole if not any(move[0] in refused for move in step))

    # Every other move is called off, and its party stays on the site that it was to leave.
    dropped = [move for step in whole for move in step if move not in moves]
    assert (sorted(rows_under("Moves called off", output))
            == sorted(move[:4] for move in dropped if move[0] not in refused))
    return output


def check_season(site_count, day_count, kind=MIXED_SITES, steps=False, refusing=0, **limits):
    sites, parties = make_season(site_count, day_count, **kind)
    save("sites.csv", sites)
    save("reservations.csv", parties)
    command = [os.environ["PROGRAM"], "sites.csv", "reservations.csv", "--today", str(TODAY)]
    command += [f"--{name.replace('_', '-')}={value}" for name, value in limits.items()]
    command += ["--steps"] if steps else []
    output = run_with_refusals(command, refusing) if refusing else run(command)

    if steps:
        check_steps(parties, output)

    before = gaps(parties)
    tables = tables_under("Step" if steps else "Moves, to be made", output)
    moves = [move for table in tables for move in table]
    assert len(moves) <= limits.get("max_moves", len(parties))
    for name, arrive, depart, source, target in moves:
        party = parties[name]
        assert (arrive, depart, source) == (str(party["arrive"]), str(party["depart"]), party["site"])
        assert party["guaranteed"] == "no" and party["arrive"] > TODAY, f"{name} may not move"
        assert limits.get("move_from", date.min) <= party["arrive"] <= limits.get("move_until", date.max)
        assert target != source and suits(sites[target], party), f"{name} can't go to {target}"
        party["site"] = target

    assert len({move[0] for move in moves}) == len(moves)
    by_arrival = sorted(parties, key=lambda name: parties[name]["arrive"])
    position = {name: at for at, name in enumerate(by_arrival)}
    positions = [[position[move[0]] for move in table] for table in tables]
    assert positions == sorted(sorted(table) for table in positions)

    after = gaps(parties)
    for title, changed in [("Gaps closed", before - after), ("Gaps created", after - before)]:
        shown = [row[:-1] if steps else row for row in rows_under(title, output)]
        assert shown == in_order(changed, sites)
    assert rows_under("Gaps that remain", output) == in_order(before & after, sites)

    summary = output.splitlines()[0]
    print(f"{site_count} sites, {len(parties)} reservations: {summary}")
    assert summary == (f"Moving {len(moves):,} parties takes the one-night gaps"
                       f" from {len(before):,} to {len(after):,}.")
    return len(before), len(after), len(moves)


if __name__ == "__main__":
    check_season(5, 365)
    check_season(15, 120)
    check_season(15, 120, ALIKE_SITES)
    check_season(5, 365, ALIKE_SITES, steps=True, max_moves=30)
    check_season(40, 150, steps=True)
    check_season(40, 150, steps=True, max_moves=20,
                 move_from=TODAY + 7 * NIGHT, move_until=TODAY + 30 * NIGHT)
    check_season(5, 365, ALIKE_SITES, steps=True, refusing=0.1, max_moves=40)
    check_season(40, 150, steps=True, refusing=0.3)

    # The best twenty moves of a season close at least two gaps each.
    gaps_before, gaps_after, _ = check_season(40, 150, max_moves=20)
    assert gaps_before - gaps_after >= 40

    # With this many sites, a working search closes nearly every gap, at about a move each.
    gaps_before, gaps_after, move_count = check_season(200, 365)
    assert gaps_after < gaps_before * 0.1
    assert move_count < (gaps_before - gaps_after) * 1.1
