#!/usr/bin/env python3
"""Runs the built program on whole seasons, and checks what it prints against the spec's rules.

The checks use only the files and the printed plan, so they also cover the reading and the wording.
"""
import os
import random
import re
import subprocess
from datetime import date, timedelta

TODAY = date(2027, 6, 10)
NIGHT = timedelta(1)
HOOKUPS = ["", "power", "water power", "water power sewer"]
MIXED_SITES = dict(lengths=[20, 30, 45], hookups=HOOKUPS)
ALIKE_SITES = dict(lengths=[45], hookups=HOOKUPS[-1:])


def nights(party):
    return [party["arrive"] + NIGHT * n for n in range((party["depart"] - party["arrive"]).days)]


def suits(site, party):
    return (party["vehicle_length"] <= site["max_length"]
            and set(party["hookups"].split()) <= set(site["hookups"].split()))


def make_season(site_count, day_count, lengths, hookups):
    """Takes requests in no order, as a campground does, and gives each a site that's free."""
    rng = random.Random(site_count)
    sites = {f"S{n}": dict(site=f"S{n}", max_length=rng.choice(lengths),
                           hookups=rng.choice(hookups)) for n in range(site_count)}
    names, parties, booked = list(sites), {}, set()
    for number in range(site_count * day_count // 4):
        arrive = TODAY + NIGHT * rng.randrange(-10, day_count)
        party = dict(id=f"R{number}", arrive=arrive,
                     depart=arrive + NIGHT * rng.choice([1, 2, 2, 2, 3, 3, 4, 7, 14]),
                     vehicle_length=rng.choice([0, 18, 20, 28.5, 40]), hookups=rng.choice(HOOKUPS),
                     guaranteed=rng.choice(["yes", "no", "no", "no", "no"]))
        wanted = nights(party)
        for name in rng.choices(names, k=40):
            if suits(sites[name], party) and not any((name, night) in booked for night in wanted):
                booked.update((name, night) for night in wanted)
                parties[party["id"]] = dict(party, site=name)
                break
    return sites, parties


def save(path, rows):
    rows = list(rows.values())
    with open(path, "w") as file:
        for cells in [rows[0].keys()] + [row.values() for row in rows]:
            print(*cells, sep=",", file=file)


def gaps(parties):
    taken = [(party["site"], night) for party in parties.values() for night in nights(party)]
    booked = set(taken)
    assert len(booked) == len(taken), "a site is booked twice"
    return {(str(night - NIGHT), site) for site, night in booked
            if night > TODAY and (site, night - NIGHT) not in booked
            and (night - NIGHT == TODAY or (site, night - 2 * NIGHT) in booked)}


def in_order(gaps, sites):
    """Sorts gaps by night, and then as their sites are in the file."""
    names = list(sites)
    return sorted(gaps, key=lambda gap: (gap[0], names.index(gap[1])))


def rows_under(title, output):
    found = re.search(rf"^{title}.*\n.*\n((?:  .*\n)*)", output, re.MULTILINE)
    return [tuple(line.split()) for line in found[1].splitlines()] if found else []


def check_season(site_count, day_count, kind=MIXED_SITES):
    sites, parties = make_season(site_count, day_count, **kind)
    save("sites.csv", sites)
    save("reservations.csv", parties)
    command = [os.environ["PROGRAM"], "sites.csv", "reservations.csv", "--today", str(TODAY)]
    output = subprocess.run(command, check=True, stdout=subprocess.PIPE, text=True).stdout

    before = gaps(parties)
    moves = rows_under("Moves", output)
    for name, arrive, depart, source, target in moves:
        party = parties[name]
        assert (arrive, depart, source) == (str(party["arrive"]), str(party["depart"]), party["site"])
        assert party["guaranteed"] == "no" and party["arrive"] > TODAY, f"{name} may not move"
        assert target != source and suits(sites[target], party), f"{name} can't go to {target}"
        party["site"] = target

    moved = {move[0] for move in moves}
    by_arrival = sorted(parties, key=lambda name: parties[name]["arrive"])
    assert [move[0] for move in moves] == [name for name in by_arrival if name in moved]

    after = gaps(parties)
    assert rows_under("Gaps closed", output) == in_order(before - after, sites)
    assert rows_under("Gaps created", output) == in_order(after - before, sites)
    assert rows_under("Gaps that remain", output) == in_order(before & after, sites)

    summary = output.splitlines()[0]
    print(f"{site_count} sites, {len(parties)} reservations: {summary}")
    assert summary == (f"Moving {len(moves):,} parties takes the one-night gaps"
                       f" from {len(before):,} to {len(after):,}.")
    return len(before), len(after), len(moves)


if __name__ == "__main__":
    check_season(5, 365)
    check_season(15, 120)
    check_season(15, 120, ALIKE_SITES)

    # With this many sites, a working search closes nearly every gap, at about a move each.
    gaps_before, gaps_after, move_count = check_season(200, 365)
    assert gaps_after < gaps_before * 0.1
    assert move_count < (gaps_before - gaps_after) * 1.1
