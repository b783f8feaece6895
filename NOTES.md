# Notes

## Open questions about the spec
None.

## Rules that must always hold
1. Every party keeps its dates, and spends its whole stay on one site.
2. Nobody is put on a site that's too short for their vehicle, or lacks a hookup that they need.
3. No site is booked twice for a night.
4. A guaranteed booking never moves, and nor does a guest who has already arrived.
5. A plan is offered only if it leaves fewer one-night gaps overall, counting tonight's and any that it
   creates.
6. The gaps that are shown as closed, created and remaining are the real ones, and none is left out.
7. The moves that are shown are the plan's own, each once.
8. No site, and no stay that ends today or later, is lost or altered as the files are read.
9. Files that keep the rules are accepted, and a proposal that keeps them and has fewer gaps is offered.
10. A cell that spans lines is refused if it has as many commas as separate the header's columns. So two
    stray quotes never hide a booking or a site among rows that have all their cells.
11. A guest's bookings in a row on one site, under one name, never move.
12. Any choice of a plan's steps, made in any order with the rest skipped, books no site twice, and lowers
    the gaps by exactly the sum that their titles give.
13. Every move is in exactly one step, and every step saves at least one gap, with or without `--steps`.
14. No plan moves more parties than `--max-moves`, or anyone who arrives before `--move-from` or after
    `--move-until`.
15. A party that refused never moves.
16. Every move that's shown with `--refused` is in the plan without it, to the same site.
17. Every move of the plan without `--refused` is shown, refused or listed as called off, and only one of
    those.
18. Adding a site that suits no party that's free to move changes no move.

## Other rules
- A party that's due today counts as arrived, since the files don't say who has checked in.
- Bookings that already break a rule, with a site booked twice or a party on a site that doesn't suit
  it, are refused. That goes even for a guest who has arrived, or leaves today.
- "Fewer people" is counted in parties, since the files don't give a party's size. One gap fewer is
  worth any number of moves.
- A stay that ended before today needs a readable row, with its dates in order, and is then ignored.
  So it may name a site that no longer exists.
- A blank length or guarantee is refused, and never taken for 0 or "no". `y`, `n`, `true`, `false`,
  `t`, `f`, `on`, `off`, `1` and `0` will also do for a guarantee.
- An empty line is skipped, and so is a full row of blank cells. Any other row with too few or too many
  cells is refused, even a line of spaces. Rows below that, or below a quote that CSV doesn't allow,
  aren't checked.
- The limit on commas in a cell that spans lines is settled, since a lower one would refuse more real
  notes. Stray quotes can still hide a row that's short of a cell, or whose commas more quotes take in.
- A header that spans lines, with no rows below it, is refused if its first line names every column
  that's needed and its second has as many commas, since that line could be a row.
- A carriage return by itself, inside quotes, counts as a line break.
- A file that has two columns of the same name is refused, even if neither is used.
- Two sites can't share a name, and two reservations that aren't in the past can't share an id. A
  group that has several sites needs an id for each.
- Column, site, hookup and guest names are compared without regard to case or the spaces around them.
  Ids are compared with their case. Only in guests' names are `I`, `ı`, `İ` and `i` all one letter.
- A `guest` column gets no warning, even if all its names are blank. A file without one gets the warning
  even if it has no bookings, but not in a run that ends with a mistake and no report.
- Whether a guest's bookings are in a row is judged on the bookings as given, before any plan.
- Hookups are separated by spaces, commas or semicolons, and `none` means none. One doesn't stand in
  for another, so a site that offers both 30amp and 50amp has to list both.
- There's no fixed list of hookups. Any word is one, even in a remark such as `sewer broken`.
- In the rule on `no` and the like in a cell of hookups, letters and digits of any alphabet count, and
  an accent is part of its letter, even if it's typed as a separate character.
- A stay of one night is accepted, and may be moved to fill a gap.
- Moves, and those that are called off, are listed by arrival date, and then in the order of the file of
  reservations. Gaps are listed by night, and then in the order of the file of sites.
- The plan "without `--max-moves`", which a limited plan is compared with, has the same dates to move
  from and until.
- A site suits a party by its length and hookups alone. So one that suits a party that's free to move
  counts toward the five that are solved exactly, even if it's taken on all of that party's nights.
- Bookings with no gaps get the usual line that says so, whatever the limits.
- A refusal also takes out each move that needed the refusing party's site, and each that needed one of
  those parties' sites, and so on. Then it takes out each step of what's left that saves no gap. Every
  other move stands, even one that only made room, if its step still saves a gap.
- It's settled that a step that saves nothing goes whole, even if part of it would save a gap, and that
  `--refused` needs the first run's files.
- All of a run's refusals are taken together. So a move that was dropped with a step that saved nothing
  can come back when another party in that step refuses.
- `--refused` ignores any kind of space around an id, there or in the file. So two ids that differ only
  by a no-break space at one end, and look the same in the report, are refused together.
- Every id that `--refused` doesn't know is named, once, whether or not there's a plan.
