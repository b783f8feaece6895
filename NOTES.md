# Notes

## Open questions about the spec
None.

## Rules that must always hold
1. Every party keeps its dates, and spends its whole stay on one site that's long enough for its vehicle
   and has the hookups that it needs.
2. No site is booked twice for a night.
3. These never move: a guaranteed booking, a party that has arrived or is due today, a guest's bookings
   in a row on one site under one name, and a party that refused.
4. No plan moves more parties than `--max-moves`, or anyone who arrives before `--move-from` or after
   `--move-until`.
5. A plan is offered only if it leaves fewer one-night gaps overall, counting tonight's and any that it
   creates.
6. Files that keep the rules are accepted, and a proposal that keeps them and has fewer gaps is offered.
7. The report shows the plan's own moves, each once, and the real gaps that are closed, created and
   remaining, with none left out.
8. Every move is in exactly one step, and every step saves at least one gap, with or without `--steps`.
   Any choice of steps, made in any order with the rest skipped, books no site twice, and lowers the gaps
   by exactly the sum that their titles give.
9. Every move that's shown with `--refused` is in the plan without it, to the same site. Every move of
   that plan is shown, refused or listed as called off, and only one of those.
10. Adding a site that suits no party that's free to move changes no move.
11. No site, and no stay that ends today or later, is lost or altered as the files are read.
12. A cell that spans lines is refused if it has as many commas as separate the header's columns. So two
    stray quotes never hide a booking or a site among rows that have all their cells.

## Other rules
### Rows and columns
- An empty line is skipped, and so is a full row of blank cells. Any other row with too few or too many
  cells is refused, even a line of spaces. Rows below that, or below a quote that CSV doesn't allow,
  aren't checked.
- A header that spans lines, with no rows below it, is refused if its first line names every column
  that's needed and its second has as many commas, since that line could be a row.
- A carriage return by itself, inside quotes, counts as a line break.
- A file that has two columns of the same name is refused, even if neither is used.
- A `guest` column gets no warning, even if all its names are blank. A file without one gets the warning
  even if it has no bookings, but not in a run that ends with a mistake and no report.

### Cells
- Column, site and hookup names are compared without regard to case or the spaces around them. Unlike in
  guests' names, `I`, `ı`, `İ` and `i` aren't all one letter there. Ids are compared with their case.
- A blank length or guarantee is refused, and never taken for 0 or "no". `y`, `n`, `true`, `false`,
  `t`, `f`, `on`, `off`, `1` and `0` will also do for a guarantee.
- One hookup doesn't stand in for another, so a site that offers both 30amp and 50amp has to list both.
- In the rule on `no` and the like in a cell of hookups, letters and digits of any alphabet count, and
  an accent is part of its letter, even if it's typed as a separate character.

### Bookings
- Two sites can't share a name, and two reservations that aren't in the past can't share an id. A
  group that has several sites needs an id for each.
- Bookings that already break a rule, with a site booked twice or a party on a site that doesn't suit
  it, are refused. That goes even for a guest who has arrived, or leaves today.
- A stay that ended before today needs a readable row, with its dates in order, and is then ignored.
  So it may name a site that no longer exists.
- A stay of one night is accepted, and may be moved to fill a gap.
- Whether a guest's bookings are in a row is judged on the bookings as given, before any plan.

### Plans and reports
- A site suits a party by its length and hookups alone. So one that suits a party that's free to move
  counts toward the five that are solved exactly, even if it's taken on all of that party's nights.
- The plan "without `--max-moves`", which a limited plan is compared with, has the same dates to move
  from and until.
- Moves, and those that are called off, are listed by arrival date, and then in the order of the file of
  reservations. Gaps are listed by night, and then in the order of the file of sites.
- Bookings with no gaps get the usual line that says so, whatever the limits.

### Refusals
- All of a run's refusals are taken together, and only then are the steps of what's left judged. A step
  that saves no gap goes whole, even if part of it would save one. A step that saves a gap stands whole,
  even with a move that only made room.
- `--refused` ignores any kind of space around an id, there or in the file. So two ids that differ only
  by a no-break space at one end, and look the same in the report, are refused together.
- Every id that `--refused` doesn't know is named, once, whether or not there's a plan.
