# Reviews

## 2027-01-07, at 5a3d456
One small bug, in reading hookups. No wrong plan was found for files that were read as meant.

### What was tried
- About 40,000 random campgrounds of up to five sites, and 300 of up to twelve, with random dates, limits
  and refusals. A separate checker compared each report's moves, steps and gaps with the rules, with the
  best possible plan (up to five sites), and with all choices of steps and, on the smaller ones, all
  single moves and exchanges (more sites). It found no difference.
- Files that were empty, cut short, doubled, swapped, linked or piped, other encodings and line ends,
  years 1 and 9999, odd lengths, ids, names and options, stray quotes, and a full disk.
- Seasons of up to 42,000 bookings on 500 sites, with none to all of them guaranteed.

Today is 2027-06-10 in every case below.

### Bugs
**1. A denial that isn't followed by a plain space is accepted, and a party is sent to a site without
its hookup.** `<NBSP>` is a no-break space, U+00A0, as in text that's pasted from a web page.

    site,max_length,hookups
    A1,40,water power sewer
    A2,40,no<NBSP>water or sewer

    id,guest,site,arrive,depart,vehicle_length,hookups,guaranteed
    R1,Ann,A1,2027-06-08,2027-06-13,20,,no
    R2,Bo,A1,2027-06-14,2027-06-17,24,sewer,no

- **Right answer:** exit 1, naming line 3 of the sites, as it does with an ordinary space. NOTES.md says
  that a cell is refused if it has `no` among other words.
- **What it did:** it exited with 0, and moved R2, who needs a sewer, to A2. It does the same if A2's cell
  is `sewer no/water yes`.

### For the owner to decide
README.md or NOTES.md names each of the first four, so they aren't counted as bugs.

1. **A refusal can cancel a good move, and a second refusal can bring it back.** A, B and C each take 40,
   with no hookups.

       id,guest,site,arrive,depart,vehicle_length,hookups,guaranteed
       R1,,A,2027-06-13,2027-06-15,20,,no
       R2,,A,2027-06-16,2027-06-18,20,,no
       R3,,C,2027-06-11,2027-06-15,20,,no
       R4,,A,2027-06-09,2027-06-11,20,,no
       R5,,B,2027-06-10,2027-06-13,20,,no

   The plan moves R3 to A, R1 to B and R2 to C. With `--refused R3`, "No moves are left", though R1's move
   alone would close a gap. Add `--refused R2`, and R1 moves to B again. So R1 may be phoned three times,
   and README.md doesn't warn that a move can come back. Nor does a report list the moves that it dropped
   unasked, which are easy to miss in a long plan. Should it keep the useful part, and list the rest?
2. **Four ditto marks can hide a booking whose row has all its cells.** With the sites of example/, this
   is accepted, R4 goes unseen, and R2 is moved onto R4's guaranteed nights. The limit on commas is
   settled, and README.md's warning now mentions this case too.

       id,site,arrive,depart,vehicle_length,hookups,guaranteed,guest,phone,email
       R1,A1,2027-06-08,2027-06-13,20,,no,Ann,1,a
       R2,A1,2027-06-14,2027-06-17,20,,no,Bo,2,b
       R3,A1,2027-06-20,2027-06-23,20,,no,",","
       R4,A2,2027-06-14,2027-06-17,20,,yes,Di,",d

3. **A guest who extends a stay can still be moved halfway, with no warning.** It happens if the column is
   headed `guest_name`, which counts as having no `guest` column, or if one booking has two spaces inside
   the name. Should the report say when there's no `guest` column?
4. **Remarks still count as hookups,** as was settled. A party that needs a sewer is sent to a site marked
   `sewer n/a`, `sewer not-working` or `sewer (broken)`.
5. **A year can take twice as long as README.md's 15 to 50 seconds.** 40,339 bookings on 500 alike sites
   took 103 s, when 95% of weekends were booked from Friday and 60% of weeks from Monday or Tuesday, so
   that most gaps couldn't be closed. slow/speed.py's alike year took 39 s on the same machine. A year
   with 95% of bookings guaranteed took 60 s, and 3,285 bookings on 100 sites with 2,131 gaps took 17 s,
   against README.md's 2 to 6. Is that fast enough?
