# Reviews

## 2027-01-07, second review, at e6ddcd4
Two small bugs, both in reading text that isn't ASCII. No plan broke a rule for files that were read as
meant. The code is the same as in the first review, below, so its findings still stand.

### What was tried
- 1,726 random campgrounds of 6 to 40 sites, in 5,335 runs, with stays of 1 to 60 nights, extended stays,
  dates, limits and refusals. A separate checker tried each step, and for plans without refusals, every
  single move and exchange, and the best choice of whole steps. It found no broken promise.
- A known plan hidden among hundreds of other sites, limits that differ by one, and `--refused` after
  small changes to the files.
- Times with seasonal guests, one-night stays, a gap after every stay, three years on five sites, and
  500,000 past stays. Limits from 20 moves to one short of the whole plan kept within README.md's
  "about twice as long", or took under 0.1 s.
- Ids such as `#1001`, `-5` and `a,b` through `--refused`, line breaks and terminal escapes in names,
  blank and repeated columns, and repeated or empty options.

Today is 2027-06-10 in every case below.

### Bugs
**1. A guest who extends a stay is moved halfway, if the name has a Turkish `ı` and one booking is in
capitals.** A1 and A2 each take 40, with no hookups.

    id,guest,site,arrive,depart,vehicle_length,hookups,guaranteed
    R1,YILMAZ,A1,2027-06-08,2027-06-13,20,,no
    R2,Yılmaz,A1,2027-06-13,2027-06-15,20,,no
    R3,Bo,A1,2027-06-16,2027-06-18,20,,yes

- **Right answer:** no plan, as with `Yilmaz`. `YILMAZ` is `Yılmaz` in capitals, README.md says that the
  match ignores case, and rule 11 in NOTES.md says that such bookings never move.
- **What it did:** it exited with 0, and moved R2 to A2.

**2. A denial beside typographic punctuation is accepted.** This is close to the first review's bug, but
here a plain space separates the words. Use that bug's files, with `“no” sewer`, `‘no’ sewer` or
`sewer no…` as A2's hookups.

- **Right answer:** exit 1, naming line 3 of the sites, as it does for `'no' sewer` and `sewer no...`.
  NOTES.md says that a cell is refused if it has `no` among other words.
- **What it did:** it exited with 0, and moved R2, who needs a sewer, to A2.

### For the owner to decide
None of these breaks a promise in a ticket, so they aren't counted as bugs.

1. **After one cancellation, `--refused` shows a different plan, with no warning.** test/season.py's 40
   mixed sites over 150 days have 1,172 bookings, and a plan of 244 moves. Refusing its first move leaves
   243. But if the booking that arrives last, which the plan doesn't move, is deleted first, 132 of the
   239 moves shown weren't in the first plan. Sorting the rows by arrival brings 129 new moves, and giving
   the next day's date 125. README.md warns of this in bold, but 244 calls take days, and bookings keep
   changing. Should `--refused` be able to work from a saved plan, or notice that the files have changed?
2. **Allowing one more move can give a worse plan.** A, B, C and D each take 40, and there are two empty
   tent sites that take 0. Every party has a vehicle of 20, and none has a name, hookups or a guarantee.
   These are their days of arrival and departure in June, in the file's order:

       A  8-15, 17-19, 20-22, 23-27
       B  11-15, 16-18, 20-23, 25-27
       C  10-13, 15-18, 18-21, 22-25
       D  9-13, 15-18, 18-20, 21-25

   `--max-moves 3` takes the gaps from 6 to 2. `--max-moves 4` also moves three parties, but leaves 3
   gaps. With one tent site fewer, it leaves 2. One more move gave more gaps in 11 of the random
   campgrounds, at worst 98 against 92. Should a higher limit never do worse, or README.md say that it can?
3. **A large campground can miss two moves among three sites, in one week.** README.md says that it
   "rearranges five sites and a few weeks at a time, so it may miss a larger rearrangement", which reads
   as if smaller ones are found. A and B take 40, and C takes 30, with no hookups.

       id,site,arrive,depart,vehicle_length,hookups,guaranteed
       R1,A,2027-06-08,2027-06-13,40,,no
       R2,A,2027-06-14,2027-06-17,40,,no
       R3,A,2027-06-17,2027-06-20,40,,yes
       R4,B,2027-06-08,2027-06-14,40,,no
       R5,B,2027-06-14,2027-06-18,30,,no
       R6,C,2027-06-08,2027-06-14,30,,no

   It moves R2 to B and R5 to C. Now add 300 sites that take 20, each with guaranteed tents for June 20-22
   and 23-25, and "No plan was found". With an ordinary season on the added sites, those moves were missed
   in none of three runs on 100 sites, two of three on 200, and all three on 500. Should it look harder
   where few sites suit a party, or README.md say that any chain of moves may be missed?
4. **A season can take several times README.md's 2 to 6 seconds,** as the first review found too. With
   none guaranteed and all sites alike, 3,070 bookings on 100 sites took 22 s when half were for one night,
   and 706 bookings of two or three nights on just six sites took 11 s.

## 2027-01-07, at 5a3d456
One small bug, in reading hookups. No wrong plan was found for files that were read as meant.

### What was tried
- About 40,000 random campgrounds of up to five sites, and 300 of up to twelve, with random dates, limits
  and refusals. A separate checker compared each report's moves, steps and gaps with the rules, with the
  best possible plan (up to five sites), and with all choices of steps and, on the smaller ones, all
  single moves and exchanges (more sites). It found no difference.
- Files that were empty, cut short, doubled, swapped, linked or piped, other encodings and line ends,
  years 1 and 9999, odd lengths, ids, names and options, stray quotes, and a full disk.
- Seasons of up to 42,000 bookings on 500 sites, with none to all of them guaranteed.

Today is 2027-06-10 in every case below.

### Bugs
**1. A denial that isn't followed by a plain space is accepted, and a party is sent to a site without
its hookup.** `<NBSP>` is a no-break space, U+00A0, as in text that's pasted from a web page.

    site,max_length,hookups
    A1,40,water power sewer
    A2,40,no<NBSP>water or sewer

    id,guest,site,arrive,depart,vehicle_length,hookups,guaranteed
    R1,Ann,A1,2027-06-08,2027-06-13,20,,no
    R2,Bo,A1,2027-06-14,2027-06-17,24,sewer,no

- **Right answer:** exit 1, naming line 3 of the sites, as it does with an ordinary space. NOTES.md says
  that a cell is refused if it has `no` among other words.
- **What it did:** it exited with 0, and moved R2, who needs a sewer, to A2. It does the same if A2's cell
  is `sewer no/water yes`.

### For the owner to decide
README.md or NOTES.md names each of the first four, so they aren't counted as bugs.

1. **A refusal can cancel a good move, and a second refusal can bring it back.** A, B and C each take 40,
   with no hookups.

       id,guest,site,arrive,depart,vehicle_length,hookups,guaranteed
       R1,,A,2027-06-13,2027-06-15,20,,no
       R2,,A,2027-06-16,2027-06-18,20,,no
       R3,,C,2027-06-11,2027-06-15,20,,no
       R4,,A,2027-06-09,2027-06-11,20,,no
       R5,,B,2027-06-10,2027-06-13,20,,no

   The plan moves R3 to A, R1 to B and R2 to C. With `--refused R3`, "No moves are left", though R1's move
   alone would close a gap. Add `--refused R2`, and R1 moves to B again. So R1 may be phoned three times,
   and README.md doesn't warn that a move can come back. Nor does a report list the moves that it dropped
   unasked, which are easy to miss in a long plan. Should it keep the useful part, and list the rest?
2. **Four ditto marks can hide a booking whose row has all its cells.** With the sites of example/, this
   is accepted, R4 goes unseen, and R2 is moved onto R4's guaranteed nights. The limit on commas is
   settled, and README.md's warning now mentions this case too.

       id,site,arrive,depart,vehicle_length,hookups,guaranteed,guest,phone,email
       R1,A1,2027-06-08,2027-06-13,20,,no,Ann,1,a
       R2,A1,2027-06-14,2027-06-17,20,,no,Bo,2,b
       R3,A1,2027-06-20,2027-06-23,20,,no,",","
       R4,A2,2027-06-14,2027-06-17,20,,yes,Di,",d

3. **A guest who extends a stay can still be moved halfway, with no warning.** It happens if the column is
   headed `guest_name`, which counts as having no `guest` column, or if one booking has two spaces inside
   the name. Should the report say when there's no `guest` column?
4. **Remarks still count as hookups,** as was settled. A party that needs a sewer is sent to a site marked
   `sewer n/a`, `sewer not-working` or `sewer (broken)`.
5. **A year can take twice as long as README.md's 15 to 50 seconds.** 40,339 bookings on 500 alike sites
   took 103 s, when 95% of weekends were booked from Friday and 60% of weeks from Monday or Tuesday, so
   that most gaps couldn't be closed. slow/speed.py's alike year took 39 s on the same machine. A year
   with 95% of bookings guaranteed took 60 s, and 3,285 bookings on 100 sites with 2,131 gaps took 17 s,
   against README.md's 2 to 6. Is that fast enough?
