# Reviews

## 2027-01-09, at 9b095ef

**No bug was found.**

### What was tried
- Plans, against a separate planner written from the tickets, which tries every path. They agreed word
  for word on 31,800 small buildings and 30,782 repairs, with breaks, circles, backwards splitters,
  several drops, `--max-split` and `--only`. Rule 12 made 528 of them plan twice. Who is served agreed too.
- The example listing cut short at every byte, and about 3,700 copies with words changed. None panicked.
- Odd names and options: `-1A`, `#4`, `1ª` beside `1A`, markup, control characters, and empty or
  non-UTF-8 names in `--only`. A listing given twice over, a report piped back in, and a full disk
  for the report.
- A link, a pipe or a folder in place of a sheet, each of which stops the run with 2, and a hard link.
  No other file was changed.
- Three sheets in a browser, with Hebrew, Arabic and long names, rings and bands that turn back.
- Speed. Eleven buildings of up to 500 apartments took at most 1.2 s to plan, with `--only` or without.
  One of 4,608, half of them beyond repair, took 12 s.

### Gaps for the owner to decide
All but the last are already in README.md or NOTES.md. Each was seen in the built program.

1. **A tenant who has ordered can be refused for one who hasn't.** This is the open question in
   NOTES.md. With `--plan --only 1B`, this listing gives "No repair found for 1B":

       cable street from incoming to hall
         tube blue 1
       cable drop-1A from hall to apartment 1A
         tube white 1
         broken white.1
       cable drop-1B from hall to apartment 1B
         tube white 1
       enclosure hall
         splice street.blue.1 to drop-1A.white.1

   The `--only` ticket says that nothing is held back for 1A, but the ticket before it says that 1A
   must still be served once its break is mended. The program keeps the older rule, and the plan
   doesn't say that a fiber was held back, or for whom.
2. **A repair can leave too little light for an apartment that's waiting on a break.** In one hall, a
   broken street fiber feeds a 1:4 splitter, S2. That feeds A, B and a 1:16 splitter, which feeds C,
   whose drop is broken. S1 is a lit 1:16. The plan moves S2.in to S1.1, which serves A and B. Once
   its drop is mended, C's light is split 1,024 ways, where it would have been 64. Nothing warns of
   that, and C would be reported as served.
3. **The last street fiber can go to one apartment, with an idle splitter beside it.** With one street
   fiber, a loose 1:8 splitter and three loose drops in one hall, the plan serves A directly, and says
   "No repair found for B, C". Four splices would serve all three. The ticket asked for this limit.
4. **`--only` can take minutes in a contrived building.** Give each of N waiting apartments its own
   enclosure between the hall and the top floor, and two paths through it, one broken below and one
   above. Name one more apartment, on the top floor. That took 2 s for N = 20, 17 s for 23 and 153 s
   for 26. No building with shared risers showed it.
5. **Turkish names don't always match whatever their case,** though README.md says that names do.
   `Yıldız` and `YILDIZ` are two apartments in a listing, and `--only YILDIZ` doesn't find `Yıldız`.
   That's Unicode's default, in which I is the capital of i.

## 2027-01-09, at 1ba55f7

**No bug was found.** This second review looked mostly at the sheets, at larger buildings and at saving.

### What was tried
- 4,000 generated buildings of up to 9 enclosures and 45 apartments, against a separate model that
  shines light forward. All 21,993 sheets parsed as XML, with markup and control characters in their
  words. Their splices, bands, loose ends and served labels were right, and no routes ran together.
- The plans for those buildings, with 32,326 repairs, carried out on the model. Each served just whom it
  said, within the limit on splitting. Planning again from the repaired listing found nothing to add.
- The same listings with cables and splices written the other way round, and splices shuffled. The
  sheets, report and plan didn't change by a byte.
- 317 sheets measured in a browser. No words overlapped, or ran into the tray or off the page. Chinese
  and Indian scripts weren't tried, for want of their fonts.
- Four runs at once into one folder, 40 times, and 40 runs with a kill timed at 0.1 to 0.5 s. No sheet
  was left partly written, and the next run left no stray file.
- Listings that are empty, in UTF-16, or given by a pipe or a link. A linked output folder, dangling and
  circular links in it, options in other orders, and odd values of `--max-split`.
- Speed, in 36 buildings of 500 apartments with two or four street-to-door fibers each, and risers of up
  to 2,016 fibers. The slowest took 3 s to draw and plan.

### More gaps for the owner to decide
The program follows the tickets and NOTES.md in each. Each was seen in the built program.

1. **A plan can put out a lit splitter to serve one apartment, and so lose several.** The last review's
   third gap leaves an idle splitter unused, but here a working feed is cut:

       cable street from incoming to hall
         tube blue 1
       cable riser from hall to landing
         tube blue 1
       cable drop-1A from hall to apartment 1A
         tube white 1
       cable drop-2A from landing to apartment 2A
         tube white 1
       cable drop-2B from landing to apartment 2B
         tube white 1
       enclosure hall
         splice street.blue.1 to riser.blue.1
       enclosure landing
         splitter S1 1:8
         splice riser.blue.1 to S1.in

   `--plan` moves the street fiber to 1A, and says "No repair found for 2A, 2B", though each was one
   splice from service, as `--only 2A,2B` shows. Nothing says that S1 goes dark. Once that's done, no
   later plan can serve them, since the fiber now serves 1A.
2. **A plan can take a fiber that the sheet marks "cut off from 1A".** README.md says that the label is
   there so that nobody takes it. Splice two street fibers to 1A's two-fiber drop, break the second
   fiber of that drop, and leave 1B's drop loose. The plan gives street.blue.2 to 1B. 1A stays served,
   but mending the break no longer brings back its second line, and the plan doesn't say so.
3. **An apartment that's already split too far is reported as served, with no warning.** Feed it through
   two 1:32 splitters, which split the light 1,024 ways. With `--plan` too, it reads "served" and gets no
   repair, though the plan's ticket calls anything over 64 too weak.
4. **A Persian name with a zero-width non-joiner is refused,** though that's its usual spelling.
   `apartment علی`, U+200C, `زاده` gives "can't have a comma or an unprintable character", and exits with 1.
