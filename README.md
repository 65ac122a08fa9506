# Apartment fiber splice sheets

Reads a caretaker's listing of a building's fiber network, and draws one SVG for each junction
enclosure. Straight runs of splices fold into bands, and the exceptions are routed one by one. Each
fiber is labeled with the apartments that it serves, or as spare, unused, dark or broken. One that a
break keeps from an apartment reads "cut off from 2C", so that nobody takes it unawares. A plan may take
such a fiber, and says so if that costs the apartment a path.

    stet build -o tmp/splice-sheets
    tmp/splice-sheets examples/linden-court.txt --out tmp/sheets

That saves basement.svg, floor-1.svg and so on, and prints each apartment's path, or where it stops:

    2D  served      drop-2D.white.1 < riser-2.blue.4 < riser-1.blue.8 < S1.8 < street.blue.1 < incoming line
    2E  NOT SERVED  drop-2E.white.1 < riser-2.blue.5 < riser-1.blue.9, which isn't spliced in basement

Give `-` as the listing to read standard input. The exit code is 1 for a mistake in the listing, such
as an end that's spliced twice, and 2 for a wrong option or a file that can't be read or saved.

Nothing is removed from the folder. Each other `.svg` file there is named on standard error, which
doesn't change the exit code:

    splice-sheets: attic.svg isn't from this listing, and may be out of date

## Planning repairs

With `--plan`, the report is followed by the cuts and splices that would serve the unserved
apartments. The sheets and the report still show the building as it's listed.

    Repair 1 serves 2B
      in hall: cut S1.2 from riser.blue.2
      in hall: splice S1.2 to riser.blue.3
      in landing: cut drop-2B.white.1 from riser.blue.2
      in landing: splice riser.blue.3 to drop-2B.white.1
    No repair found for 3A, 3C
    2 of 4 apartments would be served

Carry them out in order. The steps go from the line toward the apartment, and a splice names the
line's side first.

A repair keeps an unbroken part of one of an apartment's paths, if only one fiber of its drop. From
there it takes cable fibers to the incoming line, or to an output of a lit splitter.

- It takes no fiber or output that's broken or serves anyone.
- It takes none by which the kept part leads to an apartment, and takes one that leads to an unserved
  apartment only if the new path will lead there too. For both, breaks count as mended.
- No new path that it gives any apartment is split more than 64 ways, counting breaks as mended. That
  includes apartments that are served, or that `--only` doesn't name. A 1:16 splitter and then a 1:8
  split it 128 ways. `--max-split N`, with `--plan`, sets another limit, a whole number from 1 up.

Each repair is chosen in the building as the earlier ones leave it. The plan prefers, in this order:

1. The most apartments newly served.
2. A repair that puts out no lit splitter, to one that puts out any.
3. The repair for the apartment that's first in the report.
4. A path through a splitter, even one in the kept part, to a path through none.
5. The fewest new splices.
6. The fewest cuts.
7. At the first fiber that differs, from the apartment on: a cable before a splitter, then the one
   listed first, then the lower tube, then the lower number.

A plan has limits. It mends no break, and brings no idle splitter into use: a dark one is only lit if
it already leads to an unserved apartment. And since it chooses one repair at a time, it may not serve
the most apartments that could be served.

### A plan's warnings

A repair may take the feed of a lit splitter that serves nobody. Its steps are then followed by a line
for each splitter that it puts out, in the listing's order:

      in landing: S1 goes dark

A repair may also take a fiber that reads "cut off from 1A", such as the broken second line of an
apartment that's served. If it leaves any apartments with fewer paths to the incoming line than they had
just before, counting breaks as mended, it ends with a line that names them all. That doesn't affect
which repair is chosen.

      gives up a broken path to 1A

An apartment may be served, in the building as the plan leaves it, but only by paths that are split more
than the limit. It still counts as served, and gets no repair. Just before its last line, the plan
names every such apartment, whether `--only` does or not:

    Too little light for 1A, 1B

### Planning for some apartments

`--plan --only 2B,3C` makes repairs only for the apartments that have ordered service. Names match as
they do in the listing, in any order, and the option can be given again. A name that's empty or
unknown is a wrong option, so nothing is saved.

- Only named apartments count as "newly served" in choosing, and only they are listed under "No repair
  found". A repair still lists everyone that it serves, and the last line counts the whole building.
- A repair may take a fiber or output that leads to an unserved apartment that isn't named.
- But an apartment that would be served once every break was mended still would be, named or not. If
  the plan would take that away, it's made again, with each repair leaving every such apartment a
  path. That takes about twice as long. It can take far longer if twenty or more separate routes would
  each take from both paths of another such apartment, since each of those doubles the search.

## The listing

```
building Mill Lane 4

cable street from incoming to hall
  tube blue 4
cable riser from hall to landing
  tube blue 12
  tube orange red green blue yellow  # an old cable, with colors of its own
  broken blue.3
cable drop-1 from landing to apartment 1
  tube white 2

enclosure hall Under the stairs
  splitter S1 1:8
  splice street.blue.1 to S1.in
  splice S1.1-8 to riser.blue.1-8

enclosure landing
  splice riser.blue.orange to drop-1.white.1
```

Cables and enclosures can come in any order, and indenting is optional. A `#` at the start of a line,
or with spaces around it, begins a comment.

| Line | Meaning |
|-|-|
| `building NAME` | Goes on every sheet. It's optional. |
| `cable NAME from PLACE to PLACE` | A place is an enclosure's name, `apartment NAME`, `incoming` for the incoming line, or `nowhere` for an abandoned end. Either end can come first. |
| `tube COLOR COUNT` | Under a cable: a tube of up to 24 fibers in the standard (TIA-598) colors. |
| `tube COLOR COLOR...` | Under a cable: a tube, and then the color of each of its fibers. |
| `broken TUBE.FIBERS` | Under a cable: fibers that carry no light. |
| `enclosure NAME LOCATION` | Gets the sheet NAME.svg. The location is any words, or none. |
| `splitter NAME 1:OUTPUTS` | Under an enclosure: a splitter with 2 to 256 outputs. |
| `splice FIBERS to FIBERS` | Under an enclosure: joins the first to the first, and so on. |

In a splice, a cable's fibers are `CABLE.TUBE.FIBERS`. The tube is a color or a number, and the fibers
are a color, a number or a range such as `1-4` or `4-1`. A splitter's legs are `S1.in`, `S1.3` or
`S1.1-8`.

Names match whatever their case, so Weiss and WEISS are one apartment. In an apartment's name, ß and ẞ
match each other but not ss or SS, so Weiß is another apartment. In other names, ß does match ss.

An apartment's name may have a zero-width non-joiner or joiner (U+200C or U+200D) anywhere but at its
start, as Persian names often do. They take no width, and don't count in matching, here or in `--only`.
The name is shown as it was first written.

The colors are blue, orange, green, brown, slate (gray, grey), white, red, black, yellow, violet
(purple), rose (pink), aqua (turquoise) and clear. A fiber with ring marks is written `blue+ring`.

## What's proved

These hold for every building, in any run that doesn't stop with a panic. They're about what the
program works out, so "counts as" doesn't cover the words on a sheet. Reading the listing, drawing the
sheets and printing the report are only tested.

- No fiber end is spliced twice, and two free ends in one enclosure can always be joined.
- An apartment counts as served if, and only if, an unbroken path joins one of its fibers to the
  incoming line.
- A fiber counts as serving all the apartments whose unbroken paths it's on, and no others. So one
  that's in use never counts as spare, unused, cut off, dark or broken.
- A fiber that would serve an apartment once every break was mended never counts as unused or spare.
  If it counts as cut off, that apartment is among those it names. For a splitter's leg, the proof
  assumes that the leg is spliced only in its own enclosure.
- A fiber counts as a spare just if it serves nobody, isn't broken and has no splice at either end.
  For a splitter's input, none of that splitter's legs may be spliced either.
- Among fibers that serve nobody, just those listed as broken count as broken.
- If a cable between two enclosures carries light just one way, it counts as bringing light in where
  that comes out, and not at its other end. No cable counts as bringing light from an apartment. The
  direction of a dark cable, or one that's lit both ways, is only tested.
- The report picks an apartment's first path that reaches the line, or else a longest. Only the
  picking is proved. That it picks among that apartment's own paths, in order, is only tested.
- Each splice of an enclosure's cables and splitters is in just one band, or stands alone, and no
  splice is made up.
- A band holds only consecutive fibers joined in matching order. That it's as long as it can be is
  only tested.
- Each fiber of a tube gets one row, in numbered order from the top down, with its own use and splice.
  That every tube is on its sheet is only tested.

**Plans aren't proved to be right.** Each one is checked before it's printed, as "What's checked as it
runs" describes. It's proved that no plan skips that check, and that the check refuses a plan which:

- is wrong about who's left unserved,
- takes away the last path of an apartment that would be served once every break was mended,
- leaves any apartment with a new path that's split more than the limit, counting breaks as mended,
- leaves a splitter dark that was lit at the start, with no repair naming it, or
- has a repair that lists no named apartment.

The first four are judged on the check's own copy of the building. That it carries out every step on
that copy is only tested. So is the rest of the check, including that nobody's service is interrupted.
It's also only tested that every plan passes, that the check is given the right limit and each
splitter's right enclosure, and that `--only` finds the right apartments.

The compiler also checks that the program changes files only by making folders and saving sheets.
That it saves under just the listed enclosures' names is only tested.

## What's only tested

One test reads each sheet back by following its lines, and compares the sheets and the report with a
separate model. Its generated buildings have up to four enclosures, several feeds and drops, and
tubes of up to 26 fibers, in standard colors or their own. It covers:

- That every fiber and tube is drawn, in its own color and with that color's name, and with the right
  rings, loose ends and break marks.
- The words and style of each label and the words of each heading. That includes telling dark fibers
  from unused and cut-off ones, just who is named after "dark, to", "broken, to" and "cut off from",
  and naming nobody twice.
- That the key has a line for each fiber's marking, and that what it says is true of that fiber.
  Another test checks the sample and the meaning on every line of the key.
- That every splice is drawn once, between its two fibers, in the longest band that it can be in.
- That routes never run along each other, that cables don't overlap, and that no cable has most of
  its splices turning back, leaving aside those to a splitter's input or to itself.
- That a Hebrew or Arabic name on a sheet is kept apart from the words after it.
- Each printed path, and the reason where one stops.

Which repairs a plan chooses, what they take, who's named after "gives up a broken path" and "Too little
light", and the printed words are only tested. In small generated buildings, the whole plan is compared
with that of a model which tries every path. In larger ones, the model follows the printed steps, to see
that each can be done, and that none darkens an apartment's path that was lit when its repair began. It
also sees that each repair serves just whom it says, and gives nobody a new path that's over the limit,
and that the warnings name just the right splitters and apartments. Both are done for all the
apartments and for some of them, in buildings where most are waiting on breaks, and where splitters feed
one another. Leaving `--only` out is planned as naming them all, and examples compare the two.

Other tests try 289 spellings of apartments' names, to see which match, and joiners anywhere in a name,
to see that they change only its spelling. They also put generated leftovers in the output folder, to
see which are named and that none is changed.

Examples cover reading the listing and its mistakes, putting cables that bring light in on the left,
and saving the files, but never over the listing. A script draws a tower of 4,608 apartments, which
takes about a second, and plans a repair for every one, which takes about four. Another plans for 500,
half of them beyond repair, in under two, and for 500 whose repairs each put out a splitter, in about
three.
No test renders a sheet, so the widths of words assume a monospaced font.
The printed report has no direction marks, so a terminal may reorder a path with Hebrew or Arabic names.

## What's checked as it runs

That a splice's two ends are in one place, that a fiber is followed from a place where its cable
ends, and that each lookup finds something. A failure would be a bug, and stops with a panic.

Each plan is carried out on a copy of the network before it's printed, and a panic stops it unless:

- Each cut is of a splice that's there, and each splice is of two free ends.
- No cut touches a path of an apartment that was served at the start, or that an earlier repair says
  it serves.
- The apartments that a repair lists are unserved before it and served after it, and nobody else is
  newly served at the end.
- The splitters that a repair says go dark are lit before it and dark after it, and no other that was
  lit at the start is dark at the end.
- No path that's new at the end is split more than the limit, counting breaks as mended.
- Each repair serves a named apartment. Without `--only`, they all count as named.
- Each apartment that would be served once every break was mended still would be.
