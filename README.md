# Apartment fiber splice sheets

This program is for the caretaker of an apartment building whose fiber network has been repaired by
many hands. You list the cables, splitters and splices in a text file. The program draws a sheet for
each junction enclosure, which shows what is spliced to what and whom each fiber serves. It reports
which apartments are connected to the incoming line, and it can plan repairs for those that aren't.

## An example

This listing is examples/mill-lane.txt. A fiber from the street is split two ways in the hall, and goes
up a riser to two apartments. One of the riser's fibers is broken.

```
building Mill Lane 4

cable street from incoming to hall
  tube blue 2
cable riser from hall to landing
  tube blue 4
  tube orange red green blue yellow  # an old tube, with colors of its own
  broken blue.2
cable drop-2A from landing to apartment 2A
  tube white 1
cable drop-2B from landing to apartment 2B
  tube white 1

enclosure hall Under the stairs
  splitter S1 1:2
  splice street.blue.1 to S1.in
  splice S1.1-2 to riser.blue.1-2

enclosure landing
  splice riser.blue.1 to drop-2A.white.1
  splice riser.blue.orange to drop-2B.white.1
```

Build the program and run it, from the top of this project:

```
stet build -o tmp/splice-sheets
tmp/splice-sheets examples/mill-lane.txt --out tmp/sheets
```

It saves hall.svg and landing.svg in tmp/sheets, and you can open them in a browser. It also prints
this report, which follows each apartment's path back to the incoming line, or to where it stops:

```
2A  served      drop-2A.white.1 < riser.blue.1 < S1.1 < street.blue.1 < incoming line
2B  NOT SERVED  drop-2B.white.1 < riser.blue.2, which is broken
1 of 2 apartments served
```

For a larger building, try examples/linden-court.txt. Give `-` as the listing to read standard input.
The exit code is 1 for a mistake in the listing, such as an end that's spliced twice. It's 2 for a wrong
option, or for a file that can't be read or saved.

Nothing is removed from the folder. Each other `.svg` file there gets a warning on standard error that
it "isn't from this listing, and may be out of date". That doesn't change the exit code.

## Reading a sheet

Straight runs of splices fold into bands, and the exceptions are routed one by one. Each fiber is
labeled with the apartments that it serves, or else as spare, unused, dark, broken or cut off, and a key
on the sheet explains those words. A fiber that a break keeps from an apartment reads "cut off from 2B",
so that nobody takes it unawares.

## Writing a listing

Cables and enclosures can come in any order, and indenting is optional. A `#` at the start of a line,
or with spaces around it, begins a comment.

| Line | Meaning |
|-|-|
| `building NAME` | Goes on every sheet. It's optional. |
| `cable NAME from PLACE to PLACE` | A place is an enclosure's name, `apartment NAME`, `incoming` for the incoming line, or `nowhere` for an abandoned end. Either end can come first. |
| `tube COLOR COUNT` | Under a cable: a tube of up to 24 fibers in the standard (TIA-598) colors. |
| `tube COLOR COLOR...` | Under a cable: a tube, and then the color of each of its fibers. |
| `broken TUBE.FIBERS` | Under a cable: fibers that carry no light. |
| `enclosure NAME LOCATION` | Gets the sheet NAME.svg. The location is any words, or none. |
| `splitter NAME 1:OUTPUTS` | Under an enclosure: a splitter with 2 to 256 outputs. |
| `splice FIBERS to FIBERS` | Under an enclosure: joins the first to the first, and so on. |

In a splice, a cable's fibers are `CABLE.TUBE.FIBERS`. The tube is a color or a number, and the fibers
are a color, a number or a range such as `1-4` or `4-1`. A splitter's legs are `S1.in`, `S1.3` or
`S1.1-8`.

The colors are blue, orange, green, brown, slate (gray, grey), white, red, black, yellow, violet
(purple), rose (pink), aqua (turquoise) and clear. A fiber with ring marks is written `blue+ring`.

Names match whatever their case, so Weiss and WEISS are one apartment. That has two limits:

- Turkish ı doesn't match I, and İ doesn't match i, so Yıldız isn't YILDIZ.
- In an apartment's name, ß and ẞ match each other but not ss or SS, so Weiß isn't Weiss. In other
  names, ß does match ss.

An apartment's name may have a zero-width non-joiner or joiner (U+200C or U+200D) anywhere but at its
start, as Persian names often do. They take no width, and don't count in matching, here or in `--only`.
The name is shown as it was first written.

## Planning repairs

With `--plan`, the report is followed by the cuts and splices that would serve the unserved
apartments. The sheets and the report still show the building as it's listed.

```
tmp/splice-sheets examples/mill-lane.txt --out tmp/sheets --plan
```

```
2A  served      drop-2A.white.1 < riser.blue.1 < S1.1 < street.blue.1 < incoming line
2B  NOT SERVED  drop-2B.white.1 < riser.blue.2, which is broken
1 of 2 apartments served

Repair 1 serves 2B
  in hall: cut S1.2 from riser.blue.2
  in hall: splice S1.2 to riser.blue.3
  in landing: cut drop-2B.white.1 from riser.blue.2
  in landing: splice riser.blue.3 to drop-2B.white.1
2 of 2 apartments would be served
```

Carry the repairs out in order. The steps go from the line toward the apartment, and a splice names the
line's side first. Any apartments that the plan can't serve are listed after "No repair found for".

A repair keeps an unbroken part of one of an apartment's paths, if only one fiber of its drop. From
there it takes cable fibers to the incoming line, or to an output of a lit splitter.

- It takes no fiber or output that's broken or serves anyone.
- It takes none by which the kept part leads to an apartment, and takes one that leads to an unserved
  apartment only if the new path will lead there too. For both, breaks count as mended.
- No new path that it gives any apartment is split more than 64 ways, counting breaks as mended. That
  includes apartments that are served, or that `--only` doesn't name. A 1:16 splitter and then a 1:8
  split it 128 ways. `--max-split N`, with `--plan`, sets another limit, a whole number from 1 up.

Each repair is chosen in the building as the earlier ones leave it. The plan prefers, in this order:

1. The most apartments newly served.
2. A repair that puts out no lit splitter, to one that puts out any.
3. The repair for the apartment that's first in the report.
4. A path through a splitter, even one in the kept part, to a path through none.
5. The fewest new splices.
6. The fewest cuts.
7. At the first fiber that differs, from the apartment on: a cable before a splitter, then the one
   listed first, then the lower tube, then the lower number.

A plan has limits. It mends no break, and brings no idle splitter into use: a dark one is only lit if
it already leads to an unserved apartment. And since it chooses one repair at a time, it may not serve
the most apartments that could be served.

### A plan's warnings

- **"in landing: S1 goes dark".** A repair may take the feed of a lit splitter that serves nobody. Its
  steps are then followed by such a line for each splitter that it puts out, in the listing's order.
- **"gives up a broken path to 1A".** A repair may take a fiber that reads "cut off from 1A", such as
  the broken second line of an apartment that's served. If it leaves any apartments with fewer paths to
  the incoming line than they had just before, counting breaks as mended, it ends with one line that
  names them all. That doesn't affect which repair is chosen.
- **"Too little light for 1A".** An apartment may be served, in the building as the plan leaves it, but
  only by paths that are split more than the limit. It still counts as served, and gets no repair. Just
  before its last line, the plan names every such apartment, whether `--only` does or not.

### Planning for some apartments

`--plan --only 2B,3C` makes repairs only for the apartments that have ordered service. Names match as
they do in the listing, in any order, and the option can be given again. A name that's empty or
unknown is a wrong option, so nothing is saved.

- Only named apartments count as "newly served" in choosing, and only they are listed under "No repair
  found". A repair still lists everyone that it serves, and the last line counts the whole building.
- A repair may take a fiber or output that leads to an unserved apartment that isn't named.
- But an apartment that would be served once every break was mended still would be, named or not. If
  the plan would take that away, it's made again, with each repair leaving every such apartment a
  path. That takes about twice as long. It can take far longer if twenty or more separate new paths would
  each take from both paths of another such apartment, since each of those doubles the search.

## What's proved

The proofs hold for every building, in any run that doesn't stop with a panic. They cover what the
program works out, and not the words that it draws or prints.

- No fiber end is spliced twice, and two free ends in one enclosure can always be joined.
- An apartment counts as served if, and only if, an unbroken path joins it to the incoming line.
- A fiber counts as serving just the apartments whose unbroken paths it's on. Any other counts as broken
  just if it's listed so, and as a spare just if it's whole and has no splice at either end. A
  splitter's input is a spare only if none of that splitter's legs is spliced.
- A fiber that would serve an apartment once every break was mended never counts as unused or spare,
  and if it counts as cut off, it names that apartment. For a splitter's leg, the proof assumes that
  the leg is spliced only in its own enclosure.
- A cable between two enclosures that carries light just one way counts as bringing it in at just the
  end where it comes out. No cable counts as bringing light from an apartment.
- Of the paths that it's given, the report picks the first that reaches the line, or else a longest.
- Each splice of an enclosure's cables and splitters is in just one band, or stands alone, and no splice
  is made up. A band holds only consecutive fibers joined in matching order.
- Each fiber of a tube gets one row, in numbered order, with its own use and splice.
- The program changes files only by making folders and saving sheets.

**Plans aren't proved to be right.** Instead, each is rehearsed on a copy of the network before it's
printed, and a panic stops one that breaks a rule. It's proved that no plan skips the rehearsal. Judging
by its own copy, the rehearsal is proved to refuse a plan that:

- is wrong about who's left unserved,
- leaves a splitter dark that was lit at the start, with no repair naming it,
- takes away the last path of an apartment that would be served once every break was mended,
- leaves any apartment with a new path that's split more than the limit, counting breaks as mended, or
- has a repair that lists no named apartment.

## What's only tested

Everything else is only tested. `stet prove` runs the proofs, and `stet test --scripts` runs the tests.

- **The listing and the files.** Examples and generated cases cover reading a listing, its mistakes,
  matching names there and in `--only`, and saving under just the enclosures' names.
- **The sheets and the report.** In generated buildings of up to four enclosures, a test reads each sheet
  back by following its lines, and compares the sheets and the report with a separate model. That covers
  colors, labels, headings, the key and the layout, that every tube is drawn and every band is as long
  as it can be, and that each apartment's own path is printed.
- **Which plan is made, and its warnings.** In small generated buildings, the whole plan is compared with
  that of a model which tries every path. In larger ones, the model follows the printed steps, to see
  that they do what they say and interrupt nobody.
- **The rest of the rehearsal.** It also refuses a step that can't be done or that interrupts anyone's
  service, and a repair that doesn't serve or put out what it says. Tests cover those refusals. They
  also cover that it carries out every step, that it's given the right limit and each splitter's right
  enclosure, and that every plan passes it.
- **Large buildings.** Scripts run the built program on towers of up to 4,608 apartments. Drawing the
  largest takes about a second, and planning a repair for each of its apartments takes about five.

A few things are checked on every run instead, such as that a splice's two ends are in one place. A
failure there would be a bug, and stops the program with a panic.

No test renders a sheet, so the widths of words assume a monospaced font. The printed report has no
direction marks, so a terminal may reorder a path with Hebrew or Arabic names.
