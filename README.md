# Apartment fiber splice sheets

Reads a caretaker's listing of a building's fiber network, and draws one SVG for each junction
enclosure. Straight runs of splices fold into bands, and the exceptions are routed one by one. Each
fiber is labeled with the apartments that it serves, or as spare, unused, dark or broken.

    stet build -o tmp/splice-sheets
    tmp/splice-sheets examples/linden-court.txt --out tmp/sheets

That saves basement.svg, floor-1.svg and so on, and prints each apartment's path, or where it stops:

    2D  served      drop-2D.white.1 < riser-2.blue.4 < riser-1.blue.8 < S1.8 < street.blue.1 < incoming line
    2E  NOT SERVED  drop-2E.white.1 < riser-2.blue.5 < riser-1.blue.9, which isn't spliced in basement

Give `-` as the listing to read standard input. The exit code is 1 for a mistake in the listing, such
as an end that's spliced twice, and 2 for a wrong option or a file that can't be read or saved.

## The listing

```
building Mill Lane 4

cable street from incoming to hall
  tube blue 4
cable riser from hall to landing
  tube blue 12
  tube orange red green blue yellow  # an old cable, with colors of its own
  broken blue.3
cable drop-1 from landing to apartment 1
  tube white 2

enclosure hall Under the stairs
  splitter S1 1:8
  splice street.blue.1 to S1.in
  splice S1.1-8 to riser.blue.1-8

enclosure landing
  splice riser.blue.orange to drop-1.white.1
```

Cables and enclosures can come in any order, and indenting is optional. A `#` at the start of a line,
or with spaces around it, begins a comment.

| Line | Meaning |
|-|-|
| `building NAME` | Goes on every sheet. It's optional. |
| `cable NAME from PLACE to PLACE` | A place is an enclosure's name, `apartment NAME`, `incoming` for the incoming line, or `nowhere` for an abandoned end. Either end can come first. |
| `tube COLOR COUNT` | Under a cable: a tube of up to 24 fibers in the standard (TIA-598) colors. |
| `tube COLOR COLOR...` | Under a cable: a tube, and then the color of each of its fibers. |
| `broken TUBE.FIBERS` | Under a cable: fibers that carry no light. |
| `enclosure NAME LOCATION` | Gets the sheet NAME.svg. The location is any words, or none. |
| `splitter NAME 1:OUTPUTS` | Under an enclosure: a splitter with 2 to 256 outputs. |
| `splice FIBERS to FIBERS` | Under an enclosure: joins the first to the first, and so on. |

In a splice, a cable's fibers are `CABLE.TUBE.FIBERS`. The tube is a color or a number, and the fibers
are a color, a number or a range such as `1-4` or `4-1`. A splitter's legs are `S1.in`, `S1.3` or
`S1.1-8`.

The colors are blue, orange, green, brown, slate (gray, grey), white, red, black, yellow, violet
(purple), rose (pink), aqua (turquoise) and clear. A fiber with ring marks is written `blue+ring`.

## What's proved

These hold for every network, in any run that doesn't stop with a panic.

- No fiber end is spliced twice, and two free ends in one enclosure can always be joined.
- An apartment counts as served only if an unbroken path joins it to the incoming line, and a fiber
  counts as serving it only if it's on such a path. When a fiber's trace stops short, no other path
  from that fiber reaches the line.
- A fiber that counts as a spare isn't broken, and has no splice at either end.
- A band holds only consecutive fibers joined in matching order, and folding the splices that were
  found neither loses nor adds one.
- The rows of a tube are laid out in numbered order, from the top down.

## What's only tested

- That the SVG and the printed lines show those results, that every apartment with a path is shown as
  served and named on each fiber of it, and that every splice is found and drawn once, in the longest
  band that it can be in. A test follows the lines in generated sheets, and compares them with a
  separate model.
- That routes meet only by crossing at right angles, on generated tangles.
- Reading the listing, choosing sides, telling dark fibers from unused ones, and saving the files.
  A script draws a tower of 4,608 apartments, which takes about a second.
