# Notes

## Rules that must always hold
1. No fiber end is spliced twice.
2. An apartment is shown as served if, and only if, an unbroken path reaches the incoming line.
3. A fiber is labeled with just the apartments that it serves. One that serves anyone, or would once
   every break was mended, never reads "unused" or "spare".
4. Every splice is drawn once, between the two fibers that it joins, and no other is drawn.
5. A band contains only consecutive fibers joined in matching order.
6. Fibers keep their numbered order within a tube.
7. Each fiber and tube is shown in its own color, and with that color's name.
8. No file is changed or removed but the sheets of the listed enclosures.
9. Carried out in order, a plan cuts only splices that are there, and never splices an end twice. Each
   repair newly serves just the apartments that it names, and puts out just the splitters that it names.
10. No step of a plan interrupts an apartment that was served when that step's repair began.
11. An apartment that would be served once every break was mended still would be after the plan,
    with `--only` too.
12. No repair gives an apartment a new path that's split more than the limit, even once every break is
    mended.
13. With `--only`, every repair newly serves at least one named apartment, and naming every apartment
    gives the same plan as leaving the option out.

## Other rules

### The listing
- Only the first mistake that's found is reported, with its line, and nothing is saved.
- A line ends at LF, CR LF, a lone CR or any other of Unicode's line breaks.
- An apartment's name is any word without a comma that's printable, but for its joiners. Other names
  have letters with their accents and vowel signs, digits, - and _, and can't be `apartment`,
  `incoming`, `nowhere` or `to`. A splitter's name only has to be unique in its enclosure.
- A cable's two ends are in different places. One that passes through an enclosure is listed as two.
- A tube or a fiber whose color is repeated has to be named by its number.

### Light and the report
- Light passes only from a splitter's input to its outputs, so a path through one backwards serves
  nobody. A splitter is lit if an unbroken path brings light to its input, so a plan never says that
  one behind a break "goes dark", and doesn't avoid taking its feed.
- There may be several incoming cables, and several cables to one apartment. An apartment is served
  if any of its fibers is, and its printed path is its first that reaches the line, or else its longest.
- Apartments are listed in the order that cables first name them. One that isn't served isn't a
  mistake, so the exit code is 0.

### Saving
- The output folder is made if it's missing. Each sheet replaces the file of its name, unless that's
  the listing, whether it was named or given by `< file`.
- Other `.svg` files directly in the folder are named in byte order, once the sheets are saved and
  before the report, with any control characters escaped. A link counts as a file, but a folder or a
  name in `.SVG` doesn't. If the folder can't be listed, nothing is said, and the run still succeeds.

### The sheets
- A fiber that serves nobody gets the first of these labels that fits:
  1. "broken", if it's listed so. "broken, to 2C" names the apartments that light from it would reach.
  2. "spare", if it has no splice at either end, so that it can be taken without cutting anything. A
     splitter's loose output is always a spare, but its input only if none of its legs is spliced.
  3. "dark, to 2C", if light from it would reach those apartments.
  4. "cut off from 2C", if light from it would reach them were no fiber broken. It's red, and not bold.
  5. "unused".
- An apartment that's named spare, unused, dark or broken, whatever its case and joiners, is labeled as
  in "apartment spare", so that its name can't be taken for a marking.
- A label lists apartments from left to right, even if their names are Hebrew or Arabic. For that, a
  name that isn't ASCII is followed by an invisible left-to-right mark.
- Emoji that a joiner makes into one picture are as wide as that picture.
- A cable is headed "from" where it brings light in, and otherwise "to". It brings light in if it comes
  from the incoming line, or if more of its fibers carry light in than out. In a tie, as in a dark
  cable, it does if an apartment's trace leads back along it, unless its far end is in an apartment.
- Splitters are on the left. So are cables that bring light in, and the others are on the right,
  except that a cable changes sides if most of its splices would turn back. Splices to a splitter's
  input, or within one cable, don't count toward that.
- A band has at least two splices, and stays within one tube, or one splitter's outputs, at each end.
  The numbers at its ends may differ, as in 5-8 to 1-4.

### Plans
- A repair's "new path will lead there too" only if its kept part does. The other outputs of the lit
  splitter that it ends at don't count.
- A repair doesn't take a fiber that feeds the splitter whose output it takes, even if that fiber serves
  nobody, since the splitter would go dark.
- Where splices go round in a circle, a kept part passes each splitter once. It doesn't lead to an
  apartment by the fibers that only bring it back to itself.
- A path is new if any of its fibers differs. So a new one is held to the limit even if the path that
  it replaces was split further.
- In choosing a repair, the "lower tube" is the one that's listed first in its cable.
- A step may send light down a taken fiber's old splice to an unserved apartment, until a later step of
  that repair cuts it.
- "gives up a broken path" goes by the number of paths alone. So it isn't said of an apartment whose
  broken path is swapped for a new one, but it is of one that loses two and gains one, even if the
  repair is for that apartment.

### `--only`
- A repair is for a named apartment, so one that isn't named doesn't win a tie by being first in the
  report.
- To keep rule 11 for an apartment that isn't named, a named one may get a longer path, or "No repair
  found". The plan doesn't say that a fiber was held back, or for whom.
- Spaces around a name don't count, so a list can be copied from a plan. Nor does a joiner, even at a
  name's start.
- A mistake in the listing is reported first, then an unknown name, and then an empty one.
