# Notes

## Open questions about the spec
None.

## Rules that must always hold
1. No fiber end is spliced twice.
2. An apartment is shown as served only when an unbroken path reaches the incoming line, and it
   always is when there's such a path.
3. A fiber is labeled with just the apartments that it serves, and a fiber that's in use is never
   marked as a spare.
4. A band contains only consecutive fibers joined in matching order.
5. Every splice is drawn once, between the two fibers that it joins, and no other is drawn.
6. Fibers keep their numbered order within a tube.
7. Each fiber and tube is shown in its own color, and with that color's name.
8. A fiber that would serve an apartment once every break was mended never reads "unused" or "spare".
9. No file is changed or removed but the sheets of the listed enclosures.
10. Carried out in order, a plan cuts only splices that are there, never splices an end twice, and
    newly serves just the apartments that it says.
11. No step of a plan interrupts an apartment that's served.
12. An apartment that would be served once every break was mended still would be after the plan,
    with `--only` too.
13. With `--only`, every repair newly serves at least one named apartment.
14. Naming every apartment gives the same plan as leaving `--only` out.
15. A plan names just the splitters that each repair puts out.
16. No repair gives an apartment a new path that's split more than the limit, even once every break is
    mended.

## Other rules
- The first mistake that's found in a listing is reported with its line, and nothing is saved. An
  apartment that isn't served isn't a mistake, so the exit code is still 0.
- A line ends at LF, CR LF, a lone CR or any other of Unicode's line breaks.
- The output folder is made if it's missing. Each sheet replaces the file of its name, unless that's
  the listing, whether it was named or given by `< file`.
- Other `.svg` files directly in the folder are named in byte order, once the sheets are saved and
  before the report, with any control characters escaped. A link counts as a file, but a folder or a
  name in `.SVG` doesn't. If the folder can't be listed, nothing is said, and the run still succeeds.
- An apartment's name is any word without a comma that's printable, but for its joiners. Other names
  have letters with their accents and vowel signs, digits, - and _, and can't be `apartment`,
  `incoming`, `nowhere` or `to`.
- Emoji that a joiner makes into one picture are as wide as that picture.
- An apartment that's named spare, unused, dark or broken is labeled as in "apartment spare", so that
  its name can't be taken for a marking. That holds whatever its case, and with joiners in it.
- A label lists apartments from left to right, even if their names are Hebrew or Arabic. For that, a
  name that isn't ASCII is followed by an invisible left-to-right mark.
- A splitter's name only has to be unique in its enclosure. It has at most 256 outputs, the most
  that passive optical networks use, so that a slip of the finger can't exhaust the memory.
- A cable's two ends are in different places. One that passes through an enclosure is listed as two.
- A tube or a fiber whose color is repeated has to be named by its number.
- There may be several incoming cables, and several cables to one apartment. An apartment is served
  if any of its fibers is. Apartments are listed in the order that cables first name them.
- The path that's printed is an apartment's first that reaches the line, or else its longest.
- Light passes only from a splitter's input to its outputs, so a path through one backwards serves
  nobody.
- A spare has no splice at either end, so it can be taken without cutting anything. A splitter's input
  is a spare only if none of that splitter's legs is spliced, but a loose output always is one. Any
  other whole fiber that leads to no apartment is "unused".
- "dark, to" and "broken, to" name the apartments that light from that fiber would reach.
- A fiber that would read "unused" reads "cut off from 2C, 2D" if it would name those apartments, as
  served or after "dark, to", were no fiber broken. That label is red, and isn't bold.
- A cable is headed "from" where it brings light in, and otherwise "to". It brings light in if it comes
  from the incoming line, or if more of its fibers carry light in than out. In a tie, as in a dark
  cable, it does if an apartment's trace leads back along it, unless its far end is in an apartment.
- Splitters are on the left. So are cables that bring light in, and the others are on the right,
  except that a cable changes sides if most of its splices would turn back. Splices to a splitter's
  input, or within one cable, don't count toward that.
- A band has at least two splices, and stays within one tube, or one splitter's outputs, at each end.
  The numbers at its ends may differ, as in 5-8 to 1-4. Outputs fold into bands as fibers do.
- A repair's "new path will lead there too" only if its kept part does. The other outputs of the lit
  splitter that it ends at don't count.
- A repair doesn't take a fiber that feeds the splitter whose output it takes, even if that fiber serves
  nobody, since the splitter would go dark.
- A splitter is lit if an unbroken path brings light to its input. So one that's behind a break isn't
  spared, and never "goes dark".
- Where splices go round in a circle, a kept part passes each splitter once. It doesn't lead to an
  apartment by the fibers that only bring it back to itself.
- A path is new if any of its fibers differs. So a new one is held to the limit even if the path that
  it replaces was split further.
- "gives up a broken path" goes by the number of paths alone. So it isn't said of an apartment whose
  broken path is swapped for a new one, but it is of one that loses two and gains one, even if the
  repair is for that apartment.
- In choosing a repair, the "lower tube" is the one that's listed first in its cable.
- During a repair, "served" means served when that repair began. Steps start at the line, so one may
  send light down a taken fiber's old splice to an unserved apartment, until a later step cuts it.
- With `--only`, a repair is for a named apartment, so one that isn't named doesn't win a tie by being
  first in the report.
- To keep rule 12 for an apartment that isn't named, a named one may get a longer route, or "No repair
  found". The plan doesn't say that a fiber was held back, or for whom.
- Spaces around a name in `--only` don't count, so a list can be copied from a plan. The names are
  looked at after the listing is read, so a mistake in that is reported first. An unknown name is
  reported before an empty one. There, a joiner doesn't count even at a name's start.
