# Notes

## Open questions about the spec
- **Does a path count if it goes through a splitter backwards?** Here it doesn't. Light passes only
  from a splitter's input to its outputs, so an apartment that's spliced to an input isn't served.
- **May a splitter's outputs be part of a band?** Here they may, since they're numbered fibers too.
- **Is a fiber a spare if it's spliced, but leads to no apartment?** Here it isn't. A spare has no
  splice at either end, so it can be taken without cutting anything. The others are "unused".

## Rules that must always hold
1. No fiber end is spliced twice.
2. An apartment is shown as served only when an unbroken path reaches the incoming line, and it
   always is when there's such a path.
3. A fiber is labeled with just the apartments that it serves, and a fiber that's in use is never
   marked as a spare.
4. A band contains only consecutive fibers joined in matching order.
5. Every splice is drawn once, between the two fibers that it joins, and no other is drawn.
6. Fibers keep their numbered order within a tube.
