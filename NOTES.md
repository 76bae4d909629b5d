# Notes

## Rules that must always hold
1. Every block has exactly six cuts.
2. A block's six cuts come from the same position in the repeat, so they show the same picture.
3. No cut is mirrored.
4. Every cut has its whole seam allowance, on all three sides.
5. No two cuts overlap, and none runs off the cloth.
6. A rosette is dropped if the remaining cloth can't supply all six cuts, and then it uses no cloth.
7. The gallery shows what the cuts on the map make when they're sewn, so a folder never holds one
   plan's gallery and another's map.
8. A stacked block has one cut from each layer, at the same place in each, wholly inside one strip.
9. Whichever corner goes to the middle, the six cuts match, aren't mirrored, have their whole
   allowance and overlap nothing.
10. Each number of yards that a stack gives is enough for its cloth, and an eighth less isn't.
11. No cut that's to be sewn has any part of a flaw in it, even in its seam allowance.
12. Without `--flaw`, nothing about flaws shows in the list, the messages or the pictures.
13. Asking a stack for more blocks never gives fewer, and fewer strips would never give as many.
14. The map's words hide no other flaw, and no cut's dot or number.

## Other rules
- Triangles are equilateral, so a block is a hexagon.
- Cuts may touch. Each has about 0.0002 inch of extra allowance, so rounding can't leave it short.
  With `--height`, that comes out of the finished triangle. The side that's shown, and held to
  `--size`'s limits, is the one without the extra.
- If none of the samples fits, no more are tried, and the message suggests more samples.
- A rosette is dropped only if no six of its copies fit. The exception is a print so fine that a cut
  spans 128 repeats or more, where copies are tried only about every 64th of a cut.
- Cuts that have been chosen are never moved to make room for a later rosette.
- A sampled rosette with a novelty under 2 is passed over as a look-alike, and isn't counted as
  dropped. So plain cloth gives one block, unless it's stacked.
- A strip holds as many triangles as true 60° cuts would give. Rounding doesn't add up along it.
- A pile's corners are compared by their unrounded scores. Products within a billionth of each
  other's size are a tie. So are left and right corners that are mirror images.
- A pile is left out if a flaw is in any of its six cuts. It doesn't count toward `--blocks`, or
  toward a later block's novelty, and the map doesn't draw it. Its strip keeps its number.
- A flaw's numbers are rounded like other measurements, so a width that rounds to 0 is refused.
  Cuts are kept off it by their unrounded corners, and not by the list's.
- The map shows only the part of a flaw that's on the cloth.
- The word "Flaw" is tried at a few places on its flaw, and then right beside it. It also keeps off
  other flaws' rings and words, the rulers' numbers and the strips' titles. So a flaw that's well
  inside another has no word.
- Finding fewer blocks than were asked for is a success, with a message on standard error.
- A run replaces the two pictures in its folder. If no block fits, it leaves the folder alone.
- Runs that share a folder take turns to save. One that's cut short may leave a gallery with no map.
- The same print, options and seed always give the same plan.
- Measurements are rounded to 0.0001 inch as they're read, so a repeat of 1/3 is 0.3333, and its
  error adds up along the cloth. The list rounds corners, the cut's height, and the ends of layers
  and strips to 0.001 inch.
- No position and angle is sampled twice. If there are fewer than `--samples`, all are taken.
- A sampled cut's tip is on an eighth of an inch, measured within the repeat.
- Neither picture shows a line where a shape meets its own copy. Two different shapes that just meet
  may still show a faint one.
- A print with no `ground` is white. Colors have to be opaque.
- A measurement is at most 250 yards, and a triangle's side is at least 1/4 inch. A shape, or each of
  a flower's petals, may span up to 20 repeats each way. A star or a flower has 3 to 100 points or
  petals.
