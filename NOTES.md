# Notes

## Rules that must always hold
1. Every block has exactly six cuts. A rosette is dropped if the remaining cloth can't supply all
   six, and then it uses no cloth.
2. Whichever corner goes to the middle, a block's cuts come from the same position in the repeat,
   aren't mirrored, and have their whole seam allowance on all three sides.
3. No cut overlaps another, runs off the cloth or has any part of a flaw in it, even in its seam
   allowance.
4. A stacked block has one cut from each layer, at the same place in each, wholly inside one strip.
5. Asking a stack for more blocks never gives fewer, and fewer strips would never give as many.
6. Each number of yards that a stack gives is enough for its cloth, and an eighth less isn't.
7. The gallery shows what the cuts on the map make when they're sewn, so a folder never holds one
   plan's gallery and another's map.
8. The map's words hide no other flaw, and no cut's dot or number.

## Other rules
### Measurements and prints
- A measurement is at most 250 yards, and a triangle's side is at least 1/4 inch. A shape, or each
  of a flower's petals, may span up to 20 repeats each way. A star or a flower has 3 to 100 points
  or petals.
- A print with no `ground` is white. Colors have to be opaque.
- A flaw whose width or length rounds to 0 is refused.
- The list rounds corners, the cut's height, and the ends of layers and strips to 0.001 inch. Cuts
  are kept off a flaw by their unrounded corners.
- Each cut has about 0.0002 inch of extra allowance, so rounding can't leave it short. With
  `--height`, that comes out of the finished triangle. The side that's shown, and held to `--size`'s
  limits, is the one without the extra.

### Sampled runs
- The same print, options and seed always give the same plan.
- A sampled cut's tip is on an eighth of an inch, measured within the repeat. No position and angle
  is sampled twice, and if there are fewer than `--samples`, all are taken.
- If none of the samples fits, no more are tried, and the message suggests more samples.
- A rosette is dropped only if no six of its copies fit. The exception is a print so fine that a cut
  spans 128 repeats or more, where copies are tried only about every 64th of a cut.
- Cuts that have been chosen are never moved to make room for a later rosette, so more cloth may
  give fewer blocks.
- A rosette with a novelty under 2 is passed over as a look-alike, and isn't counted as dropped. So
  plain cloth gives one block, and a sparse print may end with a blank one.

### Stacks
- A strip holds as many triangles as true 60° cuts would give. Rounding doesn't add up along it.
- A pile's corners are compared by their unrounded scores. Products within a billionth of each
  other's size are a tie. So are left and right corners that are mirror images.
- A pile that's left out for a flaw doesn't count toward `--blocks`, or toward a later block's
  novelty, and the map doesn't draw it. Its strip keeps its number.

### Pictures and saving
- The map shows only the part of a flaw that's on the cloth. A flaw's ring may cross a cut's dot.
- The word "Flaw" is tried at a few places on its flaw, and then right beside it. It keeps off other
  flaws' rings and words, the rulers' numbers and the strips' titles. So a flaw that's well inside
  another has no word.
- Two different shapes that just meet may show a faint line between them.
- Finding fewer blocks than were asked for is a success, with a message on standard error.
- A run replaces the two pictures in its folder. If no block fits, it leaves the folder alone.
- Runs that share a folder take turns to save. A save that fails or is cut short may remove the old
  map, and leave a gallery with none.
