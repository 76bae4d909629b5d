# Kaleidoscopes from printed cloth

Cut six identical triangles from a printed fabric, sew them around a point, and you have a
kaleidoscope quilt block. This program finds where to cut them. You describe your print and say how
much cloth you have, and it chooses blocks that are bold and unlike each other, with no two cuts
overlapping.

- A **block** is a hexagon of six equilateral triangles. Each is a **cut**, and all six come from
  the same place in the print's repeat.
- A cut's **tip** is the corner that goes to the middle of the block.
- A **rosette** is the picture that the six cuts make when they're sewn.
- A **pile** is six matching triangles that you cut at once, through six stacked layers of cloth.

## Planning your blocks

Build the program with the Stet compiler, and then run it from this folder. This example plans
blocks with 4-inch sides from 2 yards of a print that comes with it.

    stet build -o tmp/kaleidoscope
    tmp/kaleidoscope prints/night-garden.print tmp/garden --yards 2 --size 4

It prints a cutting list, with a line for each cut's three corners. The list begins like this:

    12 blocks (72 cuts) from 42 in by 72 in of cloth.
    Cut triangles 4.215 in tall. With 0.25 in seams, their sides finish at 4 in.
    Corners are inches across,down from the cloth's top left. The tip comes first.

    Block 1, turned 265°: contrast 40, variety 79, novelty 100
              7.875,9    11.862,6.209   12.286,11.057
             19.875,3    23.862,0.209    24.286,5.057

It also saves two pictures in the folder that you name, which is tmp/garden here. Open them in a web
browser.

- **gallery.svg** shows each block as it will look when it's sewn.
- **cutting-map.svg** shows the cloth between rulers. Each cut has its block's number, its sewing
  line, and a dot on its tip.

To plan for your own cloth, describe its print in a text file, as the next section shows, and choose
from these options.

| Option | Meaning | Default |
|-|-|-|
| `--yards` | the cloth's length | required |
| `--size` | the side of a finished triangle, in inches | this or `--height` |
| `--height` | the height of a cut triangle with its allowances, in inches | this or `--size` |
| `--width` | the cloth's width inside its selvages, in inches | 42 |
| `--seam` | the seam allowance, in inches | 1/4 |
| `--flaw` | a rectangle to keep cuts off, as `ACROSS,DOWN,WIDTHxLENGTH`. It can be repeated | none |
| `--blocks` | the most blocks to cut | 12 |
| `--stack` | cut strips through six layers. It needs `--height`, and refuses the three below | off |
| `--samples` | how many positions and angles to try | 3000 |
| `--angle-step` | cuts are turned by multiples of this. 30 keeps one edge of each on the grain | 5 |
| `--seed` | change it to get other blocks from the same cloth | 1 |

The program exits with 1 if no block fits, 2 for a mistake in the print or the options, and 3 if it
can't write its output.

## Describing a print

Measure in inches, across and down from the top left corner of the usable cloth, right side up.
Numbers can be written as `3.5`, `7/2` or `3-1/2`, and colors as CSS names or `#rrggbb`. Every
measurement is rounded to 0.0001 inch, so on a repeat such as 1/3, cuts that are far apart can be
slightly out of step.

    repeat 8x6 drop 3  // Each column starts 3 inches lower. Leave out the drop if there's none.
    ground ivory
    rectangle navy at 2,3 size 3x7
    circle gold at 2,1 radius 3/4
    ellipse teal at 6,1 size 2x1 turn 30
    leaf seagreen at 6,5 size 3x1 turn -20
    star white at 2,4 radius 1 points 5
    flower crimson at 6,3 radius 1-1/4 petals 6 turn 15
    polygon #e07a5f through 7,2 9,3 7,4
    line black width 1/8 through 4,0 4.5,3 4,6

The repeat comes first. Later shapes cover earlier ones, and a shape that runs off the repeat carries
on into the next. `at` is a shape's center. An ellipse, rectangle, leaf, star or flower may end with
a `turn`, in degrees clockwise.

## How blocks are chosen

The program samples thousands of positions and angles in the repeat, and gives each one's rosette
three scores out of 100. It looks at a rosette as six equally wide rings, which count equally.

- **Contrast** is how far apart its colors look, overall and from one ring to the next.
- **Variety** is how many colors it has, and how evenly they're mixed.
- **Novelty** is how much its rings differ from the most similar block that's already been chosen.

The rosette with the highest product of the three is cut next, near the top of the cloth. If the
remaining cloth can't supply all six copies, it's dropped, and the next is tried. This favors good
blocks, and doesn't find the most that could be packed in.

The scores are estimates, from thousands of scattered spots. On stripes that repeat every 1/8 inch
or more, with cuts up to 7 inches tall, they're within 10 of what the whole triangle would score,
and on a bold print they're usually within 1 or 2. They can be farther off on finer prints or taller
cuts, and novelty can be too if a ring has more than 32 colors.

## Stacking

With `--stack`, you cut six matching layers from the top of the cloth, stack them, cut strips
through the stack, and cut each strip into piles. Nothing is sampled.

    tmp/kaleidoscope prints/night-garden.print tmp/stack --yards 2 --height 3-3/4 --stack --blocks 24

The list says where the layers and strips end, in place of every cut's corners, and the map outlines
and numbers them.

- **Layers** are the cloth's full width. Each of the first five has the fewest whole repeats that
  hold the strips, and the sixth ends with its last strip.
- **Strips** are `--height` tall. There are the fewest that give `--blocks`. If the cloth falls
  short, there are the fewest that give the most blocks, and you're told the yards that would give
  them all, rounded up to an eighth.
- **Triangles** start at a strip's left edge, pointing up, and then alternate. Each pile is a block,
  even if it looks like another.
- **The tip** is the corner with the highest product of the three scores. A tie goes to the top or
  bottom, and then to the left. Beside each block, the gallery shows what its other two corners
  would make, so you can overrule the choice without changing a cut.

A stack of thousands of blocks is slow to plan, since each block is compared with all before it.

## Flaws

Give one `--flaw` for each stain, snag, crease or missing corner, and the cuts will keep off it.

    tmp/kaleidoscope prints/night-garden.print tmp/garden --yards 2 --size 4 --flaw 3,10,2x1-1/2

That flaw's top left corner is 3 inches across and 10 down from the cloth's, and it's 2 inches wide
and 1-1/2 long. Flaws may overlap, or run off the cloth. A cut may touch a flaw, but takes in none
of it, even in its seam allowance.

- **A sampled run** tries the same rosettes, and uses other copies of them.
- **A stack** leaves out each pile that has a flaw in any layer. The other triangles keep their
  places and numbers, and nothing is shifted to dodge a flaw. Another strip can lengthen the layers
  and bring a flaw under more piles, so a stack that falls short may leave some cloth uncut.
- **The yards** that you're told are for a longer piece with the same flaws, including any past your
  cloth's end. If cloth without flaws would take fewer, you're told both: "it takes 3.875 yards to
  cut 24 with these flaws, or 1.875 yards without".
- **The map** hatches each flaw in red and labels it. A pinhole or a crease also gets a ring. The
  word "Flaw" never covers another flaw, or a cut's dot or number. It's left out if it has no
  room.

## What's proved, and what's only tested

A proved rule holds for every print and every choice of options. A tested one has held on many
examples. The proofs are about the plan, which says where each cut lies.

**These rules are proved.**

- The plan uses your cloth, repeat, flaws, triangle size and seam. It has no more blocks than you
  asked for, and it's a stack if you asked for one.
- Each block has exactly six cuts of the same triangle. None is mirrored, and each has its whole
  seam allowance on all three sides.
- A sampled block's angle is a multiple of `--angle-step`.
- A stacked block has one cut in each layer, at the same place in each. That cut is exactly
  `--height` tall, and lies inside one strip.

**These are checked on every run,** by a check that's proved. If a block broke one, the program
would stop without saving.

- A block's six cuts are whole repeats apart, so they match at every point.
- Every cut lies on the cloth and has no part of a flaw in it. Cuts may touch, but never overlap.

It's also proved that if you choose another corner as the tip, the cuts still meet those checks,
aren't mirrored and have their allowance.

**These are proved by the program's own count of a stack's piles.** That the count is right, with
just the triangles that fit and have no flaw, is only tested.

- Asking for more blocks never gives you fewer. If you get too few, no number of strips that fits
  would give more. Fewer strips would never give as many.
- The yards that it works out are enough, and an eighth less isn't.

**The rest is only tested.**

- Your print and options are read correctly, and the list, the messages and the pictures show what
  was planned. No line shows where a shape meets its own copy, and the word "Flaw" hides nothing.
- The triangles are equilateral and measure what you asked for, and their allowance isn't too wide.
  A sampled cut is really turned by its angle, so a step of 30 keeps an edge on the grain.
- Six copies are found when there are six, even on tight cloth and in seconds, though a very fine
  print may miss a tight fit. A flaw costs only the cuts that it's in.
- The scores are as close as this page says, the best rosette or corner is chosen, and a stack's
  layers, strips and triangles follow the rules above.
- A folder never holds one plan's gallery and another's map, even after two runs at once, a power
  loss or a failing disk.

To check all of this, run `stet prove` and then `stet test --scripts`. The scripts need Python, and
the one that looks for lines in the pictures is skipped without Chromium.
