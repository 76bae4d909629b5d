# Kaleidoscopes from printed cloth

Six identical triangles cut from a printed fabric make a kaleidoscope when they're sewn around a
point. Describe your print, and this command finds a varied set of them that your cloth can supply.

    stet build -o tmp/kaleidoscope
    tmp/kaleidoscope prints/night-garden.print tmp/garden --yards 2 --size 4
    tmp/kaleidoscope prints/folk-stripe.print tmp/stripe --yards 1-1/2 --size 3 --angle-step 30

It prints the corners of every cut, and saves two pictures in the folder that you name. Open them in
a web browser.

- **gallery.svg** shows each block as it will look when it's sewn.
- **cutting-map.svg** shows the cloth between rulers, with each cut, its block's number, its sewing
  line, and a dot on the corner that goes to the middle.

| Option | Meaning | Default |
|-|-|-|
| `--yards` | the cloth's length | required |
| `--size` | the side of a finished triangle, in inches | this or `--height` |
| `--height` | the height of a cut triangle with its allowances, in inches | this or `--size` |
| `--width` | the cloth's width inside its selvages, in inches | 42 |
| `--seam` | the seam allowance, in inches | 1/4 |
| `--flaw` | a rectangle to keep cuts off, as `ACROSS,DOWN,WIDTHxLENGTH`. It can be repeated | none |
| `--blocks` | the most blocks to cut | 12 |
| `--stack` | cut strips through six layers. It needs `--height`, and refuses the three below | off |
| `--samples` | how many positions and angles to try | 3000 |
| `--angle-step` | cuts are turned by multiples of this. 30 keeps one edge of each on the grain | 5 |
| `--seed` | change it to get other blocks from the same cloth | 1 |

It exits with 1 if no block fits, 2 for a mistake in the print or the options, and 3 if it can't
write its output.

## Describing a print

Measure in inches, across and down from the top left corner of the usable cloth, right side up.
Numbers can be written as `3.5`, `7/2` or `3-1/2`, and colors as CSS names or `#rrggbb`.

    repeat 8x6 drop 3  // Each column starts 3 inches lower. Leave out the drop if there's none.
    ground ivory
    rectangle navy at 2,3 size 3x7
    circle gold at 2,1 radius 3/4
    ellipse teal at 6,1 size 2x1 turn 30
    leaf seagreen at 6,5 size 3x1 turn -20
    star white at 2,4 radius 1 points 5
    flower crimson at 6,3 radius 1-1/4 petals 6 turn 15
    polygon #e07a5f through 7,2 9,3 7,4
    line black width 1/8 through 4,0 4.5,3 4,6

The repeat comes first. Later shapes cover earlier ones, and a shape that runs off the repeat carries
on into the next. `at` is a shape's center. An ellipse, rectangle, leaf, star or flower may end with
a `turn`, in degrees clockwise.

## How blocks are chosen

Each sampled rosette gets three scores out of 100:

- **contrast:** how far apart its colors look, overall and from one ring to the next
- **variety:** how many colors it has, and how evenly they're mixed
- **novelty:** how much its rings differ from the most similar block that's already been chosen

A rosette has six equally wide rings, which count equally. The scores are estimates, from 3,072
scattered spots of the finished triangle, or up to four times as many if it has many colors. On
stripes that repeat every 1/8 inch or more, with cuts up to 7 inches tall, they're within 10 of what
the whole triangle would score, and on a bold print they're usually within 1 or 2. They can be
farther off on finer prints or taller cuts, and novelty can if a ring has more than 32 colors.

The one with the highest product is cut next, near the top of the cloth. If the remaining cloth can't
supply all six copies, it's dropped, and the next is tried. This favors good blocks, and doesn't
find the most that could be packed in.

## Stacking

    tmp/kaleidoscope prints/night-garden.print tmp/stack --yards 2 --height 3-3/4 --stack --blocks 24

With `--stack`, you cut six matching layers from the top of the cloth, stack them, cut strips through
the stack, and cut each strip into triangles. The list says where the layers and strips end, in place
of every cut's corners, and the map outlines and numbers them.

- **Layers** are the cloth's full width. Each of the first five has the fewest whole repeats that
  hold the strips, and the sixth ends with its last strip.
- **Strips** are `--height` tall. There are the fewest that give `--blocks`. If the cloth falls
  short, there are the fewest that give the most blocks, and you're told the yards that would give
  them all, rounded up to an eighth.
- **Triangles** start at a strip's left edge, pointing up, and then alternate. Each pile of six is a
  block, even if it looks like another.
- **The corner** that goes to the middle is the one with the highest product of the three scores. A
  tie goes to the top or bottom, and then to the left. Beside each block, the gallery shows what its
  other two corners would make, so you can overrule the choice without changing a cut.

The time grows with the square of the number of blocks: about 1 second for 1,500, and 25 for 7,200.

## Flaws

    tmp/kaleidoscope prints/night-garden.print tmp/garden --yards 2 --size 4 --flaw 3,10,2x1-1/2

That flaw's top left corner is 3 inches across and 10 down from the cloth's, and it's 2 inches wide
and 1-1/2 long. Give one `--flaw` for each stain, snag, crease or missing corner. They may overlap,
or run off the cloth. A cut may touch a flaw, but takes in none of it, even in its seam allowance.

- **A sampled run** tries the same rosettes, and uses other copies of them.
- **A stack** leaves out each pile that has a flaw in any layer. The other triangles keep their
  places and numbers, and nothing is shifted to dodge a flaw. Another strip can lengthen the layers
  and bring a flaw under more piles, so a stack that falls short may leave some cloth uncut.
- **The yards** that you're told are for a longer piece with the same flaws, including any past your
  cloth's end. If cloth without flaws would take fewer, you're told both: "it takes 3.875 yards to
  cut 24 with these flaws, or 1.875 yards without".
- **The map** hatches each flaw in red and labels it. A pinhole or a crease also gets a ring. The
  word "Flaw" never covers another flaw, or a cut's dot or number. It's left out if it has no
  room.

Flaws add little time. Even to find that 250 yards are all flaw, a stack of quarter-inch strips takes
under 2 seconds.

## What's proved, and what's tested

The proofs are about the plan, which says where each cut lies. Reading your options and your print,
and turning the plan into the list and the pictures, are only tested. Measurements are rounded to
0.0001 inch first, so on a repeat such as 1/3, cuts that are far apart can be slightly out of step.

It's proved, of any plan that the command writes:

- It uses your width, length, repeat, flaws, size or height, and seam. It has no more blocks than
  you asked for, and it's a stack if you asked for one.
- Each block has exactly six cuts, and each is the same triangle slid across the cloth, never
  mirrored.
- Every cut has at least the whole seam allowance outside its sewing line, on all three sides.
- A sampled block's angle is a multiple of `--angle-step`. That its cuts are really turned by that
  angle, and so that 30 keeps an edge on the grain, is only tested.
- A stacked block has one cut in each layer, at the same place in each. That cut is exactly
  `--height` tall, and lies wholly inside one strip.

Three more rules are checked on every run, and the program stops without saving if a block breaks
one. It's proved that in a plan that passes the check:

- A block's six cuts are whole repeats apart, so they match at every point.
- Every cut lies on the cloth, and no two overlap, though they may touch.
- No cut has any part of a flaw in it, even in its seam allowance.

It's also proved that if you put another of a block's corners in the middle, those three rules still
hold, and its cuts are still unmirrored and have their whole allowance.

Two rules of a stack are proved by the program's own count of the piles that some strips give:

- Asking for more blocks never gives you fewer. If it falls short, no number of strips that fits
  would give more blocks, and fewer strips would never give as many.
- Each number of yards that it works out is enough for its cloth, and an eighth less isn't.

That it counts the piles correctly, fitting the triangles across your width and leaving out just the
flawed ones, is only tested. So is the message that gives the yards with your flaws and without.

The rest is only tested:

- **The triangles** are equilateral, their sewing lines measure `--size`, a sampled cut measures
  `--height`, and the allowance isn't too wide.
- **The search** finds six copies when there are six, against an exhaustive search and on cloth
  that's trimmed to just hold six. It may miss a tight fit if a cut spans 128 repeats or more.
  test/tight_cloth.py checks that it answers in seconds when the cloth is nearly enough.
- **A flaw** costs only the cuts that it's in, against a search of a fine grid. The tests of the
  search, the choice, the stack and the pictures all include flawed cloth. The last of them measure
  each flaw on the map against its rulers, and test/flaw_labels.py checks that the word "Flaw" hides
  nothing on maps of random, crowded flaws.
- **The choice** of which rosettes to cut and to drop agrees with a plain model, and the scores agree
  with worked examples. Their limit of 10 is tested on random stripes of up to 32 colors, against a
  model that measures the whole triangle.
- **A stack** has the layers, strips and triangles that a plain model cuts, its neighbors share their
  knife lines, and each pile passes the check and gets its best corner. test/stacks.py follows the
  list with a 60° ruler, and compares that with the map's cuts, layers and strips, and the gallery's
  three choices.
- **The pictures and the list** show the planned cuts. test/sampled.py runs the built program, reads
  each cut off the map's own rulers, and measures the rules again. It checks that no block in the
  gallery is mirrored, and that numbers, colors and scores match everywhere. In each run's first 12
  blocks, it compares the print that's drawn with a separate model of the one that was described,
  and with the listed variety and novelty. It reads the SVG itself, and uses no browser.
- **No line shows** in either picture where a shape meets its own copy. test/seams.py looks at
  Chromium's pixels, and is skipped if Chromium isn't installed.
- **A folder** never holds one plan's gallery and another's map, after two runs at once, a kill, a
  power loss or a failing disk.
