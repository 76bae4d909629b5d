# Reviews

## 2027-01-08, at 6a00264

Two bugs, both in how the map marks flaws. I saw no wrong cut and no panic.

### What I tried
- 1,000 random flawed stacks against a separate model of the piles and the yards, and 1,000 flawed
  sampled runs, measuring the listed cuts for flaws, overlap and matching. Each run that gave a plan
  gave the same list and map with its flaws in reverse order.
- 160 runs on fine prints with flaws and little room. The slowest took 1 second.
- 26 odd spellings of `--flaw`, and the largest cloth, triangle, flaw and `--blocks`.
- A print that's cut short, piped, linked or named gallery.svg, the program's own output as a print,
  two runs in one folder at once, and a full output device.
- Both kinds of map and gallery in Chromium.

### Bugs
1. **One flaw's label can hide another flaw.**

       kaleidoscope prints/night-garden.print out --yards 2 --size 4 \
         --flaw 10,10,3/8x3/8 --flaw 10,10-5/8,3/8x3/8

   The map should show two hatched squares. The ticket says that it "marks each flaw where it lies",
   and README.md that it hatches each. In Chromium it shows one, with "Flaw" twice below it. The
   second square is covered by the first word, and has no ring, so nothing shows its place or size.
   `--flaw 3,3,1x1 --flaw 3-5/16,4-1/4,3/8x3/8` does the same. The cuts do avoid both flaws.

2. **A flaw's label can hide a cut's dot and corner.**

       kaleidoscope prints/night-garden.print out --yards 2 --size 4 --flaw 20.25,2.1,1/32x1/32

   README.md says that the map shows each cut with "a dot on the corner that goes to the middle".
   Block 1's cut at 19.875,2.875 shows no dot. "Flaw" covers it and the cut's tip, so the word is
   written on a sound cut, though there's bare cloth above the pinhole.

### For the owner to decide
README.md or NOTES.md names each of these gaps, so I haven't counted them as bugs.

- **Should a flawed stack say "no block fits" when many do?** Take prints/folk-stripe.print with
  `--height 3-3/4 --stack --blocks 24`. With the last foot spoiled, `--yards 2 --flaw 0,60,42x12`
  exits 1 with "no block fits". Cut that foot off, and `--yards 1-2/3` gives 18 blocks. Nothing hints
  that a smaller `--blocks` would work. This is the likeliest to hurt, and I'd change it.
- **Should the yards to buy be for a new piece?** That run says "it takes 3.875 yards", where new
  cloth takes 1.875. She can't buy a longer piece with the same flaw, and the message doesn't say
  that it assumes one. If she writes the flaw past the end, as `0,60,42x999`, it says 168 yards.
- **Should thirds be exact?** Three strips of 2-2/3 fill an 8-inch repeat. But with `repeat 8x8`,
  `--yards 1-1/3 --height 2-2/3 --stack --blocks 78` gives 52 blocks and asks for 2.5 yards, while
  `--height 2.6666` gives all 78. And with `repeat 1/3x1/3`, a block's cuts that were 500 inches
  apart were 0.05 inch out of step.
- **Is a missed fit on a very fine print acceptable?** With `repeat 1/16x1/16`,
  `--yards 2 --size 12 --width 12-7/8 --angle-step 360` says that nothing fits. Six cuts do, with
  their tips 6-7/16 across. `--width 13` works.
- **Is the wait on wholly flawed cloth acceptable?** With prints/night-garden.print,
  `--yards 250 --height 1/4 --seam 0 --stack --flaw 0,0,9000x9000` took 229 seconds to say that no
  block fits. I found no slow case that a quilter is likely to have.

### What's called proved
In a scratch copy, every claim was still proved with both of these slips in it:
- A stack ignores flaws that are only in its sixth layer as it counts piles and yards. So the yards
  are proved to agree with the program's own count, and that count is only tested.
- Every sampled cut is turned 7° more than its listed angle. So only the angle's number is proved to
  follow `--angle-step`.

## 2027-01-08, at a8b7f51

The review above looked mostly at flaws, so this one looked at prints, scores and saving. One bug, in
the scores. I saw no panic. The program hasn't changed, so the two bugs above are still open.

### What I tried
- About 45 odd prints: line endings, spellings of colors and numbers, shapes with no area, and the
  smallest and largest repeats.
- 90 galleries of random prints in Chromium, with steep drops and cuts up to 240 yards down. Their
  pixels agreed with test/fabric.py at the listed cuts, but for 3 stray ones. A few of those prints
  were too fine to compare.
- The scores and choices on stripes, gingham, pin dots, a sparse print and a tone-on-tone one.
- 160 timed runs without flaws, on widths of 9 to 108 inches. The slowest took 6 seconds. With four
  runs at once, a print of 1,000 flowers took 16, and `--samples 1000000` took up to 86.
- A folder that's a file, a link or oddly named, pictures that are links, and a save that fails.

### Bugs
1. **A boldly striped block can score as plain cloth, which changes the blocks that are chosen.**
   It happens at `--height 3-3/4`, which is README.md's own example. With this as stripe.print:

       repeat 4x1/4
       line black width 1/10 through 0,0 4,0

   `kaleidoscope stripe.print out --yards 2 --height 3-3/4 --stack` lists 11 of its 12 blocks with
   "contrast 0, variety 0", though the gallery draws them as black and white hexagons, one inside
   another. README.md says that those scores measure how far apart a block's colors look, and how
   evenly they're mixed. These blocks are two-fifths black, so they should score about 54 and 49, as
   they do at `--height 3-5/8` and `3-7/8`. Block 1 should then get its top corner, as it does at
   those heights, but it gets its left, which scores 51 and 49. `--height 6-3/4` gives zeros too.

   A sampled run loses blocks this way. Take this print, with `--yards 2 --angle-step 180`:

       repeat 4x4
       line red width 1/10 through 0,0 4,0
       line navy width 1/10 through 0,1 4,1
       line green width 1/10 through 0,2-1/2 4,2-1/2

   `--height 3-5/8` and `3-7/8` each give 12 blocks, and so should `3-3/4`. It gives one, and says
   "only 1 of 12 blocks fit and look different". With `--angle-step 30`, the other two heights give
   five or six blocks whose stripes make rings, and `3-3/4` gives none.

### For the owner to decide
README.md or NOTES.md allows each of these, so I haven't counted them as bugs.

- **Should a save that fails keep the last plan's map?** Save a plan, and run again into its folder
  with no room to write (I used `trap '' XFSZ; ulimit -f 4`). It exits 3 and saves nothing, but the
  old cutting-map.svg is gone, and the message names only gallery.svg. If she's halfway through
  cutting, she needs her old options and seed to get it back.
- **Should a blank block be cut from printed cloth?** With `repeat 24x24`, `ground ivory` and
  `flower red at 5,5 radius 2 petals 6`, `--yards 4 --size 4` ends with a block of "contrast 0,
  variety 0", and counts it among those that fit. Five of the first six seeds did that.
- **Is it acceptable that more cloth can give fewer blocks?** With prints/night-garden.print and
  `--size 4`, `--yards 1-1/8` gives 11 blocks. `--yards 1-1/4` says that "only 10 of 12 blocks fit
  and look different", though those 11 still would.
