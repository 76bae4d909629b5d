# Reviews

## 2027-01-08, at 6a00264

Two bugs, both in how the map marks flaws. I saw no wrong cut and no panic.

### What I tried
- 1,000 random flawed stacks against a separate model of the piles and the yards, and 1,000 flawed
  sampled runs, measuring the listed cuts for flaws, overlap and matching. Each run that gave a plan
  gave the same list and map with its flaws in reverse order.
- 160 runs on fine prints with flaws and little room. The slowest took 1 second.
- 26 odd spellings of `--flaw`, and the largest cloth, triangle, flaw and `--blocks`.
- A print that's cut short, piped, linked or named gallery.svg, the program's own output as a print,
  two runs in one folder at once, and a full output device.
- Both kinds of map and gallery in Chromium.

### Bugs
1. **One flaw's label can hide another flaw.**

       kaleidoscope prints/night-garden.print out --yards 2 --size 4 \
         --flaw 10,10,3/8x3/8 --flaw 10,10-5/8,3/8x3/8

   The map should show two hatched squares. The ticket says that it "marks each flaw where it lies",
   and README.md that it hatches each. In Chromium it shows one, with "Flaw" twice below it. The
   second square is covered by the first word, and has no ring, so nothing shows its place or size.
   `--flaw 3,3,1x1 --flaw 3-5/16,4-1/4,3/8x3/8` does the same. The cuts do avoid both flaws.

2. **A flaw's label can hide a cut's dot and corner.**

       kaleidoscope prints/night-garden.print out --yards 2 --size 4 --flaw 20.25,2.1,1/32x1/32

   README.md says that the map shows each cut with "a dot on the corner that goes to the middle".
   Block 1's cut at 19.875,2.875 shows no dot. "Flaw" covers it and the cut's tip, so the word is
   written on a sound cut, though there's bare cloth above the pinhole.

### For the owner to decide
README.md or NOTES.md names each of these gaps, so I haven't counted them as bugs.

- **Should a flawed stack say "no block fits" when many do?** Take prints/folk-stripe.print with
  `--height 3-3/4 --stack --blocks 24`. With the last foot spoiled, `--yards 2 --flaw 0,60,42x12`
  exits 1 with "no block fits". Cut that foot off, and `--yards 1-2/3` gives 18 blocks. Nothing hints
  that a smaller `--blocks` would work. This is the likeliest to hurt, and I'd change it.
- **Should the yards to buy be for a new piece?** That run says "it takes 3.875 yards", where new
  cloth takes 1.875. She can't buy a longer piece with the same flaw, and the message doesn't say
  that it assumes one. If she writes the flaw past the end, as `0,60,42x999`, it says 168 yards.
- **Should thirds be exact?** Three strips of 2-2/3 fill an 8-inch repeat. But with `repeat 8x8`,
  `--yards 1-1/3 --height 2-2/3 --stack --blocks 78` gives 52 blocks and asks for 2.5 yards, while
  `--height 2.6666` gives all 78. And with `repeat 1/3x1/3`, a block's cuts that were 500 inches
  apart were 0.05 inch out of step.
- **Is a missed fit on a very fine print acceptable?** With `repeat 1/16x1/16`,
  `--yards 2 --size 12 --width 12-7/8 --angle-step 360` says that nothing fits. Six cuts do, with
  their tips 6-7/16 across. `--width 13` works.
- **Is the wait on wholly flawed cloth acceptable?** With prints/night-garden.print,
  `--yards 250 --height 1/4 --seam 0 --stack --flaw 0,0,9000x9000` took 229 seconds to say that no
  block fits. I found no slow case that a quilter is likely to have.

### What's called proved
In a scratch copy, every claim was still proved with both of these slips in it:
- A stack ignores flaws that are only in its sixth layer as it counts piles and yards. So the yards
  are proved to agree with the program's own count, and that count is only tested.
- Every sampled cut is turned 7° more than its listed angle. So only the angle's number is proved to
  follow `--angle-step`.
