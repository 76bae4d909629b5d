import system { FakeEnv }
import server/scenarios { CommandResult, check_concurrent, read_file, run_command, write_file }

// ---- Prints, options and helpers ----

const folk_stripe: Str = embed "../prints/folk-stripe.print"
const plain = "repeat 1/8x1/8\n"
const fine_stripe = "repeat 4x1/4\nline black width 1/10 through 0,0 4,0\n"

// Two quick runs on plain cloth, whose pictures differ.
const small_blocks = "--yards 1 --size 1 --samples 1"
const large_blocks = "--yards 1 --size 2 --samples 1"

// Runs the scene on a simulated machine that has the program, and an empty disk.
fn on_a_machine(scene: fn()) { scenarios.run(main, autostart: false, scene) }

// Writes cloth.print, and returns the command that plans from it and saves in the folder out.
fn command_for(print: Str, options: Str) -> Text {
  write_file("cloth.print", print)
  "cloth.print out {options}"
}

fn run_on(print: Str, options: Str) -> CommandResult { run_command(command_for(print, options)) }

fn run_stack(print: Str, options: Str) -> CommandResult { run_on(print, "--stack {options}") }

// The one sample has seven copies, 9 inches apart, of which the first has its tip at 4.625,5.125.
fn run_with_flaws(flaws: Str) -> CommandResult {
  print = "repeat 9x9\nground navy\ncircle gold at 4,4 radius 2\nrectangle red at 6,6 size 3x2\n"
  options = "--yards 1-3/4 --width 9 --size 2 --samples 1 --angle-step 360 --blocks 1"
  run_on(print, "{options} {flaws}")
}

fn refused(exit_code: u8, message: Str) -> CommandResult {
  CommandResult { exit_code, stderr: "kaleidoscope: {message}\n" }
}

// Returns the cloth's width and length, and what a sampled run is asked for.
fn request_for(options: Str) -> (Int, Int, sampled_plan.Request) {
  line = "cloth.print out {options}"
  with Env = FakeEnv { arguments: line.words().map(word => copy word) } {
    given = cli.read<Options>("kaleidoscope")
    cloth = given.cloth(Repeat { width: inch, height: inch })
    expect cloth.flaws.is_empty()
    (cloth.width, cloth.length, given.sampled_request())
  }
}

data Pictures { gallery: Text?, map: Text? }

fn saved_pictures() -> Pictures {
  Pictures { gallery: read_file("out/gallery.svg"), map: read_file("out/cutting-map.svg") }
}

fn pictures_from(print: Str, options: Str) -> Pictures {
  expect run_on(print, options).exit_code == 0
  saved_pictures()
}

// Reads the scores at the end of a block's line.
fn scores_in(line: Str) -> List<Int> {
  scores = line.cut_text(": ").1 else panic("a block's line has scores")
  scores.words().filter_map(word => word.trim_suffix(",").to_int())
}

// ---- Reading the options and the print ----

test "every option reaches the plan, and has the default that README.md gives" {
  usual = sampled_plan.Request {
    template: Template { size: :side(40_000), seam: 2_500 },
    blocks: 12,
    samples: 3000,
    angle_step: 5,
    seed: 1,
  }

  template = Template { size: :side(30_000), seam: 3_750 }
  search = sampled_plan.Request { ..usual, blocks: 7, samples: 1_000_000, angle_step: 30, seed: 9 }
  expect request_for("--yards 2 --size 4") == (420_000, 720_000, usual)
  expect request_for("--yards 1-1/2 --size 3 --width 44 --seam 3/8")
    == (440_000, 540_000, sampled_plan.Request { ..usual, template })
  expect request_for("--yards 2 --size 4 --blocks 7 --samples 1000000 --angle-step 30 --seed 9")
    == (420_000, 720_000, search)
}

test "mistakes in the options are explained" with scenarios {
  (options, message) = each(
    ("--yards 0 --size 4", "--yards must be more than 0"),
    ("--yards 1 --size 1/8", "--size must be at least 1/4"),
    ("--yards 1", "give exactly one of --height and --size"),
    ("--yards 1 --size 4 --height 4", "give exactly one of --height and --size"),
    ("--yards 1 --size 4 --width 0", "--width must be more than 0"),
  )

  on_a_machine(() => {
    expect run_on(plain, options) == refused(2, "{message} (see --help)")
  })
}

test "a height is refused if its finished side is outside --size's limits" with scenarios {
  options = each("--height 0", "--height 0.96", "--height 4 --seam 2", "--height 7795")
  on_a_machine(() => {
    expect run_on(plain, "--yards 1 {options}")
      == refused(2, "--height must leave a finished side of 1/4 to 9000 inches (see --help)")
  })
}

test "a stack needs --height, and refuses the sampling options at any value" with scenarios {
  (options, message) = each(
    ("", "needs --height, in place of --size"),
    ("--size 4", "needs --height, in place of --size"),
    ("--height 3-3/4 --samples 3000", "samples nothing, so it takes no --samples"),
    ("--height 3-3/4 --angle-step 5", "samples nothing, so it takes no --angle-step"),
    ("--height 3-3/4 --seed 1", "samples nothing, so it takes no --seed"),
  )

  on_a_machine(() => {
    expect run_stack("repeat 24x24", "--yards 4 {options}")
      == refused(2, "--stack {message} (see --help)")
  })
}

test "any mistake in a flaw names the option" with scenarios {
  flaw = each("3,10", "3,10,0x2", "-3,10,2x2", "3,10,9001x2", "-x", "", "1,1,1x1 --flaw=")
  on_a_machine(() => {
    result = run_with_flaws("--flaw {flaw}")
    expect result.exit_code == 2 and result.stdout == "" and result.stderr.contains("--flaw")
  })
}

test "a print that's mistyped or missing is explained" with scenarios {
  (print, line) =
    each(("repeat 6x6\nground rde", 2), ("repeat 6x6\n\n// Dots.\ncircle rde at 1,1 radius 1\n", 4))

  on_a_machine(() => {
    expect run_on(print, "--yards 1 --size 4")
      == refused(2, "cloth.print:{line}: 'rde' isn't an opaque color, such as navy or #1b2a49")
    expect run_command("gone out --yards 1 --size 4")
      == refused(2, `"gone": no such file or folder`)
  })
}

// ---- A sampled run ----

// The cut is 1.867 inches wide, so it fits at the 8th repeat and at every 15th after that.
test "the cutting list gives every corner, and a shortfall is mentioned" with scenarios {
  on_a_machine(() => {
    expect run_on(plain, "--yards 1/4 --size 1 --angle-step 360 --samples 5") == CommandResult {
      stdout: """
        1 block (6 cuts) from 42 in by 9 in of cloth.
        Cut triangles 1.617 in tall. With 0.25 in seams, their sides finish at 1 in.
        Corners are inches across,down from the cloth's top left. The tip comes first.

        Block 1, turned 0°: contrast 0, variety 0, novelty 100
                      1,0     1.933,1.617     0.067,1.617
                  2.875,0     3.808,1.617     1.942,1.617
                   4.75,0     5.683,1.617     3.817,1.617
                  6.625,0     7.558,1.617     5.692,1.617
                    8.5,0     9.433,1.617     7.567,1.617
                 10.375,0    11.308,1.617     9.442,1.617

        """,
      stderr: "kaleidoscope: only 1 of 12 blocks fit and look different\n",
    }
  })
}

test "with no seam allowance, a cut is just its finished triangle" with scenarios {
  print = "repeat 1/8x1/8\n"
  options = "--yards 1/4 --size 2 --seam 0 --angle-step 360 --blocks 2"
  on_a_machine(() => {
    expect run_on(print, options) == CommandResult {
      stdout: """
        1 block (6 cuts) from 42 in by 9 in of cloth.
        Cut triangles 1.733 in tall. With 0 in seams, their sides finish at 2 in.
        Corners are inches across,down from the cloth's top left. The tip comes first.

        Block 1, turned 0°: contrast 0, variety 0, novelty 100
                  1.125,0     2.125,1.733     0.125,1.733
                   3.25,0      4.25,1.733      2.25,1.733
                  5.375,0     6.375,1.733     4.375,1.733
                    7.5,0       8.5,1.733       6.5,1.733
                  9.625,0    10.625,1.733     8.625,1.733
                  11.75,0     12.75,1.733     10.75,1.733

        """,
      stderr: "kaleidoscope: only 1 of 2 blocks fit and look different\n",
    }
  })
}

test "a list gives turned cuts on a dropped repeat, and counts the drops" with scenarios {
  print = """
    repeat 7x6 drop 2
    ground navy
    flower gold at 2,3 radius 2 petals 5
    rectangle red at 6,1 size 3x2 turn 30
    """
  options = "--yards 5/8 --width 22 --size 3 --seam 3/8 --angle-step 30 "
    + "--samples 12 --seed 3 --blocks 2"
  on_a_machine(() => {
    expect run_on(print, options) == CommandResult {
      stdout: """
        2 blocks (12 cuts) from 22 in by 22.5 in of cloth.
        Cut triangles 3.724 in tall. With 0.375 in seams, their sides finish at 3 in.
        Corners are inches across,down from the cloth's top left. The tip comes first.

        Block 1, turned 300°: contrast 42, variety 47, novelty 100
               1.125,2.75      5.425,2.75     3.275,6.474
               8.125,4.75     12.425,4.75    10.275,8.474
              15.125,0.75     19.425,0.75    17.275,4.474
               1.125,8.75      5.425,8.75    3.275,12.474
              8.125,10.75    12.425,10.75   10.275,14.474
              15.125,6.75     19.425,6.75   17.275,10.474

        Block 2, turned 0°: contrast 30, variety 40, novelty 97
              5.875,4.375     8.025,8.099     3.725,8.099
             12.875,0.375    15.025,4.099    10.725,4.099
             5.875,10.375    8.025,14.099    3.725,14.099
             12.875,6.375   15.025,10.099   10.725,10.099
             5.875,16.375    8.025,20.099    3.725,20.099
            12.875,12.375   15.025,16.099   10.725,16.099

        Dropped 2 rosettes for lack of cloth.

        """,
    }
  })
}

test "a side that comes from --height has two decimals, and a --size keeps its own" with scenarios {
  (option, height, side) = each(
    ("--height 3-1/2", "3.5", "3.18"),
    ("--height 4.214", "4.214", "4"),
    ("--size 3-1/16", "3.403", "3.0625"),
  )

  on_a_machine(() => {
    expect run_on(plain, "--yards 1 --samples 1 {option}").stdout.lines()[1]
      == "Cut triangles {height} in tall. With 0.25 in seams, their sides finish at {side} in."
  })
}

test "a seed repeats its plan, and another seed gives another" with scenarios {
  on_a_machine(() => {
    command = command_for(folk_stripe, "--yards 1/2 --size 4 --samples 30")
    first = run_command(command)
    expect first.exit_code == 0 and first.stdout.contains("rosettes for lack of cloth")
    expect run_command("{command} --seed 1") == first
    expect run_command("{command} --seed 2").stdout != first.stdout
  })
}

test "too little cloth is an error, and nothing is saved" with scenarios {
  on_a_machine(() => {
    expect run_on(folk_stripe, "--yards 1/8 --size 4 --samples 30") == refused(
      1,
      "no sampled rosette fits six times: try more --samples, more yards or a smaller size",
    )
    expect read_file("out/gallery.svg") is none
  })
}

test "if more samples would find a block, the refusal suggests them" with scenarios {
  on_a_machine(() => {
    command = command_for(folk_stripe, "--yards 1/4 --size 2 --width 22")
    unlucky = run_command("{command} --samples 1")
    expect unlucky.exit_code == 1 and run_command("{command} --samples 300").exit_code == 0
    expect unlucky.stderr.contains("more --samples")
  })
}

// ---- A stack ----

test "a stack's list gives its layers, strips and corners" with scenarios {
  print = "repeat 24x24\n"
  options = "--yards 4 --width 8 --height 3-3/4 --blocks 3"
  on_a_machine(() => {
    expect run_stack(print, options) == CommandResult {
      stdout: """
        3 blocks (18 cuts) from 8 in by 144 in of cloth.
        Cut triangles 3.75 in tall. With 0.25 in seams, their sides finish at 3.46 in.
        Layers end at 24, 48, 72, 96, 120, 127.5 in. Stack them right side up, tops together.
        Strips end at 3.75, 7.5 in.

        Block 1, strip 1, triangle 1, top corner: contrast 0, variety 0, novelty 100
        Block 2, strip 1, triangle 2, bottom corner: contrast 0, variety 0, novelty 0
        Block 3, strip 2, triangle 1, top corner: contrast 0, variety 0, novelty 0

        """,
    }
  })
}

test "a stack's layers follow a dropped repeat, and any corner may be chosen" with scenarios {
  print = "repeat 5x6 drop 3\nground navy\ncircle gold at 1-1/4,3-1/2 radius 1-3/4\n"
  options = "--yards 2 --height 4-1/2 --width 9 --blocks 4"
  on_a_machine(() => {
    expect run_stack(print, options) == CommandResult {
      stdout: """
        4 blocks (24 cuts) from 9 in by 72 in of cloth.
        Cut triangles 4.5 in tall. With 0.25 in seams, their sides finish at 4.33 in.
        Layers end at 12, 24, 36, 48, 60, 69 in. Stack them right side up, tops together.
        Strips end at 4.5, 9 in.

        Block 1, strip 1, triangle 1, top corner: contrast 39, variety 45, novelty 100
        Block 2, strip 1, triangle 2, right corner: contrast 40, variety 43, novelty 67
        Block 3, strip 2, triangle 1, left corner: contrast 43, variety 49, novelty 25
        Block 4, strip 2, triangle 2, bottom corner: contrast 44, variety 48, novelty 31

        """,
    }
  })
}

test "a stack keeps a look-alike, and gives a tie to the left corner" with scenarios {
  print = "repeat 2x4\nground white\nrectangle black at 1,2 size 3x1\n"
  options = "--yards 1 --height 4 --blocks 3"
  listed = """
    3 blocks (18 cuts) from 42 in by 36 in of cloth.
    Cut triangles 4 in tall. With 0.25 in seams, their sides finish at 3.75 in.
    Layers end at 4, 8, 12, 16, 20, 24 in. Stack them right side up, tops together.
    Strips end at 4 in.

    Block 1, strip 1, triangle 1, top corner: contrast 66, variety 43, novelty 100
    Block 2, strip 1, triangle 2, left corner: contrast 45, variety 31, novelty 36
    Block 3, strip 1, triangle 3, top corner: contrast 66, variety 43, novelty 0

    """
  on_a_machine(() => {
    expect run_stack(print, options) == CommandResult { stdout: listed }
  })
}

// ---- Scores ----

// The whole triangle's contrast is 49 and its variety is 48. The list's are estimates.
test "narrow stripes score as stripes in a stack" with scenarios {
  options = each("--yards 2 --height 3-3/4", "--yards 3 --height 6-3/4")
  on_a_machine(() => {
    blocks = run_stack(fine_stripe, options).stdout.lines()[5..]
    expect blocks.size == 12
    for block in blocks {
      scores = scores_in(block)
      expect (scores[0] - 49).abs() <= 3 and (scores[1] - 48).abs() <= 3
    }
  })
}

test "narrow stripes score as stripes in a sampled run" with scenarios {
  options = "--yards 1 --width 9 --height 3-3/4 --samples 1 --angle-step 360 --blocks 1"
  listed = """
    1 block (6 cuts) from 9 in by 36 in of cloth.
    Cut triangles 3.75 in tall. With 0.25 in seams, their sides finish at 3.46 in.
    Corners are inches across,down from the cloth's top left. The tip comes first.

    Block 1, turned 0°: contrast 49, variety 48, novelty 100
              6,0.125     8.165,3.875     3.835,3.875
              6,3.875     8.165,7.625     3.835,7.625
              6,7.625    8.165,11.375    3.835,11.375
             6,11.375    8.165,15.125    3.835,15.125
             6,15.125    8.165,18.875    3.835,18.875
             6,18.875    8.165,22.625    3.835,22.625

    """
  on_a_machine(() => {
    expect run_on(fine_stripe, options) == CommandResult { stdout: listed }
  })
}

test "every kind of shape counts toward the scores" with scenarios {
  print = """
    repeat 12x5
    // Every kind of shape.
    ground #1b2a49
    star white at 2,2-1/2 radius 2 points 5 turn 10
    flower red at 6,3 radius 7/4 petals 6
    leaf green at 4,1 size 3x1-1/2 turn -20
    ellipse gold at 9,2 size 3x1.5 turn 45
    polygon #e07a5f through 10,3 13,4 10,6
    line white width 1/4 through 7,0 8,2 7,5
    circle black at 6,3 radius 1/2
    """
  options = "--yards 1 --width 14 --height 4 --blocks 4"
  on_a_machine(() => {
    expect run_stack(print, options) == CommandResult {
      stdout: """
        4 blocks (24 cuts) from 14 in by 36 in of cloth.
        Cut triangles 4 in tall. With 0.25 in seams, their sides finish at 3.75 in.
        Layers end at 5, 10, 15, 20, 25, 29 in. Stack them right side up, tops together.
        Strips end at 4 in.

        Block 1, strip 1, triangle 1, right corner: contrast 43, variety 51, novelty 100
        Block 2, strip 1, triangle 2, left corner: contrast 24, variety 55, novelty 72
        Block 3, strip 1, triangle 3, left corner: contrast 41, variety 62, novelty 75
        Block 4, strip 1, triangle 4, right corner: contrast 36, variety 61, novelty 69

        """,
    }
  })
}

test "blocks with different stripes aren't passed over as look-alikes" with scenarios {
  print = """
    repeat 4x4
    line red width 1/10 through 0,0 4,0
    line navy width 1/10 through 0,1 4,1
    line green width 1/10 through 0,2-1/2 4,2-1/2
    """
  on_a_machine(() => {
    result = run_on(print, "--yards 2 --height 3-3/4 --angle-step 180")
    expect result.stdout.starts_with("12 blocks") and result.stderr == ""
  })
}

// ---- Flaws ----

test "only the copy with a flaw in it, or in its allowance, is passed over" with scenarios {
  heading = """
    1 block (6 cuts) from 9 in by 63 in of cloth.
    Cut triangles 2.483 in tall. With 0.25 in seams, their sides finish at 2 in.
    Corners are inches across,down from the cloth's top left. The tip comes first.

    Block 1, turned 0°: contrast 32, variety 49, novelty 100

    """
  var copies: List<Text> = [
    "      4.625,5.125     6.058,7.608     3.192,7.608\n",
    "     4.625,14.125    6.058,16.608    3.192,16.608\n",
    "     4.625,23.125    6.058,25.608    3.192,25.608\n",
    "     4.625,32.125    6.058,34.608    3.192,34.608\n",
    "     4.625,41.125    6.058,43.608    3.192,43.608\n",
    "     4.625,50.125    6.058,52.608    3.192,52.608\n",
    "     4.625,59.125    6.058,61.608    3.192,61.608\n",
  ]

  (flaws, unused) = each(
    ("--flaw 4,24,1x1", 2),
    ("--flaw 3-1/4,14-1/8,1/2x1/2 --flaw 4-1/2,7.5,1/16x1/16", 0),
    ("--flaw 20,100,2x2 --flaw 0,33,42x1/32 --flaw 0,32,1x2", 3),
    ("--flaw 0,0,9x5-1/8", 6),
  )

  _ = copies.remove(unused)
  listed = heading + copies.join("")
  on_a_machine(() => {
    expect run_with_flaws(flaws) == CommandResult { stdout: listed }
  })
}

test "cloth that's all flaw gives no block" with scenarios {
  on_a_machine(() => {
    expect run_with_flaws("--flaw 0,0,9x63") == refused(
      1,
      "no sampled rosette fits six times: try more --samples, more yards or a smaller size",
    )
    expect read_file("out/cutting-map.svg") is none
  })
}

test "flaws that only touch a stack's cuts, or lie in its scrap, cost nothing" with scenarios {
  options = "--yards 4 --width 8 --height 3-3/4 --blocks 3"
  on_a_machine(() => {
    expect run_stack("repeat 24x24\n", "{options} --flaw 0,7-1/2,8x16-1/2 --flaw 0,0,1x1")
      == run_stack("repeat 24x24\n", options)
  })
}

test "a stack's triangles keep their numbers past a flaw, and its blocks close up" with scenarios {
  print = "repeat 12x6\nground navy\ncircle gold at 3,3 radius 1-1/4\n"
    + "rectangle red at 11,1 size 7x1\n"
  options = "--yards 1 --width 16 --height 3-3/4 --blocks 3 --flaw 8-1/2,0,1/4x36"
  listed = """
    3 blocks (18 cuts) from 16 in by 36 in of cloth.
    Cut triangles 3.75 in tall. With 0.25 in seams, their sides finish at 3.46 in.
    Layers end at 6, 12, 18, 24, 30, 33.75 in. Stack them right side up, tops together.
    Strips end at 3.75 in.

    Block 1, strip 1, triangle 1, top corner: contrast 41, variety 67, novelty 100
    Block 2, strip 1, triangle 2, bottom corner: contrast 23, variety 17, novelty 63
    Block 3, strip 1, triangle 6, right corner: contrast 32, variety 50, novelty 50

    """
  on_a_machine(() => {
    expect run_stack(print, options) == CommandResult { stdout: listed }
  })
}

test "the order of the flaws changes nothing, and only a flawed map mentions one" with scenarios {
  options = "--yards 1 --blocks 2 {each("--size 3 --samples 30", "--stack --height 3")}"
  on_a_machine(() => {
    flawed = pictures_from(folk_stripe, "{options} --flaw 2,2,1x1 --flaw 9,1,1x1 --flaw 0,0,4x4")
    reordered = pictures_from(folk_stripe, "{options} --flaw 0,0,4x4 --flaw 9,1,1x1 --flaw 2,2,1x1")
    sound = pictures_from(folk_stripe, options)
    expect reordered == flawed
    expect flawed.map is some(marked) and marked.count(`class="flaw"`) == 3
    expect sound.map is some(map) and not map.lower_ascii().contains("flaw")
  })
}

// ---- A stack that falls short, and its message ----

test "a stack that falls short says how many yards to buy" with scenarios {
  print = "repeat 24x24\n"
  options = "--yards 3-1/2 --width 8 --height 3-3/4 --blocks 3"
  on_a_machine(() => {
    expect run_stack(print, options) == CommandResult {
      stdout: """
        2 blocks (12 cuts) from 8 in by 126 in of cloth.
        Cut triangles 3.75 in tall. With 0.25 in seams, their sides finish at 3.46 in.
        Layers end at 24, 48, 72, 96, 120, 123.75 in. Stack them right side up, tops together.
        Strips end at 3.75 in.

        Block 1, strip 1, triangle 1, top corner: contrast 0, variety 0, novelty 100
        Block 2, strip 1, triangle 2, bottom corner: contrast 0, variety 0, novelty 0

        """,
      stderr: "kaleidoscope: only 2 of 3 blocks fit: it takes 3.625 yards to cut 3\n",
    }
  })
}

test "a stack that fits exactly is cut, however far it falls short" with scenarios {
  print = "repeat 9x7-1/2\n"
  options = "--yards 1-1/4 --width 5 --height 3-3/4 --seam 3/8 --blocks 1000"
  on_a_machine(() => {
    expect run_stack(print, options) == CommandResult {
      stdout: """
        2 blocks (12 cuts) from 5 in by 45 in of cloth.
        Cut triangles 3.75 in tall. With 0.375 in seams, their sides finish at 3.03 in.
        Layers end at 7.5, 15, 22.5, 30, 37.5, 45 in. Stack them right side up, tops together.
        Strips end at 3.75, 7.5 in.

        Block 1, strip 1, triangle 1, top corner: contrast 0, variety 0, novelty 100
        Block 2, strip 2, triangle 1, top corner: contrast 0, variety 0, novelty 0

        """,
      stderr: "kaleidoscope: only 2 of 1000 blocks fit: it takes over 250 yards to cut 1000\n",
    }
  })
}

test "a stack with no block says what it needs, and leaves the folder alone" with scenarios {
  (options, message) = each(
    ("--yards 3", "no block fits: it takes 3.5 yards to cut 12"),
    ("--yards 4 --width 4-1/4", "the cloth is too narrow for one triangle: try a smaller --height"),
  )

  on_a_machine(() => {
    earlier = pictures_from(plain, small_blocks)
    expect run_stack("repeat 24x24", "--height 3-3/4 {options}") == refused(1, message)
    expect saved_pictures() == earlier
  })
}

test "asking a flawed stack for too many blocks loses none, and adds no strip" with scenarios {
  (print, flaw) = each(("repeat 8x6", "0,60,42x12"), ("repeat 12x12 drop 6", "0,7,42x1"))
  options = "--yards 2 --height 3-3/4 --flaw {flaw}"
  on_a_machine(() => {
    short = run_stack(print, "{options} --blocks 24")
    expect short.exit_code == 0 and short.stderr.contains("only 18 of 24 blocks fit")
    expect short.stdout.lines()[3] == "Strips end at 3.75 in."
    expect short.stdout == run_stack(print, "{options} --blocks 18").stdout
  })
}

test "a short stack cuts a spoiled strip only to reach a sound one" with scenarios {
  options = "--yards 2 --width 8 --height 3-3/4 --blocks 8 --flaw 0,1,8x1 --flaw 0,69,8x1"
  on_a_machine(() => {
    expect run_stack("repeat 12x12", options).stdout == """
      2 blocks (12 cuts) from 8 in by 72 in of cloth.
      Cut triangles 3.75 in tall. With 0.25 in seams, their sides finish at 3.46 in.
      Layers end at 12, 24, 36, 48, 60, 67.5 in. Stack them right side up, tops together.
      Strips end at 3.75, 7.5 in.

      Block 1, strip 2, triangle 1, top corner: contrast 0, variety 0, novelty 100
      Block 2, strip 2, triangle 2, bottom corner: contrast 0, variety 0, novelty 0

      """
  })
}

test "a flaw in one layer can leave a stack short, with gaps in a strip" with scenarios {
  print = "repeat 8x8\n"
  options = "--yards 1-1/2 --width 17 --height 4 --blocks 12 --flaw 5,25,6x1"
  on_a_machine(() => {
    expect run_stack(print, options) == CommandResult {
      stdout: """
        8 blocks (48 cuts) from 17 in by 54 in of cloth.
        Cut triangles 4 in tall. With 0.25 in seams, their sides finish at 3.75 in.
        Layers end at 8, 16, 24, 32, 40, 48 in. Stack them right side up, tops together.
        Strips end at 4, 8 in.

        Block 1, strip 1, triangle 1, top corner: contrast 0, variety 0, novelty 100
        Block 2, strip 1, triangle 6, bottom corner: contrast 0, variety 0, novelty 0
        Block 3, strip 2, triangle 1, top corner: contrast 0, variety 0, novelty 0
        Block 4, strip 2, triangle 2, bottom corner: contrast 0, variety 0, novelty 0
        Block 5, strip 2, triangle 3, top corner: contrast 0, variety 0, novelty 0
        Block 6, strip 2, triangle 4, bottom corner: contrast 0, variety 0, novelty 0
        Block 7, strip 2, triangle 5, top corner: contrast 0, variety 0, novelty 0
        Block 8, strip 2, triangle 6, bottom corner: contrast 0, variety 0, novelty 0

        """,
      stderr: "kaleidoscope: only 8 of 12 blocks fit: "
        + "it takes 2.625 yards to cut 12 with these flaws, or 1.375 yards without\n",
    }
  })
}

test "a stack that a flaw leaves short says the yards that get past it" with scenarios {
  options = "--width 8 --height 4 --blocks 2 --flaw 0,1,8x1/32"
  on_a_machine(() => {
    expect run_stack("repeat 4x4", "{options} --yards 1-1/4") == refused(
      1,
      "no block fits: it takes 1.375 yards to cut 2 with these flaws, or 0.75 yards without",
    )

    enough = run_stack("repeat 4x4", "{options} --yards 1.375")
    expect enough.exit_code == 0 and enough.stderr == ""
    expect enough.stdout.lines()[3..] == [
      "Strips end at 4, 8 in.",
      "",
      "Block 1, strip 2, triangle 1, top corner: contrast 0, variety 0, novelty 100",
      "Block 2, strip 2, triangle 2, bottom corner: contrast 0, variety 0, novelty 0",
    ]
  })
}

test "the yards for cloth without flaws are given too, if they're fewer" with scenarios {
  (repeat, options, message) = each(
    (
      "8x6",
      "--yards 2 --blocks 24 --flaw 0,60,42x12",
      "only 18 of 24 blocks fit: it takes 3.875 yards to cut 24 with these flaws, or 1.875 yards",
    ),
    (
      "12x12 drop 6",
      "--yards 2 --width 8 --blocks 3 --flaw 0,7,8x1",
      "only 2 of 3 blocks fit: it takes 3.75 yards to cut 3 with these flaws, or 1.875 yards",
    ),
    (
      "12x12",
      "--yards 2 --width 8 --blocks 8 --flaw 0,1,8x1 --flaw 0,69,8x1",
      "only 2 of 8 blocks fit: it takes 3.875 yards to cut 8 with these flaws, or 3.75 yards",
    ),
    (
      "8x6",
      "--yards 4 --width 8 --blocks 3 --flaw 0,34,8x9000",
      "only 2 of 3 blocks fit: it takes over 250 yards to cut 3 with these flaws, or 1.875 yards",
    ),
    (
      "8x6",
      "--yards 1 --width 8 --blocks 2 --flaw 0,1,8x1",
      "no block fits: it takes 1.875 yards to cut 2 with these flaws, or 1 yard",
    ),
  )

  on_a_machine(() => {
    expect run_stack("repeat {repeat}", "--height 3-3/4 {options}").stderr
      == "kaleidoscope: {message} without\n"
  })
}

test "there's one figure if flaws cost no yards, and one yard is singular" with scenarios {
  (options, message) = each(
    (
      "--yards 1 --width 8 --blocks 3 --flaw 2,2,1/8x1/8",
      "only 1 of 3 blocks fit: it takes 1.875 yards to cut 3",
    ),
    ("--yards 1/2", "no block fits: it takes 1 yard to cut 12"),
  )

  on_a_machine(() => {
    expect run_stack("repeat 8x6", "--height 3-3/4 {options}").stderr == "kaleidoscope: {message}\n"
  })
}

// ---- Saving ----

test "the pictures are saved in a new folder" with scenarios {
  on_a_machine(() => {
    result = run_on(folk_stripe, "--yards 1 --size 3 --samples 30 --blocks 2")
    expect result.exit_code == 0 and result.stderr == ""
    expect read_file("out/gallery.svg") is some(saved) and saved.count(`class="piece"`) == 12
    expect read_file("out/cutting-map.svg") is some(map) and map.count(`class="cut"`) == 12
  })
}

test "no list is printed if the pictures can't be saved" with scenarios {
  on_a_machine(() => {
    write_file("out", "This is a file.\n")
    result = run_on(folk_stripe, "--yards 1 --size 3 --samples 30")
    expect result.exit_code == 3 and result.stdout == "" and result.stderr.contains("out")
  })
}

test "a picture never replaces the print" with scenarios {
  name = each("gallery.svg", "cutting-map.svg")
  on_a_machine(() => {
    write_file(name, folk_stripe)
    expect run_command("{name} . --yards 1 --size 3 --samples 30")
      == refused(2, "a picture would replace the print")
    expect read_file(name) == folk_stripe
  })
}

test "if no block fits, the last run's pictures are left alone" with scenarios {
  on_a_machine(() => {
    earlier = pictures_from(plain, small_blocks)
    expect run_on(plain, "{large_blocks} --width 1").exit_code == 1
    expect saved_pictures() == earlier
  })
}

test "a run that's cut short never leaves a map beside another plan's gallery" with scenarios {
  on_a_machine(() => {
    later = pictures_from(plain, large_blocks)
    earlier = pictures_from(plain, small_blocks)
    expect later.gallery != earlier.gallery and later.map != earlier.map

    command = command_for(plain, large_blocks)
    exit_code = simulate(() => run_command(command).exit_code)
    unfinished = [earlier, Pictures { ..earlier, map: none }, Pictures { ..later, map: none }]
    expect saved_pictures() == later or (exit_code != 0 and unfinished.has(saved_pictures()))
  })
}

test "two runs at once leave the gallery and the map of one plan" with scenarios {
  on_a_machine(() => {
    check_concurrent(command_for(plain, small_blocks), command_for(plain, large_blocks))
  })
}
