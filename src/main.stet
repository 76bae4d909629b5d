// The command line, and all of the program's input and output.
import cli
import io
import system
import ./cutting_map
import ./flaw { Flaw }
import ./gallery
import ./layout { Cloth, Count }
import ./length { Inches, Yards, inch }
import ./plan { Plan }
import ./print { Print }
import ./print_file
import ./repeat { Repeat }
import ./report
import ./sampled_plan { AngleStep, SampleCount }
import ./stack { Stack }
import ./stacked_plan
import ./wedge { Template, TriangleSize }

// Finds where to cut kaleidoscope blocks from the fabric that PRINT describes, and saves
// gallery.svg and cutting-map.svg in FOLDER.
data Options {
  print: cli.File,
  folder: cli.File,
  yards: Yards,                                  // the cloth's length
  size: Inches?,                                 // the side of a finished triangle
  height: Inches?,                               // or a cut triangle's height, with its allowances
  width: Inches = Inches { length: 42 * inch },  // the cloth's width, inside its selvages
  seam: Inches = Inches { length: inch / 4 },    // the seam allowance
  flaws: List<Flaw>,                             // a rectangle that no cut may take in
  blocks: Count = 12,                            // the most blocks to cut
  stack: Bool,                                   // cut strips through six layers, by --height
  samples: SampleCount?,                         // rosettes to choose among (3000 by default)
  angle_step: AngleStep?,                        // turn cuts by multiples of this (5 by default)
  seed: Int?,                                    // which rosettes to sample (1 by default)
}
  where yards.length > 0, "--yards must be more than 0",
    width.length > 0, "--width must be more than 0",
    if stack { height is not none }, "--stack needs --height, in place of --size",
    if stack { samples is none }, "--stack samples nothing, so it takes no --samples",
    if stack { angle_step is none }, "--stack samples nothing, so it takes no --angle-step",
    if stack { seed is none }, "--stack samples nothing, so it takes no --seed",
    (size is none) != (height is none), "give exactly one of --height and --size",
    if size is some(side) { side.length >= wedge.shortest_side }, "--size must be at least 1/4",
    if height is some(cut) { wedge.leaves_allowed_side(cut.length, seam.length) },
    "--height must leave a finished side of 1/4 to 9000 inches"

Options is cli.Cli {
  print as "PRINT"
  folder as "FOLDER"
  yards as "--yards YARDS"
  size as "--size INCHES"
  height as "--height INCHES"
  width as "--width INCHES"
  seam as "--seam INCHES"
  flaws as "--flaw ACROSS,DOWN,WIDTHxLENGTH"
  angle_step as "--angle-step DEGREES"
}

fn Options.triangle_size(self) -> TriangleSize {
  if @height is some(height) { return :height(height.length) }
  :side(@size?.length else panic("there's a --size if there's no --height"))
}

fn Options.cloth(self, repeat: Repeat) -> Cloth {
  Cloth { width: @width.length, length: @yards.length, repeat, flaws: @flaws }
}

fn Options.sampled_request(self) -> sampled_plan.Request {
  sampled_plan.Request {
    template: Template { size: @triangle_size(), seam: @seam.length },
    blocks: @blocks,
    samples: @samples else 3000,
    angle_step: @angle_step else 5,
    seed: @seed else 1,
  }
}

fn Options.stacked_request(self, height: Inches) -> stacked_plan.Request {
  stacked_plan.Request { strip_height: height.length, seam: @seam.length, blocks: @blocks }
}

fn Options.make_plan(self, print: Print) -> Plan {
  cloth = @cloth(print.repeat)
  if @stack and @height is some(height) {
    stacked_plan.make(print, cloth, @stacked_request(height))
  } else {
    sampled_plan.make(print, cloth, @sampled_request())
  }
}

spec fn Options.are_met_by(self, chosen: Plan) -> Bool {
  layout = chosen.layout
  layout.cloth.width == @width.length
    and layout.cloth.length == @yards.length
    and layout.cloth.flaws == @flaws
    and match chosen.template.size {
      :side(side) => @size?.length == side
      :height(height) => @height?.length == height
    }
    and chosen.template.seam == @seam.length
    and 1 <= layout.blocks.size <= @blocks
    and @stack == (chosen.stack is not none)
    and (if chosen.stack is some(stacked) {
      stacked == Stack(stacked.setup, @blocks)
        and stacked.setup.cloth == layout.cloth
        and @height?.length == stacked.setup.strip_height
        and layout.blocks.size == stacked.piles()
        and every pile, block in layout.blocks { stacked.has_pile(pile, block) }
    })
    and every block in layout.blocks {
      block.wedge.template == chosen.template
        and (@stack or block.wedge.angle % (@angle_step else 5) == 0)
    }
}

// A plan is only written if it's for the options and the print that the quilter gave.
claim before write_plan(_, _, chosen) {
  any cli.read<Options>(_, _, _, _, _) returned given { given.are_met_by(chosen) }
}

claim before write_plan(_, print, chosen) {
  any print_file.parse(_) returned described {
    identical(print, described) and chosen.layout.cloth.repeat == described.repeat
  }
}

claim never uses files except [io.read_text, write_plan]

type Failure = nothing_fits(Text) | bad_input(Text) | write_failed(Text)

fn read_print(file: cli.File) -> Print {
  text = io.read_text(file.path()) catch e { fail Failure.bad_input("{e}") }
  print_file.parse(text) catch e {
    fail Failure.bad_input("{file.text()}:{e.line_number}: {e.problem.message()}")
  }
}

fn Options.gallery_path(self) -> Path { "{@folder.path()}/gallery.svg" }

fn Options.map_path(self) -> Path { "{@folder.path()}/cutting-map.svg" }

fn Options.would_replace_print(self) -> Bool {
  io.is_same_file(@print.path(), @gallery_path()) or io.is_same_file(@print.path(), @map_path())
}

fn write_plan(options: Options, print: Print, chosen: Plan) {
  io.make_folders(options.folder.path())
  if options.would_replace_print() { fail Failure.bad_input("a picture would replace the print") }

  save_pictures(options, print, chosen)
  io.write_stdout(report.cutting_list(chosen))
}

fn save_pictures(options: Options, print: Print, chosen: Plan) {
  // Runs take turns, or one's gallery could end up beside another's map.
  _lock = io.lock("{options.folder.path()}/")

  // If a run stops halfway, nobody should cut the new gallery's blocks from an old map.
  io.remove(options.map_path())
  io.save(options.gallery_path(), gallery.draw(print, chosen))
  io.save(options.map_path(), cutting_map.draw(print, chosen))
}

fn run(options: Options) {
  print = read_print(options.print)
  chosen = options.make_plan(print)
  count = chosen.layout.blocks.size
  if count == 0 {
    fail Failure.nothing_fits(report.shortfall(chosen, options.blocks))
  }

  write_plan(options, print, chosen) catch io.Error(e) { fail Failure.write_failed("{e}") }
  if count < options.blocks {
    Log.line("kaleidoscope: {system.unquoted_line(report.shortfall(chosen, options.blocks))}")
  }
}

fn complain(exit_code: u8, message: Str) -> u8 {
  io.report(exit_code, "kaleidoscope: {system.unquoted_line(message)}")
}

fn main() -> u8 {
  options = cli.read<Options>("kaleidoscope") catch e { return cli.report(e) }
  run(options) catch failure {
    return match failure {
      :nothing_fits(message) => complain(1, message)
      :bad_input(message) => complain(2, message)
      :write_failed(message) => complain(3, message)
    }
  }

  0
}
