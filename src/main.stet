// bands DESIGN FOLDER [--limit N] [--repeat N] [--arrange]
//
// Reads a design, plans the band, and saves what the weaver needs in the folder.
import cli
import io
import system
import ./arrangements
import ./band_picture
import ./bands { Band }
import ./chart_picture
import ./compromises
import ./designs { Design }
import ./planner { Limit }
import ./reports
import ./rules { is_within_caps }
import ./saving { Output, save }
import ./text_chart

// Nothing is saved until the design has been read without a mistake, and only `save` changes files.
claim before save(_, _, _) { designs.parse returned _ }
claim never uses files except [io.read, save]

// No file's contents are read but those of the design that the command names.
claim before io.read(path, _) {
  cli.read<Options> returned _
    and every cli.read<Options> returned options { path == options.design.path() }
}

// No band over either cap is planned, and nothing is saved unless a band has been.
claim before bands.plan(design, rows, _) { rows <= 10_000 and rows * design.cards.size <= 500_000 }
claim before save(_, _, _) { bands.plan returned _ }

// Plans the turns of four-holed weaving cards that draw a motif within a limit on twist.
data Options {
  design: cli.File,     // the colors, threading and motif
  folder: cli.File,     // where to save the band, the chart and the compromises
  limit: Limit = 16,    // the most twist that a card may build up, in quarter turns
  repeat: Repeats = 1,  // how many times to weave the motif
  arrange: Bool,        // choose the order of each card's threads, and its S or Z
}

Options is cli.Cli {
  design as "DESIGN",
  folder as "FOLDER",
  limit as "-l --limit N",
  repeat as "-r --repeat N",
  arrange as "-a --arrange"
}

type Repeats = Int where it >= 1, "has to be at least 1"

data Failure { exit_code: u8, message: Text }

const bad_design: u8 = 1
const bad_command: u8 = 2
const not_saved: u8 = 3

fn read_design(path: Path, name: system.Setting) -> Design {
  designs.parse(io.read(path), name.path_text()) catch e {
    fail match e {
      io.Error(reason) => unreadable(reason)
      designs.NotUtf8(_) => unreadable(io.error(path, :not_utf8))
      designs.Mistake(mistake) => {
        place = if mistake.line is some(line) { "{name}:{line}" } else { "{name}" }
        Failure { exit_code: bad_design, message: "{place}: {mistake.message}" }
      }
    }
  }
}

fn unreadable(reason: io.Error) -> Failure {
  Failure { exit_code: bad_command, message: reason.unquoted() }
}

fn check_size(design: Design, repeats: Repeats) {
  most = bands.most_repeats(design)
  if repeats <= most { return }
  caps = "{bands.max_rows.with_commas()} rows and {bands.max_stitches.with_commas()} stitches"
  advice = if most == 0 {
    "the motif itself is too large"
  } else {
    "the largest --repeat for this design is {most.with_commas()}"
  }

  fail Failure { exit_code: bad_command, message: "a band may have at most {caps}, so {advice}" }
}

fn outputs_for(band: Band, title: Str) -> List<Output> {
  [
    Output { name: "band.svg", contents: band_picture.draw(band) },
    Output { name: "chart.svg", contents: chart_picture.draw(band, title) },
    Output { name: "chart.txt", contents: text_chart.write(band, title) },
    Output { name: "compromises.txt", contents: compromises.write(band, title) },
  ]
}

fn arranged_outputs_for(arranged: Band, design: Design) -> List<Output> {
  claim before designs.write(saved) {
    identical(saved, Design { ..design, cards: saved.cards })
      and saved.cards.size == arranged.cords.size
      and every at, cord in arranged.cords { saved.cards[at] == cord.card }
  }

  rethreaded = Design { ..design, cards: arranged.cords.map(cord => cord.card) }
  var outputs = outputs_for(arranged, design.title)
  outputs.push(Output { name: "arranged.txt", contents: designs.write(rethreaded) })
  outputs
}

fn save_and_report(outputs: [Output], report: Str, options: Options) {
  save(outputs, options.folder.path(), options.design.path()) catch e {
    fail match e {
      saving.WouldOverwriteDesign(output) => {
        Failure {
          exit_code: bad_command,
          message: "saving {output.name} would overwrite the design",
        }
      }
      io.Error(reason) => Failure { exit_code: not_saved, message: reason.unquoted() }
    }
  }

  Console.print(report)
}

spec fn is_title_read(title: Str) -> Bool {
  read_design returned _ and every read_design returned design { title == design.title }
}

fn run(options: Options) {
  // The band is planned for the weaver's own design, repeats and limit.
  claim before bands.plan(design, rows, limit) {
    read_design returned design
      and rows == design.motif.size * options.repeat
      and limit == options.limit
  }

  // A band within the caps is always planned, and asking for any other is a wrong command.
  claim after read_design returned design {
    if is_within_caps(design, options.repeat) { bands.plan called }
  }

  claim every read_design returned design {
    if not is_within_caps(design, options.repeat) { fails Failure { exit_code: 2, .. } }
  }

  // It's that band that's arranged, around her own kept cards, and only if she asks.
  claim before arrangements.arrange(band, is_kept) {
    options.arrange
      and bands.plan returned band
      and every read_design returned design { is_kept == design.is_kept }
  }

  claim before outputs_for(band, _) {
    if options.arrange { arrangements.arrange returned band } else { bands.plan returned band }
  }

  // All three sheets get the title that was read.
  claim before chart_picture.draw(_, title) { is_title_read(title) }
  claim before text_chart.write(_, title) { is_title_read(title) }
  claim before compromises.write(_, title) { is_title_read(title) }

  // arranged.txt is saved exactly when she asks to arrange.
  claim before save(outputs, _, _) {
    outputs.any(output => output.name == "arranged.txt") == options.arrange
  }

  // The file that's protected is the one that was read.
  claim before save(_, _, protected) { read_design(path: protected) returned _ }

  design = read_design(options.design.path(), options.design.setting())
  check_size(design, options.repeat)
  written = bands.plan(design, design.motif.size * options.repeat, options.limit)
  if options.arrange {
    arranged = arrangements.arrange(written, design.is_kept)
    report = reports.summary_with_changes(written, arranged)
    save_and_report(arranged_outputs_for(arranged, design), report, options)
  } else {
    save_and_report(outputs_for(written, design.title), reports.summary(written), options)
  }
}

fn main() -> u8 {
  options = cli.read<Options>("bands") catch e { return cli.report(e) }
  run(options) catch failure {
    return io.report(failure.exit_code, "bands: {system.unquoted_line(failure.message)}")
  }

  0
}
