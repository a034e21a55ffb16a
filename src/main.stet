// The command line: what can be asked for, which module answers it, and the exit codes.
import cli
import io
import system
import ./film { Width }
import ./fitting { Fitting, Refusal }
import ./footage
import ./output { Output }
import ./reports
import ./sheet
import ./soundtrack
import ./story { Story }
import ./walk { Frame, Time, Week }

// The Street Comes Back: a walk to the bakery, painted by the sounds that reach her.
data Options {
  aid: cli.File?,  // follow this fitting, in the form that `aid` prints
  command: Command,
}

type Command =
  | film(Reel)    // save the run of PPM frames, to be shown at 12 a second
  | frame(Still)  // save one frame as a PPM
  | sheet(Sheet)  // save a frame from each walk, and the last, as one PPM
  | sound(Track)  // save what she hears as a WAV, in time with the frames
  | diary         // print what she hears and learns in each week
  | aid           // print how the aid is set in each week
  | chart         // print each sound's level, and how many of its notes she hears in each week

type Step = Int where it >= 1, "must be at least 1"

data Reel {
  folder: cli.FileOrDash,  // where to save the frames, or - to print one after another
  week: Int?,              // only this week, counting from 1
  step: Step = 1,          // only every Nth frame
  width: Width = 960,      // in pixels
}

data Still {
  number: Int,         // counting from 0, with 240 in each week
  width: Width = 960,  // in pixels
  out: cli.File?,      // where to save it, in place of standard output
}

// It's read from text so that a number too long for an Int is told the range too.
data ChosenTick { tick: walk.Tick }

ChosenTick is Shown {
  fn text(self) -> Text { "{@tick}" }
}

ChosenTick is FromText {
  misfit = "has to be a whole number from 0 to 239"

  fn read(text: Str) -> ChosenTick? { ChosenTick { tick: try walk.Tick.of(try text.to_int()) } }
}

data Sheet {
  at: ChosenTick?,     // show this frame of every walk, from 0 to 239
  width: Width = 960,  // of each frame, in pixels
  out: cli.File?,      // where to save it, in place of standard output
}

data Track {
  out: cli.File?,  // where to save it, in place of standard output
}

Options is cli.Cli { aid as "--aid FILE", command as "COMMAND" }
Reel is cli.Cli { folder as "FOLDER", step as "--every N" }
Still is cli.Cli { number as "NUMBER", out as "-o --out FILE" }
Sheet is cli.Cli { at as "--at N", out as "-o --out FILE" }
Track is cli.Cli { out as "-o --out FILE" }

// The frames that --week and --every choose.
fn Reel.frames(self, aid: Fitting) -> List<Frame> {
  weeks = aid.last_week()
  week: Week? = match @week {
    none => none
    some(chosen) if 1 <= chosen <= weeks => chosen
    else => fail cli.invalid("street", "--week: the weeks are numbered from 1 to {weeks}")
  }

  walk.frames(weeks, week, @step)
}

fn Still.moment(self, aid: Fitting) -> Time {
  last = aid.last_frame()
  if not (0 <= @number <= last) {
    fail cli.invalid("street", "NUMBER: the frames are numbered from 0 to {last}")
  }

  Time.of_frame(@number)
}

fn read_fitting(file: Path?) -> Fitting {
  given = file else return Fitting.usual()

  // A comment needn't be UTF-8.
  Fitting.parse(io.read(given).utf8_lossy())
}

fn run(options: Options) {
  fitting_file = options.aid?.path()
  story = Story.tell(read_fitting(fitting_file))
  match options.command {
    :film(reel) => {
      numbers = reel.frames(story.aid)
      plan = match reel.folder.path() {
        some(folder) => footage.plan_folder(folder, numbers, story.aid.last_frame(), fitting_file)
        none => footage.plan_printing(numbers)
      }

      footage.paint_and_save(story, plan, reel.width)
    }
    :frame(still) => {
      out = Output(still.out?.path(), fitting_file)
      out.save(film.frame(story, still.moment(story.aid), still.width).to_ppm())
    }
    :sheet(page) => {
      out = Output(page.out?.path(), fitting_file)
      out.save(sheet.paint(story, page.width, page.at?.tick).to_ppm())
    }
    :sound(track) => {
      out = Output(track.out?.path(), fitting_file)
      out.save(soundtrack.to_wav(story))
    }
    :diary => io.write_stdout(reports.diary(story))
    :aid => io.write_stdout(story.aid.to_text())
    :chart => io.write_stdout(reports.chart(story))
  }
}

fn main() -> u8 {
  options = cli.read<Options>("street") catch e { return cli.report(e) }
  run(options) catch e {
    return match e {
      cli.Error(wrong) => cli.report(wrong)
      Refusal(refusal) => io.report(2, "street: --aid: {system.unquoted_line(refusal.message)}")
      io.Error(failure) => io.report(1, "street: {failure}")
    }
  }

  0
}
