import cli
import io
import parallel
import ./film { Width }
import ./soundtrack
import ./story { Story }
import ./walk { Frame, Time, Week }

// The Street Comes Back: a walk to the bakery, painted by the sounds that reach her.
type Command =
  | film(Reel)    // save the run of PPM frames, to be shown at 12 a second
  | frame(Still)  // save one frame as a PPM
  | sheet(Sheet)  // save eight frames that tell the story, as one PPM
  | sound(Track)  // save what she hears as a WAV, in time with the frames
  | diary         // print what she hears and learns in each week
  | aid           // print how the aid is set in each week

type Step = Int where it >= 1, "must be at least 1"

data Reel {
  folder: cli.FileOrDash,  // where to save the frames, or - to print one after another
  week: Week?,             // only this week, from 1 to 7
  step: Step = 1,          // only every Nth frame
  width: Width = 960,      // in pixels
}

data Still {
  number: Frame,       // from 0 to 1679, with 240 in each week
  width: Width = 960,  // in pixels
  out: cli.File?,      // where to save it, in place of standard output
}

data Sheet {
  width: Width = 960,  // of each frame, in pixels
  out: cli.File?,      // where to save it, in place of standard output
}

data Track {
  out: cli.File?,  // where to save it, in place of standard output
}

Command is cli.Cli
Reel is cli.Cli { folder as "FOLDER", step as "--every N" }
Still is cli.Cli { number as "NUMBER", out as "-o --out FILE" }
Sheet is cli.Cli { out as "-o --out FILE" }
Track is cli.Cli { out as "-o --out FILE" }

// This many frames are painted side by side, and saved before any more are begun.
const batch_size = 8

fn save(out: cli.File?, contents: [u8]) { io.save_or_print(out?.path(), add => add(contents)) }

fn save_film(story: Story, reel: Reel) {
  folder = reel.folder.path()
  if folder is some(path) { io.make_folders(path) }
  width = reel.width
  for batch in walk.frames(reel.week, reel.step).chunks(batch_size) {
    images = parallel.map(batch, number => film.frame(story, Time.of_frame(number), width).to_ppm())
    for i, image in images {
      match folder {
        some(path) => io.save("{path}/{batch[i].zero_pad(4)}.ppm", image, durable: false)
        none => io.write_stdout(image)
      }
    }
  }
}

fn run(command: Command) {
  story = Story.tell()
  match command {
    :film(reel) => save_film(story, reel)
    :frame(still) =>
      save(still.out, film.frame(story, Time.of_frame(still.number), still.width).to_ppm())
    :sheet(sheet) => save(sheet.out, film.sheet(story, sheet.width).to_ppm())
    :sound(track) => save(track.out, soundtrack.to_wav(story))
    :diary => io.write_stdout(story.diary())
    :aid => io.write_stdout(story.aid.to_text())
  }
}

fn main() -> u8 {
  command = cli.read<Command>("street") catch e { return cli.report(e) }
  run(command) catch e { return io.report(1, "street: {e}") }
  0
}
