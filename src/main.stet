import cli
import io
import ./film { Width }
import ./story { Story }
import ./walk { Frame, Time }

// The Street Comes Back: a walk to the bakery, painted by the sounds that reach her.
type Command =
  | frame(Still)  // save one frame as a PPM
  | diary         // print what she hears and learns in each week

data Still {
  number: Frame,       // from 0 to 1679, with 240 in each week
  width: Width = 960,  // in pixels
  out: cli.File?,      // where to save it, in place of standard output
}

Command is cli.Cli
Still is cli.Cli { number as "NUMBER", out as "-o --out FILE" }

fn save(out: cli.File?, contents: [u8]) { io.save_or_print(out?.path(), add => add(contents)) }

fn run(command: Command) {
  match command {
    :diary => io.write_stdout(Story.tell().diary())
    :frame(still) =>
      save(still.out, film.frame(Story.tell(), Time.of_frame(still.number), still.width).to_ppm())
  }
}

fn main() -> u8 {
  command = cli.read<Command>("street") catch e { return cli.report(e) }
  run(command) catch e { return io.report(1, "street: {e}") }
  0
}
