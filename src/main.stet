import cli
import io
import ./picture { Picture }
import ./raster
import ./shapes
import ./story { Story }

// The Street Comes Back: a walk to the bakery, painted by the sounds that reach her.
type Command =
  | frame(Still)  // save one frame as a PPM
  | diary         // print what she hears and learns in each week

data Still {
  out: cli.File?,  // where to save it, in place of standard output
}

Command is cli.Cli
Still is cli.Cli { out as "-o --out FILE" }

fn save(out: cli.File?, contents: [u8]) { io.save_or_print(out?.path(), add => add(contents)) }

fn run(command: Command) {
  match command {
    :diary => io.write_stdout(Story.tell().diary())
    :frame(still) => {
      var drawing = Picture {}
      drawing.fill(shapes.disc(shapes.point(48.0, 27.0), 12.0), 0xff6b57)
      save(still.out, raster.paint(drawing, 960, 540, 10.0).to_ppm())
    }
  }
}

fn main() -> u8 {
  command = cli.read<Command>("street") catch e { return cli.report(e) }
  run(command) catch e { return io.report(1, "street: {e}") }
  0
}
