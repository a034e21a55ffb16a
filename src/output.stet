// Where a picture or a soundtrack goes. Each is saved through an Output, and no Output is the
// fitting's file, so no command can replace its fitting.
import cli
import io

// A file, or standard output if there's no path.
pub type Output { path: Path? }

// Refuses the fitting's file, by any name. A terminal or a pipe has nothing to lose, so it may be
// both read and written.
pub fn Output.new(path: Path?, fitting_file: Path?) -> Output {
  if path is some(target) and fitting_file is some(given) {
    if io.stat(given)?.kind == :file and io.is_same_file(target, given) {
      fail cli.invalid("street", "saving {target} would replace the fitting")
    }
  }

  Output { path }
}

pub fn Output.printed() -> Output { Output { path: none } }

pub fn Output.save(self, contents: [u8]) { io.save_or_print(@path, add => add(contents)) }

// A film has many frames, and each can be painted again, so this doesn't wait for the disk.
pub fn Output.save_frame(self, image: [u8]) {
  match @path {
    some(path) => io.save(path, image, durable: false)
    none => io.write_stdout(image)
  }
}
