// Paints a run of frames, and saves them in a folder or prints them one after another.
import cli
import io
import parallel
import ./film { Width }
import ./output { Output }
import ./story { Story }
import ./walk { Frame, Time }

// A frame that's yet to be painted, and where it goes.
pub data Planned { number: Frame, out: Output }

pub fn plan_printing(numbers: [Frame]) -> List<Planned> {
  numbers.map(number => Planned { number, out: Output.printed() })
}

// Makes the folder only once nothing is left to refuse. `last` is the whole film's last frame.
pub fn plan_folder(
  folder: Path,
  numbers: [Frame],
  last: Frame,
  fitting_file: Path?,
) -> List<Planned> {
  plan =
    numbers.map(number => Planned { number, out: Output(frame_file(folder, number), fitting_file) })
  check_no_later_frames(folder, last)
  io.make_folders(folder)
  plan
}

fn frame_file(folder: Path, number: Int) -> Path { "{folder}/{number.zero_pad(4)}.ppm" }

// The number in a frame's name, which is exactly four digits and .ppm.
fn frame_number(name: Str) -> Int? {
  digits = try name.strip_suffix(".ppm")
  if digits.size == 4 { digits.parse_digits(10) } else { none }
}

// Refuses a folder that has frames of a longer film, which would play after this one's ending.
fn check_no_later_frames(folder: Path, last: Frame) {
  if io.stat(folder)?.kind != :folder { return }
  numbers = io.list_names(folder).filter_map(name => frame_number(name))
  lowest = numbers.filter(number => number > last).min() else return
  fail cli.invalid("street", "{frame_file(folder, lowest)} is past this film's last frame, {last}")
}

// This many frames are painted side by side, and saved before any more are begun.
const batch_size = 8

pub fn paint_and_save(story: Story, plan: [Planned], width: Width) {
  for batch in plan.chunks(batch_size) {
    moments = batch.map(planned => Time.of_frame(planned.number))
    images = parallel.map(moments, now => film.frame(story, now, width).to_ppm())
    for i, image in images { batch[i].out.save_frame(image) }
  }
}
