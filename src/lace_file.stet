// The text of a .lace file: a drawing of a lace, or a lace with its own chart. Either may end with
// a line that says how many pins come with it.
//
// The reader and the writer have the code. The specs say what their claims mean, and the proofs
// show that a saved puzzle loads back.
part lace_file_reader, lace_file_writer, lace_file_specs, lace_file_proofs

import ./chart { Chart, Threads, Width, can_be_drawn, is_fully_threaded, is_held_by }
import ./lace { Lace }
import ./puzzle { PinCount, Puzzle, the_allowance_is_the_fewest, the_solution_makes_the_target }
import ./threads_line { has_only_threads, is_in_place, pitch, read_threads, threads_line }

pub type Contents = drawing(Lace, PinCount?) | own_chart(Puzzle)

// The specs spell these numbers out again, so that a slip here doesn't change them too.
pub const max_bytes = 10_000
const min_width = 5
const max_width = 11
const min_rows = 5
const max_rows = 20

// These are short enough to follow the longest name and a line's number in 80 columns.
pub table Problem | message: Text {
  too_large       | "the file has more than {max_bytes.with_commas()} bytes."
  bad_stitch      | "a stitch has to be O, o or a dot."
  bad_spacing     | "a chart's row needs no indent and 3-space gaps."
  bad_width       | "a row needs {min_width} to {max_width} stitches."
  uneven          | "this row isn't as wide as the first."
  too_tall        | "a lace has at most {max_rows} rows."
  bad_thread      | `a thread is out of place, or isn't | / \ or X.`
  no_thread       | "a stitch below this line has no thread."
  no_row_below    | "these threads have no row below them."
  bad_pins        | "write pins 0 to 99 straight after the last row."
  too_short       | "a lace needs at least {min_rows} rows."
  no_hole         | "a lace needs at least one hole."
}

// Lines are numbered from 1.
pub data Fault { problem: Problem, line: Int? = none }

pub fn Fault.message(self, file_name: Str) -> Text {
  place = if @line is some(number) { "{file_name}, line {number}" } else { file_name }
  "{place}: {@problem.message}"
}
