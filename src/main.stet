// lheslim [OPTIONS] [FILE]
//
// Streams a Les Houches file through the checks and the pruning. Only this module uses ports.
import cli
import io
import system
import ./event { Tolerance }
import ./framing { Framer, Piece, Refusal }
import ./job { Job }
import ./selection { Selection }

// Checks the events of a Les Houches file, and writes them without their intermediate particles.
data Options {
  file: cli.FileOrDash?,        // the events, or standard input if it's left out
  keep: List<Int>,              // keep intermediate particles of this type (may be repeated)
  remove: List<Int>,            // remove only those of this type (may be repeated)
  tolerance: Tolerance = 1e-5,  // allowed imbalance, as a fraction of the incoming energy
} where keep.is_empty() or remove.is_empty(), "--keep and --remove can't be used together"

Options is cli.Cli {
  file as "FILE",
  keep as "-k --keep TYPE",
  remove as "-r --remove TYPE",
  tolerance as "--tolerance FRACTION"
}

fn Options.selection(self) -> Selection {
  if @remove.is_empty() { :keep_only(@keep) } else { :remove_only(@remove) }
}

// Failures to read have their own type, so that any io.Error is a failure to write.
type BadInput { message: Text }

fn open_input(path: Path?) -> io.Reader {
  io.reader_or_stdin(path) catch e { fail BadInput { message: "{e}" } }
}

fn next_line(edit input: io.Reader) -> List<u8>? {
  input.read_line() catch e { fail BadInput { message: "{e}" } }
}

fn slim_file(edit input: io.Reader, edit job: Job, add: fn([u8]) fails io.Error) {
  var framer = Framer(), output = List<u8>()
  {
    while next_line(edit input) is some(line) {
      handle_all(framer.push(line), edit job, edit output)
      add(output)
      output.clear()
    }

    handle_all(framer.finish(), edit job, edit output)
  } catch Refusal(refusal) {
    fail BadInput { message: "line {framer.line_number}: {refusal.message}" }
  }

  if not framer.has_seen_end() { job.close_cut_off_file(edit output) }
  add(output)
}

fn handle_all(pieces: [Piece], edit job: Job, edit output: List<u8>) {
  for piece in pieces {
    if job.handle(piece, edit output) is some(exclusion) { io.print_error(exclusion.message()) }
  }
}

fn run(options: Options, edit job: Job) {
  var input = open_input(options.file?.path())
  io.with_stdout(add => slim_file(edit input, edit job, add))
}

fn main() -> u8 {
  options = cli.read<Options>("lheslim") catch e { return cli.report(e) }
  var job = Job(options.selection(), options.tolerance)
  run(options, edit job) catch failure {
    return match failure {
      BadInput(bad) => io.report(2, "lheslim: {system.unquoted_line(bad.message)}")
      io.Error(e) => io.report(3, "lheslim: couldn't write the output: {e}")
    }
  }

  io.print_error(job.summary.report())
  if job.summary.is_clean() { 0 } else { 1 }
}
