// lheslim [OPTIONS] [FILE]
//
// Streams a Les Houches file through the checks and the pruning. Only this module uses ports.
part long_lines

import cli
import io
import system
import ./declarations { Unreadable }
import ./event { Tolerance }
import ./framing { Framer, Piece, Refusal }
import ./job { Job }
import ./particle_choice { ParticleChoice }
import ./sorting { Order }
import ./weight_choice { WeightChoice, Mismatch }

// The events are written in one go, to a file or to standard output, and only once that's been
// found not to be the input. Telling whether two names are the same file is only tested.
claim before io.save_or_print(out, _) {
  io.save_or_print never called
    and last Input.is_at(_, asked) returned false
    and asked == destination(out)
}

claim never uses files except [files.read, io.save_or_print]

// Checks the events of a Les Houches file, and writes them without their intermediate particles.
data Options {
  file: cli.FileOrDash?,        // the events, or standard input if it's left out
  out: cli.File?,               // where to write, in place of standard output
  check: Bool,                  // print the summary, and write no events
  keep: List<Int>,              // keep intermediate particles of this type
  remove: List<Int>,            // remove only those of this type
  sort: Bool,                   // write each event's particles in a standard order
  tolerance: Tolerance = 1e-5,  // allowed imbalance, as a fraction of the incoming energy
  weight: List<Text>,           // keep the weight with this id, and drop those not chosen
  weight_group: List<Text>,     // keep all the weights of this group
  no_weights: Bool,             // keep no weight but the event's own
}
  where keep.is_empty() or remove.is_empty(), "--keep and --remove can't be used together",
    not check or out is none, "--check and --out can't be used together",
    not no_weights or (weight.is_empty() and weight_group.is_empty()),
    "--no-weights can't be used with --weight or --weight-group"

Options is cli.Cli {
  file as "FILE",
  out as "-o --out FILE",
  keep as "-k --keep TYPE",
  remove as "-r --remove TYPE",
  tolerance as "--tolerance FRACTION",
  weight as "--weight ID",
  weight_group as "--weight-group NAME"
}

fn Options.particle_choice(self) -> ParticleChoice {
  if @remove.is_empty() { :keep_only(@keep) } else { :remove_only(@remove) }
}

fn Options.order(self) -> Order {
  if @sort { :standard } else { :as_read }
}

fn Options.weight_choice(self) -> WeightChoice? {
  if @weight.is_empty() and @weight_group.is_empty() and not @no_weights { return none }
  WeightChoice {
    ids: @weight.map(id => system.raw_name_bytes(id)),
    groups: @weight_group.map(name => system.raw_name_bytes(name)),
  }
}

// Failures to read have their own type, so that any io.Error is a failure to write.
type BadInput { message: Text }

type Input {
  reader: io.Reader,
  stat: io.Stat?,
  redirected: io.File? = none,  // The file behind `< FILE`, which has to stay open for the reader.
}

fn Input.open(path: Path?) -> Input {
  {
    if path is some(named) {
      return Input { reader: io.reader(named), stat: io.stat(named) }
    }

    file = io.open_stdin() else return Input { reader: io.stdin(), stat: io.stat("/dev/stdin") }
    Input { reader: file.reader(), stat: file.stat(), redirected: file }
  } catch e {
    fail BadInput { message: "{e}" }
  }
}

fn Input.next_line(edit self, needs_zeros: fn([u8]) -> Bool) -> List<u8>? {
  read_line(edit @reader, needs_zeros) catch e { fail BadInput { message: "{e}" } }
}

// A terminal or a socket can be both input and output, since what's written isn't read back.
fn Input.is_at(self, path: Path) -> Bool {
  own = @stat else return false
  own.kind is not :char_device | :socket
    and io.stat(path) is some(other)
    and own.is_same_file(other)
}

fn destination(out: Path?) -> Path { out else "/dev/stdout" }

fn slim_file(edit input: Input, edit job: Job, add: fn([u8]) fails io.Error) {
  var framer = Framer(), output = List<u8>()
  while input.next_line(start => framer.may_copy_zeros(start)) is some(line) {
    handle_all(framer.push(line), edit job, edit output)
    add(output)
    output.clear()
  }

  handle_all(framer.finish(), edit job, edit output)
  if not framer.has_seen_end() { job.close_cut_off_file(edit output) }
  add(output)
}

fn handle_all(pieces: [Piece], edit job: Job, edit output: List<u8>) {
  for piece in pieces {
    if job.handle(piece, edit output) is some(exclusion) { io.print_error(exclusion.message()) }
  }
}

fn run(options: Options, edit job: Job) {
  var input = Input.open(options.file?.path())
  if options.check {
    return slim_file(edit input, edit job, _ => {})
  }

  out = options.out?.path()
  if input.is_at(destination(out)) {
    fail BadInput { message: "the output is the same file as the input" }
  }

  io.save_or_print(out, add => slim_file(edit input, edit job, add))
}

fn refuse(message: Str) -> u8 { io.report(2, "lheslim: {system.unquoted_line(message)}") }

fn main() -> u8 {
  options = cli.read<Options>("lheslim") catch e { return cli.report(e) }
  var job =
    Job(options.particle_choice(), options.order(), options.tolerance, options.weight_choice())
  run(options, edit job) catch failure {
    return match failure {
      BadInput(bad) => refuse(bad.message)
      Refusal(refusal) => refuse(refusal.message())
      Unreadable(unreadable) => refuse(unreadable.message())
      Mismatch(mismatch) => refuse(mismatch.message())
      io.Error(e) => io.report(3, "lheslim: couldn't write the output: {e}")
    }
  }

  io.print_error(job.summary.report())
  if job.summary.is_clean() { 0 } else { 1 }
}
