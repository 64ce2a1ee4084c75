// These tests run the real main on a simulated machine, and try its command line, input and output.
// Those in scenes/ use the same helpers, and have a file for each other subject.
import server/scenarios {
  CommandResult, check_all_or_nothing, read_file, run_command, start_command, write_file,
}
import ./samples { file_of, preamble, slim_top_pair, slim_z_decay, tagged, top_pair, z_decay }

with scenarios

// For a test that uses files, or runs many commands. The machine starts with the file in.lhe.
pub fn with_tool(scene: fn()) {
  scenarios.run(main, autostart: false, files: [("in.lhe", file_of([top_pair]).bytes)], scene)
}

// Runs one command, with this text as its standard input.
pub fn result_of(options: Str, input: Str) -> CommandResult {
  var result = CommandResult {}
  with_tool(() => { result = run_command(options, input: input) })
  result
}

// Like comparing `result_of`, for a test that's about just part of the messages.
pub fn expect_run(options: Str, input: Str, exit_code: Int, stdout: Str, in_stderr: Str = "") {
  result = result_of(options, input)
  expect result.stdout == stdout
  expect result.exit_code == exit_code and result.stderr.contains(in_stderr)
}

// The summary of a file with just `top_pair`.
pub const clean_summary = """
  events: 1 read, 1 kept
    incomplete: 0
    malformed: 0
    broken ancestry: 0
    unbalanced momentum: 0
  particles in kept events: 8 read, 6 kept

  """

test "slims a file, or standard input" {
  expected = CommandResult { stdout: file_of([slim_top_pair]), stderr: clean_summary }
  with_tool(() => {
    expect run_command("in.lhe") == expected
    expect run_command("", input: file_of([top_pair])) == expected
    expect run_command("-", input: file_of([top_pair]).replace("\n", "\r\n")) == expected
  })
}

test "a bad command line or an unusable input ends with 2" {
  with_tool(() => {
    expect run_command("x")
      == CommandResult { exit_code: 2, stderr: "lheslim: \"x\": no such file or folder\n" }
    stderr = "lheslim: line 1: this isn't a Les Houches event file, or it's compressed\n"
    expect run_command("", input: "hello") == CommandResult { exit_code: 2, stderr }
    expect run_command("")
      == CommandResult { exit_code: 2, stderr: "lheslim: the input is empty\n" }
    for options in [
      "-k 6 -r 24", "--check -o out.lhe", "-k top", "--tolerance -1", "--tolerance nan",
    ] {
      result = run_command("in.lhe {options}")
      expect result.exit_code == 2 and result.stdout == ""
    }
  })
}

test "a reader that goes away ends the tool with 141" {
  with_tool(() => {
    process = start_command("in.lhe")
    process.close_output()
    expect process.wait_for_exit(1m) == 141
  })
}

test "--out saves the events, and --check only counts them" {
  with_tool(() => {
    expect run_command("in.lhe --check") == CommandResult { stderr: clean_summary }
    expect run_command("in.lhe -o out.lhe") == CommandResult { stderr: clean_summary }
    expect read_file("out.lhe") == file_of([slim_top_pair])
    expect run_command("in.lhe -o missing/out.lhe").exit_code == 3
  })
}

test "the input is never overwritten" {
  stderr = "lheslim: the output is the same file as the input\n"
  with_tool(() => {
    expect run_command("in.lhe -o ./in.lhe") == CommandResult { exit_code: 2, stderr }
    expect read_file("in.lhe") == file_of([top_pair])
  })
}

test "a file that's refused partway leaves the old output alone" {
  with_tool(() => {
    write_file("out.lhe", "old")
    expect run_command("-o out.lhe", input: file_of([top_pair]).repeat(2)).exit_code == 2
    expect read_file("out.lhe") == "old"
  })
}

test "whatever fails, the output is the old file or the whole new one" {
  with_tool(() => {
    write_file("out.lhe", "old")
    check_all_or_nothing("in.lhe -o out.lhe")
  })
}

test "every written line ends with LF, and an event's blank lines go" {
  torn = "<event>\n{z_decay().lines()[..2].join("\n")}\n"
  input = preamble + tagged("{z_decay()}\n") + torn
  with_tool(() => {
    write_file("job.lhe", input.replace("\n", "\r\n"))
    result = run_command("job.lhe")
    expect result.exit_code == 1 and result.stdout == file_of([slim_z_decay()])
    expect result.stderr.contains("the input is cut off: it has no closing tag")
  })
}
