// Choosing weights, and the events and files that don't fit a choice.
import server/scenarios { CommandResult, read_file, run_command }
import ../main { clean_summary, expect_run, result_of, with_tool }
import ../samples { file_of, slim_top_pair, slim_z_decay, top_pair, z_decay }

with scenarios

// A header as MadGraph writes it, and the weights that it declares.
const scale_group = """
  <weightgroup name="Central scale variation" combine="envelope">
  <weight id="1" MUR="0.5"> MUR=0.5 </weight>
  <weight id="2" MUR="2.0"> MUR=2.0 </weight>
  </weightgroup>

  """

const pdf_group = """
  <weightgroup name="PDF" combine="replicas">
  <weight id="10"> member 0 </weight>
  <weight id="11"> member 1 </weight>
  </weightgroup>

  """

const model_group = """
  <weightgroup type='mg_reweighting'>
  <weight id='rwgt_1'>set param_card mass 6 171.5
  set param_card decay 6 1.40
  </weight>
  </weightgroup>

  """

const all_groups = "{scale_group}{pdf_group}{model_group}"
const wgt_1 = "<wgt id='1'> +1.2500000e+00 </wgt>\n"
const wgt_2 = "<wgt id='2'> +1.7500000e+00 </wgt>\n"
const wgt_10 = "<wgt id='10'> 1.50 </wgt>\n"
const wgt_11 = "<wgt id='11'> 1.4D+00 </wgt>\n"
const all_weights = "{wgt_1}{wgt_2}{wgt_10}{wgt_11}<wgt id='rwgt_1'> -0.0100 </wgt>\n"
const mgrwt = "<mgrwt>\n<rscale> 0 91 </rscale>\n</mgrwt>"

fn rwgt(weights: Str) -> Text { "<rwgt>\n{weights}</rwgt>" }

fn declaring(content: Str, before: Str = "") -> Text {
  "<header>\n{before}<initrwgt>\n{content}</initrwgt>\n</header>\n"
}

test "the user chooses weights, and the summary counts those in kept events" {
  events = ["{top_pair}\n<weights>1 2</weights>", "{top_pair}\n<weights>1</weights>"]
  stderr = """
    line 22: event left out (incomplete): its <weights> list has 1 value for 2 declarations
    events: 2 read, 1 kept
      incomplete: 1
      malformed: 0
      broken ancestry: 0
      unbalanced momentum: 0
    particles in kept events: 8 read, 6 kept
    weights in kept events: 2 read, 1 kept

    """
  two_declared = "<initrwgt>\n<weight id='a'/>\n<weight id='b'/>\n</initrwgt>\n"
  input = file_of(events, header: two_declared)
  one_declared = "<initrwgt>\n<weight id='a'/>\n</initrwgt>\n"
  stdout = file_of(["{slim_top_pair}\n<weights>1</weights>"], header: one_declared)
  expect result_of("--weight a", input) == CommandResult { exit_code: 1, stdout, stderr }
  expect result_of("--weight a --check", input) == CommandResult { exit_code: 1, stderr }
}

test "groups and ids mix, and an event that can't be pruned has its weights chosen" {
  unprunable = "{z_decay()}\n<scales pt_clust_4=\"91.0\"></scales>"
  events = [
    "{z_decay()}\n{mgrwt}\n{rwgt(all_weights)}",
    "{unprunable}\n{rwgt("{wgt_11}<wgt id='99'> 9 </wgt>\n{wgt_2}{wgt_1}")}",
  ]
  input = file_of(events, declaring(all_groups))
  groups = scale_group + pdf_group.replace("<weight id=\"10\"> member 0 </weight>\n", "")
  written = [
    "{slim_z_decay()}\n{mgrwt}\n{rwgt(wgt_1 + wgt_2 + wgt_11)}",
    "{unprunable}\n{rwgt(wgt_11 + wgt_2 + wgt_1)}",
  ]
  output = file_of(written, declaring(groups))
  options = "--weight-group 'Central scale variation' --weight 11 --weight 1"
  expect_run(options, input, 0, output, "weights in kept events: 9 read, 6 kept")
}

test "lists follow the declarations in <init>, however they're laid out" {
  b_and_c = " <weight id=\"b\"/>\n  <weight name=\"x\" id='c'/>\n"
  named = ` <wgt id="b">2</wgt><wgt id="c">3</wgt></rwgt>`
  events = [
    "{z_decay()}\n<weights> 1.0 2.00 3.0e+00 4 </weights>",
    "{z_decay()}\n<weights>\n0.1E+01\n0.2E+01\nNaN\n0.4E+01\n</weights>",
    "{z_decay()}\n<weights>1 2</weights>\n<weights>3 4</weights>\n<rwgt><wgt id=\"a\">1</wgt>{named}",
  ]
  input = file_of(
    events,
    in_init: "<initrwgt>\n<weight id=\"a\"/>{b_and_c}  <weight id=\"d\"/>\n</initrwgt>\n",
  )
  written = [
    "{slim_z_decay()}\n<weights> 2.00 3.0e+00 </weights>",
    "{slim_z_decay()}\n<weights>\n0.2E+01\nNaN\n</weights>",
    "{slim_z_decay()}\n<weights> 2</weights>\n<weights>3</weights>\n<rwgt>{named}",
  ]
  output = file_of(written, in_init: "<initrwgt>\n{b_and_c}</initrwgt>\n")
  expect_run("--weight c --weight b", input, 0, output, "weights in kept events: 15 read, 8 kept")
}

test "a weight in a comment or on a # line is only text" {
  comment = "<!-- <weight id=\"1\"/> -->\n"
  start = "{z_decay()}\n# <wgt id='1'> 7 </wgt>\n<rwgt>\n<!-- <wgt id='rwgt_1'> 8 </wgt> -->\n"
  end = "<wgt id=\"rwgt_1\"> -0.0100 </wgt>\n</rwgt>"
  events = [
    "{start}<wgt id='1'>\n 1.25\n</wgt>\n{end}",
    "{z_decay()}\n<weights> 1 <!-- 9 --> 2 3 4 5 </weights>",
  ]
  input = file_of(events, declaring(all_groups, comment))
  written = ["{start}{end}", "{z_decay()}\n<weights> <!-- 9 --> 5 </weights>"]
  output = file_of(written, declaring(model_group, comment))
  options = "--keep 23 --weight-group mg_reweighting"
  expect_run(options, input, 0, output, "weights in kept events: 7 read, 2 kept")
}

test "--sort works with a choice of weights" {
  (a, b) = ("<wgt id=\"a\"> 1.10 </wgt>\n", "<wgt id=\"b\"> 0.90 </wgt>\n")
  events = ["{z_decay(-11)}\n{rwgt(a + b)}"]
  input = file_of(events, declaring("<weight id=\"a\"/>\n<weight id=\"b\"/>\n"))
  output = file_of(["{slim_z_decay(11)}\n{rwgt(b)}"], declaring("<weight id=\"b\"/>\n"))
  expect_run("--sort --weight b", input, 0, output, "weights in kept events: 2 read, 1 kept")
}

test "--no-weights needs no declarations, and can't be used with a choice" {
  stderr = "{clean_summary}weights in kept events: 0 read, 0 kept\n"
  refusal = "--no-weights can't be used with"
  with_tool(() => {
    expect run_command("in.lhe --no-weights")
      == CommandResult { stdout: file_of([slim_top_pair]), stderr }
    result = run_command("in.lhe --no-weights {each("--weight", "--weight-group")} a")
    expect result.exit_code == 2 and result.stdout == "" and result.stderr.contains(refusal)
  })
}

test "--no-weights drops every block, but a torn one still costs its event" {
  version = "<MGVersion>\n3.5.1\n</MGVersion>\n"
  events = [
    "{z_decay()}\n{mgrwt}\n{rwgt(all_weights)}\n# kept",
    z_decay(),
    "{z_decay()}\n<weights> 1 2 </weights>",
    "{z_decay()}\n<rwgt>\n<wgt id='1'> +1.",
  ]
  input = file_of(events, declaring(all_groups, version))
  written = ["{slim_z_decay()}\n{mgrwt}\n# kept", slim_z_decay(), slim_z_decay()]
  output = file_of(written, "<header>\n{version}</header>\n")
  expect_run("--no-weights", input, 1, output, "weights in kept events: 7 read, 0 kept")
}

test "zero bytes in a declaration are reported, though it goes" {
  input = file_of([top_pair], header: "<initrwgt>\0</initrwgt>\n")
  expect_run("--no-weights", input, 1, file_of([slim_top_pair]), "has zero bytes")
}

test "events whose weights don't fit are left out and counted" {
  events = [
    z_decay(),
    "{z_decay()}\n{rwgt(wgt_1 + wgt_10)}",
    "{z_decay()}\n<weights> 1 2 3 4 </weights>",
    "{z_decay()}\n<weights> 1 2 3 4 5 6 </weights>",
    "{z_decay()}\n{rwgt(wgt_2 + wgt_2)}",
    "{z_decay()}\n{rwgt(wgt_1 + wgt_1)}\n{rwgt(wgt_2)}",
  ]
  input = file_of(events, declaring(all_groups))
  group = scale_group.replace("<weight id=\"1\" MUR=\"0.5\"> MUR=0.5 </weight>\n", "")
  output = file_of(["{slim_z_decay()}\n{rwgt(wgt_2)}"], declaring(group))
  expect_run("--weight 2", input, 1, output, "incomplete: 3\n  malformed: 2")
}

test "an empty block doesn't cost an event that has the chosen weights" {
  (a, b) = ("<wgt id=\"a\"> 1.10 </wgt>\n", "<wgt id=\"b\"> 0.90 </wgt>\n")
  events = [
    "{z_decay()}\n{rwgt(a + b)}\n<weights></weights>",
    "{z_decay()}\n<rwgt/>\n<weights> 1.20 0.80 </weights>",
    "{z_decay()}\n{rwgt("")}\n<weights/>",
  ]
  input = file_of(events, declaring("<weight id=\"a\"/>\n<weight id=\"b\"/>\n"))
  written = ["{slim_z_decay()}\n{rwgt(b)}", "{slim_z_decay()}\n<weights> 0.80 </weights>"]
  output = file_of(written, declaring("<weight id=\"b\"/>\n"))
  expect_run("--weight b", input, 1, output, "incomplete: 1")
}

test "declarations are only judged if weights are chosen or dropped" {
  (header, message) = each(
    ("<initrwgt>\n", "<initrwgt> is never closed"),
    ("<weightinfo name='a'/>\n", "weights that are declared by <weightinfo> aren't supported"),
  )
  with_tool(() => {
    input = file_of([top_pair], header)
    expect run_command("", input: input).stdout == file_of([slim_top_pair], header)
    for options in ["--no-weights", "--weight a", "--weight-group a -o out.lhe"] {
      expect run_command(options, input: input)
        == CommandResult { exit_code: 2, stderr: "lheslim: {message}\n" }
    }

    expect read_file("out.lhe") is none
  })
}

test "an unknown group gets the file refused, with a list of its groups" {
  input = file_of(["{z_decay()}\n{rwgt(all_weights)}"], declaring(all_groups))
  expect_run(
    "--weight-group pdf",
    input,
    2,
    "",
    `"Central scale variation", "PDF", "mg_reweighting"`,
  )
}

test "a repeated id gets the file refused, and is named" {
  groups = all_groups.replace(`id="11"`, `id="rwgt_1"`)
  input = file_of(["{z_decay()}\n{rwgt(all_weights)}"], declaring(groups))
  expect_run("--weight 1", input, 2, "", "rwgt_1")
}

test "<weightinfo> gets the file refused, even with --no-weights" {
  input = file_of(["{z_decay()}\n<weights> 1.1 </weights>"], in_init: "<weightinfo name=\"up\"/>\n")
  expect_run("--no-weights", input, 2, "", "weightinfo")
}
