// These tests run the real main on a simulated machine.
import server/scenarios {
  CommandResult, check_all_or_nothing, read_file, run_command, start_command, write_file,
}
import ./samples {
  file_end, file_of, fusion, init_block, preamble, slim_top_pair, slim_z_decay, tagged, top_pair,
  top_pair_with, z_decay,
}

// For a test that uses files, or runs many commands. The machine starts with the file in.lhe.
fn with_tool(scene: fn()) {
  scenarios.run(main, autostart: false, files: [("in.lhe", file_of([top_pair]).bytes)], scene)
}

// Runs one command, with this text as its standard input.
fn result_of(options: Str, input: Str) -> CommandResult {
  var result = CommandResult {}
  with_tool(() => { result = run_command(options, input: input) })
  result
}

// Like comparing `result_of`, for a test that's about just part of the messages.
fn expect_run(options: Str, input: Str, exit_code: Int, stdout: Str, in_stderr: Str = "") {
  result = result_of(options, input)
  expect result.stdout == stdout
  expect result.exit_code == exit_code and result.stderr.contains(in_stderr)
}

// The summary of a file with just `top_pair`.
const clean_summary = """
  events: 1 read, 1 kept
    incomplete: 0
    malformed: 0
    broken ancestry: 0
    unbalanced momentum: 0
  particles in kept events: 8 read, 6 kept

  """

test "slims a file, or standard input" with scenarios {
  expected = CommandResult { stdout: file_of([slim_top_pair]), stderr: clean_summary }
  with_tool(() => {
    expect run_command("in.lhe") == expected
    expect run_command("", input: file_of([top_pair])) == expected
    expect run_command("-", input: file_of([top_pair]).replace("\n", "\r\n")) == expected
  })
}

test "the user chooses the types to keep, or to remove" with scenarios {
  with_tool(() => {
    expect run_command("in.lhe --keep 6 -k -24").stdout == file_of([top_pair])
    expect run_command("in.lhe --remove 6 -r 24").stdout == file_of([slim_top_pair])
    expect run_command("in.lhe --remove 23").stdout == file_of([top_pair])
  })
}

test "each bad event is left out, named and counted" with scenarios {
  bad_events = [
    top_pair_with("+35.00", "NaN"),
    top_pair_with(" 12  1  5  5", " 12  1  9  9"),
    top_pair_with("60.0000", "60.5000"),
    top_pair_with("8 1 +", "9 1 +"),
  ]
  input = preamble + bad_events.map(event => tagged(event)).join("") + tagged(top_pair)
  stderr = """
    line 6: event left out (malformed): particle 5 isn't 13 numbers with a known status
    line 17: event left out (broken ancestry): the parents of particle 8 aren't a range of its lines
    line 28: event left out (unbalanced momentum): final minus incoming energy is 0.5 GeV
    line 39: event left out (incomplete): it has 8 of 9 particles
    line 61: event left out (incomplete): it's cut off
    events: 6 read, 1 kept
      incomplete: 2
      malformed: 1
      broken ancestry: 1
      unbalanced momentum: 1
    particles in kept events: 8 read, 6 kept
    the input is cut off: it has no closing tag

    """
  expect result_of("", "{input}<event>\n{top_pair}")
    == CommandResult { exit_code: 1, stdout: file_of([slim_top_pair]), stderr }
}

test "the default tolerance is a hundred thousandth of the incoming energy" with scenarios {
  expect result_of("", file_of([top_pair_with("60.0000", "60.0049")])).exit_code == 0
  expect result_of("", file_of([top_pair_with("60.0000", "60.0051")])).exit_code == 1
}

test "the tolerance can be widened" with scenarios {
  input = file_of([top_pair_with("60.0000", "60.5000")])
  expect result_of("", input).exit_code == 1
  expect result_of("--tolerance 0.01", input).exit_code == 0
}

test "a bad command line or an unusable input ends with 2" with scenarios {
  with_tool(() => {
    expect run_command("x")
      == CommandResult { exit_code: 2, stderr: "lheslim: \"x\": no such file or folder\n" }
    stderr = "lheslim: line 1: this isn't a Les Houches event file, or it's compressed\n"
    expect run_command("", input: "hello") == CommandResult { exit_code: 2, stderr }
    expect run_command("")
      == CommandResult { exit_code: 2, stderr: "lheslim: the input is empty\n" }
    for options in [
      "-k 6 -r 24", "--check -o out.lhe", "-k top", "--tolerance -1", "--tolerance nan",
    ] {
      result = run_command("in.lhe {options}")
      expect result.exit_code == 2 and result.stdout == ""
    }
  })
}

test "a reader that goes away ends the tool with 141" with scenarios {
  with_tool(() => {
    process = start_command("in.lhe")
    process.close_output()
    expect process.wait_for_exit(1m) == 141
  })
}

test "--out saves the events, and --check only counts them" with scenarios {
  with_tool(() => {
    expect run_command("in.lhe --check") == CommandResult { stderr: clean_summary }
    expect run_command("in.lhe -o out.lhe") == CommandResult { stderr: clean_summary }
    expect read_file("out.lhe") == file_of([slim_top_pair])
    expect run_command("in.lhe -o missing/out.lhe").exit_code == 3
  })
}

test "the input is never overwritten" with scenarios {
  stderr = "lheslim: the output is the same file as the input\n"
  with_tool(() => {
    expect run_command("in.lhe -o ./in.lhe") == CommandResult { exit_code: 2, stderr }
    expect read_file("in.lhe") == file_of([top_pair])
  })
}

test "a file that's refused partway leaves the old output alone" with scenarios {
  with_tool(() => {
    write_file("out.lhe", "old")
    expect run_command("-o out.lhe", input: file_of([top_pair]).repeat(2)).exit_code == 2
    expect read_file("out.lhe") == "old"
  })
}

test "whatever fails, the output is the old file or the whole new one" with scenarios {
  with_tool(() => {
    write_file("out.lhe", "old")
    check_all_or_nothing("in.lhe -o out.lhe")
  })
}

test "wherever a job dies, its whole events are kept and the torn one is counted" with scenarios {
  whole = tagged(top_pair)
  with_tool(() => {
    // An event is complete at the > of its closing tag, so the longest cut stops just before that.
    for size in 1..whole.size - 1 {
      torn = preamble + whole + whole[..size]
      died = run_command("", input: torn)
      expect died.exit_code == 1 and died.stdout == file_of([slim_top_pair])
      expect died.stderr.contains("events: 2 read, 1 kept\n  incomplete: 1\n")

      // A torn line that has only spaces looks like the next tag's indentation, which is copied.
      torn_line = torn.cut_last('\n').1 else panic("the preamble has lines")
      indent = if torn_line.is_blank() { torn_line } else { "" }
      slim = tagged(slim_top_pair)
      resumed = run_command("", input: "{torn}{whole}{file_end}")
      expect resumed.exit_code == 1 and resumed.stdout == "{preamble}{slim}{indent}{slim}{file_end}"
      expect resumed.stderr.contains("events: 3 read, 2 kept\n  incomplete: 1\n")
    }
  })
}

type Damage = cut(size: u16) | zeroed(start: u16, size: u8) | unbalanced

// A whole event, perhaps without its last line break, and then perhaps a damaged one.
data Stretch { has_line_break: Bool, damage: Damage? }

fn damaged(damage: Damage) -> Text {
  whole = tagged(top_pair).trim_end()
  match damage {
    // Spaces at the end of a torn line would be copied, as the test above shows.
    :cut(size) => copy whole[..1 + Int(size) % (whole.size - 1)].trim_end_chars(" ")
    :zeroed(offset, size) => {
      start = Int(offset) % whole.size
      end = min(start + 1 + size, whole.size)
      "{whole[..start]}{"\0".repeat(end - start)}{whole[end..]}"
    }
    :unbalanced => tagged(top_pair_with("60.0000", "61.0000"))
  }
}

test "no damage costs a whole event, or goes uncounted" (stretches: [Stretch; 6]) with scenarios {
  var input = copy preamble, incomplete = 0, unbalanced = 0
  for stretch in stretches {
    input += if stretch.has_line_break {
      tagged(top_pair)
    } else {
      copy tagged(top_pair).trim_end()
    }

    damage = stretch.damage else continue
    input += damaged(damage)
    if damage == :unbalanced { unbalanced += 1 } else { incomplete += 1 }
  }

  counts = """
    events: {6 + incomplete + unbalanced} read, 6 kept
      incomplete: {incomplete}
      malformed: 0
      broken ancestry: 0
      unbalanced momentum: {unbalanced}

    """
  exit_code = Int(incomplete + unbalanced > 0)
  expect_run("", input + file_end, exit_code, file_of([slim_top_pair; 6]), counts)
}

test "a file that's cut between events is reported too" with scenarios {
  stderr = "{clean_summary}the input is cut off: it has no closing tag\n"
  expect result_of("", preamble + tagged(top_pair))
    == CommandResult { exit_code: 1, stdout: file_of([slim_top_pair]), stderr }
}

test "the summary says why an event wasn't pruned" with scenarios {
  input = file_of(["{top_pair}\n<scales pt_clust_6='30.0'/>"])
  result = result_of("", input)
  expect result.exit_code == 0 and result.stdout == input
  expect result.stderr.ends_with("not pruned, since their tags refer to particle lines: 1\n")
}

// What a header or a comment may say about the format.
table Remark    | text: Str {
  plain         | "made by hand"
  blank         | ""
  ends_in_init  | "the beams are in <init> ... </init>"
  init_start    | "<init>"
  init_end      | "</init>"
  hash_comment  | "# up to </init>"
  event_mention | "weights are in each <event>"
  ends_in_event | "and then come <event> ... </event>"
  file_mention  | "it's all in <LesHouchesEvents version='3.0'>, as usual"
}

test "the header and the <init> block are copied, whatever the header says" (remarks: [Remark; 4])
    with scenarios {
  (opening, closing) = each(("<!--", "-->"), ("<header>", "</header>"))
  header = "{opening}\n{remarks.map(remark => remark.text).join("\n")}\n{closing}\n"
  expect result_of("", file_of([top_pair], header))
    == CommandResult { stdout: file_of([slim_top_pair], header), stderr: clean_summary }
}

// Among the events, a line that ends with one of their tags is taken as that tag (NOTES.md).
fn comment_of(remarks: [Remark]) -> Text {
  lines = remarks.filter(remark => not remark.text.ends_with("event>")).map(remark => remark.text)
  "<!-- {lines.join("\n")} -->\n"
}

test "comments are copied wherever they are, and nothing is reported" (remarks: [List<Remark>; 5])
    with scenarios {
  comments = remarks.map(lines => comment_of(lines))
  expect result_of("", with_comments(comments, top_pair))
    == CommandResult { stdout: with_comments(comments, slim_top_pair), stderr: clean_summary }
}

fn with_comments(comments: [Text], event: Str) -> Text {
  body = "{comments[0]}{comments[1]}{tagged(event)}{comments[2]}"
  "{preamble}{body}{file_end}{comments[3]}{comments[4]}"
}

test "zero bytes in the <init> block are reported" with scenarios {
  stderr =
    "{clean_summary}the header or the <init> block has zero bytes, so some of it may be lost\n"
  stdout = file_of([slim_top_pair]).replace("6500", "\0\0\0\0")
  expect result_of("", file_of([top_pair]).replace("6500", "\0\0\0\0"))
    == CommandResult { exit_code: 1, stdout, stderr }
}

test "wherever a file is zeroed, it's never called clean" with scenarios {
  whole =
    file_of(["{top_pair}\n# b"], header: "<header>\n<!-- a -->\n</header>\n") + "<!--\nc\n-->\n"
  with_tool(() => {
    for at in 0..whole.size {
      expect run_command("--check", input: "{whole[..at]}\0{whole[at + 1..]}").exit_code is 1 | 2
    }
  })
}

test "an event that was torn in its weights is left out, though a script closed it" with scenarios {
  weights = "\n<rwgt>\n<wgt id='1'> 1.0 </wgt>\n<wgt id='2'> 1.25 </wgt>\n</rwgt>"
  torn = each(
    "<rwgt>\n<wgt id='1'> 1.0 </wgt>\n<wgt id='2'> 1.\n",
    "<weights> 1.0 1.",
    "<mgrwt>\n<rscale> 0 91 </rscale>\n",
    "<rw\n",
  )
  input = "{preamble}<event>\n{top_pair}\n{torn}</event>\n{tagged(top_pair + weights)}"
  output = file_of([slim_top_pair + weights])
  expect_run("", input + file_end, 1, output, "events: 2 read, 1 kept\n  incomplete: 1\n")
}

// Each proton gives a photon and a remnant, one of which decays. The photons make two muons.
const photon_fusion = """
  11 1 1 91 0.007 0.118
  2212 -9 0 0 0 0 0 0 6500 6500 0 0 9
  2212 -9 0 0 0 0 0 0 -6500 6500 0 0 9
  22 -1 1 1 0 0 0 0 50 50 0 0 9
  22 -1 2 2 0 0 0 0 -50 50 0 0 9
  25 2 3 4 0 0 0 0 0 100 100 0 9
  2212 1 1 1 0 0 0 0 6450 6450 0 0 9
  2214 2 2 2 0 0 0 0 -6450 6450 0 0 9
  13 1 5 5 0 0 50 0 0 50 0 0 9
  -13 1 5 5 0 0 -50 0 0 50 0 0 9
  2112 1 7 7 0 0 0 0 -6000 6000 0 0 9
  211 1 7 7 0 0 0 0 -450 450 0 0 9
  """

const slim_photon_fusion = """
   9 1 1 91 0.007 0.118
  2212 -9 0 0 0 0 0 0 6500 6500 0 0 9
  2212 -9 0 0 0 0 0 0 -6500 6500 0 0 9
  22 -1 1 1 0 0 0 0 50 50 0 0 9
  22 -1 2 2 0 0 0 0 -50 50 0 0 9
  2212 1 1 1 0 0 0 0 6450 6450 0 0 9
  13 1 3 4 0 0 50 0 0 50 0 0 9
  -13 1 3 4 0 0 -50 0 0 50 0 0 9
  2112 1 2 2 0 0 0 0 -6000 6000 0 0 9
  211 1 2 2 0 0 0 0 -450 450 0 0 9
  """

test "an event with beam remnants is kept, and passes again once it's pruned" with scenarios {
  input = file_of([each(photon_fusion, slim_photon_fusion)])
  expect_run("", input, 0, file_of([slim_photon_fusion]))
}

test "the other final particles have to balance, and with none incoming they all do"
    with scenarios {
  unbalanced = photon_fusion.replace("5 0 0 50 0", "5 0 0 49 0")
  no_incoming = """
    2 1 1 91 0.007 0.118
    2212 -9 0 0 0 0 0 0 6500 6500 0 0 9
    2212 1 1 1 0 0 0 0 6450 6450 0 0 9
    """
  input = file_of([unbalanced, no_incoming, photon_fusion])
  expect_run("", input, 1, file_of([slim_photon_fusion]), "unbalanced momentum: 2\n")
}

const dropped_summary = "{clean_summary}text after the closing tag was dropped\n"

test "stray text after the closing tag is dropped and reported" with scenarios {
  stray = each("Killed\n", "\0\0\0\0", "Killed\n# later\n\0\0\0\0")
  stdout = "{file_of([slim_top_pair])}# seeds 11 12\n"
  expect result_of("", "{file_of([top_pair])}# seeds 11 12\n{stray}")
    == CommandResult { exit_code: 1, stdout, stderr: dropped_summary }
}

test "an event after the closing tag gets the file refused, even behind stray text" with scenarios {
  expect_run("--check", "{file_of([top_pair])}Killed\n{tagged(top_pair)}", 2, "")
}

// What may follow the closing tag, each on lines of its own.
table Trailer      | is_stray: Bool | text: Str {
  blank            | false          | " "
  hash_comment     | false          | "# one <event> at a time"
  ends_in_file_end | false          | "# that was </LesHouchesEvents>"
  comment          | false          | "<!-- a --> <!-- <event> and </event> -->"
  comment_of_lines | false          | "<!--\n each <event> has\n\n# a seed\n-->"
  message          | true           | "Killed"
  zeros            | true           | "\0\0\0"
  zeroed_comment   | true           | "# a\0b"
  torn_comment     | true           | "<!-- seed\n\0"
  after_comment    | true           | "<!-- a -->Killed"
  between_comments | true           | "<!-- a --> Killed <!-- b -->"
  particle         | true           | "21 1 1 2 0 0 0 0 10 10 0 0 9"
  event_end        | true           | "</event> # a"
  file_end         | true           | "</LesHouchesEvents>"
  other_tags       | true           | "<events> <eventgroup> <eve"
  file_mention     | true           | "no <LesHouchesEvents> was found"
}

type Trailers = List<Trailer> where it.size <= 5

fn text_of(trailers: [Trailer]) -> Text { trailers.map(trailer => "{trailer.text}\n").join("") }

test "whatever follows the closing tag, the events are written and what's dropped is reported" (
  trailers: Trailers,
) with scenarios {
  copied = trailers[..trailers.find_where(trailer => trailer.is_stray) else trailers.size]
  is_dropped = copied.size < trailers.size
  expected = CommandResult {
    exit_code: Int(is_dropped),
    stdout: file_of([slim_top_pair]) + text_of(copied),
    stderr: if is_dropped { dropped_summary } else { clean_summary },
  }

  expect result_of("", file_of([top_pair]) + text_of(trailers)) == expected
}

test "nothing after the closing tag hides an event or another file" (trailers: Trailers)
    with scenarios {
  with_tool(() => {
    for torn in ["", "Killed", "\0\0", "<!-- a\n"] {
      for start in [
        "<event>", "<event n='1'>\0\0", "<event> 8 1", "<event\nn='1'>", "<LesHouchesEvents>",
      ] {
        input = "{file_of([top_pair])}{text_of(trailers)}{torn}{start}\n"
        expect run_command("--check", input: input).exit_code == 2
      }
    }
  })
}

test "a # line that ends with </event> doesn't close its event" with scenarios {
  extra = "\n# weights go before </event>\n<rwgt>\n<wgt id='1'> 1.0 </wgt>\n</rwgt>"
  unclosed = "<event>\n{top_pair}\n#aMCatNLO 1 5</event>\n"
  input = "{preamble}{tagged(top_pair + extra)}{unclosed}{tagged(top_pair)}{file_end}"
  output = file_of([slim_top_pair + extra, slim_top_pair])
  expect_run("", input, 1, output, "3 read, 2 kept\n  incomplete: 1\n")
}

test "thirteen whole-number weights aren't a particle" with scenarios {
  extra = """

    # see <rwgt> below
    <weights/>
    <mgrwt><rscale> 0 91 </rscale></mgrwt>
    <weights>
    1 1 1 1 1 1 1 1 1 1 1 1 1
    </weights>
    """
  expect result_of("", file_of([top_pair + extra]))
    == CommandResult { stdout: file_of([slim_top_pair + extra]), stderr: clean_summary }
}

test "the header's closing tag may have a space" with scenarios {
  header = "<header>\n</header >\n"
  expect result_of("", file_of([top_pair], header))
    == CommandResult { stdout: file_of([slim_top_pair], header), stderr: clean_summary }
}

test "the user chooses weights, and the summary counts those in kept events" with scenarios {
  events = ["{top_pair}\n<weights>1 2</weights>", "{top_pair}\n<weights>1</weights>"]
  stderr = """
    line 22: event left out (incomplete): its <weights> list has 1 value for 2 declarations
    events: 2 read, 1 kept
      incomplete: 1
      malformed: 0
      broken ancestry: 0
      unbalanced momentum: 0
    particles in kept events: 8 read, 6 kept
    weights in kept events: 2 read, 1 kept

    """
  two_declared = "<initrwgt>\n<weight id='a'/>\n<weight id='b'/>\n</initrwgt>\n"
  input = file_of(events, header: two_declared)
  one_declared = "<initrwgt>\n<weight id='a'/>\n</initrwgt>\n"
  stdout = file_of(["{slim_top_pair}\n<weights>1</weights>"], header: one_declared)
  expect result_of("--weight a", input) == CommandResult { exit_code: 1, stdout, stderr }
  expect result_of("--weight a --check", input) == CommandResult { exit_code: 1, stderr }
}

test "--no-weights needs no declarations, and can't be used with a choice" with scenarios {
  stderr = "{clean_summary}weights in kept events: 0 read, 0 kept\n"
  refusal = "--no-weights can't be used with"
  with_tool(() => {
    expect run_command("in.lhe --no-weights")
      == CommandResult { stdout: file_of([slim_top_pair]), stderr }
    result = run_command("in.lhe --no-weights {each("--weight", "--weight-group")} a")
    expect result.exit_code == 2 and result.stdout == "" and result.stderr.contains(refusal)
  })
}

test "declarations are only judged if weights are chosen or dropped" with scenarios {
  (header, message) = each(
    ("<initrwgt>\n", "<initrwgt> is never closed"),
    ("<weightinfo name='a'/>\n", "weights that are declared by <weightinfo> aren't supported"),
  )
  with_tool(() => {
    input = file_of([top_pair], header)
    expect run_command("", input: input).stdout == file_of([slim_top_pair], header)
    for options in ["--no-weights", "--weight a", "--weight-group a -o out.lhe"] {
      expect run_command(options, input: input)
        == CommandResult { exit_code: 2, stderr: "lheslim: {message}\n" }
    }

    expect read_file("out.lhe") is none
  })
}

test "a weight that goes still keeps its event from being pruned" with scenarios {
  input = file_of(["{top_pair}\n<rwgt><wgt id='pt_clust_6'>1</wgt></rwgt>"])
  result = result_of("--no-weights", input)
  expect result.exit_code == 0 and result.stdout == file_of([top_pair])
  expect result.stderr.ends_with("particle lines: 1\nweights in kept events: 1 read, 0 kept\n")
}

test "zero bytes in a declaration are reported, though it goes" with scenarios {
  input = file_of([top_pair], header: "<initrwgt>\0</initrwgt>\n")
  expect_run("--no-weights", input, 1, file_of([slim_top_pair]), "has zero bytes")
}

// A header as MadGraph writes it, and the weights that it declares.
const scale_group = """
  <weightgroup name="Central scale variation" combine="envelope">
  <weight id="1" MUR="0.5"> MUR=0.5 </weight>
  <weight id="2" MUR="2.0"> MUR=2.0 </weight>
  </weightgroup>

  """

const pdf_group = """
  <weightgroup name="PDF" combine="replicas">
  <weight id="10"> member 0 </weight>
  <weight id="11"> member 1 </weight>
  </weightgroup>

  """

const model_group = """
  <weightgroup type='mg_reweighting'>
  <weight id='rwgt_1'>set param_card mass 6 171.5
  set param_card decay 6 1.40
  </weight>
  </weightgroup>

  """

const all_groups = "{scale_group}{pdf_group}{model_group}"
const wgt_1 = "<wgt id='1'> +1.2500000e+00 </wgt>\n"
const wgt_2 = "<wgt id='2'> +1.7500000e+00 </wgt>\n"
const wgt_10 = "<wgt id='10'> 1.50 </wgt>\n"
const wgt_11 = "<wgt id='11'> 1.4D+00 </wgt>\n"
const all_weights = "{wgt_1}{wgt_2}{wgt_10}{wgt_11}<wgt id='rwgt_1'> -0.0100 </wgt>\n"
const mgrwt = "<mgrwt>\n<rscale> 0 91 </rscale>\n</mgrwt>"

fn rwgt(weights: Str) -> Text { "<rwgt>\n{weights}</rwgt>" }

fn declaring(content: Str, before: Str = "") -> Text {
  "<header>\n{before}<initrwgt>\n{content}</initrwgt>\n</header>\n"
}

test "groups and ids mix, and an event that can't be pruned has its weights chosen" with scenarios {
  unprunable = "{z_decay()}\n<scales pt_clust_4=\"91.0\"></scales>"
  events = [
    "{z_decay()}\n{mgrwt}\n{rwgt(all_weights)}",
    "{unprunable}\n{rwgt("{wgt_11}<wgt id='99'> 9 </wgt>\n{wgt_2}{wgt_1}")}",
  ]
  input = file_of(events, declaring(all_groups))
  groups = scale_group + pdf_group.replace("<weight id=\"10\"> member 0 </weight>\n", "")
  written = [
    "{slim_z_decay()}\n{mgrwt}\n{rwgt(wgt_1 + wgt_2 + wgt_11)}",
    "{unprunable}\n{rwgt(wgt_11 + wgt_2 + wgt_1)}",
  ]
  output = file_of(written, declaring(groups))
  options = "--weight-group 'Central scale variation' --weight 11 --weight 1"
  expect_run(options, input, 0, output, "weights in kept events: 9 read, 6 kept")
}

test "lists follow the declarations in <init>, however they're laid out" with scenarios {
  b_and_c = " <weight id=\"b\"/>\n  <weight name=\"x\" id='c'/>\n"
  named = ` <wgt id="b">2</wgt><wgt id="c">3</wgt></rwgt>`
  events = [
    "{z_decay()}\n<weights> 1.0 2.00 3.0e+00 4 </weights>",
    "{z_decay()}\n<weights>\n0.1E+01\n0.2E+01\nNaN\n0.4E+01\n</weights>",
    "{z_decay()}\n<weights>1 2</weights>\n<weights>3 4</weights>\n<rwgt><wgt id=\"a\">1</wgt>{named}",
  ]
  input = file_of(
    events,
    in_init: "<initrwgt>\n<weight id=\"a\"/>{b_and_c}  <weight id=\"d\"/>\n</initrwgt>\n",
  )
  written = [
    "{slim_z_decay()}\n<weights> 2.00 3.0e+00 </weights>",
    "{slim_z_decay()}\n<weights>\n0.2E+01\nNaN\n</weights>",
    "{slim_z_decay()}\n<weights> 2</weights>\n<weights>3</weights>\n<rwgt>{named}",
  ]
  output = file_of(written, in_init: "<initrwgt>\n{b_and_c}</initrwgt>\n")
  expect_run("--weight c --weight b", input, 0, output, "weights in kept events: 15 read, 8 kept")
}

test "--no-weights drops every block, but a torn one still costs its event" with scenarios {
  version = "<MGVersion>\n3.5.1\n</MGVersion>\n"
  events = [
    "{z_decay()}\n{mgrwt}\n{rwgt(all_weights)}\n# kept",
    z_decay(),
    "{z_decay()}\n<weights> 1 2 </weights>",
    "{z_decay()}\n<rwgt>\n<wgt id='1'> +1.",
  ]
  input = file_of(events, declaring(all_groups, version))
  written = ["{slim_z_decay()}\n{mgrwt}\n# kept", slim_z_decay(), slim_z_decay()]
  output = file_of(written, "<header>\n{version}</header>\n")
  expect_run("--no-weights", input, 1, output, "weights in kept events: 7 read, 0 kept")
}

test "events whose weights don't fit are left out and counted" with scenarios {
  events = [
    z_decay(),
    "{z_decay()}\n{rwgt(wgt_1 + wgt_10)}",
    "{z_decay()}\n<weights> 1 2 3 4 </weights>",
    "{z_decay()}\n<weights> 1 2 3 4 5 6 </weights>",
    "{z_decay()}\n{rwgt(wgt_2 + wgt_2)}",
    "{z_decay()}\n{rwgt(wgt_1 + wgt_1)}\n{rwgt(wgt_2)}",
  ]
  input = file_of(events, declaring(all_groups))
  group = scale_group.replace("<weight id=\"1\" MUR=\"0.5\"> MUR=0.5 </weight>\n", "")
  output = file_of(["{slim_z_decay()}\n{rwgt(wgt_2)}"], declaring(group))
  expect_run("--weight 2", input, 1, output, "incomplete: 3\n  malformed: 2")
}

test "a weight in a comment or on a # line is only text" with scenarios {
  comment = "<!-- <weight id=\"1\"/> -->\n"
  start = "{z_decay()}\n# <wgt id='1'> 7 </wgt>\n<rwgt>\n<!-- <wgt id='rwgt_1'> 8 </wgt> -->\n"
  end = "<wgt id=\"rwgt_1\"> -0.0100 </wgt>\n</rwgt>"
  events = [
    "{start}<wgt id='1'>\n 1.25\n</wgt>\n{end}",
    "{z_decay()}\n<weights> 1 <!-- 9 --> 2 3 4 5 </weights>",
  ]
  input = file_of(events, declaring(all_groups, comment))
  written = ["{start}{end}", "{z_decay()}\n<weights> <!-- 9 --> 5 </weights>"]
  output = file_of(written, declaring(model_group, comment))
  options = "--keep 23 --weight-group mg_reweighting"
  expect_run(options, input, 0, output, "weights in kept events: 7 read, 2 kept")
}

test "an unknown group gets the file refused, with a list of its groups" with scenarios {
  input = file_of(["{z_decay()}\n{rwgt(all_weights)}"], declaring(all_groups))
  expect_run(
    "--weight-group pdf",
    input,
    2,
    "",
    `"Central scale variation", "PDF", "mg_reweighting"`,
  )
}

test "a repeated id gets the file refused, and is named" with scenarios {
  groups = all_groups.replace(`id="11"`, `id="rwgt_1"`)
  input = file_of(["{z_decay()}\n{rwgt(all_weights)}"], declaring(groups))
  expect_run("--weight 1", input, 2, "", "rwgt_1")
}

test "<weightinfo> gets the file refused, even with --no-weights" with scenarios {
  input = file_of(["{z_decay()}\n<weights> 1.1 </weights>"], in_init: "<weightinfo name=\"up\"/>\n")
  expect_run("--no-weights", input, 2, "", "weightinfo")
}

test "an empty block doesn't cost an event that has the chosen weights" with scenarios {
  (a, b) = ("<wgt id=\"a\"> 1.10 </wgt>\n", "<wgt id=\"b\"> 0.90 </wgt>\n")
  events = [
    "{z_decay()}\n{rwgt(a + b)}\n<weights></weights>",
    "{z_decay()}\n<rwgt/>\n<weights> 1.20 0.80 </weights>",
    "{z_decay()}\n{rwgt("")}\n<weights/>",
  ]
  input = file_of(events, declaring("<weight id=\"a\"/>\n<weight id=\"b\"/>\n"))
  written = ["{slim_z_decay()}\n{rwgt(b)}", "{slim_z_decay()}\n<weights> 0.80 </weights>"]
  output = file_of(written, declaring("<weight id=\"b\"/>\n"))
  expect_run("--weight b", input, 1, output, "incomplete: 1")
}

test "events that --sort leaves out of order are counted, between pruning and weights"
    with scenarios {
  tag = "\n<scales pt_clust_4='91.0'/>"
  in_a_weight = "\n<rwgt><wgt id='pt_clust_6'>1</wgt></rwgt>"
  input = file_of([fusion, fusion + tag, z_decay() + tag, top_pair + in_a_weight])
  stderr = """
    events: 4 read, 4 kept
      incomplete: 0
      malformed: 0
      broken ancestry: 0
      unbalanced momentum: 0
    particles in kept events: 27 read, 27 kept
    events not pruned, since their tags refer to particle lines: 1
    events not sorted, since their tags refer to particle lines: 2
    events not sorted, since a particle's parents wouldn't be on consecutive lines: 1
    weights in kept events: 1 read, 0 kept

    """
  stdout = input.replace(in_a_weight, "")
  expect result_of("--sort -r 6 --no-weights", input) == CommandResult { stdout, stderr }
  expect result_of("--sort -r 6 --no-weights --check", input) == CommandResult { stderr }
  expect not result_of("-r 6 --no-weights", input).stderr.contains("not sorted")
}

test "momentum is judged in the input's order, so rounding can't cost a sorted event"
    with scenarios {
  start = "4 1 1 1 1 1\n23 -1 0 0 0 0 0 0 0 0.6 0 0 9"
  (a, b, c) = (
    "\n1 1 1 0 0 0 0 0 0 0.1 0 0 9",
    "\n2 1 1 0 0 0 0 0 0 0.2 0 0 9",
    "\n3 1 1 0 0 0 0 0 0 0.3 0 0 9",
  )
  sorted = file_of(["{start}{a}{b}{c}"])
  expect_run("--sort --tolerance 0", file_of(["{start}{c}{b}{a}"]), 0, sorted, "1 read, 1 kept")
  expect_run("--sort --tolerance 0", sorted, 1, file_of([]), "unbalanced momentum: 1")
}

// An event that's in the standard order, though its incoming antiquark is before its quark.
const antiquark_first = """
  5 1 1 91 0.007 0.118
  -2 -1 0 0 0 501 0 0 50 50 0 0 9
  2 -1 0 0 501 0 0 0 -50 50 0 0 9
  23 2 1 2 0 0 0 0 0 100 0 0 9
  13 1 3 3 0 0 0 4.0D+01 30 50 0 0 9
  -13 1 3 3 0 0 0 -4.0D+01 -30 50 0 0 9
  """

fn expect_sorted(options: Str, events: [Text], sorted: [Text], in_stderr: Str = "") {
  expect_run(options, file_of(events), 0, file_of(sorted), in_stderr)
}

test "--sort puts a particle before its antiparticle, and leaves incoming ones alone"
    with scenarios {
  muons = """
    4 1 1 91 0.007 0.118
    -2 -1 0 0 0 501 0 0 50 50 0 0 9
    2 -1 0 0 501 0 0 0 -50 50 0 0 9
    13 1 1 2 0 0 0 4.0D+01 30 50 0 0 9
    -13 1 1 2 0 0 0 -4.0D+01 -30 50 0 0 9
    """
  counts = "particles in kept events: 10 read, 8 kept"
  expect_sorted("--sort", [z_decay(-11), antiquark_first], [slim_z_decay(11), muons], counts)
}

test "--sort puts intermediate particles first, and keeps the columns aligned" with scenarios {
  event = """
    12 1 1 91 0.007 0.118
        21 -1   0   0 501 502 0 0 400 400 0 0 9
        21 -1   0   0 502 503 0 0 -400 400 0 0 9
        -6  2   1   2   0 503 -90 0 0 400 0 0 9
       -24  2   3   3   0   0 -70 0 0 300 0 0 9
        -5  1   3   3   0 503 -20 0 0 100 0 0 9
        13  1   4   4   0   0 -30 10 0 140 0 0 9
       -14  1   4   4   0   0 -40 -10 0 160 0 0 9
         6  2   1   2 501   0 90 0 0 400 0 0 9
        24  2   8   8   0   0 60 0 0 280 0 0 9
         5  1   8   8 501   0 30 0 0 120 0 0 9
        12  1   9   9   0   0 25 5 0 130 0 0 9
       -11  1   9   9   0   0 35 -5 0 150 0 0 9
    """
  sorted = """
    12 1 1 91 0.007 0.118
        21 -1   0   0 501 502 0 0 400 400 0 0 9
        21 -1   0   0 502 503 0 0 -400 400 0 0 9
         6  2   1   2 501   0 90 0 0 400 0 0 9
        -6  2   1   2   0 503 -90 0 0 400 0 0 9
        24  2   3   3   0   0 60 0 0 280 0 0 9
       -24  2   4   4   0   0 -70 0 0 300 0 0 9
         5  1   3   3 501   0 30 0 0 120 0 0 9
        -5  1   4   4   0 503 -20 0 0 100 0 0 9
       -11  1   5   5   0   0 35 -5 0 150 0 0 9
        12  1   5   5   0   0 25 5 0 130 0 0 9
        13  1   6   6   0   0 -30 10 0 140 0 0 9
       -14  1   6   6   0   0 -40 -10 0 160 0 0 9
    """
  expect_sorted("--sort --keep 6 --keep 24", [event], [sorted])
}

test "--sort keeps the way that a lone parent is named, and the extra lines" with scenarios {
  event = """
    12 1 1 91 0.007 0.118
    21 -1 0 0 501 502 0 0 400 400 0 0 9
    21 -1 0 0 502 503 0 0 -400 400 0 0 9
    -6 2 1 2 0 503 -90 0 0 400 0 0 9
    -24 2 3 0 0 0 -70 0 0 300 0 0 9
    -5 1 3 0 0 503 -20 0 0 100 0 0 9
    13 1 4 0 0 0 -30 10 0 140 0 0 9
    -14 1 4 0 0 0 -40 -10 0 160 0 0 9
    6 2 1 2 501 0 90 0 0 400 0 0 9
    24 2 8 0 0 0 60 0 0 280 0 0 9
    5 1 8 0 501 0 30 0 0 120 0 0 9
    12 1 9 0 0 0 25 5 0 130 0 0 9
    -11 1 9 0 0 0 35 -5 0 150 0 0 9
    #aMCatNLO 1 5 1 2
    """
  sorted = """
    10 1 1 91 0.007 0.118
    21 -1 0 0 501 502 0 0 400 400 0 0 9
    21 -1 0 0 502 503 0 0 -400 400 0 0 9
    6 2 1 2 501 0 90 0 0 400 0 0 9
    -6 2 1 2 0 503 -90 0 0 400 0 0 9
    5 1 3 0 501 0 30 0 0 120 0 0 9
    -5 1 4 0 0 503 -20 0 0 100 0 0 9
    -11 1 3 0 0 0 35 -5 0 150 0 0 9
    12 1 3 0 0 0 25 5 0 130 0 0 9
    13 1 4 0 0 0 -30 10 0 140 0 0 9
    -14 1 4 0 0 0 -40 -10 0 160 0 0 9
    #aMCatNLO 1 5 1 2
    """
  expect_sorted("--remove 24 --sort", [event], [sorted])
}

test "--sort puts beams first, and a remnant among the final particles" with scenarios {
  event = """
    8 1 1 91 0.007 0.118
    2212 -9 0 0 0 0 0 0 6500 6500 0 0 9
    22 -1 1 1 0 0 0 0 50 50 0 0 9
    2212 1 1 1 0 0 0 0 6450 6450 0 0 9
    11 -9 0 0 0 0 0 0 -60 60 0 0 9
    11 -1 4 4 0 0 0 0 -50 50 0 0 9
    22 1 5 5 0 0 0 9 0 10 0 0 9
    11 1 5 5 0 0 0 -4 0 60 0 0 9
    22 1 2 2 0 0 0 -5 0 30 0 0 9
    """
  sorted = """
    8 1 1 91 0.007 0.118
    2212 -9 0 0 0 0 0 0 6500 6500 0 0 9
    11 -9 0 0 0 0 0 0 -60 60 0 0 9
    22 -1 1 1 0 0 0 0 50 50 0 0 9
    11 -1 2 2 0 0 0 0 -50 50 0 0 9
    11 1 4 4 0 0 0 -4 0 60 0 0 9
    22 1 4 4 0 0 0 9 0 10 0 0 9
    22 1 3 3 0 0 0 -5 0 30 0 0 9
    2212 1 1 1 0 0 0 0 6450 6450 0 0 9
    """
  expect_sorted("--sort", [event], [sorted])
}

test "--sort may put a parent after its child, and still leaves out a bad event" with scenarios {
  event = """
    9 1 1 91 0.007 0.118
    2 -1 0 0 501 0 0 0 50 50 0 0 9
    -2 -1 0 0 0 501 0 0 -50 50 0 0 9
    25 2 1 2 0 0 0 0 0 100 0 0 9
    23 2 3 3 0 0 10 0 0 60 0 0 9
    23 2 3 3 0 0 -10 0 0 40 0 0 9
    -11 1 5 5 0 0 -4 0 0 15 0 0 9
    11 1 5 5 0 0 -6 0 0 25 0 0 9
    11 1 4 4 0 0 7 0 0 35 0 0 9
    -11 1 4 4 0 0 3 0 0 25 0 0 9
    """
  sorted = """
    9 1 1 91 0.007 0.118
    2 -1 0 0 501 0 0 0 50 50 0 0 9
    -2 -1 0 0 0 501 0 0 -50 50 0 0 9
    23 2 5 5 0 0 10 0 0 60 0 0 9
    23 2 5 5 0 0 -10 0 0 40 0 0 9
    25 2 1 2 0 0 0 0 0 100 0 0 9
    11 1 4 4 0 0 -6 0 0 25 0 0 9
    11 1 3 3 0 0 7 0 0 35 0 0 9
    -11 1 4 4 0 0 -4 0 0 15 0 0 9
    -11 1 3 3 0 0 3 0 0 25 0 0 9
    """
  input = file_of([z_decay(-11).replace("0 -40 50", "0 -45 50"), event])
  expect_run("--sort -k 23 -k 25", input, 1, file_of([sorted]), "unbalanced momentum: 1")
}

test "an event with tags on its lines is only counted as not sorted if it's out of order"
    with scenarios {
  electrons = "{z_decay(-11)}\n<scales pt_clust_4=\"91.0\"></scales>"
  muons = "{antiquark_first}\n<scales pt_clust_5=\"91.0\"></scales>"
  count = "events not sorted, since their tags refer to particle lines: 1\n"
  expect_sorted(
    "--sort",
    [electrons, muons, z_decay(-11)],
    [electrons, muons, slim_z_decay(11)],
    count,
  )
}

test "--sort works with a choice of weights" with scenarios {
  (a, b) = ("<wgt id=\"a\"> 1.10 </wgt>\n", "<wgt id=\"b\"> 0.90 </wgt>\n")
  events = ["{z_decay(-11)}\n{rwgt(a + b)}"]
  input = file_of(events, declaring("<weight id=\"a\"/>\n<weight id=\"b\"/>\n"))
  output = file_of(["{slim_z_decay(11)}\n{rwgt(b)}"], declaring("<weight id=\"b\"/>\n"))
  expect_run("--sort --weight b", input, 0, output, "weights in kept events: 2 read, 1 kept")
}

test "a restarted job is refused, though its opening tag was zeroed" with scenarios {
  died = "{preamble}{tagged(z_decay(11))}<event>\n{z_decay(13).lines()[..2].join("\n")}\n"
  restarted = file_of([z_decay(11), z_decay(13)])
  input = "{died}{"\0".repeat(40)}{restarted[40..]}"
  expect_run("-o slim.lhe", input, 2, "", "line 19: another file starts here")
}

test "two files are refused, though they're joined without the tags between them" with scenarios {
  second = "<header>\n<run>2</run>\n</header>\n{init_block.replace("6500", "4000")}"
  input = preamble + tagged(z_decay(11)) + second + tagged(z_decay(13)) + file_end
  expect_run("--check", input, 2, "", "line 17: another file starts here")
}

test "<init> is only a mention in a whole comment, in a whole event or on a # line" with scenarios {
  comment = "<!-- was:\n{init_block.replace("6500", "4000")}-->\n"
  remark = "\n<!-- beams are given in\n<init>\n-->"
  torn = "<event>\n{z_decay(15)}\n# beams are given in <init>\n"
  input = preamble + comment + tagged(z_decay(11) + remark) + torn + tagged(z_decay(13)) + file_end
  output =
    preamble + comment + tagged(slim_z_decay(11) + remark) + tagged(slim_z_decay(13)) + file_end
  expect_run("", input, 1, output, "events: 3 read, 2 kept")
}

test "an event with scalup_ isn't pruned, though one with scalup or #aMCatNLO is" with scenarios {
  named = tagged("{z_decay(11)}\n<scales scalup_4_5=\"30\" scalup_5_4=\"30\"/>")
  plain = "\n<scales scalup=\"30\"/>\n#aMCatNLO 1 5 3 1 2"
  input = preamble + named + tagged(z_decay(13) + plain) + file_end
  output = preamble + named + tagged(slim_z_decay(13) + plain) + file_end
  expect_run("", input, 0, output, "not pruned, since their tags refer to particle lines: 1")
}

test "an attribute that names a particle line may have its = on the next line" with scenarios {
  pos = "{z_decay(-11)}\n<scale pos\n=\"5\">30</scale>"
  emitter = "{z_decay(-13)}\n<scale emitter \n  = '4'>30</scale>"
  other = "\n<scale expos\n=\"5\">30</scale>"
  expect_sorted(
    "--sort",
    [pos, emitter, z_decay(-15) + other],
    [pos, emitter, slim_z_decay(15) + other],
    "events not sorted, since their tags refer to particle lines: 2",
  )
}

test "a torn tag between two comments is left out and counted" with scenarios {
  comments = "<!-- run 7 --> <!-- event 1 -->\n"
  torn = "<!-- event 2 --><even<!-- event 2 -->\n"
  input = preamble + comments + tagged(z_decay(11)) + torn + tagged(z_decay(13)) + file_end
  output = preamble + comments + tagged(slim_z_decay(11)) + tagged(slim_z_decay(13)) + file_end
  expect_run("", input, 1, output, "incomplete: 1")
}

test "so is a message between two comments, or an event that lost both tags" with scenarios {
  message = "<!-- event 1 -->Segmentation fault\n<!-- event 1 -->\n"
  untagged = "<!-- event 2 --><eve\n{z_decay(13)}\n<!-- event 3 -->\n"
  input = preamble + message + tagged(z_decay(11)) + untagged + tagged(z_decay(15)) + file_end
  output = preamble + tagged(slim_z_decay(11)) + tagged(slim_z_decay(15)) + file_end
  expect_run("", input, 1, output, "incomplete: 2")
}

test "a line that's read in parts is copied as it is, whatever its length and ending"
    with scenarios {
  line_break = each("\n", "\r\n")
  size = each(part_size, 2 * part_size) + each(-1..4)
  long = "\n#{"x".repeat(size - 2)}y"
  input = file_of([top_pair + long]).replace("\n", line_break)
  expect_run("", input, 0, file_of([slim_top_pair + long]), clean_summary)
}

test "a long stretch of zeros is copied whole if it's before the end of <init>" with scenarios {
  place = each("<init>", "2212 2212", "</init>")
  damaged = "\0".repeat(3 * part_size) + place
  input = file_of([top_pair]).replace(place, damaged)
  expect_run("", input, 1, file_of([slim_top_pair]).replace(place, damaged), "has zero bytes")
}

test "a comment of two lines may come before the file's opening tag" with scenarios {
  comment = "<!-- Drell-Yan sample,\n     run 7 -->\n"
  input = comment + file_of([z_decay(11)])
  expect_run("", input, 0, comment + file_of([slim_z_decay(11)]), "events: 1 read, 1 kept")
  expect_run("", input.replace("-->", ""), 2, "", "this isn't a Les Houches event file")
}

test "a # line may mention <header>, before the <init> block or in it" with scenarios {
  header = "# this file has no <header> block\n"
  in_init = "# cuts are listed in the <header> block\n"
  input = file_of([z_decay()], header, in_init)
  output = file_of([slim_z_decay()], header, in_init)
  expect_run("", input, 0, output, "events: 1 read, 1 kept")
}
