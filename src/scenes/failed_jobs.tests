// What a job leaves if it dies, loses a block of its file or starts again.
import server/scenarios { CommandResult, run_command }
import ../main { clean_summary, expect_run, result_of, with_tool }
import ../samples {
  file_end, file_of, init_block, preamble, slim_top_pair, slim_z_decay, tagged, top_pair,
  top_pair_with, z_decay,
}

with scenarios

test "a file that's cut between events is reported too" {
  stderr = "{clean_summary}the input is cut off: it has no closing tag\n"
  expect result_of("", preamble + tagged(top_pair))
    == CommandResult { exit_code: 1, stdout: file_of([slim_top_pair]), stderr }
}

test "wherever a job dies, its whole events are kept and the torn one is counted" {
  whole = tagged(top_pair)
  with_tool(() => {
    // An event is complete at the > of its closing tag, so the longest cut stops just before that.
    for size in 1..whole.size - 1 {
      torn = preamble + whole + whole[..size]
      died = run_command("", input: torn)
      expect died.exit_code == 1 and died.stdout == file_of([slim_top_pair])
      expect died.stderr.contains("events: 2 read, 1 kept\n  incomplete: 1\n")

      // A torn line that has only spaces looks like the next tag's indentation, which is copied.
      torn_line = torn.cut_last('\n').1 else panic("the preamble has lines")
      indent = if torn_line.is_blank() { torn_line } else { "" }
      slim = tagged(slim_top_pair)
      resumed = run_command("", input: "{torn}{whole}{file_end}")
      expect resumed.exit_code == 1 and resumed.stdout == "{preamble}{slim}{indent}{slim}{file_end}"
      expect resumed.stderr.contains("events: 3 read, 2 kept\n  incomplete: 1\n")
    }
  })
}

type Damage = cut(size: u16) | zeroed(start: u16, size: u8) | unbalanced

// A whole event, perhaps without its last line break, and then perhaps a damaged one.
data Stretch { has_line_break: Bool, damage: Damage? }

fn damaged(damage: Damage) -> Text {
  whole = tagged(top_pair).trim_end()
  match damage {
    // Spaces at the end of a torn line would be copied, as the test above shows.
    :cut(size) => copy whole[..1 + Int(size) % (whole.size - 1)].trim_end_chars(" ")
    :zeroed(offset, size) => {
      start = Int(offset) % whole.size
      end = min(start + 1 + size, whole.size)
      "{whole[..start]}{"\0".repeat(end - start)}{whole[end..]}"
    }
    :unbalanced => tagged(top_pair_with("60.0000", "61.0000"))
  }
}

test "no damage costs a whole event, or goes uncounted" (stretches: [Stretch; 6]) {
  var input = copy preamble, incomplete = 0, unbalanced = 0
  for stretch in stretches {
    input += if stretch.has_line_break {
      tagged(top_pair)
    } else {
      copy tagged(top_pair).trim_end()
    }

    damage = stretch.damage else continue
    input += damaged(damage)
    if damage == :unbalanced { unbalanced += 1 } else { incomplete += 1 }
  }

  counts = """
    events: {6 + incomplete + unbalanced} read, 6 kept
      incomplete: {incomplete}
      malformed: 0
      broken ancestry: 0
      unbalanced momentum: {unbalanced}

    """
  exit_code = Int(incomplete + unbalanced > 0)
  expect_run("", input + file_end, exit_code, file_of([slim_top_pair; 6]), counts)
}

test "an event that was torn in its weights is left out, though a script closed it" {
  weights = "\n<rwgt>\n<wgt id='1'> 1.0 </wgt>\n<wgt id='2'> 1.25 </wgt>\n</rwgt>"
  torn = each(
    "<rwgt>\n<wgt id='1'> 1.0 </wgt>\n<wgt id='2'> 1.\n",
    "<weights> 1.0 1.",
    "<mgrwt>\n<rscale> 0 91 </rscale>\n",
    "<rw\n",
  )
  input = "{preamble}<event>\n{top_pair}\n{torn}</event>\n{tagged(top_pair + weights)}"
  output = file_of([slim_top_pair + weights])
  expect_run("", input + file_end, 1, output, "events: 2 read, 1 kept\n  incomplete: 1\n")
}

test "a torn closing tag is only counted if events follow it, and zeros hide no event" {
  torn_end = "</LesHou\n"
  zeroed = "<event>\n5 1 1{"\0".repeat(20)}"
  body = tagged(z_decay(11)) + torn_end + tagged(z_decay(13)) + zeroed + tagged(z_decay(15))
  output = file_of([slim_z_decay(11), slim_z_decay(13), slim_z_decay(15)])
  messages = """
    line 14: event left out (incomplete): it's cut off
    line 23: event left out (incomplete): it's cut off
    events: 5 read, 3 kept
    """
  expect_run("", preamble + body + torn_end + file_end, 1, output, messages)
}

test "zero bytes in the <init> block are reported" {
  stderr =
    "{clean_summary}the header or the <init> block has zero bytes, so some of it may be lost\n"
  stdout = file_of([slim_top_pair]).replace("6500", "\0\0\0\0")
  expect result_of("", file_of([top_pair]).replace("6500", "\0\0\0\0"))
    == CommandResult { exit_code: 1, stdout, stderr }
}

test "wherever a file is zeroed, it's never called clean" {
  whole =
    file_of(["{top_pair}\n# b"], header: "<header>\n<!-- a -->\n</header>\n") + "<!--\nc\n-->\n"
  with_tool(() => {
    for at in 0..whole.size {
      expect run_command("--check", input: "{whole[..at]}\0{whole[at + 1..]}").exit_code is 1 | 2
    }
  })
}

test "a restarted job is refused, though its opening tag was zeroed" {
  died = "{preamble}{tagged(z_decay(11))}<event>\n{z_decay(13).lines()[..2].join("\n")}\n"
  restarted = file_of([z_decay(11), z_decay(13)])
  input = "{died}{"\0".repeat(40)}{restarted[40..]}"
  expect_run("-o slim.lhe", input, 2, "", "line 19: another file starts here")
}

test "two files are refused, though they're joined without the tags between them" {
  second = "<header>\n<run>2</run>\n</header>\n{init_block.replace("6500", "4000")}"
  input = preamble + tagged(z_decay(11)) + second + tagged(z_decay(13)) + file_end
  expect_run("--check", input, 2, "", "line 17: another file starts here")
}

test "<init> is only a mention in a whole comment, in a whole event or on a # line" {
  comment = "<!-- was:\n{init_block.replace("6500", "4000")}-->\n"
  remark = "\n<!-- beams are given in\n<init>\n-->"
  torn = "<event>\n{z_decay(15)}\n# beams are given in <init>\n"
  input = preamble + comment + tagged(z_decay(11) + remark) + torn + tagged(z_decay(13)) + file_end
  output =
    preamble + comment + tagged(slim_z_decay(11) + remark) + tagged(slim_z_decay(13)) + file_end
  expect_run("", input, 1, output, "events: 3 read, 2 kept")
}
