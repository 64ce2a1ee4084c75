// The header and the comments, which are copied, and the damage that may lie among them.
import server/scenarios { CommandResult }
import ../main { clean_summary, expect_run, result_of }
import ../samples {
  file_end, file_of, preamble, slim_top_pair, slim_z_decay, tagged, top_pair, z_decay,
}

with scenarios

// What a header or a comment may say about the format.
table Remark    | text: Str {
  plain         | "made by hand"
  blank         | ""
  ends_in_init  | "the beams are in <init> ... </init>"
  init_start    | "<init>"
  init_end      | "</init>"
  hash_comment  | "# up to </init>"
  event_mention | "weights are in each <event>"
  ends_in_event | "and then come <event> ... </event>"
  file_mention  | "it's all in <LesHouchesEvents version='3.0'>, as usual"
}

test "the header and the <init> block are copied, whatever the header says" (remarks: [Remark; 4]) {
  (opening, closing) = each(("<!--", "-->"), ("<header>", "</header>"))
  header = "{opening}\n{remarks.map(remark => remark.text).join("\n")}\n{closing}\n"
  expect result_of("", file_of([top_pair], header))
    == CommandResult { stdout: file_of([slim_top_pair], header), stderr: clean_summary }
}

test "the header's closing tag may have a space" {
  header = "<header>\n</header >\n"
  expect result_of("", file_of([top_pair], header))
    == CommandResult { stdout: file_of([slim_top_pair], header), stderr: clean_summary }
}

test "a comment of two lines may come before the file's opening tag" {
  comment = "<!-- Drell-Yan sample,\n     run 7 -->\n"
  input = comment + file_of([z_decay(11)])
  expect_run("", input, 0, comment + file_of([slim_z_decay(11)]), "events: 1 read, 1 kept")
  expect_run("", input.replace("-->", ""), 2, "", "this isn't a Les Houches event file")
}

test "a # line may mention <header>, before the <init> block or in it" {
  header = "# this file has no <header> block\n"
  in_init = "# cuts are listed in the <header> block\n"
  input = file_of([z_decay()], header, in_init)
  output = file_of([slim_z_decay()], header, in_init)
  expect_run("", input, 0, output, "events: 1 read, 1 kept")
}

// Among the events, a line that ends with one of their tags is taken as that tag (NOTES.md).
fn comment_of(remarks: [Remark]) -> Text {
  lines = remarks.filter(remark => not remark.text.ends_with("event>")).map(remark => remark.text)
  "<!-- {lines.join("\n")} -->\n"
}

fn with_comments(comments: [Text], event: Str) -> Text {
  body = "{comments[0]}{comments[1]}{tagged(event)}{comments[2]}"
  "{preamble}{body}{file_end}{comments[3]}{comments[4]}"
}

test "comments are copied wherever they are, and nothing is reported" (remarks: [List<Remark>; 5]) {
  comments = remarks.map(lines => comment_of(lines))
  expect result_of("", with_comments(comments, top_pair))
    == CommandResult { stdout: with_comments(comments, slim_top_pair), stderr: clean_summary }
}

test "a # line that ends with </event> doesn't close its event" {
  extra = "\n# weights go before </event>\n<rwgt>\n<wgt id='1'> 1.0 </wgt>\n</rwgt>"
  unclosed = "<event>\n{top_pair}\n#aMCatNLO 1 5</event>\n"
  input = "{preamble}{tagged(top_pair + extra)}{unclosed}{tagged(top_pair)}{file_end}"
  output = file_of([slim_top_pair + extra, slim_top_pair])
  expect_run("", input, 1, output, "3 read, 2 kept\n  incomplete: 1\n")
}

test "a torn tag between two comments is left out and counted" {
  comments = "<!-- run 7 --> <!-- event 1 -->\n"
  torn = "<!-- event 2 --><even<!-- event 2 -->\n"
  input = preamble + comments + tagged(z_decay(11)) + torn + tagged(z_decay(13)) + file_end
  output = preamble + comments + tagged(slim_z_decay(11)) + tagged(slim_z_decay(13)) + file_end
  expect_run("", input, 1, output, "incomplete: 1")
}

test "a message between two comments is left out and counted, as is an event that lost both tags" {
  message = "<!-- event 1 -->Segmentation fault\n<!-- event 1 -->\n"
  untagged = "<!-- event 2 --><eve\n{z_decay(13)}\n<!-- event 3 -->\n"
  input = preamble + message + tagged(z_decay(11)) + untagged + tagged(z_decay(15)) + file_end
  output = preamble + tagged(slim_z_decay(11)) + tagged(slim_z_decay(15)) + file_end
  expect_run("", input, 1, output, "incomplete: 2")
}

test "a comment lasts until its first -->, so a torn one is copied with the next" {
  torn = "<!-- eve<!-- event 2 -->\n"
  input = preamble + tagged(z_decay(11)) + torn + tagged(z_decay(13)) + file_end
  output = preamble + tagged(slim_z_decay(11)) + torn + tagged(slim_z_decay(13)) + file_end
  expect_run("", input, 0, output, "events: 2 read, 2 kept")
}

test "<!--> is a whole comment in the preamble and in an event, but only opens one between events" {
  start = preamble.replace("<init>", "<!-->\n<init>")
  (whole, closed, unclosed) = ("\n<!-->", "<!--> a\nb -->\n", "<!-->\n")
  events = [z_decay(11) + whole, z_decay(13), z_decay(15)].map(event => tagged(event))
  slim = [slim_z_decay(11) + whole, slim_z_decay(13), slim_z_decay(15)].map(event => tagged(event))
  input = start + events[0] + closed + events[1] + unclosed + events[2] + file_end
  output = start + slim[0] + closed + slim[1] + slim[2] + file_end
  expect_run("", input, 1, output, "events: 4 read, 3 kept\n  incomplete: 1")
}
