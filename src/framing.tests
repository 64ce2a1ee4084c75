import ./framing/tags { end_of_file }
import ./samples { lines_of }

const preamble = "<LesHouchesEvents>\n<init>\n</init>\n"

// Describes each piece of the file in a few words. Fails with the Reason if it's refused.
fn pieces_of(file: Str) -> List<Text> {
  pieces = frame(lines_of(file)) catch refusal { fail refusal.reason }
  pieces.map(piece => match piece {
    :preamble(text) | :text(text) => text.utf8_lossy()
    :event(line, tag, lines) => "{line}: {tag.utf8_lossy()} {lines.join("|").utf8_lossy()}"
    :fragment(line) => "{line}: fragment"
    :dropped_text => "dropped"
  })
}

fn pieces_after_preamble(body: Str) -> List<Text> { copy pieces_of(preamble + body)[1..] }

test "a whole file is its preamble, its events and the text around them" {
  start =
    "<?xml version='1.0'?>\n<LesHouchesEvents version='3.0'>\n<initrwgt>\n</initrwgt>\n</init>\n"
  body = "<event>\na\n\n# b\n</event>\n<!-- c -->\n <event n='2'>\n<d/></event>\n"
  expect pieces_of("{start}{body}</LesHouchesEvents>\n# seed\n") == [
    start,
    "6: <event> a|# b",
    "<!-- c -->\n",
    "12:  <event n='2'> <d/>",
    "</LesHouchesEvents>\n",
    "# seed\n",
  ]
}

test "an event that's never closed is a fragment" {
  expect pieces_after_preamble(each("<event>\na\n", "<event>", "<event n='", "<eve"))
    == ["4: fragment"]
  expect pieces_after_preamble("<event>\na\n</LesHouchesEvents>")
    == ["4: fragment", "</LesHouchesEvents>\n"]
  expect pieces_after_preamble("<event>\na\n<event>\nb\n</event>")
    == ["4: fragment", "6: <event> b"]
}

test "an event that's never opened is one fragment" {
  expect pieces_after_preamble("a\n# b\nc\n</event>\n<event>\nd\n</event>")
    == ["4: fragment", "8: <event> d"]
  expect pieces_after_preamble("</event>") == ["4: fragment"]
}

test "files that can't be slimmed" {
  expect pieces_of("5 1 1 1 1 1") fails :not_les_houches
  expect pieces_of(
    each("", "<LesHouchesEvents>\n<init>", "<LesHouchesEvents>\n<event>\n</init>")
  ) fails :no_init
  expect pieces_of(
    each("<LesHouchesEvents>\n", preamble, "{preamble}{end_of_file}\n") + preamble
  ) fails :second_file
  expect pieces_of(
    "<LesHouchesEvents>\n{each("<header>", "<!--")}\n</init>\n<event>"
  ) fails :event_in_header
  expect pieces_after_preamble("{end_of_file}\n<event>") fails :after_end
  expect pieces_after_preamble("<eventgroup nreal='1'>") fails :event_groups
}

test "what's appended to a torn line starts afresh" {
  torn = each("<event>\n21 -1 0", "<event>\na\n</eve", "<event>\n# b", "<event n=", "<")
  expect pieces_after_preamble("{torn}<event>\nc\n</event>")
    == ["4: fragment", "{4 + torn.count("\n")}: <event> c"]
  expect pieces_after_preamble(torn + end_of_file) == ["4: fragment", "{end_of_file}\n"]
  expect pieces_after_preamble(torn + preamble) fails :second_file
}

test "a whole event doesn't need a line break after it" {
  expect pieces_after_preamble("<event>\na\n</event><event>\nb\n</event>")
    == ["4: <event> a", "6: <event> b"]
}

test "a whole event is kept, whatever is appended to its closing tag" {
  event = each("<event>\na\n</event>", "<event>\na</event>")
  appended = each("<", "<eve", " <event n=", "<event>", "\0\0\0", "Killed")
  expect pieces_after_preamble(event + appended)
    == ["4: <event> a", "{4 + event.count("\n")}: fragment"]

  line = 4 + event.count("\n")
  expect pieces_after_preamble("{event}{appended}<event>\nb\n</event>")
    == ["4: <event> a", "{line}: fragment", "{line}: <event> b"]
  expect pieces_after_preamble("{event}</LesHou") == ["4: <event> a"]
  expect pieces_after_preamble("{event} <!-- c -->") == ["4: <event> a", " <!-- c -->\n"]
}

test "an event may be appended to the end of the preamble" {
  expect pieces_of("{preamble.trim_end()}<event>\na\n</event>") == [preamble, "3: <event> a"]
  expect pieces_of("{preamble.trim_end()}{each("<eve", "<!-- to")}<event>\na\n</event>")
    == [preamble, "3: fragment", "3: <event> a"]
}

test "a comment may mention tags" {
  comment = each("# up to </event> or so", "<!-- <event> and </event> -->")
  expect pieces_after_preamble("{comment}\n<event>\n{comment}\n</event>")
    == ["{comment}\n", "5: <event> {comment}"]
}

test "a comment that ends with an opening tag can't be told from a torn one" {
  expect pieces_after_preamble("<event>\na\n# see <event>\nb\n</event>")
    == ["4: fragment", "6: <event> b"]
}

test "a # line never closes an event" {
  comment = "{each("", " \t")}#{each("", " see ")}</event>{each("", " ", "</event>")}"
  expect pieces_after_preamble("<event>\na\n{comment}\nb\n</event>") == ["4: <event> a|{comment}|b"]
  expect pieces_after_preamble("<event>\na\n{comment}") == ["4: fragment"]
  expect pieces_after_preamble("<event>\na\n{comment}<event>\nb\n</event>")
    == ["4: fragment", "6: <event> b"]
  expect pieces_after_preamble("{comment}\n{end_of_file}\n{comment}")
    == ["{comment}\n", "{end_of_file}\n", "{comment}\n"]
}

test "either tag in a comment of several lines is a tag" {
  expect pieces_after_preamble("<!--\n<event>\na\n</event>\n-->")
    == ["4: fragment", "5: <event> a", "8: fragment"]
}

test "a torn closing tag is no event" { expect pieces_after_preamble("</LesHou") == [] }

test "a torn closing tag is stray text if anything but the whole one follows" {
  torn = "</LesHou{each("", "\n")}"
  expect pieces_after_preamble(torn + end_of_file) == ["{end_of_file}\n"]
  expect pieces_after_preamble("{torn}<event>\na\n</event>")
    == ["4: fragment", "{4 + torn.count("\n")}: <event> a"]
}

test "stray text before the file gets it refused, even between two comments" {
  expect pieces_of("<!-- a -->Killed<!-- b -->\n{preamble}") fails :not_les_houches
}

test "the file's opening tag may follow the XML declaration, and gets a line of its own" {
  expect pieces_of("<?xml version='1.0'?>{preamble}") == ["<?xml version='1.0'?>\n{preamble}"]
}

test "the preamble may mention tags" {
  start =
    "<LesHouchesEvents>\nweights are in each <event>\nafter </init> and </event> too\n</init>\n"
  expect pieces_of(start) == [start]
}

test "zero bytes part lost data, even in a comment or a tag" {
  damaged = each("<event>\na\n<wgt>1\0\02</wgt>\n</event>", "<event n='\0'>\na\n</event>", "# a\0b")
  expect pieces_after_preamble("{damaged}\n<event>\nc\n</event>")
    == ["4: fragment", "{5 + damaged.count("\n")}: <event> c"]
}

test "an <init> block that's commented out doesn't take the place of the real one" {
  start = "<LesHouchesEvents>\n<!--\n<init>\nold\n</init>\n-->\n<init>\nnew\n</init>\n"
  expect pieces_of(start).join("") == start
}

test "a comment of several lines is no event" {
  comment = "<!--\n seed 7\n-->\n"
  expect pieces_after_preamble(comment) == [comment]
  expect pieces_after_preamble("{end_of_file}\n{comment}") == ["{end_of_file}\n", comment]
}

test "a comment that never ends is a fragment, and hides no event" {
  torn = each("<!-- seed", "<!--\nseed\n", "<!--\n\0\n-->\n")
  expect pieces_after_preamble(torn) == ["4: fragment"]
  expect pieces_after_preamble("{torn}<event>\na\n</event>")
    == ["4: fragment", "{4 + torn.count("\n")}: <event> a"]

  var after_end = pieces_after_preamble("{end_of_file}\n{torn}")
  after_end.dedup()
  expect after_end == ["{end_of_file}\n", "dropped"]
}

// What may lie between two events. It's damage unless it's whole.
table Scrap        | is_whole: Bool | text: Str {
  space            | true           | " \t"
  comment          | true           | "<!-- a -->"
  empty_comment    | true           | "<!---->"
  arrow_comment    | true           | "<!--> <b> -> c -->"
  comment_of_lines | true           | "<!-- d\n\n e\n# f -->"
  message          | false          | "Killed"
  torn_tag         | false          | "<even"
  particle         | false          | "21 -1 0 0"
  comment_end      | false          | "-->"
  zeros            | false          | "\0"
  torn_file_end    | false          | "</Les"
}

type Scraps = List<Scrap> where it.size <= 4
type Rows = List<Scraps> where it.size <= 4

test "between events, just the comments before the first line with damage are copied" (rows: Rows) {
  lines = rows.map(row => "{row.map(scrap => scrap.text).join("")}\n")
  first_damaged = rows.find_where(row => row.any(scrap => not scrap.is_whole)) else rows.size
  copied = lines[..first_damaged].join("")
  body = "<event>\na\n</event>\n{lines.join("")}"

  fragment = if first_damaged < rows.size { "{7 + copied.count("\n")}: fragment" } else { "" }
  expect pieces_after_preamble("{body}<event>\nb\n</event>").join("")
    == "4: <event> a{copied}{fragment}{4 + body.count("\n")}: <event> b"
}

test "a comment may mention the file's opening tag" {
  comment = "<!-- in the <LesHouchesEvents> {each("format", "", "<init>")} -->\n"
  expect pieces_after_preamble(comment) == [comment]
}

test "another file is noticed even if its first line goes on" {
  expect pieces_after_preamble("<event>\n21 -1<LesHouchesEvents><header>\n") fails :second_file
}

test "in every section, an opening tag that starts a line is another file's, though words follow" {
  first = each("<LesHouchesEvents>\n", preamble, "{preamble}{end_of_file}\n")
  expect pieces_of("{first}<LesHouchesEvents> again") fails :second_file
}

test "wherever a file is cut, another that's appended to it is noticed" {
  first = "{preamble}<!--\n a\n-->\n<event n='1'>\na\n# b\n</event>\n{end_of_file}\n# c\n"
  declaration = each("", "<?xml version='1.0'?>", "<?xml version='1.0'?>\n")
  more = each(">", " version='3.0'>", "\n version='3.0'>", "><header></header>", "> <!-- d -->")
  second = "{declaration}<LesHouchesEvents{more}\n<init>\n</init>\n<event>\ne\n</event>\n"
  for size in "<LesHouchesEvents>\n".size..=first.size {
    expect pieces_of(first[..size] + second) fails :second_file | :after_end
  }
}

test "wherever a file is cut, another is noticed if it still has the end of its <init> block" {
  first = "{preamble}<!--\n a\n-->\n<event n='1'>\na\n</event>\n{end_of_file}\n"
  front = "<LesHouchesEvents>\n<header>\n<!-- b -->\n</header>\n<init>\n1 2\n"
  gap = each("", "\0\0")
  end = "</init>{each("\n", "")}<event>\nc\n</event>\n{end_of_file}\n"
  for size in preamble.size - 1..=first.size {
    for lost in 0..=front.size {
      expect pieces_of(first[..size] + gap + front[lost..] + end) fails :second_file | :after_end
    }
  }
}

// A line that may be what's left of an <init> block.
table InitLine | is_sign: Bool | text: Str {
  numbers      | false         | "2212 2212"
  blank        | false         | ""
  opening      | true          | "<init>"
  closing      | true          | " </init>\t"
  after_text   | true          | "21 -1 0</init>"
  after_hash   | true          | "1 # <init>"
  mention      | false         | "<init> and </init> hold the beams"
  hash_comment | false         | " # up to </init>"
  longer_name  | false         | "<initrwgt></initrwgt><reinit>"
}

// What such lines may be in.
table Around     | is_cut_off: Bool | before: Str     | after: Str {
  event          | false            | "<event>\n"     | "</event>\n"
  comment        | false            | "<!--\n"        | "-->\n"
  unclosed_event | true             | "<event>\n"     | ""
  unopened_event | true             | "a\n"           | "</event>\n"
  zeroed_before  | true             | "<event>\n\0\n" | "</event>\n"
  zeroed_after   | true             | "<event>\n"     | "\0</event>\n"
  torn_tag       | true             | "<event \n"     | ""
  torn_comment   | true             | "<!--\n"        | ""
  zeroed_comment | true             | "<!--\n"        | "\0-->\n"
}

data Surrounded { around: Around, lines: [InitLine; 2] }

test "a file is refused just if text that's cut off has a line of an <init> block" (
  stretches: [Surrounded; 3],
) {
  body = stretches
    .map(stretch => {
      lines = stretch.lines.map(line => "{line.text}\n").join("")
      "{stretch.around.before}{lines}{stretch.around.after}"
    })
    .join("<event>\nb\n</event>\n")

  file = preamble + body + each("", end_of_file)
  if stretches.any(one => one.around.is_cut_off and one.lines.any(line => line.is_sign)) {
    expect pieces_of(file) fails :second_file
  } else {
    expect pieces_of(file) succeeds
  }
}

test "an attribute of an event may have a > in it" {
  tag = "<event process='p p > t t~'>"
  expect pieces_after_preamble("{tag}\na\n</event>") == ["4: {tag} a"]
}

// XML only forbids a < in a value, and the quote that's around it.
table ValuePart | text: Str {
  letter        | "t"
  space         | " "
  greater       | ">"
  equals        | "="
  slash         | "/"
  dashes        | "--"
  hash          | "#"
  quote         | "\""
}

test "an event is found whatever its attributes say, and not if its tag is torn" (
  values: List<[ValuePart; 3]>,
) {
  attributes = values.map(parts => " a='{parts.map(part => part.text).join("")}'").join("")
  tag = "<event{attributes}{each(">", " >")}"
  expect pieces_after_preamble("{tag}\na\n</event>") == ["4: {tag} a"]
  for size in 1..tag.size {
    expect pieces_after_preamble("{tag[..size]}{tag}\na\n</event>") == ["4: fragment", "4: {tag} a"]
  }
}

table Spacing | text: Str {
  tight       | ""
  space       | " "
  tab         | "\t"
  new_line    | "\n"
  blank_line  | " \n\n "
}

data Attribute { spacing: [Spacing; 3], parts: [ValuePart; 3], has_double_quotes: Bool }

fn Attribute.text(self) -> Text {
  (quote, other_quote) = if @has_double_quotes { ("\"", "'") } else { ("'", "\"") }
  value = @parts.map(part => part.text).join("").replace("\"", other_quote)
  before = if @spacing[0] == :tight { " " } else { @spacing[0].text }
  "{before}a{@spacing[1].text}={@spacing[2].text}{quote}{value}{quote}"
}

test "the header lasts from its opening tag to its closing one, however they're spelled" (
  attributes: List<Attribute>,
  in_opening: Spacing,
  in_closing: Spacing,
) {
  opening = "<header{attributes.map(attribute => attribute.text()).join("")}{in_opening.text}"
  header = each(
    "{opening}>\n</headers>\n</header is next>\n</init>\n</header{in_closing.text}>",
    "{opening}/>",
  )
  start = "<LesHouchesEvents>\n{header}\n<init>\n</init>\n"
  expect pieces_of(start) == [start]
}

test "a longer name, or a tag that's never finished, opens no header" {
  start =
    "<LesHouchesEvents>\n<init>\n# {each("<headers>", "<header and", "<header isn't")}\n</init>\n"
  expect pieces_of(start) == [start]
}

// What a comment near the top may say.
table Mention | text: Str {
  words       | " run 7 "
  line_break  | "\n"
  hash_line   | "\n# "
  file_start  | "<LesHouchesEvents>"
  header      | "<header>"
  init_end    | "</init>"
  event_start | "each <event>"
  event_end   | "</event>"
  file_end    | "</LesHouchesEvents>"
}

type Mentions = List<Mention> where it.size <= 6

test "comments before the file are copied whatever they say, and refused if they never end" (
  mentions: [Mentions; 2],
) {
  declaration = each("", "<?xml version='1.0'?>\n", "<?xml version='1.0'?><!--\n-->")
  texts = mentions.map(one => "<!--{one.map(mention => mention.text).join("")}")
  unclosed = "{declaration}{texts[0]}-->{each(" ", "\n")}{texts[1]}"
  events = "<event>\na\n</event>\n"

  // The opening tag gets a line of its own.
  pieces = pieces_of("{unclosed}-->{each("\n", "")}{preamble}{events}")
  expect pieces.size == 2 and pieces[0] == "{unclosed}-->\n{preamble}"
  expect pieces_of("{unclosed}\n{preamble}{each(events, "")}") fails :not_les_houches
}

test "a # line is copied wherever it is in the preamble, and opens no header" {
  comment =
    "{each("", " \t")}# see <header{each(">", " n='1'> too", "", " n='", "></header><header>")}"
  lines = ["<LesHouchesEvents>", "<header>", "</header>", "<init>", "'a' > b", "</init>"]
  at = each(0..6)
  start = "{(lines[..at] + [comment[..]] + lines[at..]).join("\n")}\n"
  expect pieces_of(start) == [start]
}

test "a # line may still close the header or a comment" {
  start = "<LesHouchesEvents>\n{each("<header>\n# </header>", "<!--\n# -->")}\n<init>\n</init>\n"
  expect pieces_of(start) == [start]
}
