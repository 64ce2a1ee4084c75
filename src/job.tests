// Compares whole files with a model, which builds the input and the output side by side and so
// never has to read a tag.
import ./framing { frame }
import ./samples { lines_of, slim_z_decay, z_decay }

// What may come between two elements.
table Gap  | text: Str {
  new_line | "\n"
  space    | " "
  indented | " \n\t "
  comment  | " <!-- <wgt id='0'>\n9</wgt> <weight id='0'/> </rwgt> --> "
  hash     | "\n # </weights> </initrwgt> <wgt id='1'/> <weight id='1'/>\n"
}

// In the tags, N stands for the name and I for the id.
table Style | opening: Str                     | closing: Str {
  plain     | "<N id='I'>"                     | "</N>"
  quoted    | "<N note=\"id='0' >\" id=\"I\">" | "</N >"
  of_lines  | "<N\n id = 'I'\n>\n"             | "\n</N>"
}

// The output has a * for each cut.
data Both { input: Text, output: Text }

fn element(name: Str, id: Int, style: Style, content: Str, is_kept: Bool) -> Both {
  text = "{style.opening}{content}{style.closing}".replace("N", name).replace("I", "{id}")
  Both { input: text, output: if is_kept { text } else { "*" } }
}

// A block goes unless it's left with a weight.
fn block(opening: Str, parts: [Both], gap: Gap, closing: Str) -> Both {
  input = parts.map(part => "{part.input}{gap.text}").join("")
  output = parts.map(part => "{part.output}{gap.text}").join("")
  Both {
    input: "{opening}{gap.text}{input}{closing}",
    output: if parts.all(part => part.output == "*") {
      "*"
    } else {
      "{opening}{gap.text}{output}{closing}"
    },
  }
}

fn laid_out(marked: Str) -> Text {
  var text = copy marked
  while text.contains(" *") or text.contains("\t*") {
    text = text.replace(" *", "*").replace("\t*", "*")
  }

  lines = text.lines().filter(line => not (line.has('*') and line.replace("*", "").is_blank()))
  lines.map(line => "{line.replace("*", "")}\n").join("")
}

// The file declares the ids 0 to 3. The group has 1 and 2.
type Id = Int where 0 <= it <= 4
type Fault = without(Id) | with_another(Id) | empty
data DrawnBlocks { fault: Fault?, split: Id, style: Style, gap: Gap, is_reversed: Bool }
data DrawnEvent { rwgt: DrawnBlocks?, list: DrawnBlocks? }

fn DrawnBlocks.ids(self) -> List<Int> {
  var ids: List<Int> = if @is_reversed { [3, 2, 1, 0] } else { [0, 1, 2, 3] }
  if @fault is some(:without(id)) { ids.retain(other => other != id) }
  if @fault is some(:with_another(id)) { ids.push(id) }
  if @fault is some(:empty) { ids.clear() }
  ids
}

fn DrawnBlocks.holding(self, name: Str, weights: [Both]) -> List<Both> {
  split = min(@split, weights.size)
  [weights[..split], weights[split..]].map(half => block("<{name}>", half, @gap, "</{name}>"))
}

fn DrawnEvent.blocks(self, kept: [Int]) -> List<Both> {
  var blocks = List<Both>()
  if @rwgt is some(drawn) {
    named = drawn.ids().map(id => element("wgt", id, drawn.style, " {id}.50 ", kept.has(id)))
    blocks.append(drawn.holding("rwgt", named))
  }

  if @list is some(drawn) {
    values = List.filled_by(drawn.ids().size, at => {
      Both { input: "{at}.0D0", output: if kept.has(at) { "{at}.0D0" } else { "*" } }
    })

    blocks.append(drawn.holding("weights", values))
  }

  blocks
}

// Empty blocks count as none.
fn ids_in(blocks: DrawnBlocks?) -> List<Int>? {
  ids = try blocks?.ids()
  if ids.is_empty() { none } else { ids }
}

fn DrawnEvent.misfit(self, kept: [Int]) -> defect.Category? {
  if kept.is_empty() { return none }
  if ids_in(@rwgt) is none and ids_in(@list) is none { return :incomplete }
  named = ids_in(@rwgt) else copy kept
  listed = ids_in(@list)?.size else 4
  if kept.any(id => not named.has(id)) or listed < 4 { return :incomplete }
  if kept.any(id => named.count(other => other == id) > 1) or listed > 4 { return :malformed }
  none
}

fn slimmed(file: Str, choice: WeightChoice) -> (Text, Summary) {
  var job = Job(:keep_only([]), :as_read, 0.0, choice), output = List<u8>()
  for piece in frame(lines_of(file)) { _ = job.handle(piece, edit output) }
  (output.utf8_lossy(), job.summary)
}

test "a file's weights are chosen as a model says" (
  is_named: [Bool; 4],
  has_group: Bool,
  style: Style,
  gap: Gap,
  events: [DrawnEvent; 3],
) {
  all_ids: List<Int> = [0, 1, 2, 3]
  kept = all_ids.filter(id => is_named[id] or (has_group and id is 1 | 2))
  choice = WeightChoice {
    ids: all_ids.filter(id => is_named[id]).map(id => copy "{id}".bytes),
    groups: lines_of(if has_group { "g" } else { "" }),
  }

  weights = all_ids.map(id => element("weight", id, style, "m<cut isn't", kept.has(id)))
  group = block("<weightgroup name='g'>", weights[1..3], gap, "</weightgroup>")
  declared = block("<initrwgt>", [weights[0], group, weights[3]], gap, "</initrwgt>")
  var input = "<LesHouchesEvents>\n<init>\n{declared.input}\n</init>\n"
  var output = "<LesHouchesEvents>\n<init>\n{declared.output}\n</init>\n"
  var left_out = [0; 4], read = 0, written = 0
  for drawn in events {
    blocks = drawn.blocks(kept)
    input += "<event>\n{z_decay()}\n{blocks.map(one => "{one.input}\n").join("")}</event>\n"
    if drawn.misfit(kept) is some(category) {
      left_out[Int(category)] += 1
      continue
    }

    output += "<event>\n{slim_z_decay()}\n{blocks.map(one => "{one.output}\n").join("")}</event>\n"
    for kind in [drawn.rwgt, drawn.list] {
      read += (ids_in(kind) else continue).size
      written += kept.size
    }
  }

  (text, summary) = slimmed(input, choice)
  expect text == laid_out(output)
  expect summary.left_out == left_out
  expect summary.report().ends_with("weights in kept events: {read} read, {written} kept")

  // The output fits its own declarations.
  expect slimmed(text, choice).0 == text
}

// Pieces of tags, to be strung together in any order.
const scraps: List<Text> = [
  "<rwgt>", "</rwgt>", "<weights>", "</weights>", "<wgt id='a'>", "<wgt id='b'>", "</wgt>", "<wgt",
  "<initrwgt>", "</initrwgt>", "<weight id='a'>", "</weight>", "<weightgroup>", "</weightgroup>",
  "<!--", "-->", "<", ">", "/>", "'", "#", " ", "\n", "1",
]

test "however tags are jumbled, dropping the weights again changes nothing" (picks: List<u8>) {
  jumble = picks.map(pick => scraps[Int(pick) % scraps.size]).join("")
  (header, extra) = each((jumble, ""), ("", "<rwgt>{jumble}</rwgt>"), ("", "<x/>{jumble}"))
  start = "<LesHouchesEvents>\n<header>\n{header}\n</header>\n</init>\n"
  no_weights = WeightChoice { ids: [], groups: [] }
  text = (slimmed("{start}<event>\n{z_decay()}\n{extra}\n</event>\n", no_weights) catch _ {
    expect not header.is_empty()
    return
  }).0

  (again, summary) = slimmed(text, no_weights)
  expect again == text and summary.is_clean()
}
