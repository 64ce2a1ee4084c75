// In these pictures, k is a weight that's kept, (…) is one that's dropped, and […] is a block.
fn cut(picture: Str) -> Text {
  var cuts = Cuts(), blocks = List<Extent>(), starts = List<Size>()
  for at, byte in picture.bytes {
    if byte == 'k' { cuts.add(Extent { start: at, end: at + 1 }, true) }
    if byte is '(' | '[' { starts.push(at) }
    if byte is ')' | ']' {
      extent = Extent { start: starts.pop() else panic("brackets match"), end: at + 1 }
      if byte == ')' { cuts.add(extent, false) } else { blocks.push(extent) }
    }
  }

  cuts.apply(picture, blocks).utf8_lossy()
}

test cut {
  "[ (a) k\t (b) ]\n"       => "[ k ]\n"
  "(a) k\n"                 => " k\n"
  "[\n (a) (b) \n\n k\n]\n" => "[\n\n k\n]\n"
  "x (a\n\n) y\n"           => "x y\n"
  "[k [(a)] [] [[k]]]\n"    => "[k [[k]]]\n"
  "k[\n(a)\nx\n]k\n"        => "kk\n"
  " [\n[(a)]\n] \n \n"      => " \n"
}

table Part | text: Str  | is_cut: Bool {
  space    | " "        | false
  tab      | "\t"       | false
  feed     | "\u{c}"    | false
  new_line | "\n"       | false
  kept     | "k"        | false
  dropped  | "(a)"      | true
  of_lines | "(a\n b)"  | true
  block    | "[ (a)\n]" | true
}

test "a cut takes the spaces and tabs before it, and the line if that's left blank" (
  parts: List<Part>,
) {
  // The model leaves a * for each cut.
  var marked = parts.map(part => if part.is_cut { "*" } else { part.text }).join("")
  while marked.contains(" *") or marked.contains("\t*") {
    marked = marked.replace(" *", "*").replace("\t*", "*")
  }

  var expected = ""
  for line in marked.split('\n') {
    left = line.replace("*", "")
    if not (line.has('*') and left.trim().is_empty()) { expected += "{left}\n" }
  }

  expect cut("{parts.map(part => part.text).join("")}\n") == expected
}
