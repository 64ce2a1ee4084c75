// Lists the ids, and then each group with its range of them.
fn declared_in(preamble: Str) -> Text {
  found = Declarations.read(preamble)
  ids = found.weights.map(weight => weight.id?.utf8_lossy() else "?")
  groups = found.groups.map(group => "{group.name.utf8_lossy()}={group.first}..{group.end}")
  (ids + groups).join(" ")
}

fn declared_by(content: Str) -> Text { declared_in("<initrwgt>{content}</initrwgt>\n") }

test declared_by {
  ""                                        => ""
  "<weight id='a'/><weight\nid=\"b\">\nx\n</weight\n><weight/>" => "a b ?"
  "<weightgroup type='t' name='n'><weight id='a'/></weightgroup>" => "a n=0..1"
  "<weight id='a'/><weightgroup type='t'/><weightgroup/>" => "a t=1..1"
  "<weight id='a'> m<cut isn't <b>1</b> </weight>" => "a"
  "</weight></weightgroup><weight id='a'/>" => "a"
}

test "a group has the weights of a group inside it" {
  inner = "<weightgroup name='in'><weight id='b'/></weightgroup>"
  expect declared_by("<weightgroup name='out'><weight id='a'/>{inner}</weightgroup>")
    == "a b in=1..2 out=0..2"
}

test "a tag in a comment, in CDATA or on a # line is only text" {
  tag = each("<weight id='x'/>", "<weightgroup>", "<initrwgt>", "</initrwgt>", "<weightinfo/>")
  text = each("<!--\n{tag} -->", "<![CDATA[{tag}]]>", "\n # {tag}\n")
  expect declared_in("{text}<initrwgt>{text}<weight id='a'>{text}</weight></initrwgt>") == "a"
}

test "the header's free text hides no declaration, and adds none" {
  text = each("m<cut isn't", "<weight id='x'/> <weightgroup> </initrwgt>", "<!-- never closed")
  init = "<init>\n<initrwgt><weight id='b'/></initrwgt>\n</init>\n"
  expect declared_in("<header>\n<initrwgt><weight id='a'/></initrwgt>\n{text}\n</header>\n{init}")
    == "a b"
}

test "an element that's never closed is named" {
  expect declared_in(
    "<initrwgt><weight id='a'/>{each("", "<initrwgt></initrwgt>", "</header></initrwgt>")}"
  ) fails :never_closed(:initrwgt)
  expect declared_by("<weightgroup>{each("", "<weightgroup></weightgroup>")}") fails :never_closed(
    :weightgroup
  )
  expect declared_by(
    "<weight id='a'>{each("", "<weight id='b'></weight>", "</weightgroup>")}"
  ) fails :never_closed(:weight)
}

test "<weightinfo> isn't supported, wherever it is" {
  expect declared_in("{each("", "<initrwgt>")}<weightinfo name='up'/>") fails :weightinfo
}
