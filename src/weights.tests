fn named_in(text: Str) -> List<Text> {
  Weights.read(text).named.map(weight => {
    "{weight.id?.utf8_lossy() else "?"}: {weight.text.utf8_lossy()}{if weight.is_closed { "" } else { "…" }}"
  })
}

test named_in {
  "<rwgt><wgt id='a'>\n1\n</wgt><wgt/></rwgt>" => ["a: <wgt id='a'>\n1\n</wgt>", "?: <wgt/>"]
  "<rwgt><wgt id='a'> 1.\n<wgt>2 </rwgt>"      => ["a: <wgt id='a'> 1.…", "?: <wgt>2…"]
  "<wgt/><rwgt></wgt></rwgt><wgt/>"            => []
  "<rwgt><!-- <wgt/> -->\n# <wgt/>\n</rwgt>"   => []
}

fn listed_in(text: Str) -> Text {
  Weights.read(text).listed.map(value => value.text.utf8_lossy()).join("|")
}

test listed_in {
  "0 <weights n='2'>1\t2</weights> 0 <weights>\nNaN\n</weights>" => "1|2|NaN"
  "<weights>1<!-- 9 -->2\n # 9\n<![CDATA[9]]> <3</weights>"      => "1|2|<3"
  "<weights><rwgt><wgt>9</wgt></rwgt>1</weights>"                => "1"
  "<weights/> 9 <mgrwt> 9 </mgrwt> </weights> 9 <a/>"            => ""
}

test "an empty block is a block, and a stray closing tag isn't" {
  text = "</weights><rwgt/> <rwgt>\n</rwgt>"
  weights = Weights.read(text)
  expect weights.has_rwgt and not weights.has_list
  expect weights.blocks.map(block => copy text[block.start..block.end])
    == ["<rwgt/>", "<rwgt>\n</rwgt>"]
}

test "a value may have bytes that aren't ASCII" {
  expect listed_in("<weights>1 −2 3µ</weights>") == "1|−2|3µ"
}
