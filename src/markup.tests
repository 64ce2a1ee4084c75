fn described(text: Str, tokens: [Token]) -> List<Text> {
  tokens.map(token => "{token.kind.name} {text[token.start..token.end()]}")
}

fn tokens_of(text: Str) -> List<Text> { described(text, tokens_in(text, 0, _ => true)) }

test tokens_of {
  "1 <a>2</a > <b c='/>'/>"      => ["opening <a>", "closing </a >", "empty <b c='/>'/>"]
  " <a\n b=\"it's\n# <c>\"\n>"   => ["opening <a\n b=\"it's\n# <c>\"\n>"]
  "<!-- <a>\n# --><b>"           => ["comment <!-- <a>\n# -->", "opening <b>"]
  "<![CDATA[<a>]]>"              => ["comment <![CDATA[<a>]]>"]
  "<a>\n # <b> <!--\n1 # <c>"    => ["opening <a>", "comment  # <b> <!--", "opening <c>"]
  "<a\n# >\n>"                   => ["opening <a\n# >\n>"]
  "pt < 20, y <2, m<cut\n#\n<a>" => ["comment #", "opening <a>"]
  "<a> <!-- <b>\n"               => ["opening <a>", "open_comment <!-- <b>\n"]
}

test "a < that's ruled to be text opens no quotation" {
  text = "<a> m<cut isn't <!-- <a> --> </a>"
  expect described(text, tokens_in(text, 1, tag => starts_tag_named(tag, "a")))
    == ["comment <!-- <a> -->", "closing </a>"]
}

test "a tag has just its own name" {
  tokens = tokens_in("<wgt></wgt ><wgt/><wgt\n><wgts><WGT><!--wgt -->", 0, _ => true)
  expect tokens.map(token => token.is_named("wgt")) == [true, true, true, true, false, false, false]
}

fn id_of(tag: Str) -> Text? { attribute_of(tag, "id").map(id => id.utf8_lossy()) }

test id_of {
  "<a id='1'>"                    => "1"
  "<a\nid\n=\t\" it's > \"/>"     => " it's > "
  "<a note=\" id='1'\" id='2'>"   => "2"
  "<a n=1 pdf_id='1'id='2'>"      => "2"
  "<a\n # it's id='1'\n id='2' >" => "2"
  "<a id=''>"                     => ""
  "<a ID='1' id=2>"               => none
  "<a>"                           => none
}
