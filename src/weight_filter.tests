import ./samples { lines_of }
import ./weight_choice { WeightChoice }

// The file declares a, b and c. `ids` has a letter for each that's chosen.
fn filtered(extra: Str, ids: Str) -> Text {
  choice = WeightChoice { ids: ids.bytes.map(id => [id]), groups: [] }
  chosen = choice.apply("<initrwgt><weight id='a'/><weight id='b'/><weight id='c'/></initrwgt>\n")
  filter_weights(lines_of(extra), chosen).lines.join("\n").utf8_lossy()
}

// A <rwgt> block with a weight for each letter.
fn rwgt(ids: Str) -> Text {
  "<rwgt>{ids.char_list().map(id => "\n<wgt id='{id}'> 1.{Int(id)} </wgt>").join("")}\n</rwgt>"
}

test "a <wgt> that isn't chosen goes, even if it's undeclared, repeated or has no id" {
  expect filtered(rwgt("cxbba"), "ac") == rwgt("ca")
  expect filtered("<rwgt><wgt>1</wgt> <wgt id='a'/></rwgt>", "a") == "<rwgt> <wgt id='a'/></rwgt>"
}

test "a list's values belong to the declarations in order" {
  expect filtered("<weights> 1.0 2D0\tNaN </weights>", "ca") == "<weights> 1.0\tNaN </weights>"
}

test "several blocks count as one, and one that's left empty goes" {
  extra = "<weights>1</weights>\n{rwgt("a")}\n# x\n{rwgt("bc")}<weights/>\n<weights>2 3</weights>"
  expect filtered(extra, "b") == "# x\n{rwgt("b")}\n<weights>2</weights>"
}

test "with no weight chosen, every block goes and nothing has to fit" {
  mgrwt = "<mgrwt>\n<rscale> 0 91 </rscale>\n</mgrwt>"
  block = each("", rwgt("aax"), "<weights>1 2 3 4</weights>", "<rwgt/>", "<rwgt><wgt>1.</rwgt>")
  expect filtered("{mgrwt}\n{block}", "") == mgrwt
}

test "a block with no weights goes, and counts as no block" {
  name = each("rwgt", "weights")
  empty =
    each("<N/>", "<N></N>", "<N n='0'>\n <!-- 1 <wgt id='a'/> -->\n# 2\n</N>").replace("N", name)
  expect filtered("{rwgt("a")}{empty}", "a") == rwgt("a")
  expect filtered("{empty}<weights>1 2 3</weights>", "a") == "<weights>1</weights>"
  expect filtered("{empty}\n{each("", "<rwgt/>", "<weights/>")}", "a") fails Defect.no_weights
}

test "an empty block isn't written, even if it's around a chosen weight of the other kind" {
  extra = each("<weights>{rwgt("a")}</weights>", "<rwgt><weights>1 2 3</weights></rwgt>")
  expect filtered(extra, "a") fails Defect.changed_by_cut
}

test "each way that an event's weights don't fit" {
  expect filtered(each("", "<mgrwt></mgrwt>", "<wgt id='a'/>"), "a") fails Defect.no_weights
  expect filtered(rwgt("ac"), "ab") fails Defect.missing_weight(['b'])
  expect filtered("{rwgt("x")}<weights>1 2 3</weights>", "a") fails Defect.missing_weight(['a'])
  expect filtered("<weights>1 2</weights>", "a") fails Defect.too_few_weights(2, 3)
  expect filtered("{rwgt("a")}<weights>1</weights>", "a") fails Defect.too_few_weights(1, 3)
  expect filtered(rwgt("a") + rwgt("a"), "a") fails Defect.repeated_weight(['a'])
  expect filtered("<weights>1 2 3 4</weights>", "a") fails Defect.too_many_weights(4, 3)
}

test "an event that's both incomplete and malformed is incomplete" {
  expect filtered(rwgt("aa"), "ab") fails Defect.missing_weight(_)
  expect filtered("{rwgt("aa")}<weights>1</weights>", "a") fails Defect.too_few_weights(_, _)
  expect filtered("<weights>1 2 3 4</weights>{rwgt("b")}", "a") fails Defect.missing_weight(_)
}

test "a <wgt> that's never closed costs its event only if it's chosen" {
  extra = rwgt("ab").replace("97 </wgt>", "")
  expect filtered(extra, "a") fails Defect.missing_weight(['a'])
  expect filtered(extra, "b") == rwgt("b")
}

test "an event is left out if a cut would hide a weight, join two, tear a block or make a particle" {
  extra = each(
    "<rwgt>\n<wgt id='a'/> # <wgt id='b'/>\n<wgt id='c'/></rwgt>",
    "<weights>1 2 <rwgt></rwgt>3</weights><rwgt><wgt id='b'/><wgt id='c'/></rwgt>",
    "{rwgt("bc")}<rwgt><mgrwt></rwgt></mgrwt><mgrwt><rwgt></mgrwt></rwgt>",
    "{rwgt("bc")}\n<rwgt/> 1 1 1 1 1 1 1 1 1 1 1 1 1",
  )
  expect filtered(extra, "bc") fails Defect.changed_by_cut
}
