import ./fixtures { Spot, shop_with }
import ./words { Language }

table Mark       | pasted: Str     | plain: Str {
  single_quotes  | "‘a’"           | "'a'"
  double_quotes  | "“a”"           | "\"a\""
  dashes         | "–—"            | "--"
  ellipsis       | "…"             | "..."
  no_break_space | "\u{a0}"        | " "
  others         | "é€[|„\u{202f}" | "é€[|„\u{202f}"
}

test "each mark is replaced wherever a customer reads it, and nothing else changes" (
  marks: List<Mark>,
  language: Language,
) {
  pasted = marks.map(mark => mark.pasted).join("")
  for spot in Spot.all {
    expected = if spot.is_read { marks.map(mark => mark.plain).join("") } else { pasted }
    expect with_plain_characters(shop_with(spot, language, pasted))
      == shop_with(spot, language, expected)
  }
}

test "the words round a name change, and so do those in braces that name no value" {
  expect with_plain_words(`“{o’clock}” {it’s} ’} {o’clock`, ["o’clock"])
    == `"{o’clock}" {it's} '} {o'clock`
}

test "a value that only Back uses is made plain" {
  var design = shop_with(:unused_value, :english, "1–9")
  design.format.back.swahili = `Rudi {spare}`
  expect with_plain_characters(design).format.inserts.last()?.longest == "1-9"
}
