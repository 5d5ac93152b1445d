test "a brace has a name only if it's closed before the next one opens" {
  template = Template(`a} {b}c} {{d} {} {e`)
  expect template.lead == `a} ` and template.names() == ["b", "d", ""]
  expect template.braces.map(brace => brace.words) == [`c} `, "", " ", " ", "e"]
  expect template.unknown_names(["a", "d"]) == ["b", ""]
  expect template.has_unclosed_brace() and not Template(`{a} b}`).has_unclosed_brace()
}

table Piece | text: Str {
  open      | `{`
  close     | `}`
  letter    | "é"
  space     | " "
}

test "reading a text loses none of it" (pieces: List<Piece>) {
  text = pieces.map(piece => piece.text).join("")
  template = Template(text)
  expect template.lead + template.braces.map(brace => brace.written()).join("") == text
}
