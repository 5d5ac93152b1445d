table Piece | text: Str {
  number    | "2"
  padded    | "007"
  nothing   | ""
  space     | " "
  spaced    | "1 000"
  indented  | " 2"
  trailing  | "2 "
  tabbed    | "1\t2"
  word      | "two"
  hash      | "2#"
}

test "a whole code is read as just what's between its stars, and only listed if that's all digits" (
  pieces: List<Piece>,
  margin: Bool,
) {
  replies = pieces.map(piece => Text(piece.text))
  code = (["*384*55"] + replies).join("*") + "#"
  typed = if margin { " {code} " } else { code }
  expect read_replies("*384*55#", typed) == replies
  are_digits = pieces.all(piece => piece is :number | :padded)
  expect read_code_or_numbers("*384*55#", typed) == if are_digits { replies } else { none }
}

test "another service's code sends no replies here, however it begins" {
  dialed = each("*384#", "*384*5#", "*384*555*1#", "*384*55 2#", "2*1")
  expect read_replies("*384*55#", dialed) is none
}
