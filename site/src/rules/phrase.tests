const inserts: List<Insert> = [
  Insert { name: "name", typical: "Ali", longest: "Nyambura" },
  Insert { name: "sum", typical: "50", longest: "9,999" },
]

test "each use of a value is filled in" {
  phrase = fill(`{name}: Ksh {sum}{sum}.`, inserts)
  expect phrase.typical == "Ali: Ksh 5050."
  expect phrase.longest == "Nyambura: Ksh 9,9999,999."
}

test "stray braces and unknown names stay as they were written" {
  template = `name} {{name}} {nmae} {sum`
  expect fill(template, inserts).longest == `name} {Nyambura} {nmae} {sum`
  expect Template(template).unknown_names(inserts.map(it => it.name)) == ["nmae"]
}

test "a typical value counts as the longest if it's longer" {
  swapped = Insert { name: "name", typical: "Wanjiku Otieno", longest: "Jo" }
  expect fill(`{name}`, inserts + [swapped]).longest == "Wanjiku Otieno"
}

test "without inserts, any text is left alone" (text: Text) {
  expect fill(text, []).longest == text
}
