fn greeting(limit: Int) -> Screen {
  inserts = [Insert { name: "name", typical: "Zoé", longest: "Nyambura" }]
  Screen(
    [
      Line(none, Words(`Hi {name}`, `Jambo {name}`), inserts),
      Line(12, Words("Loans", "Mikopo"), inserts),
      Line(0, Words("Back", "Rudi"), inserts),
    ],
    limit,
  )
}

test "numbers, line breaks and the longest values all count" {
  screen = greeting(33)
  expect screen.length(:english) == 11 + 1 + 9 + 1 + 7
  expect screen.length(:swahili) == 14 + 1 + 10 + 1 + 7
  expect screen.text(:swahili, :longest) == "Jambo Nyambura\n12. Mikopo\n0. Rudi"
  expect screen.text(:english, :typical) == "Hi Zoé\n12. Loans\n0. Back"
  expect screen.length_through(12, :swahili) == 14 + 1 + 10
}

test "one character too many in Swahili withholds the screen in both languages" {
  expect greeting(32).text(each(Language.english, Language.swahili), :typical) is none
}

test "an accented letter is one character" {
  expect Screen([Line(none, Words("Café", "Café"), [])], 4).fits()
}
