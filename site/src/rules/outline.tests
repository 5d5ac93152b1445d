// The main menu has Loans (1) and Help (2), and Loans has Apply (3) and Repay (4).
fn bank() -> Outline {
  var outline = Outline(Words("Bank", "Benki"))
  loans = outline.add(main_menu, :menu, Content { label: Words("Loans", "") })
  _ = outline.add(main_menu, :service, Content { label: Words("Help", ""), demand: 40 })
  _ = outline.add(loans, :service, Content { label: Words("Apply", ""), demand: 20 })
  _ = outline.add(loans, :service, Content { label: Words("Repay", ""), demand: 30 })
  outline
}

fn names(outline: Outline, menu: Id) -> List<Text> { outline.children(menu).map(it => it.name()) }

test "a choice moves within a menu, and to another" {
  var outline = bank()
  outline.move(4, 1, 3)
  expect names(outline, 1) == ["Repay", "Apply"]
  outline.move(3, main_menu, none)
  expect names(outline, main_menu) == ["Loans", "Help", "Apply"]
  expect outline.path(4) == [0, 1, 4]
}

test "nothing goes inside itself or inside a service" {
  var outline = bank()
  expect outline.move(1, 1, none) fails Refusal.inside_itself
  expect outline.move(main_menu, 1, none) fails Refusal.inside_itself
  expect outline.move(3, 2, none) fails Refusal.not_a_menu
  expect outline.add(9, :menu, Content {}) fails Refusal.missing
  expect outline == bank()
}

test "two choices in one menu can't share a pin" {
  var outline = bank()
  outline.set_pin(2, 5)
  outline.set_pin(2, 5)
  outline.set_pin(3, 5)
  expect outline.set_pin(1, 5) fails Refusal.pin_taken(2)
  expect outline.move(3, main_menu, none) fails Refusal.pin_taken(2)
}

test "a menu is removed with its choices, and their ids aren't used again" {
  var outline = bank()
  outline.remove(1)
  expect outline.choices.map(it => it.name()) == ["Main menu", "Help"]
  expect outline.add(main_menu, :service, Content {}) == 5
}

test "a menu is wanted as often as its services together" {
  var outline = bank()
  outline.move(2, main_menu, 1)
  outline.put_most_wanted_first(main_menu)
  expect names(outline, main_menu) == ["Loans", "Help"]
  expect names(outline, 1) == ["Apply", "Repay"]
}

type Wanted = Int where 0 <= it <= 3

test "sorting a menu keeps ties in their order, and leaves the other menus alone" (
  additions: List<(Bool, Wanted)>,
) {
  var outline = bank()
  for (is_loan, demand) in additions {
    _ = outline.add(if is_loan { 1 } else { main_menu }, :service, Content { demand: demand * 10 })
  }

  (loans, others) = (outline.children(1), outline.children(main_menu))
  outline.put_most_wanted_first(1)
  expect outline.children(1)
    == [30, 20, 10, 0].flat_map(demand => loans.filter(it => it.content.demand == demand))
  expect outline.children(main_menu) == others
}
