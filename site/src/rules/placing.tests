import ./fixtures { airtime, bundles, call_us, help, shop }
import ./outline { Content, main_menu }

// Bundles is pinned at 2, between Airtime and Help.
fn after_drop(id: Id, before: Id?) -> Text {
  var menus = shop()
  menus.set_pin(bundles, 2)
  menus.move(id, main_menu, landing(numbering.options_of(menus, main_menu), id, before))
  numbering.options_of(menus, main_menu).map(option => option.choice.name()).join(" ")
}

expect after_drop(help, each(bundles, airtime)) == "Help Bundles Airtime"
expect after_drop(airtime, help) == "Help Bundles Airtime"
expect after_drop(airtime, none) == "Help Bundles Airtime"
expect after_drop(airtime, bundles) == "Airtime Bundles Help"
expect after_drop(call_us, bundles) == "Airtime Bundles Call Help"
expect after_drop(call_us, airtime) == "Call Bundles Airtime Help"

type LowPin = Int where 1 <= it <= 8
type Pins = List<LowPin?> where it.size <= 12

fn numbers_apart_from(id: Id, menus: Outline) -> List<(Id, Int)> {
  others = numbering.options_of(menus, main_menu).filter(option => option.choice.id != id)
  others.map(option => (option.choice.id, option.number))
}

test "adding a choice, or switching its pin on or off, renumbers no other" (pins: Pins) {
  var menus = shop()
  for pin in pins {
    before = copy menus
    id = menus.add(main_menu, :service, Content {})
    expect numbers_apart_from(id, menus) == numbers_apart_from(id, before)
    if pin is some(number) { menus.pin_if_free(id, number) }
  }

  for option in numbering.options_of(menus, main_menu) {
    (id, was_pinned) = (option.choice.id, option.choice.pin is not none)
    var switched = copy menus
    if was_pinned { unpin(edit switched, id) } else { switched.set_pin(id, option.number) }
    expect (switched.get(id)?.pin is none) == was_pinned
    expect numbers_apart_from(id, switched) == numbers_apart_from(id, menus)
  }
}

fn numbers(menus: Outline) -> List<(Id, Int)> {
  numbering.options_of(menus, main_menu).map(option => (option.choice.id, option.number))
}

test "wherever a row is dropped, the outline changes just when a number does" (
  pins: Pins,
  row: u8,
) {
  var menus = shop()
  for pin in pins {
    id = menus.add(main_menu, :service, Content {})
    if pin is some(number) { menus.pin_if_free(id, number) }
  }

  loose = menus.choices.filter(choice => choice.id != main_menu and choice.pin is none)
  moved = loose[row % loose.size].id
  rows = numbers(menus)
  for to in 0..=rows.size {
    before = rows.get(to).map(it => it.0)
    var dropped = copy menus, landed = copy menus
    drop(edit dropped, moved, main_menu, before)
    landed.move(moved, main_menu, landing(numbering.options_of(menus, main_menu), moved, before))
    expect numbers(dropped) == numbers(landed)
    expect (dropped == menus) == (numbers(dropped) == rows)
  }
}
