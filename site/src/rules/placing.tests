import ./fixtures { airtime, bundles, call_us, help, shop }
import ./outline { main_menu }

// Bundles is pinned at 2, between Airtime and Help.
fn after_drop(id: Id, before: Id?) -> Text {
  var menus = shop()
  menus.set_pin(bundles, 2)
  menus.move(id, main_menu, landing(numbering.options_of(menus, main_menu), id, before))
  numbering.options_of(menus, main_menu).map(option => option.choice.name()).join(" ")
}

expect after_drop(help, each(bundles, airtime)) == "Help Bundles Airtime"
expect after_drop(airtime, help) == "Help Bundles Airtime"
expect after_drop(airtime, none) == "Help Bundles Airtime"
expect after_drop(airtime, bundles) == "Airtime Bundles Help"
expect after_drop(call_us, bundles) == "Airtime Bundles Call Help"
expect after_drop(call_us, airtime) == "Call Bundles Airtime Help"
