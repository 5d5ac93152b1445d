import ./outline { Content, main_menu }
import ./words { Words }

test "options are listed by their numbers, wherever a pinned one is in the outline" {
  var outline = Outline(Words("Shop", "Duka"))
  help = outline.add(main_menu, :menu, Content { label: Words("Help and advice", "") })
  buy = outline.add(main_menu, :service, Content { label: Words("Buy some airtime", "") })
  call = outline.add(help, :service, Content { label: Words("Call", "") })
  outline.set_pin(help, 9)

  plan = Plan(outline, Format { limit: 40 })
  expect plan.listing(buy) == Listing { menu: main_menu, page: 0, number: 1 }
  expect plan.listing(help) == Listing { menu: main_menu, page: 1, number: 9 }
  expect plan.direct_replies(call) == ["9", "1"] and plan.direct_replies(main_menu) == []
}
