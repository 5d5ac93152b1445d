part of plan

pub proof fn has_a_page_for(menu: Stop, outline: Outline, child: Choice) {
  require menu.offers_its_choices(outline)
    and outline.choices.has(child)
    and child.parent == menu.choice.id
  claim if menu.choice.kind == :menu {
    menu.options.any(option => option.choice == child)
      and any page in menu.menu_pages() { page.offers(child.id) }
  }
}

pub proof fn option_has_a_stop(plan: Plan, menu: Id, option: Option) {
  require plan.stops.get(menu) is some(stop) and stop.options.has(option)
  claim plan.stops.get(option.choice.id)?.choice == option.choice and option.choice.parent == menu

  prove plan.stops[menu].offers_its_choices(plan.outline) and plan.stops[menu].choice.id == menu
  prove plan.stops[menu].options.map(it => it.choice).has(option.choice)
}
