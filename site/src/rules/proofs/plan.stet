part of plan

proof fn has_a_page_for(menu: Stop, outline: Outline, child: Choice) {
  require menu.offers_its_choices(outline)
    and outline.choices.has(child)
    and child.parent == menu.choice.id
  claim if menu.choice.kind == :menu {
    any page in menu.pages {
      any option in page.options { option.choice == child }
    }
  }

  if menu.choice.kind == :menu {
    prove outline.choices.filter(it => it.parent == menu.choice.id).has(child)
    prove menu.options.map(option => option.choice).has(child)
  }
}

proof fn route_goes_on(plan: Plan, route: [Listing], next: Listing, id: Id) {
  claim if plan.is_route(route, next.menu) and plan.lists(id, next) {
    plan.is_route(route + [next], id)
  }
}
