part of shortcut

proof fn menus_have_same_slots(a: [Choice], b: [Choice], menu: Id) {
  require a.size == b.size and every at, choice in a { choice.slot() == b[at].slot() }
  claim a.filter(it => it.parent == menu).map(it => it.slot())
    == b.filter(it => it.parent == menu).map(it => it.slot())

  if a.size > 0 {
    menus_have_same_slots(a[..a.size - 1], b[..b.size - 1], menu)
  }
}

proof fn has_one_number(outline: Outline, menu: Id, id: Id, a: Int, b: Int) {
  require numbering.is_numbered(slots_in(outline, menu), id, a)
    and numbering.is_numbered(slots_in(outline, menu), id, b)
  claim a == b
}

proof fn has_same_stop(before: Plan, after: Plan, id: Id) {
  require before.outline.is_arranged_like(after.outline) and before.stops.has(id)
  claim after.stops.has(id) and after.stops[id].choice.slot() == before.stops[id].choice.slot()
}

proof fn number_leads_alike(before: Plan, after: Plan, at: Position, option: Option) {
  require before.outline.is_arranged_like(after.outline)
  require before.stops.get(at.stop) is some(menu) and menu.options.has(option) and at.stage == 0
  claim after_reply(after, at, "{option.number}") == Position { stop: option.choice.id }

  id = option.choice.id
  option_has_a_stop(before, at.stop, option)
  has_same_stop(before, after, at.stop)
  has_same_stop(before, after, id)
  has_a_page_for(after.stops[at.stop], after.outline, after.stops[id].choice)
  twin = after.stops[at.stop].options.first_where(it => it.choice.id == id) else return
  menus_have_same_slots(before.outline.choices, after.outline.choices, at.stop)
  has_one_number(before.outline, at.stop, id, option.number, twin.number)
  session.number_opens_its_choice(after, at, twin)
}

// Without More no page is turned, and without Back there's no way out of a service's later stages.
proof fn numbers_lead_alike(before: Plan, after: Plan, replies: [Text]) {
  require before.outline.is_arranged_like(after.outline)
  require every sent in replies { sent != "98" and sent != "0" }
  claim if after_replies(before, replies) is some(at) {
    at.page == 0
      and if at.stage == 0 {
        after_replies(after, replies) == at
      } else {
        at.stage > 0 and before.stops.get(at.stop)?.choice.kind == :service
      }
  }

  latest = replies.last() else return
  earlier = replies[..replies.size - 1]
  numbers_lead_alike(before, after, earlier)
  from = after_replies(before, earlier) else return
  menu = before.stops.get(from.stop) else return
  if menu.options.first_where(option => latest == "{option.number}") is some(chosen) {
    number_leads_alike(before, after, from, chosen)
  }
}

proof fn asks_alike(before: Plan, after: Plan, id: Id) {
  require before.outline.is_arranged_like(after.outline) and before.stops.has(id)
  require before.outline.asks_like(after.outline)
  claim after.stops.get(id) is some(twin)
    and before.stops[id].choice.content.asks_like(twin.choice.content)
}

proof fn answers_lead_alike(before: Plan, after: Plan, replies: [Text]) {
  require before.outline.is_arranged_like(after.outline)
  require before.outline.asks_like(after.outline)
  require every sent in replies { sent != "98" and sent != "0" }
  claim if after_replies(before, replies) is some(at) {
    at.page == 0 and after_replies(after, replies) == at
  }

  latest = replies.last() else return
  earlier = replies[..replies.size - 1]
  answers_lead_alike(before, after, earlier)
  from = after_replies(before, earlier) else return
  stop = before.stops.get(from.stop) else return
  if stop.options.first_where(option => latest == "{option.number}") is some(chosen) {
    number_leads_alike(before, after, from, chosen)
  } else {
    has_same_stop(before, after, from.stop)
    asks_alike(before, after, from.stop)
  }
}
