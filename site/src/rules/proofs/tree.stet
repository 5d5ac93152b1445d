part of tree

spec fn is_closed(choices: [Choice], ids: [Id]) -> Bool {
  every id in ids {
    if parent_of(choices, id) is some(parent) { ids.has(parent) }
  }
}

proof fn closed_has_all_above(choices: [Choice], ids: [Id], id: Id, top: Id, levels: Int) {
  require is_closed(choices, ids) and ids.has(id)
  claim if is_within(choices, id, top, levels) { ids.has(top) }

  if levels > 0 and parent_of(choices, id) is some(parent) {
    closed_has_all_above(choices, ids, parent, top, levels - 1)
  }
}

proof fn within_is_under(choices: [Choice], id: Id, top: Id, levels: Levels) {
  claim if is_within(choices, id, top, levels.count) { is_under(choices, id, top) }
}

pub proof fn under_by_parent(choices: [Choice], id: Id, top: Id) {
  claim is_under(choices, id, top)
    == (id == top or (parent_of(choices, id) is some(parent) and is_under(choices, parent, top)))

  within_is_under(choices, id, top, Levels { count: 0 })
  if id != top and parent_of(choices, id) is some(parent) {
    prove every levels: Levels {
      if is_within(choices, id, top, levels.count) { is_under(choices, parent, top) }
    } by {
      within_is_under(choices, parent, top, Levels { count: levels.count - 1 })
    }

    prove every levels: Levels {
      if is_within(choices, parent, top, levels.count) { is_under(choices, id, top) }
    } by {
      within_is_under(choices, id, top, Levels { count: max(0, levels.count) + 1 })
    }
  }
}

proof fn descent_is_under(choices: [Choice], ids: [Id], upper: Int, lower: Int) {
  require is_descent(choices, ids) and 0 <= upper <= lower < ids.size
  claim is_under(choices, ids[lower], ids[upper])

  if upper < lower { descent_is_under(choices, ids, upper, lower - 1) }
  under_by_parent(choices, ids[lower], ids[upper])
}

// Each choice of `before` is in `after`, with the same kind and, unless it's `moved`, the same
// menu.
pub spec fn has_shape_of(after: [Choice], before: [Choice], moved: Id?) -> Bool {
  every was in before {
    any now in after {
      now.id == was.id and now.kind == was.kind and (was.id == moved or now.parent == was.parent)
    }
  }
}

// A choice stays joined to the main menu, if each link that has changed still leads there.
proof fn stays_joined(before: [Choice], after: [Choice], id: Id, levels: Int) {
  require every was in before {
    parent_of(after, was.id) == was.parent or is_under(after, was.id, main_menu)
  }

  claim if is_within(before, id, main_menu, levels) { is_under(after, id, main_menu) }

  if levels > 0 and parent_of(before, id) is some(parent) {
    stays_joined(before, after, parent, levels - 1)
  }

  under_by_parent(after, id, main_menu)
}

proof fn all_stay_joined(before: [Choice], after: [Choice]) {
  require is_tree(before)
  require every was in before {
    parent_of(after, was.id) == was.parent or is_under(after, was.id, main_menu)
  }

  claim every was in before { is_under(after, was.id, main_menu) }

  prove every was in before {
    every levels: Levels {
      if is_within(before, was.id, main_menu, levels.count) { is_under(after, was.id, main_menu) }
    }
  } by {
    stays_joined(before, after, was.id, levels.count)
  }
}

// So does a choice that's outside the only branch that has changed.
proof fn outsider_stays_joined(before: [Choice], after: [Choice], branch: Id, id: Id, levels: Int) {
  require every was in before {
    parent_of(after, was.id) == was.parent or is_under(before, was.id, branch)
  }

  claim if is_within(before, id, main_menu, levels) {
    is_under(before, id, branch) or is_under(after, id, main_menu)
  }

  if levels > 0 and parent_of(before, id) is some(parent) {
    outsider_stays_joined(before, after, branch, parent, levels - 1)
  }

  under_by_parent(before, id, branch)
}

proof fn outsiders_stay_joined(before: [Choice], after: [Choice], branch: Id) {
  require is_tree(before)
  require every was in before {
    parent_of(after, was.id) == was.parent or is_under(before, was.id, branch)
  }

  claim every was in before {
    is_under(before, was.id, branch) or is_under(after, was.id, main_menu)
  }

  prove every was in before {
    every levels: Levels {
      if is_within(before, was.id, main_menu, levels.count) {
        is_under(before, was.id, branch) or is_under(after, was.id, main_menu)
      }
    }
  } by {
    outsider_stays_joined(before, after, branch, was.id, levels.count)
  }
}

pub proof fn same_shape_keeps_tree(before: [Choice], after: [Choice]) {
  require has_distinct_ids(after)
  require has_shape_of(after, before, none) and has_shape_of(before, after, none)
  claim if is_tree(before) { is_tree(after) }

  if not is_tree(before) { return }
  all_stay_joined(before, after)
}

pub proof fn adding_keeps_tree(before: [Choice], after: [Choice], menu: Id) {
  require has_distinct_ids(after) and is_menu(before, menu)
  require after.last() is some(added) and added.parent == menu and after == before + [added]
  claim if is_tree(before) { is_tree(after) }

  if not is_tree(before) { return }

  all_stay_joined(before, after)
  under_by_parent(after, after[before.size].id, main_menu)
}

pub proof fn removing_keeps_tree(before: [Choice], after: [Choice], branch: Id) {
  require has_distinct_ids(before) and has_distinct_ids(after)
  require every now in after { before.has(now) }
  require every was in before {
    after.has(was) == (was.id == main_menu or not is_under(before, was.id, branch))
  }

  claim if is_tree(before) { is_tree(after) }

  if not is_tree(before) { return }
  outsiders_stay_joined(before, after, branch)
  under_by_parent(after, main_menu, main_menu)
}

pub proof fn moving_keeps_tree(before: [Choice], after: [Choice], id: Id, menu: Id) {
  require has_distinct_ids(after)
  require has_shape_of(after, before, id) and has_shape_of(before, after, id)
  require parent_of(after, id) == menu and is_menu(before, menu) and not is_under(before, menu, id)
  claim if is_tree(before) { is_tree(after) }

  if not is_tree(before) { return }
  under_by_parent(before, id, id)
  outsiders_stay_joined(before, after, id)

  // The new menu is outside the moved branch, so it's still joined, and the branch through it.
  under_by_parent(after, id, main_menu)
  all_stay_joined(before, after)
}
