// What it means for choices to make one tree, and how to check that they do.
import ./outline { Choice, Id, main_menu }

part proofs/tree

pub spec fn has_distinct_ids(choices: [Choice]) -> Bool {
  every i, a in choices {
    every j, b in choices { i == j or a.id != b.id }
  }
}

pub spec fn is_menu(choices: [Choice], id: Id) -> Bool {
  any choice in choices { choice.id == id and choice.kind == :menu }
}

pub fn parent_of(choices: [Choice], id: Id) -> Id? {
  claim result is none or any choice in choices { choice.id == id and choice.parent == result }
  claim if has_distinct_ids(choices) {
    every choice in choices { choice.id != id or choice.parent == result }
  }

  choices.first_where(choice => choice.id == id)?.parent
}

spec data Levels { count: Int }

spec fn is_within(choices: [Choice], id: Id, top: Id, levels: Int) -> Bool {
  id == top
    or (levels > 0
      and parent_of(choices, id) is some(parent)
      and is_within(choices, parent, top, levels - 1))
}

// Going up from `id`, a menu at a time, comes to `top`. A choice counts as under itself.
pub spec fn is_under(choices: [Choice], id: Id, top: Id) -> Bool {
  any levels: Levels { is_within(choices, id, top, levels.count) }
}

// Every choice but the main menu is in a menu, and none is cut off in a loop.
pub spec fn is_tree(choices: [Choice]) -> Bool {
  is_menu(choices, main_menu) and every choice in choices {
    (choice.parent is none) == (choice.id == main_menu)
      and is_menu(choices, choice.parent else main_menu)
      and is_under(choices, choice.id, main_menu)
  }
}

// Each id is the menu of the next.
pub spec fn is_descent(choices: [Choice], ids: [Id]) -> Bool {
  every at in 1..ids.size { parent_of(choices, ids[at]) == ids[at - 1] }
}

// The ids from the top down to this one. If the choices have a loop, it goes round just once.
pub fn path_to(choices: [Choice], id: Id) -> List<Id> {
  claim result.last() == id and is_descent(choices, result)
  claim every top: Id { result.has(top) == is_under(choices, id, top) }
  claim if is_tree(choices) and choices.any(choice => choice.id == id) { result[0] == main_menu }

  var path: List<Id> = [id]
  while parent_of(choices, path[0]) is some(parent) and not path.has(parent) {
    invariant path.last() == id and is_descent(choices, path)

    path.insert(0, parent)
  }

  prove every at in 0..path.size { is_under(choices, id, path[at]) } by {
    descent_is_under(choices, path, at, path.size - 1)
  }

  prove is_closed(choices, path)
  prove every top: Id {
    every levels: Levels {
      if is_within(choices, id, top, levels.count) { path.has(top) }
    }
  } by {
    closed_has_all_above(choices, path, id, top, levels.count)
  }

  path
}

pub fn is_one_tree(choices: [Choice]) -> Bool {
  claim if has_distinct_ids(choices) { result == is_tree(choices) }

  has_menu(choices, main_menu)
    and choices.all(
      choice => (choice.parent is none) == (choice.id == main_menu)
        and has_menu(choices, choice.parent else main_menu)
        and path_to(choices, choice.id).has(main_menu)
    )
}

fn has_menu(choices: [Choice], id: Id) -> Bool {
  choices.any(choice => choice.id == id and choice.kind == :menu)
}
