// A slow model of shortcuts, which knows only the code that's printed on each poster.
import ./design { Design }
import ./edits { Edit, edited }
import ./fixtures { advertised, airtime, bundles, call_us, with_old_posters }
import ./harm { harmed_shortcuts }
import ./outline { Id }
import ./plan { Plan }
import ./session { Position, follow }
import ./standing { working_in }

// A poster is only ink, so it knows nothing of the design that it was printed for.
data Poster { printed: Text, target: Id }

// What's there to be dialed.
data Menus { code: Text, plan: Plan }

fn menus_of(design: Design) -> Menus { Menus { code: design.code, plan: design.plan() } }

fn Poster.replies(self, menus: Menus) -> List<Text>? {
  if @printed == menus.code { return [] }
  rest = try @printed.strip_prefix(menus.code.replace("#", "*"))
  rest.replace("#", "").split('*').list().map(sent => Text(sent))
}

fn Poster.dialed(self, menus: Menus) -> Position? { follow(menus.plan, try @replies(menus)) }

fn Poster.outcome(self, menus: Menus) -> Text {
  if @replies(menus) is none { return "has the wrong service code" }
  at = @dialed(menus) else return "leads nowhere"
  name = menus.plan.stop(at.stop).choice.name()
  if at == Position { stop: at.stop } { "opens {name}" } else { "lands partway through {name}" }
}

fn Poster.works(self, menus: Menus) -> Bool { @dialed(menus) == Position { stop: @target } }

fn Poster.is_harmed(self, before: Menus, after: Menus) -> Bool {
  match (@dialed(before), @dialed(after)) {
    (none, some(reached)) => reached.stop != @target
    else => @works(before) and not @works(after)
  }
}

test "after any edits, a shortcut works, is harmed and is described as the code on its poster is" (
  edits: List<Edit>,
  has_old_posters: Bool,
) {
  set_time_limit(120s)
  var design = if has_old_posters { with_old_posters() } else { advertised() }
  posters = [
    Poster { printed: "*384*55*2#", target: bundles },
    Poster { printed: "*384*55*3*1#", target: call_us },
    Poster { printed: "*384*3*1#", target: call_us },
    Poster { printed: "*384*98*2#", target: bundles },
    Poster { printed: "*384*3*2#", target: bundles },
    Poster { printed: "*384*55*3*3*0*0*1#", target: airtime },
  ][..design.shortcuts.size]

  for change in edits {
    next = edited(design, change)
    (before, after) = (menus_of(design), menus_of(next))
    expect harmed_shortcuts(design, next).map(it => it.printed())
      == posters.filter(it => it.is_harmed(before, after)).map(it => it.printed)
    expect working_in(next).map(it => it.printed())
      == posters.filter(it => it.works(after)).map(it => it.printed)
    expect next.shortcuts.map(it => it.outcome(next.code, after.plan))
      == posters.map(it => it.outcome(after))
    design = next
  }
}
