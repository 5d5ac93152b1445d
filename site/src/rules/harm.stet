// Finds the shortcuts that a change would break, or would send to the wrong choice.
import ./design { Design }
import ./plan { Plan }
import ./session { Position }
import ./shortcut { Shortcut }

// It stops working, or it led nowhere and now leads into a choice that isn't its own.
spec fn is_harmed(it: Shortcut, code: Str, now: Plan, new_code: Str, then: Plan) -> Bool {
  if it.opens_target(code, now) { return not it.opens_target(new_code, then) }
  it.leads_into(code, now) is none and it.leads_into(new_code, then) is some(id) and id != it.target
}

// The shortcuts that the designer has to be asked about before this change is saved.
pub fn harmed_shortcuts(design: Design, changed: Design) -> List<Shortcut> {
  claim if design.plan() returns now and changed.plan() returns then {
    result == design.shortcuts.filter(it => is_harmed(it, design.code, now, changed.code, then))
  }

  // This is asked at every key, so it makes no plans if it's proved that no code is affected.
  if design.code == changed.code
      and design.outline.is_arranged_like(changed.outline)
      and design.outline.asks_like(changed.outline)
      and design.shortcuts.all(it => it.is_direct(design.code)) {
    prove every now: Plan {
      every then: Plan {
        every it in design.shortcuts {
          if now.outline == design.outline and then.outline == changed.outline {
            not is_harmed(it, design.code, now, changed.code, then)
          }
        }
      }
    } by {
      shortcut.wording_breaks_no_direct_shortcut(it, design.code, now, then)
      shortcut.wording_revives_no_direct_shortcut(it, design.code, now, then)
    }

    return []
  }

  (before, after) = (design.plan(), changed.plan())
  design.shortcuts.filter(
    it => match (it.dialed(design.code, before), it.dialed(changed.code, after)) {
      (none, some(reached)) => reached.stop != it.target
      (was, reached) => was == Position { stop: it.target } and reached != was
    }
  )
}
