// Which of a design's shortcuts work today, and which are broken.
import ./design { Design }
import ./plan { Plan }
import ./shortcut { Shortcut }

pub data Standing { working: List<Shortcut> = [], broken: List<Shortcut> = [] }

// `plan` is the design's own. It's slow to make, and every caller has it already.
pub fn standing_of(design: Design, plan: Plan) -> Standing {
  claim result.working == design.shortcuts.filter(it => it.opens_target(design.code, plan))
  claim result.broken == design.shortcuts.filter(it => not it.opens_target(design.code, plan))

  var standing = Standing {}
  for it in design.shortcuts {
    if it.works(design.code, plan) { standing.working.push(it) } else { standing.broken.push(it) }
  }

  standing
}
