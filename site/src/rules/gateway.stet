// The finished screens, as a file that a gateway's developer can run them from.
import json { Json }
import ./design { Design }
import ./numbering
import ./plan { Plan }
import ./session { Position, is_end, reply, screen_at, start }

// `replies` gives the screen that each reply leads to. A question has `answer` too, which is where
// any other digits lead. A screen with neither ends the session.
data Entry { choice: Text, english: Text, swahili: Text, replies: Map<Text, Text>, answer: Text? }

data Script {
  code: Text,
  limit: Int,
  longest_values: Map<Text, Int>,
  start: Text,
  screens: Map<Text, Entry>,
}

Script is Json

fn name_of(at: Position) -> Text { "{at.stop}.{at.page + 1}" }

fn entry_for(plan: Plan, at: Position) -> Entry? {
  stop = plan.stop(at.stop)
  var replies = Map<Text, Text>()
  for number in stop.options.map(option => option.number) + [numbering.more, numbering.back] {
    if reply(plan, at, "{number}") is some(next) { replies["{number}"] = name_of(next) }
  }

  is_question = stop.choice.kind == :service and not is_end(plan, at)
  Entry {
    choice: stop.choice.name(),
    english: try screen_at(plan, at).template(:english),
    swahili: try screen_at(plan, at).template(:swahili),
    replies,
    answer: if is_question { name_of(Position { ..at, page: at.page + 1 }) } else { none },
  }
}

// Returns none if any screen is too long.
pub fn script_for(design: Design) -> Text? {
  current = design.plan()
  var screens = Map<Text, Entry>()
  for id, stop in current.stops {
    for page in 0..stop.pages.size {
      at = Position { stop: id, page }
      screens[name_of(at)] = try entry_for(current, at)
    }
  }

  // If a name is listed twice, the longer value comes last and wins.
  inserts = design.format.inserts.sorted_by(insert => insert.length())
  longest_values = Map.of(inserts, insert => (insert.name, insert.length()))
  json.pretty(json.encode(Script {
    code: design.code,
    limit: design.format.limit,
    longest_values,
    start: name_of(start),
    screens,
  }))
}
