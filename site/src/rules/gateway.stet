// The finished screens, as a file that a gateway's developer can run them from.
import json { Json }
import ./alphabet { is_gsm }
import ./design { Design }
import ./numbering
import ./paging { item_for }
import ./phrase {
  Insert, Value, are_forms_of, can_be_sent, filled, is_gsm_template, is_gsm_when_filled, room_for,
  value_of,
}
import ./plan { Plan }
import ./question { Question, is_answer }
import ./screen { Screen, fits_when_filled }
import ./session { Position, after_reply, is_screen, page_in, question_at, reply, screen_at, start }
import ./words { Words }

part proofs/gateway

// `replies` gives the screen that each reply leads to. A Digits question has `answer` too, which is
// where any other reply of `fewest` to `most` digits leads. A screen with neither ends the session.
// A Pick one's numbers are among its `replies`, and `options` has the label of each.
data Entry {
  choice: Text,
  english: Text,
  swahili: Text,
  replies: Map<Text, Text>,
  answer: Text? = none,
  fewest: Int? = none,
  most: Int? = none,
  options: Map<Text, Words>? = none,
}

data Script {
  code: Text,
  limit: Int,
  longest_values: Map<Text, Int>,
  start: Text,
  screens: Map<Text, Entry>,
}

Script is Json

// A choice's id, and the screen's number among all of that choice's.
spec fn key_of(plan: Plan, at: Position) -> [u8] {
  stages = plan.stops.get(at.stop)?.stages else []
  passed = stages[..at.stage.clamp(0, stages.size)].sum(pages => pages.size)
  signed_decimal(at.stop) + "." + signed_decimal(passed + at.page + 1)
}

fn name_of(plan: Plan, at: Position) -> Text {
  claim result == key_of(plan, at)

  "{at.stop}.{plan.stop(at.stop).screen_number(at.stage, at.page)}"
}

spec fn is_name_of(name: Text?, plan: Plan, at: Position?) -> Bool {
  if name is some(text) { at is some(place) and text == key_of(plan, place) } else { at is none }
}

spec fn screen_in(plan: Plan, at: Position) -> Screen? { page_in(plan, at)?.screen }

// The screen that a gateway goes on to.
spec fn Entry.next(self, digits: Text) -> Text? {
  if @replies.has(digits) {
    @replies.get(digits)
  } else if is_answer(digits)
      and @fewest is some(low)
      and @most is some(high)
      and low <= digits.size <= high {
    @answer
  } else {
    none
  }
}

// It has the handset's lines, and whatever is sent, it goes where the handset does. No answer is
// listed as a reply, since a gateway would follow that and not keep it.
spec fn Entry.matches(self, plan: Plan, at: Position) -> Bool {
  opaque

  screen_in(plan, at) is some(shown)
    and @english == shown.unfilled(:english)
    and @swahili == shown.unfilled(:swahili)
    and (every digits: Text {
      is_name_of(@next(digits), plan, after_reply(plan, at, digits))
    })
    and (@answer is none or every digits, _ in @replies { not is_answer(digits) })
}

// A value whose name isn't listed may be of any length.
spec fn are_within(values: [Value], longest_values: Map<Text, Int>) -> Bool {
  every value in values {
    if longest_values.get(value.name) is some(most) { value.text.char_count() <= most }
  }
}

spec fn Entry.fits(self, limit: Int, longest_values: Map<Text, Int>) -> Bool {
  opaque

  every values: List<Value> {
    if are_within(values, longest_values) {
      filled(@english, values).char_count() <= limit
        and filled(@swahili, values).char_count() <= limit
    }
  }
}

spec fn Script.always_fits(self) -> Bool {
  every _, entry in @screens { entry.fits(@limit, @longest_values) }
}

spec fn Entry.is_all_gsm(self, inserts: [Insert]) -> Bool {
  opaque

  every values: List<Value> {
    if are_forms_of(values, inserts) {
      is_gsm(filled(@english, values)) and is_gsm(filled(@swahili, values))
    }
  }
}

spec fn Script.is_all_gsm(self, inserts: [Insert]) -> Bool {
  every _, entry in @screens { entry.is_all_gsm(inserts) }
}

spec fn has_entry_for(screens: Map<Text, Entry>, plan: Plan, at: Position) -> Bool {
  any name, entry in screens { name == key_of(plan, at) and entry.matches(plan, at) }
}

spec fn Script.runs_like(self, plan: Plan) -> Bool {
  @start == key_of(plan, session.start) and every at: Position {
    if is_screen(plan, at) { has_entry_for(@screens, plan, at) }
  }
}

spec fn are_the_longest(longest_values: Map<Text, Int>, inserts: [Insert]) -> Bool {
  every name: Text { longest_values.get(name) == room_for(name, inserts) }
}

// It fits, the length of each value is known, and it has no costly character.
spec fn is_ready(shown: Screen, inserts: [Insert]) -> Bool {
  shown.can_be_exported()
    and is_gsm_template(shown.unfilled(:english), inserts)
    and is_gsm_template(shown.unfilled(:swahili), inserts)
}

spec fn can_export(plan: Plan) -> Bool {
  every at: Position {
    if screen_in(plan, at) is some(shown) { is_ready(shown, plan.format.inserts) }
  }
}

fn longest_values_of(inserts: [Insert]) -> Map<Text, Int> {
  claim are_the_longest(result, inserts)

  var longest = Map<Text, Int>()
  for done, insert in inserts {
    invariant every name, most in longest { room_for(name, inserts) == most }
    invariant every earlier in inserts[..done] { longest.has(earlier.name) }

    value = value_of(insert.name, inserts) else panic("an insert has this name")
    longest[insert.name] = value.longest.char_count()
  }

  longest
}

fn replies_at(plan: Plan, at: Position, numbers: [Int]) -> Map<Text, Text> {
  proved require is_screen(plan, at)
  claim every digits, name in result { is_name_of(name, plan, after_reply(plan, at, digits)) }
  claim every digits, _ in result {
    any number in numbers { digits == "{number}" }
  }

  claim every number in numbers {
    result.has("{number}") or after_reply(plan, at, "{number}") is none
  }

  var replies = Map<Text, Text>()
  for number in numbers {
    if reply(plan, at, "{number}") is some(next) { replies["{number}"] = name_of(plan, next) }
  }

  replies
}

fn labels_by_number(asked: Question) -> Map<Text, Words> {
  var labels = Map<Text, Words>()
  for at, option in asked.options {
    labels["{at + 1}"] = Words(option.label.shown(:english), option.label.shown(:swahili))
  }

  labels
}

fn entry_for(plan: Plan, at: Position, inserts: [Insert]) -> Entry? {
  proved require is_screen(plan, at) and inserts == plan.format.inserts
  claim if result is some(entry) { entry.matches(plan, at) }
  claim (result is not none)
    == (screen_in(plan, at) is some(shown) and is_ready(shown, plan.format.inserts))

  english = try screen_at(plan, at).template(:english)
  swahili = try screen_at(plan, at).template(:swahili)
  if not (can_be_sent(english, inserts) and can_be_sent(swahili, inserts)) { return none }

  stop = plan.stop(at.stop)
  asked = question_at(plan, at)
  var numbers = if asked is some(it) {
    it.numbers()
  } else {
    stop.options.map(option => option.number)
  }

  if at.page < stop.stages[at.stage].size - 1 { numbers.push(numbering.more) }
  numbers.push(numbering.back)

  typed = if asked?.kind == :digits { asked } else { none }
  replies = replies_at(plan, at, numbers)
  proof no_reply_is_missing(plan, at, numbers, replies)
  Entry {
    choice: stop.choice.name(),
    english,
    swahili,
    replies,
    answer: typed.map(_ => name_of(plan, Position { stop: at.stop, stage: at.stage + 1 })),
    fewest: typed?.fewest,
    most: typed?.most,
    options: if asked is some(it) and it.kind == :pick_one { labels_by_number(it) } else { none },
  }
}

fn positions_in(plan: Plan) -> List<Position> {
  claim every at: Position { result.has(at) == is_screen(plan, at) }

  var positions = List<Position>()
  for id, stop in plan.stops {
    invariant every at: Position {
      positions.has(at) == (is_screen(plan, at) and not _rest.has(at.stop))
    }

    spec earlier = positions
    for stage, pages in stop.stages {
      invariant every at: Position {
        positions.has(at)
          == (earlier.has(at) or (is_screen(plan, at) and at.stop == id and at.stage < stage))
      }

      added = List.filled_by(pages.size, page => Position { stop: id, stage, page })
      prove every at: Position {
        if at.stop == id and at.stage == stage and is_screen(plan, at) { added[at.page] == at }
      }

      positions.append(added)
    }
  }

  positions
}

fn script_of(design: Design, plan: Plan) -> Script? {
  proved require plan.format == design.format
  claim (result is not none) == can_export(plan)
  claim if result is some(script) {
    script.is_for(design) and script.always_fits() and script.runs_like(plan)
  }

  claim if result is some(script) { script.is_all_gsm(design.format.inserts) }

  (limit, longest_values) = (design.format.limit, longest_values_of(design.format.inserts))
  positions = positions_in(plan)
  var screens = Map<Text, Entry>()
  for done, at in positions {
    // Each screen that has gone in can be sent, whichever values fill it.
    invariant every _, entry in screens { entry.fits(limit, longest_values) }
    invariant every _, entry in screens { entry.is_all_gsm(design.format.inserts) }
    invariant every earlier in positions[..done] { has_entry_for(screens, plan, earlier) }

    invariant every earlier in positions[..done] {
      screen_in(plan, earlier) is some(shown) and is_ready(shown, plan.format.inserts)
    }

    entry = try entry_for(plan, at, design.format.inserts)
    proof entry_is_gsm(entry, plan, at)
    proof entry_fits(entry, plan, at, longest_values)
    prove every other in positions { key_of(plan, other) != key_of(plan, at) or other == at } by {
      names_differ(plan, other, at)
    }

    screens[name_of(plan, at)] = entry
  }

  Script { code: design.code, limit, longest_values, start: name_of(plan, start), screens }
}

spec fn Script.is_for(self, design: Design) -> Bool {
  @code == design.code
    and @limit == design.format.limit
    and are_the_longest(@longest_values, design.format.inserts)
}

// Returns none if any screen is too long, or has a value of unknown length or a costly character.
pub fn script_for(design: Design) -> Text? {
  claim if design.plan() returns current { (result is not none) == can_export(current) }
  claim if result is some(text) and design.plan() returns current {
    any script: Script {
      json.means(text, script)
        and script.is_for(design)
        and script.always_fits()
        and script.is_all_gsm(design.format.inserts)
        and script.runs_like(current)
    }
  }

  json.pretty(json.encode(try script_of(design, design.plan())))
}

// On each exported screen, the number that's printed beside a label has a reply to that choice.
pub proof fn printed_number_leads_to_its_choice(entry: Entry, plan: Plan, at: Position, row: Int) {
  require is_screen(plan, at)
    and entry.matches(plan, at)
    and plan.stops[at.stop].choice.kind == :menu

  spec page = plan.stops[at.stop].stages[at.stage][at.page]

  require 0 <= row < page.items.size

  spec item = page.items[row]
  claim any option in plan.stops[at.stop].options {
    item.choice == option.choice.id
      and page.screen.lines.get(row + 1) is some(line)
      and line.says(option.number, option.choice.content.label, plan.format.inserts)
      and is_name_of(entry.next("{option.number}"), plan, Position { stop: option.choice.id })
  }

  prove plan.stops[at.stop].options.map(item_for).has(item)
  option = plan.stops[at.stop].options.first_where(it => item_for(it) == item) else return
  session.number_opens_its_choice(plan, at, option)
}
