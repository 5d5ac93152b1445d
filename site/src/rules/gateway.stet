// The finished screens, as a file that a gateway's developer can run them from.
import json { Json }
import ./alphabet { is_gsm }
import ./answer { read_back_as, repeatable_at, with_answers }
import ./design { Design }
import ./money
import ./numbering
import ./outline { Choice }
import ./paging { Format, item_for }
import ./phrase { Insert, Value, fill, filled, has_known_length, have_room, room_for, value_of }
import ./plan { Plan }
import ./question { Question, is_answer }
import ./recall { questions_before }
import ./screen { Screen, fits_when_filled }
import ./session { Position, after_reply, is_screen, page_in, question_at, reply, screen_at, start }
import ./wording { are_gsm_or_forms_of, can_be_sent, is_gsm_template, is_gsm_when_filled }
import ./words { Language, Words }

part specs/gateway, proofs/gateway

// `replies` gives the screen that each reply leads to. A Digits question has `answer` too, which is
// where any other reply of `fewest` to `most` digits leads. A screen with neither ends the session.
// A Pick one's numbers are among its `replies`, and `options` has the label of each. Either
// kind's answer is kept under its `name`, if it has one. `is_amount` is true or left out, so that a
// design with no amounts has no trace of them.
data Entry {
  choice: Text,
  english: Text,
  swahili: Text,
  replies: Map<Text, Text>,
  name: Text? = none,
  answer: Text? = none,
  fewest: Int? = none,
  most: Int? = none,
  is_amount: Bool? = none,
  options: Map<Text, Words>? = none,
}

data Script {
  code: Text,
  limit: Int,
  longest_values: Map<Text, Int>,
  start: Text,
  screens: Map<Text, Entry>,
}

Script is Json

// Returns none if any screen is too long, or has a value of unknown length or a costly character,
// or if an answer's name means something else too.
pub fn script_for(design: Design) -> Text? {
  claim if design.plan() returns current { (result is not none) == can_export(current) }
  claim if result is some(text) and design.plan() returns current {
    any script: Script {
      json.means(text, script)
        and script.is_for(design.code, design.format)
        and all_fit(script.screens, script.limit, script.longest_values, current)
        and script.is_all_gsm(design.format.inserts)
        and script.runs_like(current)
    }
  }

  json.pretty(json.encode(try script_of(design.code, design.plan())))
}

fn script_of(code: Str, plan: Plan) -> Script? {
  claim (result is not none) == can_export(plan)
  claim if result is some(script) {
    script.is_for(code, plan.format)
      and all_fit(script.screens, script.limit, script.longest_values, plan)
      and script.runs_like(plan)
  }

  claim if result is some(script) { script.is_all_gsm(plan.format.inserts) }

  for _, stop in plan.stops {
    if not has_clear_names_and_sendable_labels(stop.choice, plan.format.inserts) { return none }
  }

  (limit, longest_values) = (plan.format.limit, longest_values_of(plan.format.inserts))
  positions = positions_in(plan)
  var screens = Map<Text, Entry>()
  for done, at in positions {
    // Each screen that has gone in can be sent, whichever values and answers fill it.
    invariant all_fit(screens, limit, longest_values, plan)
    invariant every _, entry in screens { entry.is_all_gsm(plan.format.inserts) }
    invariant every earlier in positions[..done] { has_entry_for(screens, plan, earlier) }

    invariant every earlier in positions[..done] {
      screen_in(plan, earlier) is some(shown) and is_ready(shown, plan.format.inserts)
    }

    entry = try entry_for(plan, at)
    proof entry_is_gsm(entry, plan, at)
    proof entry_fits(entry, plan, at, longest_values)
    prove every other in positions { key_of(plan, other) != key_of(plan, at) or other == at } by {
      names_differ(plan, other, at)
    }

    screens[name_of(plan, at)] = entry
  }

  Script { code, limit, longest_values, start: name_of(plan, start), screens }
}

fn entry_for(plan: Plan, at: Position) -> Entry? {
  proved require is_screen(plan, at)
  claim if result is some(entry) { entry.matches(plan, at) and entry.keeps_the_answer(plan, at) }
  claim (result is not none)
    == (screen_in(plan, at) is some(shown) and is_ready(shown, plan.format.inserts))

  inserts = plan.format.inserts
  english = try screen_at(plan, at).template(:english)
  swahili = try screen_at(plan, at).template(:swahili)
  if not (can_be_sent(english, inserts) and can_be_sent(swahili, inserts)) { return none }

  stop = plan.stop(at.stop)
  asked = question_at(plan, at)
  var numbers = if asked is some(it) {
    it.numbers()
  } else {
    stop.options.map(option => option.number)
  }

  if at.page < stop.stages[at.stage].size - 1 { numbers.push(numbering.more) }
  numbers.push(numbering.back)

  typed = if asked?.kind == :digits { asked } else { none }
  replies = replies_at(plan, at, numbers)
  proof no_reply_is_missing(plan, at, numbers, replies)
  Entry {
    choice: stop.choice.name(),
    english,
    swahili,
    replies,
    name: if asked is some(it) and not it.answer_name().is_empty() {
      it.answer_name()
    } else {
      none
    },
    answer: typed.map(_ => name_of(plan, Position { stop: at.stop, stage: at.stage + 1 })),
    fewest: typed?.fewest,
    most: typed?.most,
    is_amount: if typed?.is_amount == true { true } else { none },
    options: if asked is some(it) and it.kind == :pick_one { labels_by_number(it) } else { none },
  }
}

fn name_of(plan: Plan, at: Position) -> Text {
  claim result == key_of(plan, at)

  "{at.stop}.{plan.stop(at.stop).screen_number(at.stage, at.page)}"
}

fn replies_at(plan: Plan, at: Position, numbers: [Int]) -> Map<Text, Text> {
  proved require is_screen(plan, at)
  claim every digits, name in result { is_name_of(name, plan, after_reply(plan, at, digits)) }
  claim every digits, _ in result {
    any number in numbers { digits == "{number}" }
  }

  claim every number in numbers {
    result.has("{number}") or after_reply(plan, at, "{number}") is none
  }

  var replies = Map<Text, Text>()
  for number in numbers {
    if reply(plan, at, "{number}") is some(next) { replies["{number}"] = name_of(plan, next) }
  }

  replies
}

fn labels_by_number(asked: Question) -> Map<Text, Words> {
  claim are_labels_of(result, asked)

  var labels = Map<Text, Words>()
  for at, option in asked.options {
    labels["{at + 1}"] = Words(option.label.shown(:english), option.label.shown(:swahili))
  }

  labels
}

fn positions_in(plan: Plan) -> List<Position> {
  claim every at: Position { result.has(at) == is_screen(plan, at) }

  var positions = List<Position>()
  for id, stop in plan.stops {
    invariant every at: Position {
      positions.has(at) == (is_screen(plan, at) and not _rest.has(at.stop))
    }

    spec earlier = positions
    for stage, pages in stop.stages {
      invariant every at: Position {
        positions.has(at)
          == (earlier.has(at) or (is_screen(plan, at) and at.stop == id and at.stage < stage))
      }

      added = List.filled_by(pages.size, page => Position { stop: id, stage, page })
      prove every at: Position {
        if at.stop == id and at.stage == stage and is_screen(plan, at) { added[at.page] == at }
      }

      positions.append(added)
    }
  }

  positions
}

fn longest_values_of(inserts: [Insert]) -> Map<Text, Int> {
  claim are_the_longest(result, inserts)

  var longest = Map<Text, Int>()
  for done, insert in inserts {
    invariant every name, most in longest { room_for(name, inserts) == most }
    invariant every earlier in inserts[..done] { longest.has(earlier.name) }

    value = value_of(insert.name, inserts) else panic("an insert has this name")
    longest[insert.name] = value.longest.char_count()
  }

  longest
}

fn has_clear_names_and_sendable_labels(choice: Choice, inserts: [Insert]) -> Bool {
  claim result == has_ready_answers(choice, inserts)

  questions = choice.content.questions
  choice.kind == :menu
    or (not has_clashing_name(questions, inserts)
      and questions.all(asked => can_send_labels(asked, inserts)))
}

fn has_clashing_name(questions: [Question], inserts: [Insert]) -> Bool {
  claim result == not has_clear_names(questions, inserts)

  for at, asked in questions {
    name = asked.answer_name()
    is_taken =
      inserts.any(it => it.name == name) or questions[..at].any(it => it.answer_name() == name)
    if is_taken and not name.is_empty() { return true }
  }

  false
}

fn can_send_labels(asked: Question, inserts: [Insert]) -> Bool {
  claim result == has_ready_labels(asked, inserts)

  if asked.kind != :pick_one { return true }
  for option in asked.options {
    (english, swahili) = (option.label.shown(:english), option.label.shown(:swahili))
    if not (fill(english, inserts).is_measured and can_be_sent(english, inserts)) { return false }
    if not (fill(swahili, inserts).is_measured and can_be_sent(swahili, inserts)) { return false }
  }

  true
}
