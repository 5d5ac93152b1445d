// The finished screens, as a file that a gateway's developer can run them from.
import json { Json }
import ./alphabet { is_gsm }
import ./answer { read_back_as, repeatable_at, with_answers }
import ./design { Design }
import ./money
import ./numbering
import ./outline { Choice }
import ./paging { item_for }
import ./phrase { Insert, Value, fill, filled, has_known_length, have_room, room_for, value_of }
import ./plan { Plan }
import ./question { Question, is_answer }
import ./recall { questions_before }
import ./screen { Screen, fits_when_filled }
import ./session { Position, after_reply, is_screen, page_in, question_at, reply, screen_at, start }
import ./wording { are_gsm_or_forms_of, can_be_sent, is_gsm_template, is_gsm_when_filled }
import ./words { Language, Words }

part proofs/gateway

// `replies` gives the screen that each reply leads to. A Digits question has `answer` too, which is
// where any other reply of `fewest` to `most` digits leads. A screen with neither ends the session.
// A Pick one's numbers are among its `replies`, and `options` has the label of each. Either
// kind's answer is kept under its `name`, if it has one. `is_amount` is true or left out, so that a
// design with no amounts has no trace of them.
data Entry {
  choice: Text,
  english: Text,
  swahili: Text,
  replies: Map<Text, Text>,
  name: Text? = none,
  answer: Text? = none,
  fewest: Int? = none,
  most: Int? = none,
  is_amount: Bool? = none,
  options: Map<Text, Words>? = none,
}

data Script {
  code: Text,
  limit: Int,
  longest_values: Map<Text, Int>,
  start: Text,
  screens: Map<Text, Entry>,
}

Script is Json

// A choice's id, and the screen's number among all of that choice's.
spec fn key_of(plan: Plan, at: Position) -> [u8] {
  stages = plan.stops.get(at.stop)?.stages else []
  passed = stages[..at.stage.clamp(0, stages.size)].sum(pages => pages.size)
  signed_decimal(at.stop) + "." + signed_decimal(passed + at.page + 1)
}

fn name_of(plan: Plan, at: Position) -> Text {
  claim result == key_of(plan, at)

  "{at.stop}.{plan.stop(at.stop).screen_number(at.stage, at.page)}"
}

spec fn is_name_of(name: Text?, plan: Plan, at: Position?) -> Bool {
  if name is some(text) { at is some(place) and text == key_of(plan, place) } else { at is none }
}

spec fn screen_in(plan: Plan, at: Position) -> Screen? { page_in(plan, at)?.screen }

// The screen that a gateway goes on to.
spec fn Entry.next(self, digits: Text) -> Text? {
  if @replies.has(digits) {
    @replies.get(digits)
  } else if is_answer(digits)
      and @fewest is some(low)
      and @most is some(high)
      and low <= digits.size <= high {
    @answer
  } else {
    none
  }
}

// It has the handset's lines, and whatever is sent, it goes where the handset does. No typed answer
// is listed as a reply, since a gateway would follow that and not keep it.
spec fn Entry.matches(self, plan: Plan, at: Position) -> Bool {
  opaque

  screen_in(plan, at) is some(shown)
    and @english == shown.unfilled(:english)
    and @swahili == shown.unfilled(:swahili)
    and (every digits: Text {
      is_name_of(@next(digits), plan, after_reply(plan, at, digits))
    })
    and (@answer is none or every digits, _ in @replies { not is_answer(digits) })
}

spec fn are_labels_of(labels: Map<Text, Words>, asked: Question) -> Bool {
  (every at, _ in asked.options { labels.has("{at + 1}") }) and every digits, words in labels {
    any at, option in asked.options {
      digits == "{at + 1}"
        and words.english == option.label.shown(:english)
        and words.swahili == option.label.shown(:swahili)
    }
  }
}

// It has its question's name, and says whether the answer is an amount. A Pick one has each label
// under the number that picks it.
spec fn Entry.keeps_the_answer(self, plan: Plan, at: Position) -> Bool {
  opaque

  asked =
    question_at(plan, at) else return @name is none and @is_amount is none and @options is none
  (if asked.answer_name().is_empty() { @name is none } else { @name == asked.answer_name() })
    and (if asked.kind == :digits and asked.is_amount {
      @is_amount == true
    } else {
      @is_amount is none
    })
    and (@options is not none) == (asked.kind == :pick_one)
    and (if @options is some(labels) { are_labels_of(labels, asked) })
}

// A value whose name isn't listed may be of any length.
spec fn are_within(values: [Value], longest_values: Map<Text, Int>) -> Bool {
  every value in values {
    if longest_values.get(value.name) is some(most) { value.text.char_count() <= most }
  }
}

// It's digits that the question accepts, as they're read back, or one of its labels with these
// values filled in.
spec fn could_answer(text: Str, asked: Question, values: [Value], language: Language) -> Bool {
  if asked.kind == :digits {
    return any digits: List<u8> {
      asked.accepts(digits) and text == read_back_as(digits, asked)
    }
  }

  any option in asked.options { text == filled(option.label.shown(language), values) }
}

// Each value that has the name of one of these questions is an answer to it.
spec fn are_answers_to(values: [Value], questions: [Question], language: Language) -> Bool {
  every value in values {
    every asked in questions {
      value.name.is_empty()
        or value.name != asked.answer_name()
        or could_answer(value.text, asked, values, language)
    }
  }
}

spec fn Entry.text(self, language: Language) -> [u8] {
  if language == :english { @english } else { @swahili }
}

spec fn Entry.fits(self, limit: Int, longest_values: Map<Text, Int>, earlier: [Question]) -> Bool {
  opaque

  every language: Language {
    every values: List<Value> {
      if are_within(values, longest_values) and are_answers_to(values, earlier, language) {
        filled(@text(language), values).char_count() <= limit
      }
    }
  }
}

spec fn all_fit(
  screens: Map<Text, Entry>,
  limit: Int,
  longest_values: Map<Text, Int>,
  plan: Plan,
) -> Bool {
  every name, entry in screens {
    any at: Position {
      is_screen(plan, at)
        and name == key_of(plan, at)
        and entry.fits(limit, longest_values, questions_before(plan, at))
    }
  }
}

spec fn stays_gsm(template: [u8], inserts: [Insert]) -> Bool {
  opaque

  every values: List<Value> {
    if are_gsm_or_forms_of(values, inserts) { is_gsm(filled(template, values)) }
  }
}

// Its labels are covered too, so an answer that's made from one is in the alphabet.
spec fn Entry.is_all_gsm(self, inserts: [Insert]) -> Bool {
  opaque

  stays_gsm(@english, inserts)
    and stays_gsm(@swahili, inserts)
    and if @options is some(labels) {
      every _, words in labels {
        stays_gsm(words.english, inserts) and stays_gsm(words.swahili, inserts)
      }
    }
}

spec fn Script.is_all_gsm(self, inserts: [Insert]) -> Bool {
  every _, entry in @screens { entry.is_all_gsm(inserts) }
}

spec fn has_entry_for(screens: Map<Text, Entry>, plan: Plan, at: Position) -> Bool {
  any name, entry in screens {
    name == key_of(plan, at) and entry.matches(plan, at) and entry.keeps_the_answer(plan, at)
  }
}

spec fn Script.runs_like(self, plan: Plan) -> Bool {
  @start == key_of(plan, session.start) and every at: Position {
    if is_screen(plan, at) { has_entry_for(@screens, plan, at) }
  }
}

spec fn are_the_longest(longest_values: Map<Text, Int>, inserts: [Insert]) -> Bool {
  every name: Text { longest_values.get(name) == room_for(name, inserts) }
}

// It fits, the length of each value is known, and it has no costly character.
spec fn is_ready(shown: Screen, inserts: [Insert]) -> Bool {
  shown.can_be_exported()
    and is_gsm_template(shown.unfilled(:english), inserts)
    and is_gsm_template(shown.unfilled(:swahili), inserts)
}

// No answer has the name of a value, or of another of its service's answers.
spec fn has_clear_names(questions: [Question], inserts: [Insert]) -> Bool {
  every at, asked in questions {
    asked.answer_name().is_empty()
      or ((every insert in inserts { insert.name != asked.answer_name() })
        and every earlier in 0..at { questions[earlier].answer_name() != asked.answer_name() })
  }
}

// A label is also sent by itself, when it's repeated.
spec fn has_ready_labels(asked: Question, inserts: [Insert]) -> Bool {
  asked.kind != :pick_one or every option in asked.options {
    every language: Language {
      has_known_length(option.label.shown(language), inserts)
        and is_gsm_template(option.label.shown(language), inserts)
    }
  }
}

spec fn has_ready_answers(choice: Choice, inserts: [Insert]) -> Bool {
  opaque

  choice.kind == :menu
    or (has_clear_names(choice.content.questions, inserts)
      and every asked in choice.content.questions { has_ready_labels(asked, inserts) })
}

spec fn can_export(plan: Plan) -> Bool {
  (every _, stop in plan.stops { has_ready_answers(stop.choice, plan.format.inserts) })
    and every at: Position {
      if screen_in(plan, at) is some(shown) { is_ready(shown, plan.format.inserts) }
    }
}

fn can_send_labels(asked: Question, inserts: [Insert]) -> Bool {
  claim result == has_ready_labels(asked, inserts)

  if asked.kind != :pick_one { return true }
  for option in asked.options {
    (english, swahili) = (option.label.shown(:english), option.label.shown(:swahili))
    if not (fill(english, inserts).is_measured and can_be_sent(english, inserts)) { return false }
    if not (fill(swahili, inserts).is_measured and can_be_sent(swahili, inserts)) { return false }
  }

  true
}

fn can_repeat_answers(choice: Choice, inserts: [Insert]) -> Bool {
  claim result == has_ready_answers(choice, inserts)

  if choice.kind == :menu { return true }
  questions = choice.content.questions
  for at, asked in questions {
    name = asked.answer_name()
    is_taken =
      inserts.any(it => it.name == name) or questions[..at].any(it => it.answer_name() == name)
    if is_taken and not name.is_empty() { return false }
    if not can_send_labels(asked, inserts) { return false }
  }

  true
}

fn longest_values_of(inserts: [Insert]) -> Map<Text, Int> {
  claim are_the_longest(result, inserts)

  var longest = Map<Text, Int>()
  for done, insert in inserts {
    invariant every name, most in longest { room_for(name, inserts) == most }
    invariant every earlier in inserts[..done] { longest.has(earlier.name) }

    value = value_of(insert.name, inserts) else panic("an insert has this name")
    longest[insert.name] = value.longest.char_count()
  }

  longest
}

fn replies_at(plan: Plan, at: Position, numbers: [Int]) -> Map<Text, Text> {
  proved require is_screen(plan, at)
  claim every digits, name in result { is_name_of(name, plan, after_reply(plan, at, digits)) }
  claim every digits, _ in result {
    any number in numbers { digits == "{number}" }
  }

  claim every number in numbers {
    result.has("{number}") or after_reply(plan, at, "{number}") is none
  }

  var replies = Map<Text, Text>()
  for number in numbers {
    if reply(plan, at, "{number}") is some(next) { replies["{number}"] = name_of(plan, next) }
  }

  replies
}

fn labels_by_number(asked: Question) -> Map<Text, Words> {
  claim are_labels_of(result, asked)

  var labels = Map<Text, Words>()
  for at, option in asked.options {
    labels["{at + 1}"] = Words(option.label.shown(:english), option.label.shown(:swahili))
  }

  labels
}

fn entry_for(plan: Plan, at: Position, inserts: [Insert]) -> Entry? {
  proved require is_screen(plan, at) and inserts == plan.format.inserts
  claim if result is some(entry) { entry.matches(plan, at) and entry.keeps_the_answer(plan, at) }
  claim (result is not none)
    == (screen_in(plan, at) is some(shown) and is_ready(shown, plan.format.inserts))

  english = try screen_at(plan, at).template(:english)
  swahili = try screen_at(plan, at).template(:swahili)
  if not (can_be_sent(english, inserts) and can_be_sent(swahili, inserts)) { return none }

  stop = plan.stop(at.stop)
  asked = question_at(plan, at)
  var numbers = if asked is some(it) {
    it.numbers()
  } else {
    stop.options.map(option => option.number)
  }

  if at.page < stop.stages[at.stage].size - 1 { numbers.push(numbering.more) }
  numbers.push(numbering.back)

  typed = if asked?.kind == :digits { asked } else { none }
  replies = replies_at(plan, at, numbers)
  proof no_reply_is_missing(plan, at, numbers, replies)
  Entry {
    choice: stop.choice.name(),
    english,
    swahili,
    replies,
    name: if asked is some(it) and not it.answer_name().is_empty() {
      it.answer_name()
    } else {
      none
    },
    answer: typed.map(_ => name_of(plan, Position { stop: at.stop, stage: at.stage + 1 })),
    fewest: typed?.fewest,
    most: typed?.most,
    is_amount: if typed?.is_amount == true { true } else { none },
    options: if asked is some(it) and it.kind == :pick_one { labels_by_number(it) } else { none },
  }
}

fn positions_in(plan: Plan) -> List<Position> {
  claim every at: Position { result.has(at) == is_screen(plan, at) }

  var positions = List<Position>()
  for id, stop in plan.stops {
    invariant every at: Position {
      positions.has(at) == (is_screen(plan, at) and not _rest.has(at.stop))
    }

    spec earlier = positions
    for stage, pages in stop.stages {
      invariant every at: Position {
        positions.has(at)
          == (earlier.has(at) or (is_screen(plan, at) and at.stop == id and at.stage < stage))
      }

      added = List.filled_by(pages.size, page => Position { stop: id, stage, page })
      prove every at: Position {
        if at.stop == id and at.stage == stage and is_screen(plan, at) { added[at.page] == at }
      }

      positions.append(added)
    }
  }

  positions
}

fn script_of(design: Design, plan: Plan) -> Script? {
  proved require plan.format == design.format
  claim (result is not none) == can_export(plan)
  claim if result is some(script) {
    script.is_for(design)
      and all_fit(script.screens, script.limit, script.longest_values, plan)
      and script.runs_like(plan)
  }

  claim if result is some(script) { script.is_all_gsm(design.format.inserts) }

  for _, stop in plan.stops {
    if not can_repeat_answers(stop.choice, design.format.inserts) { return none }
  }

  (limit, longest_values) = (design.format.limit, longest_values_of(design.format.inserts))
  positions = positions_in(plan)
  var screens = Map<Text, Entry>()
  for done, at in positions {
    // Each screen that has gone in can be sent, whichever values and answers fill it.
    invariant all_fit(screens, limit, longest_values, plan)
    invariant every _, entry in screens { entry.is_all_gsm(design.format.inserts) }
    invariant every earlier in positions[..done] { has_entry_for(screens, plan, earlier) }

    invariant every earlier in positions[..done] {
      screen_in(plan, earlier) is some(shown) and is_ready(shown, plan.format.inserts)
    }

    entry = try entry_for(plan, at, design.format.inserts)
    proof entry_is_gsm(entry, plan, at)
    proof entry_fits(entry, plan, at, longest_values)
    prove every other in positions { key_of(plan, other) != key_of(plan, at) or other == at } by {
      names_differ(plan, other, at)
    }

    screens[name_of(plan, at)] = entry
  }

  Script { code: design.code, limit, longest_values, start: name_of(plan, start), screens }
}

spec fn Script.is_for(self, design: Design) -> Bool {
  @code == design.code
    and @limit == design.format.limit
    and are_the_longest(@longest_values, design.format.inserts)
}

// Returns none if any screen is too long, or has a value of unknown length or a costly character,
// or if an answer's name means something else too.
pub fn script_for(design: Design) -> Text? {
  claim if design.plan() returns current { (result is not none) == can_export(current) }
  claim if result is some(text) and design.plan() returns current {
    any script: Script {
      json.means(text, script)
        and script.is_for(design)
        and all_fit(script.screens, script.limit, script.longest_values, current)
        and script.is_all_gsm(design.format.inserts)
        and script.runs_like(current)
    }
  }

  json.pretty(json.encode(try script_of(design, design.plan())))
}

// On each exported screen, the number that's printed beside a label has a reply to that choice.
pub proof fn printed_number_leads_to_its_choice(entry: Entry, plan: Plan, at: Position, row: Int) {
  require is_screen(plan, at)
    and entry.matches(plan, at)
    and plan.stops[at.stop].choice.kind == :menu

  spec page = plan.stops[at.stop].stages[at.stage][at.page]

  require 0 <= row < page.items.size

  spec item = page.items[row]
  claim any option in plan.stops[at.stop].options {
    item.choice == option.choice.id
      and page.screen.lines.get(row + 1) is some(line)
      and line.says(option.number, option.choice.content.label, plan.format.inserts)
      and is_name_of(entry.next("{option.number}"), plan, Position { stop: option.choice.id })
  }

  prove plan.stops[at.stop].options.map(item_for).has(item)
  option = plan.stops[at.stop].options.first_where(it => item_for(it) == item) else return
  session.number_opens_its_choice(plan, at, option)
}
