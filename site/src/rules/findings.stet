// What the designer should look at before the menus go live.
import extra/viewers
import ./alphabet { costly_in }
import ./design { Design }
import ./journey { Journey, Pace }
import ./outline { Choice, Content, Id }
import ./paging { Format }
import ./phrase { Insert }
import ./plan { Plan, Stop }
import ./standing { standing_of }
import ./template { Template }
import ./texts { ChoiceText, StandardText, choice_words, standard_words, texts_of, words_shown_by }
import ./wording { costly_in_value, known_names, names_used_in, own_words }
import ./words { Language, Words }

// A fault stops the screens from being exported, and a danger hurts some customers.
pub table Severity | tone: Literal {
  fault            | "danger"
  danger           | "danger"
  warning          | "warning"
}

// Where it can be mended.
pub type Place = choice(Id) | shortcuts | settings

pub data Finding { severity: Severity, place: Place, title: Text, detail: Text }

pub fn Finding.is_about(self, id: Id) -> Bool { @place == :choice(id) }

// As in "<U+00A0>". The library leaves spaces as they are.
fn made_visible(character: Char) -> Text {
  if character.is_space() { return "<U+{Int(character).hex(4).upper_ascii()}>" }
  viewers.escape_invisible("{character}")
}

type Remark = (Severity, Text)

fn wording_remarks(texts: [Words], known: [Text]) -> List<Remark> {
  var remarks = List<Remark>()
  for words in texts.filter(it => not it.is_blank()) {
    for language in Language.all {
      if words.written(language).is_blank() {
        remarks.push_unique((:warning, "Some {language.title} is missing."))
      }

      template = Template(words.written(language))
      for name in template.unknown_names(known) {
        remarks.push_unique(
          (:fault, "\{{name}} isn't an inserted value, so its length is unknown.")
        )
      }

      if template.has_unclosed_brace() {
        remarks.push_unique((:fault, `A { has no } to close it.`))
      }
    }
  }

  remarks
}

// This goes by what's shown, which has no spaces round it, and may be the other language's words.
fn character_remarks(texts: [Words], known: [Text], inserts: [Insert]) -> List<Remark> {
  shown = texts.flat_map(words => Language.all.map(language => Text(words.shown(language))))
  own = shown.flat_map(template => costly_in(own_words(template, known)))
  var remarks = List<Remark>()
  if not own.is_empty() { remarks.push(costly_remark("It", own)) }
  used = names_used_in(texts)
  for insert in inserts.filter(it => used.has(it.name)) {
    costly = costly_in_value(insert)
    if not costly.is_empty() {
      remarks.push_unique(costly_remark("The value \{{insert.name}}", costly))
    }
  }

  remarks
}

fn costly_remark(subject: Str, costly: [Char]) -> Remark {
  var named = List<Text>()
  for character in costly { named.push_unique(made_visible(character)) }
  (:fault, "{subject} has characters outside the basic GSM alphabet: {named.join(" ")}")
}

// Only the longest screen is reported, since a long heading would spoil them all.
fn length_remark(stop: Stop, language: Language) -> Remark? {
  pages = stop.stages.flat_map(stage => stage.filter(page => not page.screen.fits()))
  longest = try pages.max_by(page => page.screen.length(language))
  excess = longest.screen.length(language) - longest.screen.limit
  if excess <= 0 { return none }

  which = if longest.items is [only] { "The screen with option {only.number}" } else { "A screen" }

  amount = excess.with_noun("character", "characters")
  (:fault, "{which} is {amount} too long in {language.title}.")
}

// A name has to mean one thing, and can't be used until its question has been answered.
fn naming_remarks(content: Content, inserts: [Insert]) -> List<Remark> {
  var remarks = List<Remark>()
  for index, asked in content.questions {
    name = asked.answer_name()
    if name.is_empty() { continue }

    if inserts.any(insert => insert.name == name) {
      remarks.push((:fault, "Question {index + 1} is named {name}, and so is a value in Settings."))
    } else if content.questions[..index].find_where(it => it.answer_name() == name) is some(first) {
      remarks.push((:fault, "Questions {first + 1} and {index + 1} are both named {name}."))
    } else if is_used_too_soon(name, content, index) {
      remarks.push(
        (
          :fault,
          "\{{name}} can only be used in the words of the questions after question {index + 1}, and in the last message.",
        )
      )
    }
  }

  remarks
}

fn may_repeat_answer(text: ChoiceText, index: Int) -> Bool {
  match text {
    :label | :option(_, _) => false
    :prompt(question) => question > index
    :message => true
  }
}

fn is_used_too_soon(name: Str, content: Content, index: Int) -> Bool {
  too_soon = texts_of(content).filter(text => not may_repeat_answer(text, index))
  names_used_in(too_soon.map(text => choice_words(content, text))).has(name)
}

fn empty_menu_remarks(stop: Stop) -> List<Remark> {
  is_empty = stop.choice.kind == :menu and stop.options.is_empty()
  if is_empty { [(:fault, "It has no choices yet.")] } else { [] }
}

// The words and the options that haven't been written yet. The main menu needs no label.
fn blank_remarks(choice: Choice) -> List<Remark> {
  var remarks = List<Remark>()
  content = choice.content
  if choice.parent is not none and content.label.is_blank() {
    remarks.push((:fault, "It has no label."))
  }

  if content.questions.any(asked => asked.prompt.is_blank()) {
    remarks.push((:fault, "A question has no words."))
  }

  for index, asked in content.questions {
    if not asked.can_be_answered() {
      remarks.push((:fault, "Question {index + 1} has no options yet."))
    }

    if asked.labels().find_where(label => label.is_blank()) is some(at) {
      remarks.push((:fault, "Option {at + 1} of question {index + 1} has no label."))
    }
  }

  remarks
}

fn stop_remarks(stop: Stop, inserts: [Insert]) -> List<Remark> {
  (content, is_service) = (stop.choice.content, stop.choice.kind == :service)
  known = known_names(inserts, if is_service { content.questions } else { [] })
  texts = words_shown_by(content)

  var remarks = Language.all.filter_map(language => length_remark(stop, language))
  remarks.append(empty_menu_remarks(stop))
  remarks.append(blank_remarks(stop.choice))
  if is_service { remarks.append(naming_remarks(content, inserts)) }
  remarks.append(wording_remarks(texts, known))
  remarks.append(character_remarks(texts, known, inserts))
  remarks
}

fn standard_remarks(text: StandardText, format: Format) -> List<Remark> {
  (words, known) = (standard_words(format, text), known_names(format.inserts, []))
  var remarks = wording_remarks([words], known) + character_remarks([words], known, format.inserts)
  if words.is_blank() {
    remarks.push((:fault, if text.is_message { "It has no words." } else { "It has no label." }))
  }

  remarks
}

fn format_findings(format: Format) -> List<Finding> {
  var found = List<Finding>()
  for text in StandardText.all {
    for (severity, detail) in standard_remarks(text, format) {
      found.push(Finding { severity, place: :settings, title: text.title, detail })
    }
  }

  for at, insert in format.inserts {
    if insert.name.is_blank() {
      title = "Value {at + 1}"
      found.push(Finding { severity: :fault, place: :settings, title, detail: "It has no name." })
    } else if insert.longest.is_blank() {
      detail = "It has no longest value, so its length is unknown."
      found.push(Finding { severity: :fault, place: :settings, title: "\{{insert.name}}", detail })
    }
  }

  found
}

fn timing_finding(journey: Journey, pace: Pace) -> Finding? {
  (severity, verdict) = match journey.risk(pace) {
    :safe => return none
    :tight => (Severity.warning, "Little time to spare")
    :times_out => (Severity.danger, "Likely to time out")
  }

  language = journey.slower_language(pace)
  detail = "{verdict}: {journey.seconds(language, pace)} s of {pace.session_seconds} s in {language.title}."
  Finding { severity, place: :choice(journey.service.id), title: journey.service.name(), detail }
}

// The most serious come first.
pub fn review(design: Design, plan: Plan, journeys: [Journey]) -> List<Finding> {
  var found = List<Finding>()
  for id, stop in plan.stops {
    for (severity, detail) in stop_remarks(stop, design.format.inserts) {
      found.push(Finding { severity, place: :choice(id), title: stop.choice.name(), detail })
    }
  }

  found.append(format_findings(design.format))
  for broken in standing_of(design, plan).broken {
    title = broken.printed()
    detail =
      "Advertised for {broken.target_name(plan)}, but it {broken.outcome(design.code, plan)}."
    found.push(Finding { severity: :danger, place: :shortcuts, title, detail })
  }

  found.append(journeys.filter_map(journey => timing_finding(journey, design.pace)))
  found.sorted_by(finding => Int(finding.severity))
}
