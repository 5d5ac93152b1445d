// What the designer should look at before the menus go live.
import ./design { Design }
import ./journey { Journey, Pace }
import ./outline { Id }
import ./paging { Format }
import ./phrase { unknown_names }
import ./plan { Plan, Stop }
import ./shortcut { dial_string }
import ./words { Language, Words }

// A fault stops the screens from being exported, and a danger hurts some customers.
pub type Severity = fault | danger | warning

// Where it can be mended.
pub type Place = choice(Id) | shortcuts | settings

pub data Finding { severity: Severity, place: Place, title: Text, detail: Text }

pub fn Finding.is_about(self, id: Id) -> Bool { @place == :choice(id) }

// Any other character costs two, or makes the network send the whole screen in a wider encoding.
const gsm_alphabet = "@£$¥èéùìòÇ\nØø\rÅåΔ_ΦΓΛΩΠΨΣΘΞÆæßÉ !\"#¤%&'()*+,-./0123456789:;<=>?"
  + "¡ABCDEFGHIJKLMNOPQRSTUVWXYZÄÖÑÜ§¿abcdefghijklmnopqrstuvwxyzäöñüà"

type Remark = (Severity, Text)

fn wording_remarks(texts: [Words], format: Format) -> List<Remark> {
  var remarks = List<Remark>(), costly = List<Text>()
  for words in texts.filter(it => not it.is_blank()) {
    for language in Language.all {
      template = words.written(language)
      if template.is_blank() {
        remarks.push_unique((:warning, "Some {language.title} is missing."))
      }

      for name in unknown_names(template, format.inserts) {
        remarks.push_unique(
          (:fault, "\{{name}} isn't an inserted value, so its length is unknown.")
        )
      }

      filled = phrase.fill(template, format.inserts)
      for character in (filled.typical + filled.longest).chars {
        if not gsm_alphabet.contains("{character}") { costly.push_unique("{character}") }
      }
    }
  }

  // The braces of an unknown value have been reported already.
  if remarks.any(remark => remark.0 == :fault) { costly.retain(it => not `{}`.contains(it)) }
  if not costly.is_empty() {
    remarks.push((:warning, "Networks count these as more than one character: {costly.join(" ")}"))
  }

  remarks
}

fn stop_remarks(stop: Stop, format: Format) -> List<Remark> {
  var remarks = List<Remark>()
  for language in Language.all {
    excess = (stop.pages.map(page => page.screen.length(language)).max() else 0) - format.limit
    if excess > 0 {
      remarks.push(
        (
          :fault,
          "A screen is {excess.with_noun("character", "characters")} too long in {language.title}.",
        )
      )
    }
  }

  content = stop.choice.content
  prompts = content.questions.map(question => question.prompt)
  if stop.choice.kind == :menu and stop.options.is_empty() {
    remarks.push((:fault, "It has no choices yet."))
  }

  if stop.choice.parent is not none and content.label.is_blank() {
    remarks.push((:fault, "It has no label."))
  }

  if prompts.any(prompt => prompt.is_blank()) { remarks.push((:fault, "A question has no words.")) }
  remarks + wording_remarks([content.label, content.message] + prompts, format)
}

fn timing_finding(journey: Journey, pace: Pace) -> Finding? {
  (severity, verdict) = match journey.risk(pace) {
    :safe => return none
    :tight => (Severity.warning, "Little time to spare")
    :times_out => (Severity.danger, "Likely to time out")
  }

  language = journey.slower_language(pace)
  detail = "{verdict}: {journey.seconds(language, pace)} s of {pace.session_seconds} s in {language.title}."
  Finding { severity, place: :choice(journey.service.id), title: journey.service.name(), detail }
}

// The most serious come first.
pub fn review(design: Design, plan: Plan, journeys: [Journey]) -> List<Finding> {
  var found = List<Finding>()
  for id, stop in plan.stops {
    for (severity, detail) in stop_remarks(stop, design.format) {
      found.push(Finding { severity, place: :choice(id), title: stop.choice.name(), detail })
    }
  }

  for (title, words) in [("Back", design.format.back), ("More", design.format.more)] {
    var remarks = wording_remarks([words], design.format)
    if words.is_blank() { remarks.push((:fault, "It has no label.")) }
    for (severity, detail) in remarks {
      found.push(Finding { severity, place: :settings, title, detail })
    }
  }

  for broken in design.shortcuts.filter(it => not it.works(plan)) {
    title = dial_string(design.code, broken.digits)
    detail = "Advertised for {broken.target_name(plan)}, but it {broken.outcome(plan)}."
    found.push(Finding { severity: :danger, place: :shortcuts, title, detail })
  }

  found.append(journeys.filter_map(journey => timing_finding(journey, design.pace)))
  found.sorted_by(finding => Int(finding.severity))
}
