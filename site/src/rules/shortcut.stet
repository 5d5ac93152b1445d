// A shortcut is a code such as *384*55*2*1#, which dials the service and replies 2 and then 1.
import json { Json }
import ./numbering { Option, slots_in }
import ./outline { Choice, Id, Outline }
import ./plan { Plan, has_a_page_for, option_has_a_stop }
import ./question { is_digits }
import ./session { Position, after_replies, after_reply, follow }

part proofs/shortcut

// `name` is what the target was called when it was advertised, and `place` says where that was.
pub data Shortcut {
  key id: Int,
  target: Id,
  // The service code that it was advertised with. A design that's being read may leave it out.
  code: Text = "",
  replies: List<Text>,
  name: Text,
  place: Text = "",
}

// Saved designs keep the name that this field had at first.
pub Shortcut is Json { replies as "digits" }

pub fn Shortcut.printed(self) -> Text { dial_string(@code, @replies) }

// What dialing it sends to the service at `code`. One service code can begin with another, so after
// a change of code it may still send something, and not its own replies.
pub fn Shortcut.sent_to(self, code: Str) -> List<Text>? { read_replies(code, @printed()) }

// Where the handset goes when it's dialed just as it's printed.
pub spec fn Shortcut.leads_to(self, code: Str, plan: Plan) -> Position? {
  after_replies(plan, try @sent_to(code))
}

// Dialing it shows the first screen of the choice that it was advertised for.
pub spec fn Shortcut.opens_target(self, code: Str, plan: Plan) -> Bool {
  @leads_to(code, plan) == Position { stop: @target }
}

pub fn Shortcut.dialed(self, code: Str, plan: Plan) -> Position? {
  claim result == @leads_to(code, plan)

  follow(plan, try @sent_to(code))
}

pub fn Shortcut.works(self, code: Str, plan: Plan) -> Bool {
  claim result == @opens_target(code, plan)

  @dialed(code, plan) == Position { stop: @target }
}

// The choice that dialing it leads into, on any of its screens.
pub spec fn Shortcut.leads_into(self, code: Str, plan: Plan) -> Id? { @leads_to(code, plan)?.stop }

// It sends neither More nor Back, which depend on where the screens break.
pub fn Shortcut.is_direct(self, code: Str) -> Bool {
  replies = @sent_to(code) else return true
  replies.all(sent => sent != "{numbering.more}" and sent != "{numbering.back}")
}

// No change to the words, the questions, the values or the limit can break a direct shortcut.
pub proof fn wording_breaks_no_direct_shortcut(it: Shortcut, code: Str, before: Plan, after: Plan) {
  require it.is_direct(code) and before.outline.is_arranged_like(after.outline)
  claim if it.opens_target(code, before) { it.opens_target(code, after) }

  if it.sent_to(code) is some(replies) { numbers_lead_alike(before, after, replies) }
}

// Nor can it bring a dead one back, unless a question comes to take one of its replies as an
// answer.
pub proof fn wording_revives_no_direct_shortcut(
  it: Shortcut,
  code: Str,
  before: Plan,
  after: Plan,
) {
  require it.is_direct(code) and before.outline.is_arranged_like(after.outline)
  require before.outline.asks_like(after.outline)
  claim if it.leads_to(code, before) is none { it.leads_to(code, after) is none }

  if it.sent_to(code) is some(replies) { answers_lead_alike(after, before, replies) }
}

pub fn Shortcut.target_name(self, plan: Plan) -> Text {
  plan.outline.get(@target)?.name() else "{@name} (deleted)"
}

// Says what dialing it does, in words that follow the code.
pub fn Shortcut.outcome(self, code: Str, plan: Plan) -> Text {
  if @sent_to(code) is none { return "has the wrong service code" }
  at = @dialed(code, plan) else return "leads nowhere"
  name = plan.stop(at.stop).choice.name()
  if at.is_opening() { "opens {name}" } else { "lands partway through {name}" }
}

pub type Code = Text where is_code(it), "Enter a code such as *384*55#."

fn is_code(text: Str) -> Bool {
  inside = text.strip_prefix("*")?.strip_suffix("#") else return false
  inside.split('*').all(number => is_digits(number))
}

fn stem(code: Str) -> Str { code.trim().trim_suffix("#") }

pub fn dial_string(code: Str, replies: [Text]) -> Text {
  "{stem(code)}{replies.map(number => "*{number}").join("")}#"
}

spec fn between_stars(code: Str) -> [[u8]] { stem(code).bytes.parts('*') }

// What dialing a whole code sends to the service at `code`, or none if it's for another service.
// It's for the screens to refuse a reply that's empty or isn't digits.
pub fn read_replies(code: Str, dialed: Str) -> List<Text>? {
  claim match result {
    some(replies) => between_stars(dialed) == between_stars(code) + replies.map(sent => sent.bytes)
    none => not between_stars(code).is_prefix_of(between_stars(dialed))
  }

  (own, all) = (stem(code).split('*').list(), stem(dialed).split('*').list())
  if all.starts_with(own) { all[own.size..].map(sent => Text(sent)) } else { none }
}

// Reads a whole code, or just the numbers that follow the service's own, as in "2*1" or "2 1".
pub fn read_code_or_numbers(code: Str, typed: Str) -> List<Text>? {
  claim if result is some(replies) and stem(typed).starts_with("*") {
    read_replies(code, typed) == replies
  }

  replies = if stem(typed).starts_with("*") {
    try read_replies(code, typed)
  } else {
    stem(typed).replace("*", " ").words().list().map(word => Text(word))
  }

  if replies.all(number => is_digits(number)) { replies } else { none }
}

expect is_code(each("*384#", "*384*55#"))
expect not is_code(each("", "*#", "384#", "*384", "*384**5#"))
expect dial_string("*384#", ["2", "11"]) == "*384*2*11#"
expect read_code_or_numbers("*384#", each(" *384*2*11# ", "2*11", "2 11"))?.join(",") == "2,11"
expect read_code_or_numbers("*384#", "*384#")?.size == 0
expect read_code_or_numbers("*384#", each("*3845*2#", "*100*2#", "two")) is none
