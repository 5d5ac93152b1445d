// The session on the pretend handset. It keeps the replies and not the screen, so that it shows
// where the same digits lead after a change of language or of design.
import ./document
import ./rules/journey { Journey }
import ./rules/question { is_digits }
import ./rules/session { follow, is_end, question_at, reply, screen_at }
import ./rules/shortcut { read_replies }
import ./rules/words { Language }

pub const playback_speed = 5
const withheld_note = "This screen is too long to send, so no customer could reply to it."

pub var language = Language.english
pub var replies: List<Text> = []
pub var typed = ""
pub var note = ""
pub var has_timed_out = false

var has_pressed_key = false
var elapsed_ms = 0

pub live position = follow(document.plan, @replies)
pub live is_open = not @has_timed_out and @position is some(at) and not is_end(document.plan, at)
live is_withheld = @position is some(at) and not screen_at(document.plan, at).fits()
pub live seconds_left = max(0, document.current.pace.session_seconds - @elapsed_ms.ceil_div(1000))

task count_down {
  run while @has_pressed_key and @is_open

  while @seconds_left > 0 {
    await sleep(1s)
    @elapsed_ms += 1000
  }

  time_out()
}

// A journey that's being played was worked out for the design as it was.
task stop_watching_after_edit {
  restart on document.current

  if play.running { start_over() }
}

fn time_out() {
  @has_timed_out = true
  @typed = ""
}

pub fn speak(language: Language) { @language = language }

pub fn start_over() {
  play.stop()
  (@replies, @typed, @note) = ([], "", "")
  (@has_timed_out, @has_pressed_key, @elapsed_ms) = (false, false, 0)
}

pub fn set_typed(text: Str) {
  play.stop()
  (@typed, @note, @has_pressed_key) = (text, "", true)
}

pub fn dial(code: Str) {
  if read_replies(document.current.code, code) is some(sent) {
    start_over()
    @replies = sent
  } else {
    @note = "These menus are at {document.current.code}."
  }

  Window.scroll_into_view("handset")
}

pub fn send() {
  sent = Text(@typed.trim())
  if sent.is_empty() { return }
  set_typed("")

  if sent.starts_with("*") {
    dial(sent)
  } else if @is_withheld and not @has_timed_out {
    @note = withheld_note
  } else if not @is_open {
    @note = "This session is over. Press Restart, or dial a code."
  } else if @position is some(at) and reply(document.plan, at, sent) is not none {
    @replies.push(sent)
  } else if is_digits(sent)
      and @position is some(at)
      and question_at(document.plan, at) is some(asked)
      and asked.kind == :digits {
    @note = "This screen doesn't take {sent}. It needs {asked.lengths()}."
  } else {
    @note = "This screen doesn't take {sent}."
  }
}

pub fn watch(journey: Journey) {
  dial(document.current.code)
  @language = journey.slower_language(document.current.pace)
  @note = "A customer looks for {journey.service.name()}, at {playback_speed} times the speed."
  play(journey)
}

action play(journey: Journey) {
  restart if running

  pace = document.current.pace
  for index, step in journey.steps {
    if @is_withheld { break }
    if @position is some(at) and reply(document.plan, at, step.reply) is none {
      @note = "This question has no options yet, so no customer could get past it."
      return
    }

    is_last = index == journey.steps.size - 1
    key_ms = pace.seconds_a_key * 1000
    if not await spend(step.milliseconds(@language, pace) - (step.reply.size + 1) * key_ms) {
      return
    }

    for digit in step.reply.chars {
      @typed.push_char(digit)
      if not await spend(key_ms) { return }
    }

    if not await spend(key_ms + if is_last { pace.seconds_a_screen * 1000 } else { 0 }) { return }
    @replies.push(step.reply)
    @typed = ""
  }

  if @is_withheld { @note = withheld_note }
}

// Lets some of the customer's time go by, and returns false if the session runs out meanwhile.
fn spend(milliseconds: Int) -> Bool {
  until = @elapsed_ms + milliseconds
  while @elapsed_ms < until {
    tick = min(1000, until - @elapsed_ms)
    await sleep(Duration.from_ms(tick / playback_speed))
    @elapsed_ms += tick
    if @elapsed_ms > document.current.pace.session_seconds * 1000 {
      time_out()
      return false
    }
  }

  true
}
