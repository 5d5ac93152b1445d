// What a customer has answered, and what they read because of it.
import ./answer { Answer, given_answer, repeatable_at }
import ./outline { Id }
import ./paging
import ./phrase { Filling }
import ./plan { Plan }
import ./question { Question }
import ./screen { shorter_answers_fit }
import ./session { Position, after_replies, follow, is_screen, reply, screen_at, start }
import ./words { Language }

// The latest reply that was sent on any screen of this question.
pub spec fn last_sent(plan: Plan, replies: [Text], service: Id, stage: Int) -> Text? {
  latest = try replies.last()
  earlier = replies[..replies.size - 1]
  if after_replies(plan, earlier) is some(at) and at.stop == service and at.stage == stage {
    latest
  } else {
    last_sent(plan, earlier, service, stage)
  }
}

// All of a service's questions on its last message, and none on its cancelling message.
pub spec fn questions_before(plan: Plan, at: Position) -> [Question] {
  questions = plan.stops.get(at.stop)?.choice.content.questions else return []
  if 0 <= at.stage <= questions.size { questions[..at.stage] } else { [] }
}

// Nobody gets past a question unless the last thing that they sent it was an answer that it
// accepts, which for a Confirm is Yes.
pub proof fn no_question_is_skipped(plan: Plan, replies: [Text]) {
  claim if after_replies(plan, replies) is some(at) {
    every stage, asked in questions_before(plan, at) {
      last_sent(plan, replies, at.stop, stage) is some(sent) and asked.accepts(sent)
    }
  }

  if not replies.is_empty() { no_question_is_skipped(plan, replies[..replies.size - 1]) }
}

fn latest_reply(plan: Plan, replies: [Text], service: Id, stage: Int) -> Text? {
  proved require after_replies(plan, replies) is not none
  claim result == last_sent(plan, replies, service, stage)

  var at = start, latest: Text? = none
  for sent, digits in replies {
    invariant after_replies(plan, replies[..sent]) == at and (at == start or is_screen(plan, at))
    invariant latest == last_sent(plan, replies[..sent], service, stage)

    proof session.never_leaves_the_plan(plan, at, digits)
    if at.stop == service and at.stage == stage { latest = digits }
    proof session.refusal_is_final(plan, replies, sent + 1)
    at = try reply(plan, at, digits)
  }

  latest
}

// An answer for each question before the screen that these replies lead to.
fn answers_in(plan: Plan, replies: [Text], at: Position, filling: Filling) -> List<Answer> {
  proved require after_replies(plan, replies) == at
  claim result.size == questions_before(plan, at).size
  claim every stage, asked in questions_before(plan, at) {
    last_sent(plan, replies, at.stop, stage) is some(sent)
      and result[stage].is_given_by(sent, asked, plan.format.inserts, filling)
  }

  claim every stage, given in result { given.is_within(plan.stops[at.stop].longest_answers[stage]) }

  stop = plan.stop(at.stop)
  var answers = List<Answer>()
  for stage in 0..repeatable_at(stop.longest_answers, at.stage).size {
    invariant answers.size == stage and every done, given in answers {
      last_sent(plan, replies, at.stop, done) is some(it)
        and given.is_given_by(it, stop.choice.content.questions[done], plan.format.inserts, filling)
        and given.is_within(stop.longest_answers[done])
    }

    sent = latest_reply(plan, replies, at.stop, stage) else panic("no question is skipped")
    answers.push(
      given_answer(sent, stop.choice.content.questions[stage], plan.format.inserts, filling)
    )
  }

  answers
}

// What the handset shows after these replies. It's none if they lead nowhere, or to a screen that's
// withheld, which it is however short these answers are.
pub fn text_after(plan: Plan, replies: [Text], language: Language, filling: Filling) -> Text? {
  claim if result is some(text) { text.char_count() <= plan.format.limit }
  claim (result is not none)
    == (after_replies(plan, replies) is some(at) and screen_at(plan, at).fits())

  at = try follow(plan, replies)
  screen = screen_at(plan, at)
  if not screen.fits() { return none }
  answers = answers_in(plan, replies, at, filling)
  shown = screen.repeating(plan.format.inserts, answers)
  spec longest = repeatable_at(plan.stops[at.stop].longest_answers, at.stage)
  prove paging.is_sound(plan.stops[at.stop].stages[at.stage][at.page], longest, plan.format)
  proof shorter_answers_fit(screen, shown, plan.format.inserts, answers, longest)
  shown.text(language, filling)
}
