// How many replies a service takes, and how long, for someone who reads their way to it.
import ./numbering
import ./outline { Choice }
import ./plan { Plan }
import ./question { DigitCount, Question, is_answer, yes }
import ./screen { Screen }
import ./session { Position, after_replies, after_reply }
import ./tree { is_tree }
import ./words { Language }

pub type Seconds = Int where 10 <= it <= 600, "Enter from 10 to 600 seconds."
pub type Delay = Int where 0 <= it <= 30, "Enter from 0 to 30 whole seconds."
pub type Speed = Int where 1 <= it <= 100, "Enter from 1 to 100 characters a second."

pub data Pace {
  session_seconds: Seconds = 60,
  seconds_a_screen: Delay = 2,
  seconds_a_key: Delay = 1,
  characters_a_second: Speed = 12,
}

// The customer reads this many characters of a screen, and then sends the reply.
pub data Step { english: Int, swahili: Int, reply: Text, is_answer: Bool = false }

pub data Journey { service: Choice, steps: List<Step> }

pub table Risk | title: Str {
  safe         | "In time"
  tight        | "Tight"
  times_out    | "Times out"
}

spec fn after_steps(plan: Plan, steps: [Step]) -> Position? {
  after_replies(plan, steps.map(step => step.reply))
}

// Sent from the first screen, its replies are all taken, and end on the service's last message.
spec fn Journey.arrives(self, plan: Plan) -> Bool {
  after_steps(plan, @steps)
    == Position { stop: @service.id, stage: @service.content.questions.size }
}

proof fn one_more_step(plan: Plan, steps: [Step]) {
  require not steps.is_empty()
  claim if after_steps(plan, steps[..steps.size - 1]) is some(at) {
    after_steps(plan, steps) == after_reply(plan, at, steps[steps.size - 1].reply)
  }
}

// As in "1234".
fn made_up_answer(length: DigitCount) -> Text {
  claim is_answer(result) and result.size == length

  var answer = "1"
  for place in 2..=length { answer.push('0' + u8(place % 10)) }
  answer
}

// The customer reads down to the wanted line, and no further.
fn choosing(screen: Screen, number: Int) -> Step {
  claim result.reply == "{number}"

  Step {
    english: screen.length_through(number, :english),
    swahili: screen.length_through(number, :swahili),
    reply: "{number}",
  }
}

fn typing(screen: Screen, take reply: Text) -> Step {
  Step {
    english: screen.length(:english),
    swahili: screen.length(:swahili),
    reply,
    is_answer: true,
  }
}

// A Pick one that has no options yet is timed as if it took a 1.
fn answering(screen: Screen, asked: Question) -> Step {
  claim if asked.can_be_answered() { asked.accepts(result.reply) }
  claim if asked.kind == :pick_one and asked.can_be_answered() {
    result.reply == "{asked.options.size}"
  }

  match asked.kind {
    :digits => typing(screen, made_up_answer(asked.usual))
    :pick_one if asked.options.is_empty() => typing(screen, "1")
    :pick_one => choosing(screen, asked.options.size)
    :confirm => choosing(screen, yes)
  }
}

pub fn Journey.new(plan: Plan, service: Choice) -> Journey {
  spec is_offered =
    is_tree(plan.outline.choices) and plan.outline.choices.has(service) and service.kind == :service
  spec can_arrive = is_offered and service.content.questions.all(it => it.can_be_answered())
  claim result.service == service
  claim if can_arrive { result.arrives(plan) }

  // Each menu and each question takes a More for each page that's passed, and then one reply.
  claim result.steps.size
    == plan.route(service.id).sum(listing => listing.page + 1)
      + plan.stop(service.id).stages[..service.content.questions.size].sum(pages => pages.size)

  (route, stages) = (plan.route(service.id), plan.stop(service.id).stages)
  var steps = List<Step>()
  for depth, listing in route {
    invariant steps.size == route[..depth].sum(it => it.page + 1)
    invariant if is_offered {
      after_steps(plan, steps) == Position { stop: route.get(depth)?.menu else service.id }
    }

    for page in 0..listing.page + 1 {
      invariant if is_offered {
        after_steps(plan, steps)
          == if page <= listing.page {
            Position { stop: listing.menu, page }
          } else {
            Position { stop: route.get(depth + 1)?.menu else service.id }
          }
      }

      screen = plan.stop(listing.menu).menu_pages()[page].screen
      number = if page < listing.page { numbering.more } else { listing.number }
      steps.push(choosing(screen, number))
      proof one_more_step(plan, steps)
      proof session.listing_is_reached(
        plan,
        route.get(depth + 1)?.menu else service.id,
        listing,
        page,
      )
    }
  }

  for stage, question in service.content.questions {
    invariant steps.size == route.sum(it => it.page + 1) + stages[..stage].sum(it => it.size)
    invariant if can_arrive {
      after_steps(plan, steps) == Position { stop: service.id, stage }
    }

    pages = stages[stage]
    for index, page in pages {
      invariant if can_arrive {
        after_steps(plan, steps)
          == if index < pages.size {
            Position { stop: service.id, stage, page: index }
          } else {
            Position { stop: service.id, stage: stage + 1 }
          }
      }

      is_last = index == pages.size - 1
      steps.push(
        if is_last {
          answering(page.screen, question)
        } else {
          choosing(page.screen, numbering.more)
        }
      )
      proof one_more_step(plan, steps)
      proof session.question_leads_on(
        plan,
        Position { stop: service.id, stage, page: index },
        steps[steps.size - 1].reply,
      )
    }
  }

  Journey { service, steps }
}

// A journey for each service, in the order of the menus.
pub fn all_journeys(plan: Plan) -> List<Journey> {
  claim is_permutation(
    result.map(journey => journey.service),
    plan.outline.choices.filter(choice => choice.kind == :service),
  )
  claim if is_tree(plan.outline.choices) {
    every journey in result {
      journey.arrives(plan) or journey.service.content.questions.any(it => not it.can_be_answered())
    }
  }

  services = plan.outline.choices.filter(choice => choice.kind == :service)
  var routes = List<(List<Int>, Choice)>()
  for service in services {
    routes.push((plan.route(service.id).map(listing => listing.number), service))
  }

  // The routes have each service once, and sorting only reorders them.
  prove routes.map(route => route.1) == services
  routes.sort_by(route => route.0[..])

  // Without this, the proof needs a long search.
  prove is_permutation(routes.map(route => route.1), services)

  var journeys = List<Journey>()
  for (_, service) in routes { journeys.push(Journey(plan, service)) }
  prove journeys.map(journey => journey.service) == routes.map(route => route.1)
  journeys
}

// Waiting for the screen, reading it, and pressing each digit and then Send.
pub fn Step.milliseconds(self, language: Language, pace: Pace) -> Int {
  characters = if language == :english { @english } else { @swahili }
  seconds = pace.seconds_a_screen + (@reply.size + 1) * pace.seconds_a_key
  seconds * 1000 + characters * 1000 / pace.characters_a_second
}

// The last screen has to arrive in time, but can be read after the session has ended.
pub fn Journey.seconds(self, language: Language, pace: Pace) -> Int {
  @steps.sum(step => step.milliseconds(language, pace)).ceil_div(1000) + pace.seconds_a_screen
}

pub fn Journey.slower_language(self, pace: Pace) -> Language {
  if @seconds(:swahili, pace) > @seconds(:english, pace) { :swahili } else { :english }
}

// A journey is tight if it leaves less than a fifth of the session to spare.
pub fn Pace.risk(self, seconds: Int) -> Risk {
  if seconds > @session_seconds { return :times_out }
  if seconds > @session_seconds * 4 / 5 { :tight } else { :safe }
}

pub fn Journey.risk(self, pace: Pace) -> Risk {
  claim (result == :times_out)
    == any language: Language { @seconds(language, pace) > pace.session_seconds }

  pace.risk(@seconds(@slower_language(pace), pace))
}

pub fn Journey.demand(self) -> Int { @service.content.demand }

// The average of a figure over a day's sessions, or none if no service is wanted at all.
pub fn daily_average(journeys: [Journey], figure: fn(Journey) -> Int) -> F64? {
  sessions = journeys.sum(journey => journey.demand())
  if sessions == 0 { return none }
  F64(journeys.sum(journey => journey.demand() * figure(journey))) / F64(sessions)
}
