// How many replies a service takes, and how long, for someone who reads their way to it.
import ./numbering
import ./outline { Choice }
import ./plan { Plan }
import ./words { Language }

pub type Seconds = Int where 10 <= it <= 600, "Enter from 10 to 600 seconds."
pub type Delay = Int where 0 <= it <= 30, "Enter from 0 to 30 whole seconds."
pub type Speed = Int where 1 <= it <= 100, "Enter from 1 to 100 characters a second."

pub data Pace {
  session_seconds: Seconds = 60,
  seconds_a_screen: Delay = 2,
  seconds_a_key: Delay = 1,
  characters_a_second: Speed = 12,
}

// The customer reads this many characters of a screen, and then sends the reply.
pub data Step { english: Int, swahili: Int, reply: Text, is_answer: Bool = false }

pub data Journey { service: Choice, steps: List<Step> }

pub table Risk | title: Str {
  safe         | "In time"
  tight        | "Tight"
  times_out    | "Times out"
}

pub fn Journey.new(plan: Plan, service: Choice) -> Journey {
  var steps = List<Step>()
  for listing in plan.route(service.id) {
    for page in 0..=listing.page {
      screen = plan.stop(listing.menu).pages[page].screen
      number = if page < listing.page { numbering.more } else { listing.number }
      steps.push(Step {
        english: screen.length_through(number, :english),
        swahili: screen.length_through(number, :swahili),
        reply: "{number}",
      })
    }
  }

  for page, question in service.content.questions {
    screen = plan.stop(service.id).pages[page].screen
    steps.push(Step {
      english: screen.length(:english),
      swahili: screen.length(:swahili),
      reply: "1234567890".repeat(4).first_chars(question.digits),
      is_answer: true,
    })
  }

  Journey { service, steps }
}

// A journey for each service, in the order of the menus.
pub fn all_journeys(plan: Plan) -> List<Journey> {
  services = plan.outline.choices.filter(choice => choice.kind == :service)
  routes = services.map(service => (plan.route(service.id).map(listing => listing.number), service))
  routes.sorted_by(route => route.0[..]).map(route => Journey(plan, route.1))
}

// Waiting for the screen, reading it, and pressing each digit and then Send.
pub fn Step.milliseconds(self, language: Language, pace: Pace) -> Int {
  characters = if language == :english { @english } else { @swahili }
  seconds = pace.seconds_a_screen + (@reply.size + 1) * pace.seconds_a_key
  seconds * 1000 + characters * 1000 / pace.characters_a_second
}

// The last screen has to arrive in time, but can be read after the session has ended.
pub fn Journey.seconds(self, language: Language, pace: Pace) -> Int {
  @steps.sum(step => step.milliseconds(language, pace)).ceil_div(1000) + pace.seconds_a_screen
}

pub fn Journey.slower_language(self, pace: Pace) -> Language {
  if @seconds(:swahili, pace) > @seconds(:english, pace) { :swahili } else { :english }
}

// A journey is tight if it leaves less than a fifth of the session to spare.
pub fn Pace.risk(self, seconds: Int) -> Risk {
  if seconds > @session_seconds { return :times_out }
  if seconds > @session_seconds * 4 / 5 { :tight } else { :safe }
}

pub fn Journey.risk(self, pace: Pace) -> Risk {
  claim (result == :times_out)
    == any language: Language { @seconds(language, pace) > pace.session_seconds }

  pace.risk(@seconds(@slower_language(pace), pace))
}

pub fn Journey.demand(self) -> Int { @service.content.demand }

// The average of a figure over a day's sessions, or none if no service is wanted at all.
pub fn daily_average(journeys: [Journey], figure: fn(Journey) -> Int) -> F64? {
  sessions = journeys.sum(journey => journey.demand())
  if sessions == 0 { return none }
  F64(journeys.sum(journey => journey.demand() * figure(journey))) / F64(sessions)
}
