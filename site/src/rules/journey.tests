import ./fixtures { shop_plan }

const pace = Pace { session_seconds: 30, characters_a_second: 2 }

test "a journey counts More and each answer as a reply" {
  replies =
    all_journeys(shop_plan()).map(journey => journey.steps.map(step => step.reply).join(" "))
  expect replies == ["1 123", "98 2", "98 3 1"]
}

test "the time is for waiting, reading as far as the wanted line, and pressing keys" {
  journey = all_journeys(shop_plan())[0]

  // Three screens take 6 seconds and six keys take 6. English has 15 + 14 characters to read, and
  // Swahili has 24 + 18.
  expect journey.seconds(:english, pace) == 27
  expect journey.seconds(:swahili, pace) == 33
  expect journey.risk(Pace { ..pace, session_seconds: 32 }) == :times_out
  expect journey.risk(Pace { ..pace, session_seconds: each(33, 41) }) == :tight
  expect journey.risk(Pace { ..pace, session_seconds: 42 }) == :safe
}

test "an average is weighted by how often each service is wanted" {
  journeys = all_journeys(shop_plan())
  expect daily_average(journeys, journey => journey.steps.size) == 2.25
  expect daily_average(journeys[1..2], journey => journey.steps.size) is none
}

expect made_up_answer(1) == "1"
expect made_up_answer(40) == "1234567890".repeat(4)
