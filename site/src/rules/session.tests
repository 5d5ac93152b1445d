import ./fixtures { airtime, bundles, call_us, picking, shop, shop_plan }
import ./outline { Content, Outline, Pin }
import ./paging { Format }
import ./question { Question }
import ./words { Language, Words }

fn after(replies: Str) -> Position? {
  follow(shop_plan(), replies.words().list().map(word => Text(word)))
}

test "More turns the page, and Back returns to the page that listed the choice" {
  second_page = Position { stop: main_menu, page: 1 }
  expect after("98") == second_page
  expect after("98 0") == start
  expect after("98 3 0") == second_page
  expect after("98 3 1") == Position { stop: call_us }
}

test "a number works from any page of its menu" {
  expect after("2") == Position { stop: bundles }
  expect after("98 1") == Position { stop: airtime }
}

test "a question takes any digits but a lone 0, which goes back" {
  expect after(each("1 98", "1 0722", "1 00")) == Position { stop: airtime, stage: 1 }
  expect after("1 0") == start
}

test "a reply that a screen doesn't offer leads nowhere" {
  expect after(each("0", "4", "01", "+1", "98 98", "2 0", "1 x", "99999999999999999999")) is none
}

fn after_asking(questions: [Question], replies: Str) -> Position? {
  var menus = shop()
  menus.rewrite(airtime, Content { questions })
  follow(Plan(menus, Format { limit: 60 }), "1 {replies}".words().list().map(word => Text(word)))
}

test "Yes leads on, No ends the session from any Confirm, and other replies are refused" {
  sure = Question { kind: :confirm }
  questions = [sure, Question {}, sure]
  expect after_asking(questions, "1 2 1") == Position { stop: airtime, stage: 3 }
  expect after_asking(questions, each("2", "1 1 2")) == Position { stop: airtime, stage: 4 }
  expect after_asking(questions, "1 1 0") == Position { stop: airtime, stage: 1 }
  expect after_asking(questions, each("3", "98", "01", "11", "2 0", "2 1", "1 1 1 2")) is none
}

test "a Pick one's number works on any of its screens, and Back returns to its first" {
  // At this limit, each option has a screen to itself.
  questions = [picking(Words {}, List.filled(3, Words("a".repeat(30), ""))), Question {}]
  expect after_asking(questions, "98 98") == Position { stop: airtime, page: 2 }
  expect after_asking(questions, "98 98 0") == Position { stop: airtime, page: 1 }
  expect after_asking(questions, each("3", "98 2", "98 98 1"))
    == Position { stop: airtime, stage: 1 }
  expect after_asking(questions, "98 98 3 0") == Position { stop: airtime }
  expect after_asking(questions, "98 0 0") == start
  expect after_asking(questions, each("4", "01", "+1", "98 98 98")) is none
}

// A customer who knows nothing but the screens, and sends the number that's beside a label.
fn replies_to_find(label: Str, plan: Plan, language: Language) -> List<Text> {
  var replies = List<Text>()
  loop {
    at = follow(plan, replies) else panic("a printed number wasn't taken")
    text = screen_at(plan, at).text(language, :typical) else panic("a screen was withheld")
    if number_beside(label, text) is some(number) { return replies + [number] }
    replies.push(number_beside(Format {}.more.shown(language), text) else panic("there's no More"))
  }
}

fn number_beside(label: Str, text: Str) -> Text? {
  line = try text.lines().first_where(it => it.ends_with(". {label}"))
  line.cut('.').0
}

type Padding = Int where 0 <= it <= 25

test "readers of either language send the same digits, and get what they chose" (
  services: List<(Padding, Padding, Pin?)>,
) {
  var menus = Outline(Words("Shop", "Duka"))
  for at, (english, swahili, pin) in services {
    label = Words("E{at}" + "e".repeat(english), "S{at}" + "s".repeat(swahili))
    id = menus.add(main_menu, :service, Content { label })
    if pin is some(number) { menus.pin_if_free(id, number) }
  }

  built = Plan(menus, Format { limit: 60 })
  for service in menus.children(main_menu) {
    replies = replies_to_find(service.content.label.english, built, :english)
    expect replies_to_find(service.content.label.swahili, built, :swahili) == replies
    expect follow(built, replies) == Position { stop: service.id }
    if service.pin is some(number) { expect replies.last() == "{number}" }
  }
}
