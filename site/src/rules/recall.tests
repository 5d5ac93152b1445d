import ./fixtures { airtime, bundles, picking, shop }
import ./outline { Content }
import ./paging { Format }
import ./phrase { Insert }
import ./words { Words }

fn paying(limit: Int, is_amount: Bool) -> Plan {
  labels = [Words(`Me, {name}`, `Mimi, {name}`), Words("Shop", "")]
  questions = [
    Question { ..picking(Words("Who?", "Nani?"), labels), name: "who" },
    Question { prompt: Words(`For {who}`, `Kwa {who}`), most: 20, name: "sum", is_amount },
    Question { prompt: Words(`{sum} to {who}?`, `{sum} kwa {who}?`), kind: :confirm },
  ]

  var menus = shop()
  menus.rewrite(airtime, Content { questions, message: Words(`Sent {sum}`, "") })
  menus.rewrite(bundles, Content {
    questions: [Question { name: "who" }],
    message: Words(`{who}`, ""),
  })

  inserts: List<Insert> = [Insert { name: "name", typical: "Ali", longest: "Nyambura" }]
  Plan(menus, Format { limit, inserts })
}

fn heading(
  replies: Str,
  language: Language = :english,
  filling: Filling = :typical,
  limit: Int = 160,
  is_amount: Bool = false,
) -> Text? {
  sent = replies.words().list().map(word => Text(word))
  Text((try text_after(paying(limit, is_amount), sent, language, filling)).cut('\n').0)
}

test "a picked label follows the language, and only its own values follow Longest values" {
  expect heading("1 1 50") == "50 to Me, Ali?"
  expect heading("1 1 50", language: :swahili, filling: :longest) == "50 kwa Mimi, Nyambura?"
  expect heading("1 2 007", language: :swahili, filling: :longest) == "007 kwa Shop?"
}

test "the answer that's repeated is the last one given, in this service" {
  expect heading("1 1 50 0 98 1") == "Sent 98"
  expect heading("1 1 50 0 0 2 7") == "7 to Shop?"
  expect heading("1 1 0 0 2 123") == "123"
}

test "a screen with no room for the longest answers is withheld, even from a short one" {
  // The Swahili has 20 + 5 + 14 + 1 characters, and then 27 for Yes, No and Back.
  expect heading("1 2 5", limit: 67) == "5 to Shop?"
  expect heading("1 2 5", limit: 66) is none
}

test "an amount is read back with commas, and its commas can be what doesn't fit" {
  expect heading("1 1 0012500", is_amount: true) == "12,500 to Me, Ali?"
  expect heading("1 1 0012500 1", language: :swahili, is_amount: true) == "Sent 12,500"
  expect heading("2 0012500", is_amount: true) == "0012500"

  // 20 digits have 6 commas.
  expect heading("1 2 5", limit: 73, is_amount: true) == "5 to Shop?"
  expect heading("1 2 5", limit: 72, is_amount: true) is none
}
