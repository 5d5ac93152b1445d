import ./fixtures { Spot, bundles, call_us, shop, shop_with }
import ./outline { Content }
import ./sample

fn report(design: Design) -> List<Text> {
  current = design.plan()
  review(design, current, journey.all_journeys(current))
    .map(it => "{it.severity.name}: {it.title}: {it.detail}")
}

fn report_on_message(english: Str, swahili: Str) -> List<Text> {
  var design = Design { outline: shop() }
  design.outline.rewrite(bundles, Content {
    label: Words("Data", "Data"),
    message: Words(english, swahili),
  })

  report(design)
}

test "a message may be exactly as long as the limit" {
  expect report_on_message("Done", "a".repeat(160)) == []
  expect report_on_message("Done", "a".repeat(161))
    == ["fault: Data: A screen is 1 character too long in Swahili."]
}

test "slips in the wording are pointed out" {
  expect report_on_message("Cows", "Ng’ombe")
    == ["fault: Data: It has characters outside the basic GSM alphabet: ’"]
  expect report_on_message(`Hi {nmae}`, "") == [
    `fault: Data: {nmae} isn't an inserted value, so its length is unknown.`,
    "warning: Data: Some Swahili is missing.",
  ]
}

test "a costly character is named even if it can't be seen" {
  expect report_on_message("Ksh\u{a0}50", "Ksh\t50 ta\u{ad}fa\u{200b}dhali") == [
    "fault: Data: It has characters outside the basic GSM alphabet: "
      + "<U+00A0> <U+0009> <U+00AD> <U+200B>",
  ]
}

test "a stray closing brace is named, even beside another fault" {
  expect report_on_message(`Hi {nmae} :}`, "Sawa") == [
    `fault: Data: {nmae} isn't an inserted value, so its length is unknown.`,
    `fault: Data: It has characters outside the basic GSM alphabet: }`,
  ]
}

test "spaces that are never sent aren't a fault" {
  expect report_on_message("Done\t", "\u{a0}") == ["warning: Data: Some Swahili is missing."]
  expect report_on_message("\u{a0}", "") == []
}

test "a value's costly characters are reported where it's used, under its name" {
  expect report(shop_with(each(Spot.typical_value, Spot.longest_value), :english, "€5 €6"))
    == [`fault: Call: The value {name} has characters outside the basic GSM alphabet: €`]
}

test "Yes, No and the cancelling message need words in both languages" {
  format = Format { yes: Words("Yes", ""), no: Words {}, cancelled: Words {} }
  expect report(Design { outline: shop(), format }) == [
    "fault: No: It has no label.",
    "fault: Cancelling message: It has no words.",
    "warning: Yes: Some Swahili is missing.",
  ]
}

test "a cancelling message that's too long is a fault of each service that has a Confirm" {
  expect report(shop_with(:cancelled, :swahili, "a".repeat(41)))
    == ["fault: Airtime: A screen is 1 character too long in Swahili."]
}

test "a brace that isn't closed is a fault" {
  expect report_on_message("Hi", `Jambo {name`) == [`fault: Data: A { has no } to close it.`]
}

test "a value that has been named but not filled in is a fault" {
  format = Format { inserts: [phrase.Insert { name: "date", typical: "", longest: "" }] }
  expect report(Design { outline: shop(), format })
    == [`fault: {date}: It has no longest value, so its length is unknown.`]
}

test "a value with only a typical form, or with no name, is a fault" {
  inserts: List<phrase.Insert> = [
    phrase.Insert { name: "name", typical: "Amina", longest: each("", " ") },
    phrase.Insert { name: "", typical: "", longest: "" },
  ]

  expect report(Design { outline: shop(), format: Format { inserts } }) == [
    `fault: {name}: It has no longest value, so its length is unknown.`,
    "fault: Value 2: It has no name.",
  ]
}

test "deleting a menu's only service leaves an empty menu and a broken shortcut" {
  var design = Design { outline: shop() }
  design.advertise(call_us, ["3", "1"])
  design.outline.remove(call_us)
  expect report(design) == [
    "fault: Help: It has no choices yet.",
    "danger: *384*55*3*1#: Advertised for Call (deleted), but it leads nowhere.",
  ]
}

test "the sample has only slow journeys to mend" {
  found = report(sample.sacco())
  expect found[0].starts_with("danger: Electricity tokens: Likely to time out")
  expect found[1..].all(line => line.contains("Little time to spare"))
}
