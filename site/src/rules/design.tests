// Saving a design, and reading it back.
import ./edits { Edit, edited }
import ./fixtures { advertised, airtime, bundles, help, picking, shop }
import ./outline { Content, Refusal, main_menu }
import ./question { Question }
import ./standing { working_in }

test "a design reads back, unless its choices aren't one tree" {
  text = json.encode(advertised())
  expect from_text(text) == advertised()
  for parent in ["3", "4", "1", "77", "null"] {
    expect from_text(text.replace(`"id":3,"parent":0`, "\"id\":3,\"parent\":{parent}")) is none
  }

  expect from_text(text.replace(`"id":2,"parent"`, `"id":1,"parent"`)) is none
  expect from_text(`{"outline":{"choices":[],"next_id":1}}`) is none
}

// Designers have files like this, so renaming a field in the code mustn't rename it here.
test "a saved design has the field names that it has always had" {
  text = `{"code":"*384*55#","outline":{"choices":[{"id":0,"kind":"menu","content":{`
    + `"label":{"english":"","swahili":""},"message":{"english":"Hi","swahili":"Jambo"},`
    + `"demand":0,"questions":[]}},{"id":1,"parent":0,"kind":"service","pin":7,"content":{`
    + `"label":{"english":"Pay","swahili":"Lipa"},"message":{"english":"","swahili":""},`
    + `"demand":5,"questions":[{"prompt":{"english":"Sum","swahili":"Kiasi"},"kind":"digits",`
    + `"digits":3,"fewest":2,"most":6,"options":[{"id":1,"label":{"english":"A","swahili":"a"}}],`
    + `"name":"sum","is_amount":true}]}}],"next_id":2},"format":{"limit":160,"inserts":[`
    + `{"name":"name","typical":"Ali","longest":"Amina"}],"back":{"english":"B","swahili":"b"},`
    + `"more":{"english":"M","swahili":"m"},"yes":{"english":"Y","swahili":"y"},`
    + `"no":{"english":"N","swahili":"n"},"cancelled":{"english":"C","swahili":"c"}},`
    + `"pace":{"session_seconds":90,"seconds_a_screen":3,"seconds_a_key":2,`
    + `"characters_a_second":10},"shortcuts":[{"id":1,"target":1,"code":"*384*55#",`
    + `"digits":["7"],"name":"Pay","place":"Radio"}]}`
  design = from_text(text) else panic("it didn't open")
  expect json.encode(design) == text
  expect working_in(design).map(it => it.printed()) == ["*384*55*7#"]
  expect design.outline.get(1)?.content.questions.map(it => it.usual) == [3]
}

test "a design that was written by hand opens, unless its pins or its next id clash" {
  text = `{"outline":{"choices":[{"id":0,"kind":"menu","content":{}},`
    + `{"id":1,"parent":0,"kind":"service","pin":4,"content":{}},`
    + `{"id":2,"parent":0,"kind":"service","pin":5,"content":{}}],"next_id":3}}`
  expect from_text(text)?.plan().direct_replies(2).join("*") == "5"
  expect from_text(text.replace(`"pin":5`, `"pin":4`)) is none
  expect from_text(text.replace(`"next_id":3`, `"next_id":2`)) is none
}

test "a question that was saved without lengths takes 1 to 40, and ones that clash don't open" {
  text = `{"outline":{"choices":[{"id":0,"kind":"menu","content":{}},`
    + `{"id":1,"parent":0,"kind":"service","content":{"questions":[{"digits":10}]}}],"next_id":2}}`
  expect from_text(text)?.outline.get(1)?.content.questions.first()
    == Question { fewest: 1, usual: 10, most: 40 }
  expect from_text(text.replace(`"digits":10`, `"digits":10,"most":9`)) is none
}

test "a question that was saved before there were amounts isn't one" {
  asked = `{"prompt":{"english":"Amount","swahili":"Kiasi"},"kind":"digits","digits":4,`
    + `"fewest":2,"most":7,"options":[],"name":"amount"}`
  text = `{"outline":{"choices":[{"id":0,"kind":"menu","content":{}},`
    + `{"id":1,"parent":0,"kind":"service","content":{"questions":[`
    + asked
    + `]}}],"next_id":2}}`
  expect from_text(text)?.outline.get(1)?.content.questions.map(it => it.is_amount) == [false]
}

test "a Pick one opens with up to 97 options, unless two have one id" {
  var design = advertised()
  questions: List<Question> = [picking(Words {}, List.filled(97, Words {}))]
  design.outline.rewrite(airtime, Content { questions })
  text = json.encode(design)
  expect from_text(text) == design
  expect from_text(text.replace(`{"id":97,`, each(`{"id":96,`, `{"id":98},{"id":97,`))) is none
}

test "a design whose ids are as high as they go can still be worked on" {
  highest = Int.max_value()
  text = json.encode(advertised())
    .replace(`"next_id":5`, "\"next_id\":{highest}")
    .replace(`"id":2,"target"`, "\"id\":{highest},\"target\"")
  var design = from_text(text) else panic("it didn't open")
  if each(true, false) {
    design.advertise(airtime, ["1"])
    expect working_in(design).size == 3
  } else {
    expect design.outline.add(main_menu, :service, Content {}) fails Refusal.out_of_ids
  }

  expect from_text(json.encode(design)) == design
}

test "a shortcut that was saved without a service code takes its design's" {
  var design = Design { code: "*123#", outline: shop() }
  design.advertise(bundles, ["2"])
  text = json.encode(design)
  earlier = text.replace(`"target":2,"code":"*123#"`, `"target":2`)
  expect earlier != text and from_text(earlier) == design
}

test "whatever is edited or typed, the saved design reads back" (edits: List<Edit>, typed: Text) {
  var design = advertised()
  design.outline.rewrite(help, Content { label: Words(typed, "") })
  design.advertise(airtime, ["1"], place: typed)
  for change in edits { design = edited(design, change) }

  expect from_text(json.encode(design)) == design
}
