import ./design { Design }
import ./outline { Content, Id, Outline, main_menu }
import ./paging { Format }
import ./phrase { Insert }
import ./plan { Plan }
import ./question { Pick, Question }
import ./words { Language, Words }

pub const airtime = 1
pub const bundles = 2
pub const help = 3
pub const call_us = 4

pub fn shop() -> Outline {
  var outline = Outline(Words("Shop", "Duka"))
  questions: List<Question> = [Question { prompt: Words("Amount", "Weka kiasi"), usual: 3 }]
  _ = outline.add(main_menu, :service, Content {
    label: Words("Airtime", "Muda wa maongezi"),
    demand: 30,
    questions,
  })

  _ = outline.add(main_menu, :service, Content { label: Words("Bundles", "Vifurushi") })
  _ = outline.add(main_menu, :menu, Content { label: Words("Help", "Msaada") })
  _ = outline.add(help, :service, Content { label: Words("Call", "Piga"), demand: 10 })
  outline
}

// At this limit, Airtime is alone on the main menu's first page.
pub fn shop_plan() -> Plan { Plan(shop(), Format { limit: 40 }) }

// The shop, with shortcuts to Bundles and to Call.
pub fn advertised() -> Design {
  var design = Design { outline: shop() }
  design.advertise(bundles, ["2"])
  design.advertise(call_us, ["3", "1"])
  design
}

pub fn after_move(id: Id, menu: Id, before: Id?) -> Design {
  var design = advertised()
  design.outline.move(id, menu, before)
  design
}

// Codes from the days of several service codes, some with More or Back. Each works under one.
pub fn with_old_posters() -> Design {
  var design = Design { ..advertised(), format: Format { limit: 40 } }
  design.code = "*384#"
  design.advertise(call_us, ["3", "1"])
  design.advertise(bundles, ["98", "2"])
  design.code = "*384*3#"
  design.advertise(bundles, ["2"])
  design.code = "*384*55*3#"
  design.advertise(airtime, ["3", "0", "0", "1"])
  design.code = "*384*55#"
  design
}

pub fn picking(prompt: Words, labels: [Words]) -> Question {
  options = List.filled_by(labels.size, at => Pick { id: at + 1, label: labels[at] })
  Question { prompt, kind: :pick_one, options }
}

// Each kind of text in a design, and whether a customer reads it.
pub table Spot  | is_read: Bool {
  label         | true
  heading       | true
  question      | true
  option        | true
  message       | true
  back          | true
  more          | true
  yes           | true
  no            | true
  cancelled     | true
  typical_value | true
  longest_value | true
  value_name    | false
  unused_value  | false
  unused_option | false
  poster_place  | false
}

// The shop, with this text in just one spot. Its value is listed twice, and the text goes in the
// shorter one, which no preview shows.
pub fn shop_with(spot: Spot, language: Language, text: Str) -> Design {
  words = if language == :english { Words(text, "Sawa") } else { Words("OK", text) }
  var design = Design { outline: shop(), format: Format { limit: 40 } }
  sure = Question { kind: :confirm, prompt: Words("Sure?", "Sawa?") }
  var content = Content { label: Words("Airtime", "Muda wa maongezi"), questions: [sure] }
  var used = Insert { name: "name", typical: "Ali", longest: "Amina" }
  var unused = Insert { name: "spare", typical: "1", longest: "99" }
  match spot {
    :label => content.label = words
    :heading => design.outline.rewrite(main_menu, Content { message: words })
    :question => content.questions.push(Question { prompt: words })
    :option => content.questions.push(picking(Words("Town", "Mji"), [words]))
    :message => content.message = words
    :back => design.format.back = words
    :more => design.format.more = words
    :yes => design.format.yes = words
    :no => design.format.no = words
    :cancelled => design.format.cancelled = words
    :typical_value => used.typical = text
    :longest_value => used.longest = text
    :value_name => used.name = text
    :unused_value => unused.longest = text
    :unused_option => content.questions[0].options.push(Pick { id: 1, label: words })
    :poster_place => design.advertise(bundles, ["2"], place: text)
  }

  design.outline.rewrite(airtime, content)
  design.outline.rewrite(call_us, Content { label: Words("Call", "Piga \{{used.name}}") })
  design.format.inserts = [
    Insert { name: used.name, typical: "Jo", longest: "Nyambura" },
    used,
    unused,
  ]
  design
}
