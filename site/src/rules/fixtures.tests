import ./outline { Content, Outline, Question, main_menu }
import ./paging { Format }
import ./plan { Plan }
import ./words { Words }

pub const airtime = 1
pub const bundles = 2
pub const help = 3
pub const call_us = 4

pub fn shop() -> Outline {
  var outline = Outline(Words("Shop", "Duka"))
  questions: List<Question> = [Question { prompt: Words("Amount", "Weka kiasi"), digits: 3 }]
  _ = outline.add(main_menu, :service, Content {
    label: Words("Airtime", "Muda wa maongezi"),
    demand: 30,
    questions,
  })

  _ = outline.add(main_menu, :service, Content { label: Words("Bundles", "Vifurushi") })
  _ = outline.add(main_menu, :menu, Content { label: Words("Help", "Msaada") })
  _ = outline.add(help, :service, Content { label: Words("Call", "Piga"), demand: 10 })
  outline
}

// At this limit, Airtime is alone on the main menu's first page.
pub fn shop_plan() -> Plan { Plan(shop(), Format { limit: 40 }) }
