// The design that the page opens with: a made-up savings cooperative, with a few things to mend.
import ./design { Design }
import ./journey { Pace }
import ./outline { Content, Demand, Id, Outline, main_menu }
import ./paging { Format }
import ./phrase { Insert }
import ./question { Question }
import ./words { Words }

const pin = Question { prompt: Words("Enter your PIN", "Weka nambari yako ya siri") }
const amount = Question { prompt: Words("Enter amount in Ksh", "Weka kiasi kwa Ksh") }
const phone = Question { prompt: Words("Enter phone number", "Weka nambari ya simu"), usual: 10 }

const account = Question {
  prompt: Words("Enter account number", "Weka nambari ya akaunti"),
  usual: 6,
}

const meter = Question { prompt: Words("Enter meter number", "Weka nambari ya mita"), usual: 11 }

const paid = Words(`Paid. Your balance is Ksh {balance}.`, `Umelipa. Salio lako ni Ksh {balance}.`)

const received =
  Words(`Thank you, {name}. We will reply by SMS.`, `Asante, {name}. Tutakujibu kwa SMS.`)

fn add_menu(edit outline: Outline, label: Words) -> Id {
  outline.add(main_menu, :menu, Content { label })
}

fn add_service(
  edit outline: Outline,
  menu: Id,
  label: Words,
  demand: Demand,
  questions: [Question],
  message: Words,
) -> ignorable Id {
  outline.add(menu, :service, Content { label, demand, questions, message })
}

fn add_loans(edit outline: Outline) -> Id {
  menu = add_menu(edit outline, Words("Loans", "Mikopo"))
  urgent = Words("Emergency loan", "Mkopo wa dharura")
  emergency = add_service(edit outline, menu, urgent, 1900, [amount, pin], received)
  fees = Words("School fees loan", "Mkopo wa karo ya shule")
  add_service(edit outline, menu, fees, 450, [amount, pin], received)
  add_service(edit outline, menu, Words("Repay a loan", "Lipa mkopo"), 1300, [amount, pin], paid)
  emergency
}

fn add_prices(edit outline: Outline) -> Id {
  menu = add_menu(edit outline, Words("Market prices", "Bei za soko"))
  price = Words(`Today at {market}: Ksh {price} a bag.`, `Leo {market}: Ksh {price} kwa gunia.`)
  maize = add_service(edit outline, menu, Words("Maize", "Mahindi"), 800, [], price)
  add_service(edit outline, menu, Words("Beans", "Maharagwe"), 350, [], price)
  maize
}

fn add_bills(edit outline: Outline) {
  message = Words("Which bill?", "Ungependa kulipa bili gani?")
  menu = outline.add(main_menu, :menu, Content { label: Words("Pay a bill", "Lipa bili"), message })
  bills: List<(Words, Demand)> = [
    (Words("Water", "Bili ya maji"), 500),
    (Words("School fees", "Malipo ya karo ya shule"), 300),
    (Words("Health insurance", "Mchango wa bima ya afya"), 250),
    (Words("County market levy", "Ushuru wa soko la kaunti"), 100),
    (Words("TV subscription", "Malipo ya televisheni"), 150),
  ]
  for (label, demand) in bills {
    add_service(edit outline, menu, label, demand, [account, pin], paid)
  }

  tokens = Words("Electricity tokens", "Tokeni za umeme")
  add_service(edit outline, menu, tokens, 2600, [meter, amount, pin], paid)
}

fn build() -> Design {
  var outline = Outline(Words(`Mavuno Sacco. Welcome, {name}`, `Mavuno Sacco. Karibu, {name}`))
  shown = Words(`Your balance is Ksh {balance}.`, `Salio lako ni Ksh {balance}.`)
  balance = add_service(
    edit outline,
    main_menu,
    Words("Check balance", "Angalia salio"),
    5200,
    [pin],
    shown,
  )
  add_service(
    edit outline,
    main_menu,
    Words("Send money", "Tuma pesa"),
    3100,
    [phone, amount, pin],
    paid,
  )
  emergency = add_loans(edit outline)
  maize = add_prices(edit outline)
  add_service(
    edit outline,
    main_menu,
    Words("Buy airtime", "Nunua muda wa maongezi"),
    2800,
    [amount, pin],
    paid,
  )
  add_bills(edit outline)
  statement = Words("Mini statement", "Taarifa fupi ya akaunti")
  add_service(edit outline, main_menu, statement, 600, [pin], received)
  help =
    add_service(edit outline, main_menu, Words("Ask for help", "Omba msaada"), 200, [], received)
  outline.set_pin(balance, 1)
  outline.set_pin(help, 9)

  inserts: List<Insert> = [
    Insert { name: "name", typical: "Amina", longest: "Wanjiku Nyambura" },
    Insert { name: "balance", typical: "4,250.00", longest: "9,999,999.00" },
    Insert { name: "market", typical: "Kitale", longest: "Wakulima, Nairobi" },
    Insert { name: "price", typical: "3,800", longest: "18,500" },
  ]
  var design = Design {
    outline,
    format: Format { inserts },
    pace: Pace { characters_a_second: 15 },
  }

  design.advertise(balance, ["1"], place: "Membership cards")
  design.advertise(emergency, ["3", "1"], place: "Radio advert")
  design.advertise(maize, ["4", "1"], place: "Posters at the depots")
  design
}

pub fn sacco() -> Design {
  build() catch _ { panic("the sample breaks a rule of outlines") }
}
