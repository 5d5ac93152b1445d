// The ids of the sample's choices, and the changed samples that several tests start from.
import ./fixtures { picking }

pub const send_money: Id = 2
pub const loans: Id = 3
pub const maize: Id = 8
pub const beans: Id = 9

pub fn sample_with(id: Id, make: fn(edit Content)) -> Design {
  var design = sacco()
  var content = copy design.outline.get(id)?.content else panic("the sample has this choice")
  make(edit content)
  design.outline.rewrite(id, content)
  design
}

pub const read_back = Words(`Send Ksh {amount} to {phone}?`, `Tuma Ksh {amount} kwa {phone}?`)

// Send money has lengths and names, and a Confirm before its PIN.
pub fn checked_payment() -> Design {
  sample_with(send_money, it => {
    it.questions[0] = Question { ..it.questions[0], name: "phone", fewest: 10, most: 10 }
    it.questions[1] = Question { ..it.questions[1], name: "amount", fewest: 2, most: 6 }
    it.questions[2] = Question { ..it.questions[2], fewest: 4, most: 4 }
    it.questions.insert(2, Question { prompt: read_back, kind: :confirm })
  })
}

pub const towns: List<Text> = [
  "Kitale", "Eldoret", "Nakuru", "Kisumu", "Mombasa", "Machakos", "Nyeri", "Meru",
]

// Maize has a Pick one, which takes two screens.
pub fn market_prices(has_confirm: Bool) -> Design {
  labels = towns.map(town => Words("{town} market", "Soko la {town}"))
  sample_with(maize, it => {
    it.questions.push(Question {
      ..picking(Words("Which market?", "Soko gani?"), labels),
      name: "town",
    })

    if has_confirm {
      it.questions.push(Question { prompt: Words(`{town}?`, `{town}?`), kind: :confirm })
    }

    it.message = Words(`{town}: Ksh {price}`, `{town}: Ksh {price}`)
  })
}

test "each of these ids is the sample's choice of that name" {
  expect [send_money, loans, maize, beans].filter_map(id => sacco().outline.get(id)?.name())
    == ["Send money", "Loans", "Maize", "Beans"]
}
