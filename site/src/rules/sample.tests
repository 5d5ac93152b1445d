// The ids of the sample's choices, for tests that change them.
pub const send_money: Id = 2
pub const loans: Id = 3
pub const maize: Id = 8
pub const beans: Id = 9

pub fn sample_with(id: Id, make: fn(edit Content)) -> Design {
  var design = sacco()
  var content = copy design.outline.get(id)?.content else panic("the sample has this choice")
  make(edit content)
  design.outline.rewrite(id, content)
  design
}

test "each of these ids is the sample's choice of that name" {
  expect [send_money, loans, maize, beans].filter_map(id => sacco().outline.get(id)?.name())
    == ["Send money", "Loans", "Maize", "Beans"]
}
