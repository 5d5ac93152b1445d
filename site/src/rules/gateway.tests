import ./fixtures { airtime, bundles, shop }
import ./outline { Content }
import ./paging { Format }
import ./phrase { Insert }
import ./words { Words }

fn with_labels(first: Words, second: Words) -> Design {
  inserts: List<Insert> = [Insert { name: "name", typical: "Ali", longest: "Nyambura" }]
  var design = Design { outline: shop(), format: Format { inserts } }
  design.outline.rewrite(airtime, Content { label: first })
  design.outline.rewrite(bundles, Content { label: second })
  design
}

const plain = Words("Data", "Data")

test "a value of unknown length, in either language, stops the export" {
  expect script_for(with_labels(Words(`Hi {name}`, `Jambo {name}`), plain)) is not none

  slip = each(`Hi {nmae}`, `Hi {name`, `Hi {}`, `Hi {{name}}`)
  expect script_for(with_labels(Words(slip, "Jambo"), plain)) is none
  expect script_for(with_labels(Words("Hi", slip), plain)) is none
}

test "two lines can't make a name between them" {
  expect script_for(with_labels(Words(`Save {`, "Weka"), Words(`now}`, "Sasa"))) is none
}

test "a screen that's too long stops the export" {
  expect script_for(with_labels(Words("Hi", "a".repeat(160)), plain)) is none
}
