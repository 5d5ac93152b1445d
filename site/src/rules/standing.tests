import ./fixtures { advertised, bundles, call_us, help }

pub fn working_in(design: Design) -> List<Shortcut> { standing_of(design, design.plan()).working }

test "each shortcut is either working or broken" {
  var design = advertised()
  design.outline.remove(help)
  standing = standing_of(design, design.plan())
  expect standing.working.map(it => it.target) == [bundles]
  expect standing.broken.map(it => it.target) == [call_us]
}
