import ./edits { Edit, edited }
import ./fixtures { advertised, after_move, airtime, bundles, call_us, help, shop }
import ./outline { main_menu }
import ./paging { Format }
import ./question { QuestionKind }
import ./standing { working_in }

pub fn damage(changed: Design) -> List<Text> {
  plan = changed.plan()
  harmed_shortcuts(advertised(), changed)
    .map(it => "{it.target_name(plan)} {it.outcome(changed.code, plan)}")
}

test "a move breaks just the shortcuts whose digits lead somewhere else" {
  expect damage(after_move(bundles, main_menu, airtime)) == ["Bundles opens Airtime"]
  expect damage(after_move(airtime, main_menu, none))
    == ["Bundles opens Help", "Call lands partway through Airtime"]
  expect damage(Design { ..advertised(), format: Format { limit: 40 } }) == []
}

test "a new limit breaks only the shortcuts that count on a page's break" {
  var design = Design { outline: shop(), format: Format { limit: 40 } }
  design.advertise(bundles, ["2"])
  design.advertise(bundles, ["98", "2"])
  design.advertise(airtime, ["3", "0", "0", "1"])
  expect working_in(design).size == 3

  broken = harmed_shortcuts(design, Design { ..design, format: Format {} })
  expect broken.map(it => it.replies.join("*")) == ["98*2", "3*0*0*1"]
}

test "deleting a service breaks its shortcut" {
  var design = advertised()
  design.outline.remove(help)
  expect damage(design) == ["Call (deleted) leads nowhere"]
}

test "a new question can lead a dead code partway into the wrong service" {
  var design = advertised()
  design.outline.remove(help)
  design.outline.set_pin(bundles, 3)
  expect harmed_shortcuts(design, edited(design, :questions(bundles, 1))).map(it => it.target)
    == [call_us]
}

test "a new kind, length or option can misdirect a dead code, though the questions are as many" {
  var design = advertised()
  design.outline.remove(help)
  design.outline.set_pin(bundles, 3)
  dead = edited(design, each(Edit.ask(bundles, :digits, 1), Edit.ask(bundles, :pick_one, 0)))
  for kind in QuestionKind.all {
    expect harmed_shortcuts(dead, edited(dead, :ask(bundles, kind, 2))).map(it => it.target)
      == [call_us]
  }
}

test "going back to an earlier service code can misdirect a dead code, but not one that it mends" {
  var design = Design { ..advertised(), code: "*999#" }
  design.outline.move(bundles, main_menu, airtime)
  expect harmed_shortcuts(design, Design { ..design, code: "*384*55#" }).map(it => it.target)
    == [bundles]
}
