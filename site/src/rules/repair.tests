import ./edits { Edit, edited }
import ./fixtures {
  advertised, after_move, airtime, bundles, call_us, help, shop, with_old_posters,
}
import ./harm { damage, harmed_shortcuts }
import ./outline { Content, main_menu }
import ./paging { Format }
import ./plan { Plan }
import ./standing { working_in }
import ./words { Words }

fn added_to(design: Design, pinned: Design?) -> List<Text>? {
  pinned.map(it => pins_added(design.outline, it.outline))
}

test "pins keep the shortcuts when a neighbor moves away" {
  some(pinned) =
    with_all_working(after_move(airtime, help, none), advertised().shortcuts) else panic("no pins")
  expect pinned.plan().direct_replies(airtime) == ["3", "2"]
  expect damage(pinned) == []
}

test "pins keep a shortcut that has More in it too" {
  var design = Design { ..advertised(), format: Format { limit: 40 } }
  last = design.outline.add(main_menu, :service, Content { label: Words("Statements", "") })
  design.advertise(last, ["98", "4"])
  var changed = copy design
  changed.outline.remove(airtime)
  expect harmed_shortcuts(design, changed).size == 3
  expect added_to(changed, with_shortcuts_kept(design, changed))?.join(", ")
    == "Bundles to 2, Help to 3, Statements to 4"
}

test "pins can't save a shortcut whose target changes depth, and never override another pin" {
  expect with_all_working(after_move(call_us, main_menu, none), advertised().shortcuts) is none
  var design = advertised()
  design.outline.set_pin(bundles, 7)
  expect with_all_working(design, design.shortcuts) is none
}

test "pins that would only undo the move aren't offered" {
  expect with_shortcuts_kept(advertised(), after_move(bundles, main_menu, airtime)) is none
  expect with_shortcuts_kept(advertised(), after_move(airtime, help, none)) is not none
}

test "after any edits, pins are found if pinning every advertised number would do" (
  edits: List<Edit>,
) {
  set_time_limit(120s)
  var design = Design { outline: shop(), format: Format { limit: 40 } }
  design.advertise(call_us, ["98", "3", "1"])
  design.advertise(bundles, ["2"])
  for change in edits {
    design = edited(design, change)
    var by_hand = copy design
    by_hand.outline.pin_if_free(bundles, 2)
    by_hand.outline.pin_if_free(help, 3)
    by_hand.outline.pin_if_free(call_us, 1)
    if working_in(by_hand).size == 2 {
      expect with_all_working(design, design.shortcuts) is not none
    }
  }
}

// The plain way to find pins: lay out every screen, pin the first choice that has lost its
// advertised number, and look again.
fn slowly_with_all_working(take design: Design, wanted: [Shortcut]) -> Design? {
  loop {
    current = design.plan()
    broken = wanted.filter(it => not it.works(design.code, current))
    if broken.is_empty() { return design }
    (id, pin) = try broken.filter_map(it => first_stray(it, design.code, current)).first()
    design.outline.pin_if_free(id, pin)
    if design.outline == current.outline { return none }
  }
}

fn first_stray(it: Shortcut, code: Str, current: Plan) -> (Id, Pin)? {
  now = current.direct_replies(it.target)
  advertised = (try it.sent_to(code)).filter(sent => sent != "98")
  if now.size != advertised.size or now == advertised { return none }
  depth = now.common_prefix(advertised).size
  (current.outline.path(it.target)[depth + 1], try Pin.of(try advertised[depth].to_int()))
}

fn expect_plain_repairs(design: Design) {
  (offered, working) = (offered_repairs(design), working_in(design))
  for it in design.shortcuts {
    if working.has(it) {
      expect not offered.has(it.id)
    } else {
      plain = slowly_with_all_working(copy design, copy working + [it])
      expect with_one_repaired(design, it) == plain
      expect offered.get(it.id) == added_to(design, plain)
    }
  }
}

test "after any edits, the repairs that are offered are those that the plain way finds" (
  edits: List<Edit>,
) {
  set_time_limit(120s)
  var design = with_old_posters()
  for change in edits { design = edited(design, change) }

  expect_plain_repairs(design)
}

type Length = Int where 1 <= it <= 12
data Service { is_in_help: Bool, label: Length, moves_before: Length?, has_more: Bool }
type Services = List<Service> where it.size <= 9

fn Service.menu(self) -> Id {
  if @is_in_help { help } else { main_menu }
}

// Labels of several lengths make a menu's number of screens depend on its order.
test "the plain way finds the same repairs when menus are shuffled, and some codes turn every page" (
  services: Services,
) {
  set_time_limit(120s)
  var design = Design { outline: shop(), format: Format { limit: 45 } }
  var ids = List<Id>()
  for it in services {
    content = Content { label: Words("x".repeat(it.label), "") }
    ids.push(design.outline.add(it.menu(), :service, content))
  }

  before = design.plan()
  turns = before.stop(main_menu).page_count() - 1
  for at, it in services {
    more = List.filled(if it.has_more { turns } else { 0 }, Text("98"))
    design.advertise(ids[at], more + before.direct_replies(ids[at]))
  }

  for at, it in services {
    if it.moves_before is some(id) { design.outline.move(ids[at], it.menu(), id) }
  }

  expect_plain_repairs(design)
  expect with_all_working(design, design.shortcuts)
    == slowly_with_all_working(copy design, design.shortcuts)
}

test "a number that's too high to pin is only kept if other pins bring it back" {
  var design = Design { outline: shop() }
  ids = List.filled_by(100, _ => design.outline.add(main_menu, :service, Content {}))
  (first, last) = (ids[0], ids[99])
  design.advertise(last, ["104"])
  design.advertise(first, ["4"])
  design.outline.move(first, main_menu, none)
  expect offered_repairs(design).keys() == [2]
  expect_plain_repairs(design)
  expect added_to(design, with_all_working(design, design.shortcuts))?.join(", ")
    == "Untitled service to 4"
}
