import ./fixtures { airtime, bundles, call_us, help, picking, shop }
import ./question { Question }
import ./session

fn advertised() -> Design {
  var design = Design { outline: shop() }
  design.advertise(bundles, ["2"])
  design.advertise(call_us, ["3", "1"])
  design
}

fn after_move(id: Id, menu: Id, before: Id?) -> Design {
  var design = advertised()
  design.outline.move(id, menu, before)
  design
}

fn damage(changed: Design) -> List<Text> {
  plan = changed.plan()
  advertised()
    .harmed_by(changed)
    .map(it => "{it.target_name(plan)} {it.outcome(changed.code, plan)}")
}

test "a move breaks just the shortcuts whose digits lead somewhere else" {
  expect damage(after_move(bundles, main_menu, airtime)) == ["Bundles opens Airtime"]
  expect damage(after_move(airtime, main_menu, none))
    == ["Bundles opens Help", "Call lands partway through Airtime"]
  expect damage(Design { ..advertised(), format: Format { limit: 40 } }) == []
}

test "a new limit breaks only the shortcuts that count on a page's break" {
  var design = Design { outline: shop(), format: Format { limit: 40 } }
  design.advertise(bundles, ["2"])
  design.advertise(bundles, ["98", "2"])
  design.advertise(airtime, ["3", "0", "0", "1"])
  expect design.working_shortcuts().size == 3

  broken = design.harmed_by(Design { ..design, format: Format {} })
  expect broken.map(it => it.digits.join("*")) == ["98*2", "3*0*0*1"]
}

test "deleting a service breaks its shortcut" {
  var design = advertised()
  design.outline.remove(help)
  expect damage(design) == ["Call (deleted) leads nowhere"]
}

test "a new question can lead a dead code partway into the wrong service" {
  var design = advertised()
  design.outline.remove(help)
  design.outline.set_pin(bundles, 3)
  expect design.harmed_by(edited(design, :questions(bundles, 1))).map(it => it.target) == [call_us]
}

test "so can a new kind, a new length or another option, though the questions are as many" {
  var design = advertised()
  design.outline.remove(help)
  design.outline.set_pin(bundles, 3)
  dead = edited(design, each(Edit.ask(bundles, :digits, 1), Edit.ask(bundles, :pick_one, 0)))
  for kind in question.QuestionKind.all {
    expect dead.harmed_by(edited(dead, :ask(bundles, kind, 2))).map(it => it.target) == [call_us]
  }
}

test "so can going back to an earlier service code, though a code that's mended isn't harmed" {
  var design = Design { ..advertised(), code: "*999#" }
  design.outline.move(bundles, main_menu, airtime)
  expect design.harmed_by(Design { ..design, code: "*384*55#" }).map(it => it.target) == [bundles]
}

test "pins keep the shortcuts when a neighbor moves away" {
  some(pinned) =
    after_move(airtime, help, none).pinned_for(advertised().shortcuts) else panic("no pins")
  expect pinned.plan().digits(airtime) == ["3", "2"]
  expect damage(pinned) == []
}

test "pins keep a shortcut that has More in it too" {
  var design = Design { ..advertised(), format: Format { limit: 40 } }
  last = design.outline.add(main_menu, :service, outline.Content { label: Words("Statements", "") })
  design.advertise(last, ["98", "4"])
  var changed = copy design
  changed.outline.remove(airtime)
  expect design.harmed_by(changed).size == 3
  expect design.rescue(changed)?.pins_since(changed).join(", ")
    == "Bundles to 2, Help to 3, Statements to 4"
}

test "pins can't save a shortcut whose target changes depth, and never override another pin" {
  expect after_move(call_us, main_menu, none).pinned_for(advertised().shortcuts) is none
  var design = advertised()
  design.outline.set_pin(bundles, 7)
  expect design.pinned_for(design.shortcuts) is none
}

test "pins that would only undo the move aren't offered" {
  expect advertised().rescue(after_move(bundles, main_menu, airtime)) is none
  expect advertised().rescue(after_move(airtime, help, none)) is not none
}

test "a design reads back, unless its choices aren't one tree" {
  text = json.encode(advertised())
  expect from_text(text) == advertised()
  for parent in ["3", "4", "1", "77", "null"] {
    expect from_text(text.replace(`"id":3,"parent":0`, "\"id\":3,\"parent\":{parent}")) is none
  }

  expect from_text(text.replace(`"id":2,"parent"`, `"id":1,"parent"`)) is none
  expect from_text(`{"outline":{"choices":[],"next_id":1}}`) is none
}

test "a design that was written by hand opens, unless its pins or its next id clash" {
  text = `{"outline":{"choices":[{"id":0,"kind":"menu","content":{}},`
    + `{"id":1,"parent":0,"kind":"service","pin":4,"content":{}},`
    + `{"id":2,"parent":0,"kind":"service","pin":5,"content":{}}],"next_id":3}}`
  expect from_text(text)?.plan().digits(2).join("*") == "5"
  expect from_text(text.replace(`"pin":5`, `"pin":4`)) is none
  expect from_text(text.replace(`"next_id":3`, `"next_id":2`)) is none
}

test "a question that was saved without lengths takes 1 to 40, and ones that clash don't open" {
  text = `{"outline":{"choices":[{"id":0,"kind":"menu","content":{}},`
    + `{"id":1,"parent":0,"kind":"service","content":{"questions":[{"digits":10}]}}],"next_id":2}}`
  expect from_text(text)?.outline.get(1)?.content.questions.first()
    == Question { fewest: 1, digits: 10, most: 40 }
  expect from_text(text.replace(`"digits":10`, `"digits":10,"most":9`)) is none
}

test "a question that was saved before there were amounts isn't one" {
  asked = `{"prompt":{"english":"Amount","swahili":"Kiasi"},"kind":"digits","digits":4,`
    + `"fewest":2,"most":7,"options":[],"name":"amount"}`
  text = `{"outline":{"choices":[{"id":0,"kind":"menu","content":{}},`
    + `{"id":1,"parent":0,"kind":"service","content":{"questions":[`
    + asked
    + `]}}],"next_id":2}}`
  expect from_text(text)?.outline.get(1)?.content.questions.map(it => it.is_amount) == [false]
}

test "a Pick one opens with up to 97 options, unless two have one id" {
  var design = advertised()
  questions: List<Question> = [picking(Words {}, List.filled(97, Words {}))]
  design.outline.rewrite(airtime, outline.Content { questions })
  text = json.encode(design)
  expect from_text(text) == design
  expect from_text(text.replace(`{"id":97,`, each(`{"id":96,`, `{"id":98},{"id":97,`))) is none
}

test "a design whose ids are as high as they go can still be worked on" {
  highest = Int.max_value()
  text = json.encode(advertised())
    .replace(`"next_id":5`, "\"next_id\":{highest}")
    .replace(`"id":2,"target"`, "\"id\":{highest},\"target\"")
  var design = from_text(text) else panic("it didn't open")
  if each(true, false) {
    design.advertise(airtime, ["1"])
    expect design.working_shortcuts().size == 3
  } else {
    expect design.outline.add(
      main_menu,
      :service,
      outline.Content {},
    ) fails outline.Refusal.out_of_ids
  }

  expect from_text(json.encode(design)) == design
}

test "a shortcut that was saved without a service code takes its design's" {
  var design = Design { code: "*123#", outline: shop() }
  design.advertise(bundles, ["2"])
  text = json.encode(design)
  earlier = text.replace(`"target":2,"code":"*123#"`, `"target":2`)
  expect earlier != text and from_text(earlier) == design
}

type Few = Int where 0 <= it <= 6

// Some begin with others, so an old poster's numbers can move in or out of the service code.
const service_codes = ["*384*55#", "*384#", "*384*55*3#", "*384*3#", "*384*5#", "*384*98#", "*999#"]

type Edit =
  | add_menu(Few)
  | add_service(Few)
  | questions(Few, Few)
  | ask(Few, question.QuestionKind, Few)
  | move(Few, Few, Few)
  | remove(Few)
  | pin(Few, Few)
  | sort(Few)
  | limit(Few)
  | code(Few)

// An edit that's refused changes nothing.
fn edited(take design: Design, change: Edit) -> Design {
  {
    match change {
      :add_menu(menu) => _ = design.outline.add(menu, :menu, outline.Content {})
      :add_service(menu) => _ = design.outline.add(menu, :service, outline.Content {})
      :questions(id, count) => if design.outline.get(id) is some(choice) {
        questions = List.filled(count, Question {})
        design.outline.rewrite(id, outline.Content { ..choice.content, questions })
      }
      :ask(id, kind, size) => if design.outline.get(id) is some(choice) {
        asked = Question {
          ..picking(Words {}, List.filled(size, Words {})),
          kind,
          fewest: 1 + size % 2,
        }

        design.outline.rewrite(id, outline.Content { ..choice.content, questions: [asked] })
      }
      :move(id, menu, before) => design.outline.move(id, menu, before)
      :remove(id) => design.outline.remove(id)
      :pin(id, pin) => design.outline.set_pin(id, outline.Pin.of(pin))
      :sort(menu) => design.outline.put_most_wanted_first(menu)
      :limit(step) => design.format.limit = 40 + 5 * step
      :code(which) => design.code = shortcut.Code.of(service_codes[which]) else panic("no code")
    }
  } catch _ {}

  design
}

test "after any edits, the outline is one tree, and each choice's digits lead to it" (
  edits: List<Edit>,
) {
  var design = advertised()
  for change in edits { design = edited(design, change) }

  expect design.outline.is_one_tree()
  current = design.plan()
  for choice in design.outline.choices {
    expect session.follow(current, current.digits(choice.id))
      == session.Position { stop: choice.id }
  }
}

test "whatever is edited or typed, the saved design reads back" (edits: List<Edit>, typed: Text) {
  var design = advertised()
  design.outline.rewrite(help, outline.Content { label: Words(typed, "") })
  design.advertise(airtime, ["1"], place: typed)
  for change in edits { design = edited(design, change) }

  expect from_text(json.encode(design)) == design
}

// A poster is only ink, so it knows nothing of the design that it was printed for.
data Poster { printed: Text, target: Id }

// What's there to be dialed.
data Menus { code: Text, plan: Plan }

fn menus_of(design: Design) -> Menus { Menus { code: design.code, plan: design.plan() } }

fn Poster.replies(self, menus: Menus) -> List<Text>? {
  if @printed == menus.code { return [] }
  rest = try @printed.strip_prefix(menus.code.replace("#", "*"))
  rest.replace("#", "").split('*').list().map(sent => Text(sent))
}

fn Poster.dialed(self, menus: Menus) -> session.Position? {
  session.follow(menus.plan, try @replies(menus))
}

fn Poster.outcome(self, menus: Menus) -> Text {
  if @replies(menus) is none { return "has the wrong service code" }
  at = @dialed(menus) else return "leads nowhere"
  name = menus.plan.stop(at.stop).choice.name()
  if at == session.Position { stop: at.stop } {
    "opens {name}"
  } else {
    "lands partway through {name}"
  }
}

fn Poster.works(self, menus: Menus) -> Bool { @dialed(menus) == session.Position { stop: @target } }

fn Poster.is_harmed(self, before: Menus, after: Menus) -> Bool {
  match (@dialed(before), @dialed(after)) {
    (none, some(reached)) => reached.stop != @target
    else => @works(before) and not @works(after)
  }
}

// Codes from the days of several service codes, some with More or Back. Each works under one.
fn with_old_posters() -> Design {
  var design = Design { ..advertised(), format: Format { limit: 40 } }
  design.code = "*384#"
  design.advertise(call_us, ["3", "1"])
  design.advertise(bundles, ["98", "2"])
  design.code = "*384*3#"
  design.advertise(bundles, ["2"])
  design.code = "*384*55*3#"
  design.advertise(airtime, ["3", "0", "0", "1"])
  design.code = "*384*55#"
  design
}

test "after any edits, a shortcut works, is harmed and is described as the code on its poster is" (
  edits: List<Edit>,
  has_old_posters: Bool,
) {
  set_time_limit(120s)
  var design = if has_old_posters { with_old_posters() } else { advertised() }
  posters = [
    Poster { printed: "*384*55*2#", target: bundles },
    Poster { printed: "*384*55*3*1#", target: call_us },
    Poster { printed: "*384*3*1#", target: call_us },
    Poster { printed: "*384*98*2#", target: bundles },
    Poster { printed: "*384*3*2#", target: bundles },
    Poster { printed: "*384*55*3*3*0*0*1#", target: airtime },
  ][..design.shortcuts.size]

  for change in edits {
    next = edited(design, change)
    (before, after) = (menus_of(design), menus_of(next))
    expect design.harmed_by(next).map(it => it.printed())
      == posters.filter(it => it.is_harmed(before, after)).map(it => it.printed)
    expect next.working_shortcuts().map(it => it.printed())
      == posters.filter(it => it.works(after)).map(it => it.printed)
    expect next.shortcuts.map(it => it.outcome(next.code, after.plan))
      == posters.map(it => it.outcome(after))
    design = next
  }
}

test "after any edits, pins are found if pinning every advertised number would do" (
  edits: List<Edit>,
) {
  set_time_limit(120s)
  var design = Design { outline: shop(), format: Format { limit: 40 } }
  design.advertise(call_us, ["98", "3", "1"])
  design.advertise(bundles, ["2"])
  for change in edits {
    design = edited(design, change)
    var by_hand = copy design
    by_hand.outline.pin_if_free(bundles, 2)
    by_hand.outline.pin_if_free(help, 3)
    by_hand.outline.pin_if_free(call_us, 1)
    if by_hand.working_shortcuts().size == 2 {
      expect design.pinned_for(design.shortcuts) is not none
    }
  }
}

// The plain way to find pins: lay out every screen, pin the first choice that has lost its
// advertised number, and look again.
fn slowly_pinned_for(take design: Design, wanted: [Shortcut]) -> Design? {
  loop {
    current = design.plan()
    broken = wanted.filter(it => not it.works(design.code, current))
    if broken.is_empty() { return design }
    (id, pin) = try broken.filter_map(it => first_stray(it, design.code, current)).first()
    design.outline.pin_if_free(id, pin)
    if design.outline == current.outline { return none }
  }
}

fn first_stray(it: Shortcut, code: Str, current: Plan) -> (Id, outline.Pin)? {
  now = current.digits(it.target)
  advertised = (try it.replies(code)).filter(sent => sent != "98")
  if now.size != advertised.size or now == advertised { return none }
  depth = now.common_prefix(advertised).size
  (current.outline.path(it.target)[depth + 1], try outline.Pin.of(try advertised[depth].to_int()))
}

fn expect_plain_repairs(design: Design) {
  (offered, working) = (design.repairs(), design.working_shortcuts())
  for it in design.shortcuts {
    if working.has(it) {
      expect not offered.has(it.id)
    } else {
      plain = slowly_pinned_for(copy design, copy working + [it])
      expect design.repaired(it) == plain
      expect offered.get(it.id) == plain?.pins_since(design)
    }
  }
}

test "after any edits, the repairs that are offered are those that the plain way finds" (
  edits: List<Edit>,
) {
  set_time_limit(120s)
  var design = with_old_posters()
  for change in edits { design = edited(design, change) }

  expect_plain_repairs(design)
}

type Length = Int where 1 <= it <= 12
data Service { is_in_help: Bool, label: Length, moves_before: Length?, has_more: Bool }
type Services = List<Service> where it.size <= 9

fn Service.menu(self) -> Id {
  if @is_in_help { help } else { main_menu }
}

// Labels of several lengths make a menu's number of screens depend on its order.
test "so are they when menus are shuffled, and some codes turn every page" (services: Services) {
  set_time_limit(120s)
  var design = Design { outline: shop(), format: Format { limit: 45 } }
  var ids = List<Id>()
  for it in services {
    content = outline.Content { label: Words("x".repeat(it.label), "") }
    ids.push(design.outline.add(it.menu(), :service, content))
  }

  before = design.plan()
  turns = before.stop(main_menu).page_count() - 1
  for at, it in services {
    more = List.filled(if it.has_more { turns } else { 0 }, Text("98"))
    design.advertise(ids[at], more + before.digits(ids[at]))
  }

  for at, it in services {
    if it.moves_before is some(id) { design.outline.move(ids[at], it.menu(), id) }
  }

  expect_plain_repairs(design)
  expect design.pinned_for(design.shortcuts) == slowly_pinned_for(copy design, design.shortcuts)
}

test "a number that's too high to pin is only kept if other pins bring it back" {
  var design = Design { outline: shop() }
  ids = List.filled_by(100, _ => design.outline.add(main_menu, :service, outline.Content {}))
  (first, last) = (ids[0], ids[99])
  design.advertise(last, ["104"])
  design.advertise(first, ["4"])
  design.outline.move(first, main_menu, none)
  expect design.repairs().keys() == [2]
  expect_plain_repairs(design)
  expect design.pinned_for(design.shortcuts)?.pins_since(design).join(", ")
    == "Untitled service to 4"
}
