// Edits for tests to generate, and what holds after any run of them.
import ./design { Design }
import ./fixtures { advertised, picking }
import ./outline { Content, Pin }
import ./question { Question, QuestionKind }
import ./session { Position, follow }
import ./shortcut { Code }
import ./words { Words }

type Few = Int where 0 <= it <= 6

// Some begin with others, so an old poster's numbers can move in or out of the service code.
const service_codes = ["*384*55#", "*384#", "*384*55*3#", "*384*3#", "*384*5#", "*384*98#", "*999#"]

pub type Edit =
  | add_menu(Few)
  | add_service(Few)
  | questions(Few, Few)
  | ask(Few, QuestionKind, Few)
  | move(Few, Few, Few)
  | remove(Few)
  | pin(Few, Few)
  | sort(Few)
  | limit(Few)
  | code(Few)

// An edit that's refused changes nothing.
pub fn edited(take design: Design, change: Edit) -> Design {
  {
    match change {
      :add_menu(menu) => _ = design.outline.add(menu, :menu, Content {})
      :add_service(menu) => _ = design.outline.add(menu, :service, Content {})
      :questions(id, count) => if design.outline.get(id) is some(choice) {
        questions = List.filled(count, Question {})
        design.outline.rewrite(id, Content { ..choice.content, questions })
      }
      :ask(id, kind, size) => if design.outline.get(id) is some(choice) {
        asked = Question {
          ..picking(Words {}, List.filled(size, Words {})),
          kind,
          fewest: 1 + size % 2,
        }

        design.outline.rewrite(id, Content { ..choice.content, questions: [asked] })
      }
      :move(id, menu, before) => design.outline.move(id, menu, before)
      :remove(id) => design.outline.remove(id)
      :pin(id, pin) => design.outline.set_pin(id, Pin.of(pin))
      :sort(menu) => design.outline.put_most_wanted_first(menu)
      :limit(step) => design.format.limit = 40 + 5 * step
      :code(which) => design.code = Code.of(service_codes[which]) else panic("no code")
    }
  } catch _ {}

  design
}

test "after any edits, the outline is one tree, and each choice's digits lead to it" (
  edits: List<Edit>,
) {
  var design = advertised()
  for change in edits { design = edited(design, change) }

  expect design.outline.is_one_tree()
  current = design.plan()
  for choice in design.outline.choices {
    expect follow(current, current.direct_replies(choice.id)) == Position { stop: choice.id }
  }
}
