// The shortcuts that have been advertised, and whether each still works.
import icons { Icon }
import ../call
import ../document
import ../rules/design { Design }
import ../rules/outline { Choice, main_menu }
import ../rules/repair { offered_repairs, with_one_repaired }
import ../rules/session { follow }
import ../rules/shortcut { Shortcut, dial_string, read_code_or_numbers }
import ./remove_button { RemoveButton }

pub view Adverts() {
  // Repairs are sought again whenever this changes, so it leaves out what's typed here.
  live without_places = Design {
    ..document.current,
    shortcuts: document.current.shortcuts.map(it => Shortcut { ..it, place: "" }),
  }

  live repairs = offered_repairs(@without_places)

  <div class="stack">
    <h2>"Advertised shortcuts"</h2>
    <p class="muted">
      "A shortcut dials the menus and replies to them in one go. Once it's on a poster it can't be "
      "taken back, so you'll be asked before a change breaks one."
    </p>
    if document.current.shortcuts.is_empty() {
      <p class="empty">
        "Nothing is advertised yet. Select a service and press Advertise, or type a code below."
      </p>
    }
    for shortcut in document.current.shortcuts {
      <Advert shortcut={shortcut} repair_pins={@repairs.get(shortcut.id)}/>
    }
    <NewAdvert/>
  </div>
}

// A choice's shortcut as it is today, for the editor.
pub view AdvertiseButton(choice: Choice) {
  replies = document.plan.direct_replies(choice.id)

  <code class="end">{dial_string(document.current.code, replies)}</code>
  if document.current.advertises(choice.id, replies) {
    <span class="badge success">"Advertised"</span>
  } else {
    <button
      class="small"
      on.click={document.change(design => design.advertise(choice.id, replies))}
    >
      <Icon name={icons.megaphone}/>"Advertise"
    </button>
  }
}

fn set_place(id: Int, place: Str) {
  document.retype(design => if edit design.shortcuts.first_where(it => it.id == id) is some(found) {
    found.place = place
  })
}

fn repair(broken: Shortcut) {
  document.propose(
    with_one_repaired(document.current, broken) else panic("only a repair that works is offered")
  )
}

view Advert(shortcut: Shortcut, repair_pins: List<Text>?) {
  live works = shortcut.works(document.current.code, document.plan)

  code = shortcut.printed()
  outcome = shortcut.outcome(document.current.code, document.plan)

  <article class="advert stack" class.broken={not @works}>
    <header class="row">
      <code>{code}</code>
      <strong>{shortcut.target_name(document.plan)}</strong>
      <span class="badge end" class.success={@works} class.danger={not @works}>
        if @works { "Works" } else { "Broken: it {outcome}" }
      </span>
    </header>
    <div class="row">
      <input
        aria-label="Where {code} is advertised"
        placeholder="Where is it advertised?"
        value={shortcut.place}
        on.input={set_place(shortcut.id, value)}
      />
      <button aria-label="Dial {code}" on.click={call.dial(code)}>
        <Icon name={icons.phone}/>"Dial"
      </button>
      <RemoveButton
        class="ghost"
        aria-label="Forget {code}"
        on.remove={document.change(design => design.shortcuts.retain(it => it.id != shortcut.id))}
      >
        "Forget"
      </RemoveButton>
    </div>
    if repair_pins is some(pins) {
      <button class="repair" on.click={repair(shortcut)}>
        <Icon name={icons.pin}/>
        "Repair it by pinning {pins.join(" and ")}"
      </button>
    }
  </article>
}

view NewAdvert() {
  var typed = ""
  var problem = ""

  // Returns what's wrong, if the code can't be added.
  fn try_to_add() -> Text? {
    example = dial_string(document.current.code, ["2", "1"])
    replies = read_code_or_numbers(document.current.code, @typed)
      else return "Type a code such as {example}."
    at = follow(document.plan, replies) else return "That code leads nowhere in these menus."
    if at.stop == main_menu or not at.is_opening() {
      return "That code doesn't stop at one of the choices."
    }

    if document.current.advertises(at.stop, replies) { return "That code is already listed." }
    document.change(design => design.advertise(at.stop, replies))
    @typed = ""
    none
  }

  <form class="new" on.submit={@problem = try_to_add() else ""}>
    <label>
      "A code that's already advertised"
      <input
        placeholder={dial_string(document.current.code, ["2", "1"])}
        value={edit @typed}
        on.input={@problem = ""}
      />
    </label>
    <button disabled={@typed.is_blank()}>"Add the code"</button>
    <small class="danger" role="alert">{@problem}</small>
  </form>
}
