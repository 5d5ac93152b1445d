// The controls for a choice's number and its place in the outline.
import icons { Icon }
import extra/tree_view/movable { Move }
import widgets/menus
import ../arranging
import ../document
import ../rules/outline { Choice }
import ./remove_button { RemoveButton }

pub view Placement(choice: Choice) {
  listing = document.plan.listing(choice.id) else return

  <div class="row placement">
    <NumberAndPin choice={choice} number={listing.number}/>
    <div class="row end moves">
      <Nudge label="Move up" move={arranging.nudge(choice, :up)}>
        <Icon name={icons.arrow_up}/>
      </Nudge>
      <Nudge label="Move down" move={arranging.nudge(choice, :down)}>
        <Icon name={icons.arrow_down}/>
      </Nudge>
      <MoveTo choice={choice}/>
      <RemoveButton
        class="ghost icon"
        aria-label="Delete"
        data-tip="Delete"
        on.remove={arranging.remove(choice)}
      >
        <Icon name={icons.trash_2}/>
      </RemoveButton>
    </div>
  </div>
}

// A press on Pin it leaves Number first, which enters what was typed there. If the switch was off,
// that's all that the press does, whether the entry is pinned, refused or asked about.
type Press = plain | began_while_off | spent_on_entry

view NumberAndPin(choice: Choice, number: Int) {
  var press = Press.plain

  fn flip(is_on: Bool) {
    if @press != :spent_on_entry {
      if is_on { arranging.pin(choice, number) } else { arranging.unpin(choice) }
    }

    @press = :plain
  }

  // The label also hears an entry that isn't a number, which the field's own handler doesn't.
  <label class="beside" on.change={if @press == :began_while_off { @press = :spent_on_entry }}>
    "Number"
    <input inputmode="numeric" value={number} on.change={arranging.pin(choice, value)}/>
  </label>

  // A tap sends mousedown too, just before it moves the focus.
  <label
    on.mousedown={@press = if choice.pin is none { :began_while_off } else { :plain }}
    on.keydown={@press = :plain}
  >
    <input
      type="checkbox"
      role="switch"
      data-tip="A pinned number stays the same, whatever moves around it."
      checked={choice.pin is not none}
      on.change={flip(checked)}
    />
    "Pin it"
  </label>
}

view Nudge(label: Str, move: Move?, children: view()) {
  <button
    class="ghost icon"
    aria-label={label}
    data-tip={label}
    disabled={move is none}
    on.click={if move is some(possible) { arranging.drop(possible) }}
  >
    children()
  </button>
}

view MoveTo(choice: Choice) {
  outline = document.current.outline
  homes = outline.choices.filter(
    menu => menu.kind == :menu
      and choice.parent != menu.id
      and not outline.path(menu.id).has(choice.id)
  )

  <menus.Menu class="ghost" disabled={homes.is_empty()}>
    view label() { "Move to" <Icon name={icons.chevron_down}/> }
    for home in homes {
      <menus.MenuItem on.click={arranging.move(choice, home.id, none)}>
        {home.name()}
      </menus.MenuItem>
    }
  </menus.Menu>
}
