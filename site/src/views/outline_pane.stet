// The nested choices, in the order that customers see them.
import icons { Icon }
import extra/tree_view
import extra/tree_view/movable
import ../arranging { id_of }
import ../document
import ../rules/outline { Id, main_menu }
import ../workspace

pub view OutlinePane() {
  live tree = tree_view.tree(
    arranging.rows,
    selected: "{workspace.selected}",
    selects_branches: true,
    on.select: workspace.select(id_of(value)),
  )

  <section class="outline" aria-label="Outline">
    <header><h2>"Outline"</h2><small class="muted">"wanted a day"</small></header>
    <button
      class="plain top"
      aria-label="Main menu"
      aria-describedby="main-menu-mark"
      aria-pressed={workspace.selected == main_menu}
      on.click={workspace.select(main_menu)}
    >
      <Icon name={icons.house}/>"Main menu"<span id="main-menu-mark"><Mark id={main_menu}/></span>
    </button>
    <movable.Movable tree={@tree} label="Choices" class="tree" on.move={arranging.drop(value)}>
      view text(row) { <ChoiceRow id={id_of(row.id)}/> }
    </movable.Movable>
    <footer>
      <button on.click={arranging.add(:service)}><Icon name={icons.plus}/>"Add a service"</button>
      <button on.click={arranging.add(:menu)}><Icon name={icons.list_plus}/>"Add a menu"</button>
      <small class="muted">"Drag a row to reorder it, or into another menu."</small>
    </footer>
  </section>
}

view ChoiceRow(id: Id) {
  choice = document.current.outline.get(id) else return
  listing = document.plan.listing(id) else return

  <span class="choice">
    <span class="digit" class.pinned={choice.pin is not none}>"{listing.number}"</span>
    <span class="name">{choice.name()}</span>
    if choice.pin is not none {
      <span class="muted" role="img" aria-label="Pinned"><Icon name={icons.pin}/></span>
    }
    <span class="translation" lang="sw">{choice.content.label.swahili}</span>
    <Mark id={id}/>
    <span class="demand">{document.current.outline.demand(id).with_commas()}</span>
  </span>
}

// The most serious finding about a row, if it has any.
view Mark(id: Id) {
  worst = document.found.first_where(finding => finding.is_about(id)) else return

  <span class={worst.severity.tone} role="img" aria-label={worst.detail} data-tip={worst.detail}>
    <Icon name={icons.triangle_alert}/>
  </span>
}
