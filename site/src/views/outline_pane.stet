// The nested choices, in the order that customers see them.
import icons { Icon }
import extra/tree_view
import extra/viewers/trees
import ../document
import ../rules/outline { Id, main_menu }
import ../rules/plan { Plan }
import ../workspace

fn tree_of(plan: Plan) -> trees.Tree {
  trees.from_records(
    plan.stops.values().flat_map(stop => stop.options.map(option => option.choice)),
    choice => trees.Item {
      id: "{choice.id}",
      label: choice.name(),
      is_branch: choice.kind == :menu,
      starts_open: true,
    },
    choice => choice.parent.map(parent => "{parent}"),
  )
}

fn id_of(row_id: Str) -> Id { row_id.to_int() else panic("a row's id is a choice's") }

pub view OutlinePane() {
  live rows = tree_of(document.plan)
  live tree = tree_view.tree(
    @rows,
    selected: "{workspace.selected}",
    selects_branches: true,
    on.select: workspace.select(id_of(value)),
  )

  <section class="outline" aria-label="Outline">
    <header><h2>"Outline"</h2><small class="muted">"wanted a day"</small></header>
    <button
      class="plain top"
      aria-pressed={workspace.selected == main_menu}
      on.click={workspace.select(main_menu)}
    >
      <Icon name={icons.house}/>"Main menu"
    </button>
    <tree_view.Rows tree={@tree} label="Choices" class="tree">
      view row(it) {
        <tree_view.TreeRow tree={@tree} row={it}><ChoiceRow id={id_of(it.id)}/></tree_view.TreeRow>
      }
    </tree_view.Rows>
  </section>
}

view ChoiceRow(id: Id) {
  choice = document.current.outline.get(id) else return
  listing = document.plan.listing(id) else return

  <span class="choice">
    <span class="digit" class.pinned={choice.pin is not none}>"{listing.number}"</span>
    <span class="name">{choice.name()}</span>
    if choice.pin is not none {
      <span class="muted" role="img" aria-label="Pinned"><Icon name={icons.pin}/></span>
    }
    <span class="translation" lang="sw">{choice.content.label.swahili}</span>
    if document.found.first_where(finding => finding.is_about(id)) is some(worst) {
      <span
        class={if worst.severity == :warning { "warning" } else { "danger" }}
        role="img"
        aria-label={worst.detail}
        data-tip={worst.detail}
      >
        <Icon name={icons.triangle_alert}/>
      </span>
    }
    <span class="demand">{document.current.outline.demand(id).with_commas()}</span>
  </span>
}
