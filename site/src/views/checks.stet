// The state of the whole design: a few figures, and the list of what needs attention.
import icons { Icon }
import ../document
import ../rules/findings { Place }
import ../rules/journey { daily_average }
import ../rules/plain { with_plain_characters }
import ../rules/standing { standing_of }
import ../workspace

pub view Figures() {
  live pages = document.plan.stops.values()
    .flat_map(stop => stop.stages.flat_map(pages => pages.map(page => page.screen.fits())))
  live fitting = @pages.count(fits => fits)
  live replies = daily_average(document.journeys, journey => journey.steps.size)
  live lost = document.journeys
    .filter(it => it.risk(document.current.pace) == :times_out)
    .sum(it => it.demand())
  live working = standing_of(document.current, document.plan).working.size

  advertised = document.current.shortcuts.size

  <dl class="figures">
    <Figure
      label="screens fit {document.current.format.limit} characters"
      value="{@fitting} of {@pages.size}"
      is_bad={@fitting < @pages.size}
    />
    <Figure label="replies on average" value={@replies?.to_fixed(1) else "–"}/>
    <Figure label="likely timeouts a day" value={@lost.with_commas()} is_bad={@lost > 0}/>
    <Figure
      label="shortcuts work"
      value="{@working} of {advertised}"
      is_bad={@working < advertised}
    />
  </dl>
}

view Figure(label: Str, value: Str, is_bad: Bool = false) {
  <div><dt>{label}</dt><dd class.bad={is_bad}>{value}</dd></div>
}

fn go_to(place: Place) {
  match place {
    :choice(id) => workspace.select(id)
    :shortcuts => workspace.show(:shortcuts)
    :settings => workspace.show(:settings)
  }
}

pub view Checks() {
  live plain = with_plain_characters(document.current)

  if @plain != document.current {
    <p class="alert offer">
      <span>
        "Curly quotes, long dashes, ellipses and no-break spaces can all be replaced at once."
      </span>
      <button class="primary small" on.click={document.propose(@plain)}>
        "Use plain characters"
      </button>
    </p>
  }
  if document.found.is_empty() {
    <p class="empty">
      "Every screen fits, every journey has time to spare, and every shortcut works."
    </p>
  }
  <ul class="checks">
    for index, finding in document.found key index {
      <li>
        <button class="plain" on.click={go_to(finding.place)}>
          <span class={finding.severity.tone}>
            <Icon name={icons.triangle_alert}/>
          </span>
          <span class="finding">
            <strong>{finding.title}</strong>" "<span>{finding.detail}</span>
          </span>
          <Icon name={icons.chevron_right}/>
        </button>
      </li>
    }
  </ul>
}
