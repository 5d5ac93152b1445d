// The selected choice: its words, and the screens that they make.
import icons { Icon }
import ../arranging
import ../document
import ../editing { change, retype }
import ../rules/outline { Choice, main_menu }
import ../rules/plan { Stop }
import ./adverts { AdvertiseButton }
import ./journeys { JourneySummary }
import ./placement { Placement }
import ./questions { Questions, RepeatableNames }
import ./screens { ListedOn, Screens }
import ./words_fields { WordsFields }

pub view Editor(stop: Stop) {
  choice = stop.choice

  <div class="editor stack">
    <Title stop={stop}/>
    <Placement choice={choice}/>
    if choice.kind == :service { <Traffic service={choice}/> }
    if choice.id != main_menu {
      <WordsFields
        title="Label"
        is_needed
        words={choice.content.label}
        on.write={retype(choice, it => it.label = value)}
      />
      <ListedOn plan={document.plan} id={choice.id}/>
      <hr/>
    }
    if choice.kind == :service { <Questions service={choice}/> }
    <Message choice={choice}/>
    for index, finding in document.found.filter(it => it.is_about(choice.id)) key index {
      <p class="alert {finding.severity.tone}">{finding.detail}</p>
    }
    <Screens stop={stop}/>
  </div>
}

view Title(stop: Stop) {
  <header class="row">
    <h2>{stop.choice.name()}</h2>
    if stop.options.size > 1 {
      <button class="small" on.click={arranging.sort(stop.choice)}>
        <Icon name={icons.arrow_down_wide_narrow}/>"Put most wanted first"
      </button>
    }
    if stop.choice.id != main_menu { <AdvertiseButton choice={stop.choice}/> }
  </header>
}

view Traffic(service: Choice) {
  journey = document.journeys.first_where(it => it.service.id == service.id) else return

  <div class="traffic">
    <label>
      "Times wanted a day"
      <input
        inputmode="numeric"
        value={service.content.demand}
        on.change={change(service, it => it.demand = value)}
      />
    </label>
    <JourneySummary journey={journey}/>
  </div>
}

view Message(choice: Choice) {
  names = document.current.format.inserts.map(insert => "\{{insert.name}}")

  <WordsFields
    title={if choice.kind == :menu { "Heading" } else { "Last message" }}
    words={choice.content.message}
    fallback={choice.content.label}
    has_lines
    on.write={retype(choice, it => it.message = value)}
  />
  <RepeatableNames questions={choice.content.questions}/>
  if not names.is_empty() {
    <small class="muted">"Values that you can insert: " <code>{names.join(" ")}</code></small>
  }
}
