// The selected choice: its words, and the screens that they make.
import icons { Icon }
import ../arranging
import ../document
import ../rules/outline { Choice, Content, Question, main_menu }
import ../rules/plan { Stop }
import ./adverts { AdvertiseButton }
import ./journeys { JourneySummary }
import ./placement { Placement }
import ./screens { Screens }
import ./words_fields { WordsFields }

fn retype(choice: Choice, make: fn(edit Content)) {
  var content = copy choice.content
  make(edit content)
  document.retype(design => design.outline.rewrite(choice.id, content))
}

// A change that's a step of its own for Undo.
fn change(choice: Choice, make: fn(edit Content)) {
  document.end_typing()
  retype(choice, make)
  document.end_typing()
}

pub view Editor(stop: Stop) {
  choice = stop.choice
  content = choice.content

  <div class="editor stack">
    <header class="row">
      <h2>{choice.name()}</h2>
      if stop.options.size > 1 {
        <button class="small" on.click={arranging.sort(choice)}>
          <Icon name={icons.arrow_down_wide_narrow}/>"Put most wanted first"
        </button>
      }
      if choice.id != main_menu { <AdvertiseButton choice={choice}/> }
    </header>
    <Placement choice={choice}/>
    if document.journeys.first_where(it => it.service.id == choice.id) is some(journey) {
      <JourneySummary journey={journey}/>
    }
    if choice.id != main_menu {
      <WordsFields
        title="Label"
        is_needed
        words={content.label}
        on.write={retype(choice, it => it.label = value)}
      />
    }
    if choice.kind == :service { <ServiceFields service={choice}/> }
    <WordsFields
      title={if choice.kind == :menu { "Heading" } else { "Last message" }}
      words={content.message}
      fallback={content.label}
      has_lines
      on.write={retype(choice, it => it.message = value)}
    />
    if not document.current.format.inserts.is_empty() {
      names = document.current.format.inserts.map(insert => "\{{insert.name}}")
      <small class="muted">"Values that you can insert: " <code>{names.join(" ")}</code></small>
    }
    for index, finding in document.found.filter(it => it.is_about(choice.id)) key index {
      <p class={if finding.severity == :warning { "alert warning" } else { "alert danger" }}>
        {finding.detail}
      </p>
    }
    <Screens stop={stop}/>
  </div>
}

view ServiceFields(service: Choice) {
  for index, question in service.content.questions key index {
    number = index + 1
    <div class="question">
      <WordsFields
        title="Question {number}"
        words={question.prompt}
        has_lines
        on.write={retype(service, it => it.questions[index].prompt = value)}
      />
      <label>
        "Digits"
        <input
          inputmode="numeric"
          aria-label="Digits in answer {number}"
          value={question.digits}
          on.change={change(service, it => it.questions[index].digits = value)}
        />
      </label>
      <button
        class="ghost icon"
        aria-label="Remove question {number}"
        on.click={change(service, it => _ = it.questions.remove(index))}
      >
        <Icon name={icons.x}/>
      </button>
    </div>
  }
  <div class="row">
    <button class="small" on.click={change(service, it => it.questions.push(Question {}))}>
      <Icon name={icons.plus}/>"Add a question"
    </button>
    <label class="beside end">
      "Times wanted a day"
      <input
        inputmode="numeric"
        value={service.content.demand}
        on.change={change(service, it => it.demand = value)}
      />
    </label>
  </div>
}
