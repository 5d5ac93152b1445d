// Every service, with the replies and the time that it takes.
import fields
import icons { Icon }
import extra/data_table { column }
import ../call
import ../document
import ../rules/journey { Journey, Pace }
import ../workspace
import ../rules/words { Language }

data Row { id: Int, name: Text, demand: Int, replies: Int, seconds: Int }
Row is fields.Fields

fn row_for(journey: Journey, pace: Pace) -> Row {
  Row {
    id: journey.service.id,
    name: journey.service.name(),
    demand: journey.demand(),
    replies: journey.steps.size,
    seconds: journey.seconds(journey.slower_language(pace), pace),
  }
}

// As in "6 › 98 › 6 › 3 answers › 1".
fn route_text(journey: Journey) -> Text {
  var parts = List<Text>(), answers = 0
  for at, step in journey.steps {
    answers = if step.is_answer { answers + 1 } else { 0 }
    if not step.is_answer {
      parts.push(step.reply)
    } else if journey.steps.get(at + 1)?.is_answer != true {
      parts.push(answers.with_noun("answer", "answers"))
    }
  }

  parts.join(" › ")
}

pub view Journeys() {
  live columns = [
    column("name", "Service"),
    column("demand", "A day", numeric: true),
    column("replies", "Replies", numeric: true),
    column("seconds", "Time"),
  ]
  live rows = document.journeys.map(journey => row_for(journey, document.current.pace))
  live table = data_table.table(@rows, row => "{row.id}", @columns, default_sort: "-seconds")

  <div class="stack journeys">
    <p class="muted">
      "Estimates for a customer who reads down to each option and uses no shortcut. The mark on each "
      "bar is the {document.current.pace.session_seconds}-second timeout."
    </p>
    <data_table.Table
      table={@table}
      label="Journeys"
      empty="Add a service to see how long it takes."
    >
      view cell(row, field) {
        journey = document.journeys.first_where(it => it.service.id == row.id) else return
        match field {
          "name" => <div class="service">
            <button class="link" on.click={workspace.select(row.id)}>{row.name}</button>
            <small class="muted">{route_text(journey)}</small>
          </div>
          "demand" => <span class="daily">{row.demand.with_commas()}</span>
          "replies" => <strong class="replies">"{row.replies}"</strong>
          else => <Timing journey={journey} pace={document.current.pace}/>
        }
      }
    </data_table.Table>
    if @rows.size > data_table.Query {}.page_size or @table.page_count > 1 {
      <data_table.Footer table={@table}/>
    }
  </div>
}

// A bar for each language, on which the timeout is three quarters of the way along.
view Timing(journey: Journey, pace: Pace) {
  risk = journey.risk(pace)

  <div class="timing">
    <div class="bars">
      for language in Language.all {
        seconds = journey.seconds(language, pace)
        <abbr title={language.title}>{language.tag}</abbr>
        <span class="gauge risk-{pace.risk(seconds).name}">
          <span style.width="{min(100, seconds * 75 / pace.session_seconds)}%"></span>
        </span>
        <span class="seconds">"{seconds} s"</span>
      }
    </div>
    <span class="verdict risk-{risk.name}">{risk.title}</span>
    <button
      class="ghost icon small"
      aria-label="Watch {journey.service.name()}"
      data-tip="Watch it on the handset"
      on.click={call.watch(journey)}
    >
      <Icon name={icons.play}/>
    </button>
  </div>
}

pub view JourneySummary(journey: Journey) {
  <div class="summary">
    <div class="service">
      <strong>{journey.steps.size.with_noun("reply", "replies")}</strong>
      <small class="muted">{route_text(journey)}</small>
    </div>
    <Timing journey={journey} pace={document.current.pace}/>
  </div>
}
