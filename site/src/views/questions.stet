// A service's questions, each on a card of its own.
import icons { Icon }
import widgets/toasts
import ../document
import ../editing { change, retype }
import ../proposal
import ../rules/outline { Choice }
import ../rules/question { DigitCount, Question, QuestionKind, answer_names }
import ./options { Options }
import ./remove_button { RemoveButton }
import ./words_fields { WordsFields }

pub view Questions(service: Choice) {
  for index, question in service.content.questions key index {
    <section class="question stack" aria-label="Question {index + 1}">
      <Heading service={service} index={index} question={question}/>
      <WordsFields
        title="Question {index + 1}"
        words={question.prompt}
        has_lines
        on.write={retype(service, it => it.questions[index].prompt = value)}
      />
      <RepeatableNames questions={service.content.questions[..index]}/>
      if question.kind != :confirm {
        <div class="answer">
          <label>
            "Name, to repeat it"
            <input
              aria-label="Name of answer {index + 1}"
              autocomplete="off"
              autocapitalize="none"
              value={question.name}
              on.input={retype(service, it => it.questions[index].name = value)}
              on.keydown.enter={document.end_typing()}
            />
          </label>
          if question.kind == :digits {
            <Lengths
              question={question}
              number={index + 1}
              on.set={change(service, it => it.questions[index] = value)}
            />
          }
        </div>
      }
      if question.kind == :digits {
        <label>
          <input
            type="checkbox"
            role="switch"
            aria-label="Amount of money in answer {index + 1}"
            data-tip="Where it's repeated, 050000 reads 50,000."
            checked={question.is_amount}
            on.change={change(service, it => it.questions[index].is_amount = checked)}
          />
          "Amount of money"
        </label>
      }
      if question.kind == :pick_one {
        <Options service={service} index={index} question={question}/>
      }
    </section>
  }
  <div class="row">
    <button class="small" on.click={change(service, it => it.questions.push(Question {}))}>
      <Icon name={icons.plus}/>"Add a question"
    </button>
  </div>
}

// The answers to these questions, for the words that come after them.
pub view RepeatableNames(questions: [Question]) {
  names = answer_names(questions).map(name => "\{{name}}")

  if not names.is_empty() {
    <small class="muted repeatable">
      "Answers that you can repeat: " <code>{names.join(" ")}</code>
    </small>
  }
}

view Heading(service: Choice, index: Int, question: Question) {
  number = index + 1
  live last = service.content.questions.size - 1

  // The focus goes with the question, so that another press moves it on.
  fn move_to(place: Int) {
    change(service, it => it.questions.swap(index, place))
    is_rising = place == @last or 0 < place < index
    if proposal.waiting is none {
      Window.focus(if is_rising { "question-{place}-up" } else { "question-{place}-down" })
    }
  }

  <header class="row">
    <h3>"Question {number}"</h3>
    <select
      aria-label="Kind of question {number}"
      value={question.kind}
      on.change={change(service, it => it.questions[index].kind = value)}
    >
      for kind in QuestionKind.all { <option value={kind.name}>{kind.title}</option> }
    </select>
    <div class="row end moves">
      <button
        id="question-{index}-up"
        class="ghost icon"
        aria-label="Move question {number} up"
        disabled={index == 0}
        on.click={move_to(index - 1)}
      >
        <Icon name={icons.arrow_up}/>
      </button>
      <button
        id="question-{index}-down"
        class="ghost icon"
        aria-label="Move question {number} down"
        disabled={index == @last}
        on.click={move_to(index + 1)}
      >
        <Icon name={icons.arrow_down}/>
      </button>
      <RemoveButton
        class="ghost icon"
        aria-label="Remove question {number}"
        on.remove={change(service, it => _ = it.questions.remove(index))}
      >
        <Icon name={icons.x}/>
      </RemoveButton>
    </div>
  </header>
}

view Lengths(question: Question, number: Int, on.set: Question) {
  fn set(fewest: DigitCount, usual: DigitCount, most: DigitCount) {
    match question.with_lengths(fewest, usual, most) {
      some(changed) => on.set(changed)
      none => toasts.show(
        "The usual length has to be from Fewest to Most, and {usual} isn't from {fewest} to {most}.",
        kind: :warning,
      )
    }
  }

  <label>
    "Fewest"
    <input
      inputmode="numeric"
      aria-label="Fewest digits in answer {number}"
      value={question.fewest}
      on.change={set(value, question.usual, question.most)}
    />
  </label>
  <label>
    "Usual"
    <input
      inputmode="numeric"
      aria-label="Usual digits in answer {number}"
      value={question.usual}
      on.change={set(question.fewest, value, question.most)}
    />
  </label>
  <label>
    "Most"
    <input
      inputmode="numeric"
      aria-label="Most digits in answer {number}"
      value={question.most}
      on.change={set(question.fewest, question.usual, value)}
    />
  </label>
}
