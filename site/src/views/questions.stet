// A service's questions, each on a card of its own.
import icons { Icon }
import widgets/toasts
import ../editing { change, retype }
import ../rules/outline { Choice }
import ../rules/question { Digits, Question }
import ./words_fields { WordsFields }

pub view Questions(service: Choice) {
  for index, question in service.content.questions key index {
    <section class="question stack" aria-label="Question {index + 1}">
      <Heading service={service} index={index}/>
      <WordsFields
        title="Question {index + 1}"
        words={question.prompt}
        has_lines
        on.write={retype(service, it => it.questions[index].prompt = value)}
      />
      <div class="answer">
        <Lengths
          question={question}
          number={index + 1}
          on.set={change(service, it => it.questions[index] = value)}
        />
      </div>
    </section>
  }
  <div class="row">
    <button class="small" on.click={change(service, it => it.questions.push(Question {}))}>
      <Icon name={icons.plus}/>"Add a question"
    </button>
  </div>
}

view Heading(service: Choice, index: Int) {
  number = index + 1

  <header class="row">
    <h3>"Question {number}"</h3>
    <div class="row end moves">
      <button
        class="ghost icon"
        aria-label="Remove question {number}"
        on.click={change(service, it => _ = it.questions.remove(index))}
      >
        <Icon name={icons.x}/>
      </button>
    </div>
  </header>
}

view Lengths(question: Question, number: Int, on.set: Question) {
  fn set(fewest: Digits, usual: Digits, most: Digits) {
    match question.with_lengths(fewest, usual, most) {
      some(changed) => on.set(changed)
      none => toasts.show(
        "The usual length has to be from Fewest to Most, and {usual} isn't from {fewest} to {most}.",
        kind: :warning,
      )
    }
  }

  <label>
    "Fewest"
    <input
      inputmode="numeric"
      aria-label="Fewest digits in answer {number}"
      value={question.fewest}
      on.change={set(value, question.digits, question.most)}
    />
  </label>
  <label>
    "Usual"
    <input
      inputmode="numeric"
      aria-label="Usual digits in answer {number}"
      value={question.digits}
      on.change={set(question.fewest, value, question.most)}
    />
  </label>
  <label>
    "Most"
    <input
      inputmode="numeric"
      aria-label="Most digits in answer {number}"
      value={question.most}
      on.change={set(question.fewest, question.digits, value)}
    />
  </label>
}
