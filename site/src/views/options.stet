// The options of a Pick one, in the order that numbers them.
import icons { Icon }
import extra/sortable { Move, Sortable }
import ../editing { change, retype }
import ../rules/outline { Choice }
import ../rules/question { Pick, Question, most_options }
import ./remove_button { RemoveButton }
import ./words_fields { WordsFields }

fn name_of(option: Pick) -> Text {
  if option.label.is_blank() { "Untitled option" } else { option.label.shown(:english) }
}

fn reorder(edit question: Question, move: Move<Int>) {
  option = question.options.remove(move.from.index)
  question.options.insert(move.to.index, option)
}

pub view Options(service: Choice, index: Int, question: Question) {
  <Sortable
    class="options"
    items={question.options}
    id={option => option.id}
    name={option => name_of(option)}
    label="Options of question {index + 1}"
    by_handle_only
    on.move={change(service, it => reorder(edit it.questions[index], value))}
  >
    view row(option) {
      at = question.options.find_where(it => it.id == option.id) else return
      <Row service={service} index={index} at={at} option={option}/>
    }
  </Sortable>
  <div class="row">
    <button
      class="small"
      aria-label="Add an option to question {index + 1}"
      disabled={question.options.size == most_options}
      on.click={change(service, it => it.questions[index].add_option())}
    >
      <Icon name={icons.plus}/>"Add an option"
    </button>
    if question.options.size == most_options {
      <small class="muted">"That's all there's room for, since More has 98."</small>
    }
  </div>
}

view Row(service: Choice, index: Int, at: Int, option: Pick) {
  title = "option {at + 1} of question {index + 1}"

  <div class="option">
    <span class="digit">"{at + 1}"</span>
    <WordsFields
      title="Label of {title}"
      words={option.label}
      is_needed
      is_bare
      on.write={retype(service, it => it.questions[index].options[at].label = value)}
    />
    <RemoveButton
      class="ghost icon"
      aria-label="Remove {title}"
      on.remove={change(service, it => _ = it.questions[index].options.remove(at))}
    >
      <Icon name={icons.x}/>
    </RemoveButton>
  </div>
}
