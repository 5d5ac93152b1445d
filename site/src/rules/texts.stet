// Every text that a customer reads. Checks and Use plain characters go through these two lists, and
// Settings has a field for each standard text, so a new text is added here.
import ./outline { Content }
import ./paging { Format }
import ./words { Words }

// The words that all choices share.
pub table StandardText | title: Str           | is_message: Bool {
  back                 | "Back"               | false
  more                 | "More"               | false
  yes                  | "Yes"                | false
  no                   | "No"                 | false
  cancelled            | "Cancelling message" | true
}

pub fn standard_words(format: Format, text: StandardText) -> edit Words {
  match text {
    :back => format.back
    :more => format.more
    :yes => format.yes
    :no => format.no
    :cancelled => format.cancelled
  }
}

// One of a choice's own texts. Questions and options are counted from 0.
pub type ChoiceText = label | message | prompt(question: Int) | option(question: Int, at: Int)

// Only a Pick one shows its options, though another kind may remember some.
pub fn texts_of(content: Content) -> List<ChoiceText> {
  var texts: List<ChoiceText> = [:label, :message]
  for question, asked in content.questions {
    texts.push(:prompt(question))
    if asked.kind == :pick_one {
      for at in 0..asked.options.size { texts.push(:option(question, at)) }
    }
  }

  texts
}

pub fn choice_words(content: Content, text: ChoiceText) -> edit Words {
  match text {
    :label => content.label
    :message => content.message
    :prompt(question) => content.questions[question].prompt
    :option(question, at) => content.questions[question].options[at].label
  }
}

// A blank message is left out, since the label is shown in its place.
pub fn words_shown_by(content: Content) -> List<Words> {
  shown = texts_of(content).filter(text => text != :message or not content.message.is_blank())
  shown.map(text => choice_words(content, text))
}
