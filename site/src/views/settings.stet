// The network's limits, the customer's pace, and the values that get inserted.
import icons { Icon }
import ../document { change, retype }
import ../rules/paging { Format }
import ../rules/phrase { Insert }
import ../rules/texts { StandardText, standard_words }
import ./remove_button { RemoveButton }
import ./words_fields { WordsFields }

pub view Settings() {
  format = document.current.format

  <div class="stack settings">
    <Limits/>
    <Inserts format={format}/>
    <h3>"Options that are added for you"</h3>
    for text in StandardText.all {
      <WordsFields
        title={text.title}
        words={standard_words(format, text)}
        has_lines={text.is_message}
        on.write={retype(it => standard_words(edit it.format, text) = value)}
      />
    }
  </div>
}

view Limits() {
  design = document.current

  <h3>"The network"</h3>
  <div class="numbers">
    <label>
      "Service code" <input value={design.code} on.change={change(it => it.code = value)}/>
    </label>
    <label>
      "Characters a screen"
      <input
        inputmode="numeric"
        value={design.format.limit}
        on.change={change(it => it.format.limit = value)}
      />
    </label>
    <label>
      "Seconds a session"
      <input
        inputmode="numeric"
        value={design.pace.session_seconds}
        on.change={change(it => it.pace.session_seconds = value)}
      />
    </label>
  </div>
  if not design.shortcuts.is_empty() {
    <small class="muted">
      "Every advertised shortcut begins with the service code, so a new code needs new adverts."
    </small>
  }
  <h3>"Where the time goes"</h3>
  <div class="numbers">
    <label>
      "Seconds to load a screen"
      <input
        inputmode="numeric"
        value={design.pace.seconds_a_screen}
        on.change={change(it => it.pace.seconds_a_screen = value)}
      />
    </label>
    <label>
      "Characters read a second"
      <input
        inputmode="numeric"
        value={design.pace.characters_a_second}
        on.change={change(it => it.pace.characters_a_second = value)}
      />
    </label>
    <label>
      "Seconds to press a key"
      <input
        inputmode="numeric"
        value={design.pace.seconds_a_key}
        on.change={change(it => it.pace.seconds_a_key = value)}
      />
    </label>
  </div>
}

view Inserts(format: Format) {
  <h3>"Inserted values"</h3>
  <small class="muted">
    "Write "
    <code>"\{name}"</code>
    " in any label or message. Every screen keeps room for the longest value."
  </small>
  <div class="inserts" on.keydown.enter={document.end_typing()}>
    if not format.inserts.is_empty() {
      <span>"Name"</span><span>"Typical value"</span><span>"Longest value"</span><span></span>
    }
    for at, insert in format.inserts key at {
      <input
        aria-label="Name of value {at + 1}"
        value={insert.name}
        on.input={retype(it => it.format.inserts[at].name = value)}
      />
      <input
        aria-label="Typical value {at + 1}"
        value={insert.typical}
        on.input={retype(it => it.format.inserts[at].typical = value)}
      />
      <input
        aria-label="Longest value {at + 1}"
        value={insert.longest}
        on.input={retype(it => it.format.inserts[at].longest = value)}
      />
      <RemoveButton
        class="ghost icon"
        aria-label="Remove value {at + 1}"
        on.remove={change(it => _ = it.format.inserts.remove(at))}
      >
        <Icon name={icons.x}/>
      </RemoveButton>
    }
  </div>
  <div>
    <button
      class="small"
      on.click={change(it => it.format.inserts.push(Insert { name: "", typical: "", longest: "" }))}
    >
      <Icon name={icons.plus}/>"Add a value"
    </button>
  </div>
}
