// The pretend phone.
import icons { Icon }
import ../call
import ../document
import ../rules/phrase { Filling }
import ../rules/recall { text_after }
import ../rules/words { Language }

const keypad: List<(Text, Text)> = [
  ("1", ""), ("2", "abc"), ("3", "def"), ("4", "ghi"), ("5", "jkl"), ("6", "mno"),
  ("7", "pqrs"), ("8", "tuv"), ("9", "wxyz"), ("*", ""), ("0", ""), ("#", ""),
]

pub view Handset() {
  var shows_longest = false

  <aside id="handset" aria-label="Handset">
    <div class="row choices">
      <div class="segmented" role="group" aria-label="Language">
        for language in Language.all {
          <button
            class="small"
            aria-pressed={call.language == language}
            on.click={call.speak(language)}
          >
            {language.title}
          </button>
        }
      </div>
      <label><input type="checkbox" checked={edit @shows_longest}/>"Longest values"</label>
    </div>
    <form class="phone" on.submit={call.send()}>
      <Display filling={if @shows_longest { :longest } else { :typical }}/>
      <Keys/>
    </form>
    <p class="trail">
      <span>{call.replies.size.with_noun("reply", "replies")}</span>
      for index, sent in call.replies key index { <span class="digit">{sent}</span> }
    </p>
    <p class="note" role="status">
      if call.note.is_empty() and call.replies.is_empty() {
        "Press a number, then Send. The clock starts with your first key."
      } else {
        {call.note}
      }
    </p>
  </aside>
}

view Display(filling: Filling) {
  <div class="lcd display">
    <div class="signal">
      <Icon name={icons.signal}/>
      <span class="code">{document.current.code}</span>
      <span class="clock" class.low={call.seconds_left <= 10}>"{call.seconds_left} s left"</span>
    </div>
    <div class="words" aria-live="polite" tabindex="0">
      if call.has_timed_out {
        <span class="notice">"Session timed out."</span>
      } else if call.position is not none {
        match text_after(document.plan, call.replies, call.language, filling) {
          some(text) => <span lang={call.language.tag}>{text}</span>
          none => <span class="notice">"This screen is too long to send."</span>
        }
      } else {
        <span class="notice">"These digits lead nowhere."</span>
      }
    </div>
    <input
      aria-label="Reply"
      inputmode="tel"
      autocomplete="off"
      placeholder={if call.is_open { "Reply" } else { "Session ended" }}
      value={call.typed}
      on.input={call.set_typed(value)}
    />
  </div>
}

view Keys() {
  <div class="keys">
    <button class="plain send">"Send"</button>
    <button
      type="button"
      class="plain"
      aria-label="Erase"
      on.click={call.set_typed(call.typed.first_chars(max(0, call.typed.char_count() - 1)))}
    >
      <Icon name={icons.delete}/>
    </button>
    <button type="button" class="plain restart" on.click={call.start_over()}>"Restart"</button>
    for (symbol, letters) in keypad key symbol {
      <button
        type="button"
        class="plain"
        aria-label="Key {symbol}"
        on.click={call.set_typed(call.typed + symbol)}
      >
        {symbol}<small>{letters}</small>
      </button>
    }
  </div>
}
