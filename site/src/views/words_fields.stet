import ../document
import ../rules/words { Language, Words }

// A field for each language, side by side. `fallback` is what's shown if both are left empty.
// Bare fields are for a row of a list, and only a screen reader gives their title.
pub view WordsFields(
  title: Str,
  words: Words,
  on.write: Words,
  fallback: Words = Words {},
  has_lines: Bool = false,
  is_needed: Bool = false,
  is_bare: Bool = false,
) {
  // This is decided once, so that emptying the Swahili field doesn't take the focus from it.
  var starts_focused = is_needed and words.is_blank()

  fn write(language: Language, text: Str) {
    on.write(
      if language == :english { Words(text, words.swahili) } else { Words(words.english, text) }
    )
  }

  <div class="pair" class.bare={is_bare}>
    for language in Language.all {
      hint = if words.is_blank() { fallback.shown(language) } else { words.shown(language) }
      <label>
        <span class.sr-only={is_bare}>"{title} in {language.title}"</span>
        if has_lines {
          <textarea
            rows="1"
            lang={language.tag}
            placeholder={hint}
            value={words.written(language)}
            on.input={write(language, value)}
          ></textarea>
        } else {
          <input
            lang={language.tag}
            autocomplete="off"
            autofocus={@starts_focused and language == :english}
            placeholder={if is_bare and hint.is_empty() { language.title } else { hint }}
            value={words.written(language)}
            on.input={write(language, value)}
            on.keydown.enter={document.end_typing()}
          />
        }
      </label>
    }
  </div>
}
