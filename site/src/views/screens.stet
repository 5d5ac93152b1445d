// A choice's screens, with the two languages side by side.
import ../rules/outline { Id }
import ../rules/plan { Plan, Stop }
import ../rules/screen { Screen }
import ../rules/words { Language }

pub view Screens(stop: Stop) {
  <section class="screens" aria-label="Screens">
    <header>
      <h3>{stop.page_count().with_noun("screen", "screens")}</h3>
      <small class="muted">"Shown with the longest inserted values"</small>
    </header>
    for stage, pages in stop.stages key stage {
      for index, page in pages key index {
        for language in Language.all {
          <Preview
            screen={page.screen}
            language={language}
            number={stop.screen_number(stage, index)}
          />
        }
      }
    }
  </section>
}

// The screen that a choice is offered on, so that its label can be fitted as it's typed.
pub view ListedOn(plan: Plan, id: Id) {
  listing = plan.listing(id) else return
  menu = plan.stop(listing.menu)

  <section class="listed-on" aria-label="Where it's offered">
    <header><h3>"Offered on screen {listing.page + 1} of {menu.choice.name()}"</h3></header>
    for language in Language.all {
      <Preview
        screen={menu.menu_pages()[listing.page].screen}
        language={language}
        number={listing.page + 1}
      />
    }
  </section>
}

view Preview(screen: Screen, language: Language, number: Int) {
  length = screen.length(language)

  <figure class.over={length > screen.limit}>
    if screen.text(language, :longest) is some(text) {
      <pre class="lcd" lang={language.tag}>{text}</pre>
    } else if length > screen.limit {
      <p class="withheld">
        "Not generated. Cut {(length - screen.limit).with_noun("character", "characters")}."
      </p>
    } else {
      <p class="withheld">"Not generated until the other language fits."</p>
    }
    <figcaption>
      "{language.title} {number}"
      <span class="gauge">
        <span style.width="{min(100, length * 100 / screen.limit)}%"></span>
      </span>
      <span class="length">"{length} / {screen.limit}"</span>
    </figcaption>
  </figure>
}
