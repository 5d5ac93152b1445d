# Phone Menus That Fit

A page for designing the numbered text menus (USSD) that people dial on basic phones. You nest the
choices and write them in English and Swahili. It breaks them into screens that fit, adds Back and
More, counts the replies that each service takes, and runs it all on a pretend handset.

It has no server, and keeps your design in the browser. It's written in Stet, whose pages are
experimental.

    stet run --watch    # serves it at http://127.0.0.1:8080
    stet test           # needs Node 22.15 or later, and Chromium
    stet prove
    stet release        # writes the site to site/dist

## Using it

It opens with a made-up savings cooperative. Select **Electricity tokens** and press ▷ to watch a
customer run out of time. Then select **Pay a bill**, press **Put most wanted first**, and watch
again.

- **Outline:** add services and menus, and drag them about, or press Alt, Shift and an arrow.
- **Screens:** write a choice's words and questions, note how often it's wanted, and pin its number.
- **Journeys:** see each service's replies, and its time in each language.
- **Shortcuts:** list the codes that you've advertised, such as `*384*55*3*1#`. A move that would
  break one asks first, and offers pins if it finds some that save it.
- **Checks:** find long screens, slow journeys, broken shortcuts and missing translations.
- **Settings:** set the limit, the timeout, the customer's pace, and values such as `{name}`.
- **File:** download or open a design, or export every screen and its replies as JSON.

## The rules that it keeps

### No screen exceeds the limit in either language

Numbers, line breaks and the longest inserted values all count. A screen that can't fit is never
cut short. It's withheld in both languages and reported, and it blocks the export.

- **Proved:** the text that a screen gives for the previews and the handset is within the limit, with
  typical values or the longest. It's withheld exactly when one language is too long, and that only
  happens to a screen with at most one option. A value that's looked up by its name has room for the
  longest that was given. Breaking a menu loses, repeats and reorders no option.
- **Only tested:** finding `{name}` in a text, joining the lines, where Back and More go, and that a
  menu takes the fewest screens that it can. So is the exported text, which keeps its `{name}`s.

### The same digits reach the same service in both languages

The languages share their numbers and their breaks, and the code that follows replies is never told
the language.

- **Proved:** a menu lists each of its choices once, under a number that no other has and that isn't
  0 or 98. The choice's line begins with that number in both languages, and choosing that number
  opens that choice.
- **Only tested:** reading typed digits as a number, Back, More, questions, and whole journeys. One
  test reads generated menus in each language as a customer would.

### Pinned numbers never change

- **Proved:** a pinned choice is listed under its pin. Adding, rewording, moving, sorting, deleting
  and pinning other choices all leave it alone, and two choices in one menu never share a pin. A
  move that's refused changes nothing.
- **Only tested:** that those edits do what was asked, and that the page's controls call them. You
  can still change a pin yourself, by its Number field, its switch or Undo.

### The rest

It's proved that a journey is rated "Times out" exactly when its estimate exceeds the timeout in
either language. The estimates and the counts of replies are only tested. So are finding broken
shortcuts, saving, Undo and all that the page draws. That the offered pins do keep the shortcuts
working is checked on every call.

## Where the brief was silent

- Back is `0` and More is `98`. Numbers carry on from one screen to the next, and pins are 1 to 97.
- **A number works on any screen of its menu.** So a shortcut needs no More, and a longer label can't
  break it. Your gateway has to do the same, and the export lists those replies.
- Only menus are split. A question or a last message has to fit on one screen.
- A character is a Unicode code point. One outside the basic GSM alphabet, such as a curly
  apostrophe, costs more on a real network. It gets a warning, but still counts as one.
- A missing translation borrows the other language, and gets a warning.
- A time is an estimate: a wait for each screen, reading down to the wanted line with the longest
  values, and each key including Send. "Tight" leaves under a fifth of the session. The starting
  figures are guesses, so put in your network's own.
- "Likely timeouts a day" adds up the demand of every service that times out in either language.
- The handset's clock starts at your first key. When you drive it yourself, it adds no network delay.
- No native speaker has checked the sample's Swahili.

## The code

site/src/rules has the rules and their claims, with no vars or views. The state is in site/src, and
the views are in site/src/views. saved/ records the layout of a saved design.

The page uses Stet's look, tree_view, data_table, undo, uploads, icons, tabs, menus, dialog, toasts,
tooltips and shortcuts. It leaves out extra/panes, because the three columns have to stack on a
phone, where panes would scroll sideways.
