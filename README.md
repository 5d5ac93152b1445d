# Phone Menus That Fit

A page for designing the numbered text menus (USSD) that people dial on basic phones. You nest the
choices and write them in English and Swahili. It breaks them into screens that fit, adds Back and
More, counts the replies that each service takes, and runs it all on a pretend handset.

It has no server, and keeps your design in the browser. It's written in Stet, whose pages are
experimental.

    stet run --watch    # serves it at http://127.0.0.1:8080
    stet test           # needs Node 22.15 or later, and Chromium; --scripts also times the page
    stet prove
    stet release        # writes the site to site/dist

## Using it

It opens with a made-up savings cooperative. Select **Electricity tokens** and press ▷ to watch a
customer run out of time. Then select **Pay a bill**, press **Put most wanted first**, and watch
again.

- **Outline:** add services and menus, and drag them about, or press Alt, Shift and an arrow.
- **Screens:** write a choice's words and questions, note how often it's wanted, and pin its number.
  While **Pin it** is off, a click or tap on it after you type a new Number does just what Enter does.
  Drag a Pick one's option by its handle, or press Space there and use the arrows.
- **Journeys:** see each service's replies, and its time in each language.
- **Shortcuts:** list the codes that you've advertised, such as `*384*55*3*1#`. An edit that would
  break one asks first, and offers pins if it finds some that save it. It also asks if it would make a
  code that leads nowhere lead into the wrong choice.
- **Checks:** find long screens, slow journeys, broken shortcuts, missing translations and characters
  that can't be sent. **Use plain characters** replaces curly quotes, long dashes, `…` and no-break
  spaces in all that a customer reads, as one edit. It leaves names and unused values alone.
- **Settings:** set the limit, the timeout, the customer's pace, values such as `{name}`, and the words
  for Back, More, Yes, No and cancelling.
- **File:** download or open a design, or export every screen and its replies as JSON. The browser
  keeps one design, so it asks before another replaces your own.

## A service's questions

A question has one of three kinds. It keeps its words when its kind changes, and moves up or down.

- **Digits** takes from Fewest to Most digits, which start at 1 and 40. The handset refuses another
  length, and says how many it needs. `0` is Back. The usual length is for timing, and an entry that
  would put it outside Fewest to Most is refused.
- **Pick one** has up to 97 options, numbered from 1 without pins. It breaks across screens as a menu
  does, a number works on any of them, and every option leads on. No options, or an option with no
  label, is a fault.
- **Confirm** is one screen, with `1. Yes`, `2. No` and Back. Yes leads on, and No ends the session on
  the cancelling message. Settings has those words.

Back from a question's first screen returns to the first screen of the question before, or else to the
menu. A journey takes each Pick one's last option, with a More for each screen passed, and says Yes.

A Digits or Pick one question may have a name, such as `amount`. Then `{amount}` repeats its answer in
that service's later questions and last message. Using it anywhere else is a fault, and so is a name
that a value or another question of that service has. For fitting, previews and timing, an answer takes
Most digits, or its longest label in that language with values at their longest. The handset shows the
digits that were last sent, or the picked label in its current language.

Switch on a Digits question's **Amount of money**, and its answer is repeated as an amount, the same in
both languages: leading zeros are dropped, and a comma goes between groups of three digits, counted from
the right. So `0012500` reads `12,500`, and `00` reads `0`. The commas take room too, so with a Most of 7
it's fitted, previewed and timed as `9,999,999`. Customers still type digits alone, and the lengths count
what they type. The switch starts off, which repeats an answer just as it was typed.

## The export

`menu-screens.json` has the service `code`, the `limit`, `longest_values`, the `start` screen's name, and
`screens` by name. `longest_values` gives each Settings value's longest length. Answers aren't in it.

```json
"2.2": { "choice": "Send money", "english": "Enter amount in Ksh\n0. Back", "swahili": "…",
         "replies": { "0": "2.1" }, "name": "amount", "answer": "2.3", "fewest": 2, "most": 6,
         "is_amount": true },
"8.2": { "choice": "Maize", "english": "Which market?\n2. Meru\n0. Back", "swahili": "…",
         "replies": { "1": "8.3", "2": "8.3", "0": "8.1" }, "name": "town",
         "options": { "1": { "english": "Kitale", "swahili": "…" }, "2": { "english": "Meru", "swahili": "…" } } }
```

A gateway shows a screen's `english` or `swahili`, and treats a reply, typed or dialed, like this:

1. If `replies` has it, go to that screen. That covers menus, More, Back, Yes, No and each option of a
   Pick one. If `options` has it too, keep that label under `name`.
2. Otherwise, if the screen has `answer` and the reply is `fewest` to `most` digits, keep the digits
   under `name`, and go to `answer`. If it has `is_amount`, keep them as an amount: drop the leading
   zeros, leaving `0` if that's all they are, and put a comma between groups of three from the right.
   Do that to the text, since 40 digits don't fit a machine's integer.
3. Otherwise refuse it. A screen with no `replies` and no `answer` ends the session.

With no `name`, nothing needs keeping, and a later answer replaces one that's kept under the same name.
Each `{name}` in a screen is a value or a kept answer, never both. A label may have values of its own to
fill in. A No leads to a screen that has the cancelling message, which is its service's last in number.
`is_amount` is only there, as `true`, on a Digits question whose switch is on. It's about that screen's
answer alone, since another service may use the same name for one that isn't an amount.

## The rules that it keeps

The proofs don't rule out a panic. Those about when the page asks, saves or downloads rest on Stet's
experimental model of a page. Several rules rely on these jobs, which are only tested:

- What the page draws, which edit each control asks for, saving and Undo.
- Filling in each `{name}` on the previews and the handset. The proofs cover how long the filled text
  is, and not that it has the right words, values and answers.
- Writing replies as a code such as `*384*55*3*1#`.

### No screen exceeds the limit in either language

Numbers, line breaks, the longest inserted values and the longest answers all count. A screen that
can't fit is never cut short. It's withheld in both languages and reported, and it blocks the export.
The handset takes no reply on it, and a watched journey stops there, though a whole code can still be
dialed past it.

- **Proved:** a screen's text is all of its lines, in order. Its length counts each line's number and
  words, each line break, and the longest value that was given for each `{name}`. The text for the
  previews and the handset is within the limit, with typical values or the longest. It's withheld
  exactly when one language is too long, and that only happens to a Confirm, or to a screen with at
  most one option.
- **Proved:** the room for an answer is Most digits, with their commas if it's an amount, or its longest
  label in that language. Whatever answers were accepted, the handset's text is within the limit, and
  they never decide whether a screen is withheld.
- **Proved:** breaking a menu or a Pick one loses, repeats and reorders no option. Each screen has the
  heading, its options, More unless it's the last, and Back unless it's the main menu's first.
- **Only tested:** that a list takes the fewest screens that it can, and that the handset takes no
  reply on a withheld screen.

### The same digits reach the same service in both languages

The languages share their numbers and their breaks, and the code that follows replies is never told
the language.

- **Proved:** every choice has its screens. A menu lists each of its own choices once, under a number
  that no other has and that isn't 0 or 98. That number is beside the choice's label in both
  languages, and typing it just as it's printed opens that choice, from any screen of the menu.
- **Proved:** a Pick one's options are numbered from 1 in order. Each number is beside that option's
  label in both languages, and picks it from any screen of the question.
- **Proved:** More turns the page, an accepted answer leads to the next question, and No leads to the
  cancelling message. Back returns to the page before, the first of the question before, or the page
  that offered the choice. Anything else is refused, but a number that's printed never is. A list of
  replies leads where they would one at a time, and never to a screen that doesn't exist.

### No question is skipped, and a repeated answer is the last one given

- **Proved:** whatever the replies, nobody reaches a service's last message unless the last reply
  to each of its questions was one that it accepts: digits of the right length, an option's number, or
  Yes. The export leads where the handset does, so that holds for it too.
- **Proved:** the answers that the handset collects are those last replies, as the digits themselves,
  as their amount if Amount of money is on, or as the picked label in each language.
- **Only tested:** that a gateway which follows the export's steps shows the same words as the handset,
  and that spaces round a name are ignored.
- **Not covered:** while a name means two things, which is a fault, the handset shows the longer.

### A dialed code gives exactly the replies between its stars, or leads nowhere

Only a `*` separates them. Spaces round the whole code are ignored, and its `#` may be left off.

- **Proved:** a code is for this service just when it begins with the service code's numbers, and its
  replies are then all that stands between its other stars. They lead nowhere if one is empty, or has a
  space or anything else but digits. If Shortcuts takes a code that begins with `*`, it has those replies.
- **Only tested:** that the handset sends them, the spaces round a code and its `#`, and which codes
  Shortcuts takes, including the short forms `4*2` and `4 2`.

### An amount is the number that was typed

- **Proved:** an amount is the typed number with no leading zeros and a comma between its thousands, the
  same in both languages. Without its commas it reads as that number, however many digits it has.
- **Proved:** Amount of money never changes which replies its question takes.
- **Only tested:** that a gateway which follows the export's steps writes an amount as the handset does,
  and that the sample exports the very file that it did before there were amounts.

### Pinned numbers never change

- **Proved:** a pinned choice is listed under its pin, and two choices in one menu never share one.
  No edit of the outline changes a choice's pin, except pinning or unpinning that choice. None loses a
  choice, except deleting, which takes just that choice and what's under it.
- **Proved:** the outline is always one tree, in which every choice can be reached from the main menu.
  Adding, rewording, pinning and moving change only what was asked, and sorting only reorders.
- **Proved:** the outline refuses a move just when the choice or the menu isn't there, a menu would go
  inside itself, or the choice's pin is taken there. Then nothing changes. Apart from that proof, the
  page won't move a pinned choice within its own menu.
- **Only tested:** the order that sorting gives, turning a dropped row into a move, that adding a
  choice or switching its pin renumbers no other, and that Pin it enters a typed number as Enter does.
- **Not covered:** Undo, Redo and opening another design replace the whole design, so they can change
  its pins. You can also change one yourself, by its Number field or its switch.

### The export keeps those rules

- **Proved:** the file has every screen, with the handset's lines in both languages. Each is within the
  limit once it's filled with any values no longer than `longest_values`, and any accepted answers,
  counting an amount's commas.
- **Proved:** every reply leads where it does on the handset, so each printed number leads to its
  choice. No answer to a Digits question is among a screen's `replies`.
- **Proved:** a question's screens have its answer's name, and a Pick one's have every label, under the
  number that picks it. Just the Digits questions with Amount of money on have `is_amount`.
- **Proved:** filled with any mix of the design's typical and longest values, and any answers in the
  basic GSM alphabet, each of its screens and labels has only such characters, in both languages.
- **Proved:** the file can't be made exactly when one of these is so:
  - A screen is too long, or has a `{` that doesn't begin a `{name}` that it may use.
  - A screen has a character outside that alphabet, in its own words or in a value that it uses.
  - An answer has the name of a value, or of another answer in its service.
- **Only tested:** that Checks then says why, and that the File menu also refuses the other faults,
  such as an empty menu, a Pick one with no options or a value with no longest form. The list of GSM
  characters is tested against a second one. Your gateway has to keep its real values within
  `longest_values`, and in the alphabet.
- **Proved:** the screens are only downloaded after a yes, or once a search has found no broken shortcut.
- **Only tested:** that this search is of the design that's exported, what the question says, the
  outline's marks, and what Use plain characters changes.

### An edit asks before it breaks a shortcut, or sends a dead one to the wrong choice

A listed code is judged by what dialing it, just as it's printed, does on the handset, whatever service
code it was advertised with. So under `*384#`, an old poster's `*384*55*1#` replies 55 and then 1.

- **Proved:** a shortcut counts as working just when dialing it opens its own choice.
- **Proved:** a search finds each shortcut that opens its choice now and wouldn't after the edit, even if
  that's a new service code. It also finds each that leads nowhere now and would lead into another
  choice. It finds no others.
- **Proved:** an edit is only saved once that search has found none, apart from Undo, Redo, opening
  another design and Change anyway.
- **Proved:** typing words never opens the dialog partway. They're only saved while the search finds
  none, and otherwise the design that it compared them with is saved.
- **Proved:** the numbers in the code that's shown for a choice lead to it. No change of words,
  questions, values or limit can break a shortcut that sends neither More nor Back. Pin and change adds
  pins to your edit, and alters nothing else.
- **Checked on every call:** that the offered pins do keep the shortcuts working.
- **Only tested:** that Shortcuts offers just the repairs that a slow, plain search finds, and that it
  stays quick with some 280 broken codes.
- **Only tested:** that the search starts from the design before the edit, that finished words are
  asked about, that pins are found when they'd help, that a shortcut keeps its service code, the words
  that say where a broken one leads, and the dialog itself.
- **Not covered:** an edit doesn't ask when a broken shortcut goes from one wrong choice to another.
- **Not covered:** the dialog only offers pins that save every shortcut, and none are sought for a code
  that has Back in it. After Change anyway, Shortcuts offers to repair the others one at a time.

### Your design isn't replaced unasked

- **Proved:** another design is only opened after a yes, or once a check has found no work to lose.
- **Only tested:** that check, that a saved design reads back, and that one that doesn't is reported and
  can be downloaded until your next edit.
- **Not covered:** a save that can't be read doesn't count as work, so another design replaces it unasked.
- **Not covered:** a number or a service code is only saved once you press Enter or leave its field.

### One click, double click or double tap removes one thing at most

- **Only tested:** that each button which removes a choice, a question, an option, a value or a shortcut
  takes just that one, as one Undo step.
- **Not covered:** every press of a key counts, however quick, and so does each on the handset's Erase.

### Journeys

- **Proved:** every service has one journey. Its replies are a More for each screen that's passed, a
  number for each menu and an answer for each question. Sent in turn, they reach the service's last
  message, unless a Pick one has no options. It's rated "Times out" exactly when its estimate exceeds
  the timeout in either language.
- **Only tested:** that it takes each last option, the estimates of time, "Tight", the daily figures
  and the list of checks.

## Where the brief was silent

- Back is `0` and More is `98`. Numbers carry on from one screen to the next, and pins are 1 to 97.
- **A number works on any screen of its menu,** as it does on the gateway, so a shortcut needs no More.
  The export lists those replies.
- A code that has answers in it, such as `*384*55*5*100#`, can't be listed. That goes for one that picks
  an option too, so moving a Pick one's options changes what such a code picks, unasked.
- Undo and Redo don't ask about shortcuts. Undoing a repair breaks its shortcut again, which is flagged.
- A browser that's killed may lose its last minute of edits.
- You can still list a code that has More or Back, such as `*384*55*98*7#`, since it may be on a poster
  already. **Rewording or a new limit can break such a code.**
- Words are judged when you leave their field, or press Enter in a one-line one, against the design
  from before the first key. Cancel brings that back. Harmless words are saved as they're typed. Those
  that need the question are previewed but not saved, so a reload or another tab's edit drops them.
- A move that would change no number does nothing and leaves no Undo step, and its button is disabled.
- A shortcut keeps the service code that it was advertised with, so a new one nearly always breaks it.
  It's only said to have the wrong service code if it doesn't begin with today's.
- A broken shortcut's number isn't reserved, and it doesn't block the export, which asks first.
- A `{` always begins a value's name. One that isn't closed is a fault, as an unknown name is.
- A value needs a name and a longest form, even if that's the same as its typical one. Until it has
  both, it's a fault, and blocks the export.
- Two values may share a name, with no warning. Screens use the longer, and the export has the name once.
- A refused setting says only "This isn't valid." The service code is `*`, then numbers with a `*` between
  them, then `#`. The others are whole numbers: 20 to 1,000 characters a screen, 10 to 600 seconds a
  session, 0 to 30 seconds to load a screen or to press a key, and 1 to 100 characters read a second.
- Only menus and Pick ones are split. Any other question, or a message, has to fit on one screen.
- A question remembers the lengths, Amount of money, options and name that its kind doesn't use, and
  they count for nothing until the kind changes back. Spaces round a name are ignored.
- A service has a cancelling screen only if it has a Confirm. That can use values, but no answers. Faults
  in the words for Yes, No and cancelling count even with no Confirm, as More's do with no long menu.
- A Pick one with no options is timed as one reply, and a watched journey stops there.
- An amount's commas can make a later screen too long, or move a Pick one's breaks. That's reported or
  asked about as it is for any other edit. An amount that has no name is still marked in the export.
- Previews show a Digits answer as nines. On the handset, values in a picked label follow Longest values.
- A character is a Unicode code point. One outside the basic GSM alphabet, such as `’`, `€`, `[` or a
  stray `}`, is a fault in a label, a heading, a question, a message, the words in Settings, or either
  form of a value that's used. A value's fault is listed wherever it's used. What isn't sent doesn't
  count: a known `{name}`, an unused value, or a tab at the end of a label.
- A missing translation borrows the other language, and gets a warning. An answer that's repeated in only
  one language gets none.
- A time is an estimate: a wait for each screen, reading down to the wanted line with the longest
  values, and each key including Send. "Tight" leaves under a fifth of the session. The starting
  figures are guesses, so put in your network's own.
- "Likely timeouts a day" adds up the demand of every service that times out in either language.
- The handset keeps its replies through an edit. So after questions move, it reads the old answers in the
  new order, and may show a PIN as an amount, until you press Restart.
- The handset's clock starts at your first key. When you drive it yourself, it adds no network delay.
- No native speaker has checked the sample's Swahili.

## The code

site/src/rules has the rules and their claims, with no vars or views, and its proofs/ has the longer
lemmas. The state is in site/src, and the views are in site/src/views. saved/ records the layout of a
saved design, and proofs/found has the proofs that took a long search. test/ times the built page.

The page uses Stet's look, tree_view, data_table, sortable, undo, uploads, icons, tabs, menus, dialog,
toasts, tooltips and shortcuts. It leaves out extra/panes, because the three columns have to stack on a
phone, where panes would scroll sideways. Questions move by buttons and not by extra/sortable, because
one can be taller than a phone's screen.
