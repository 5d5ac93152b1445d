# Phone Menus That Fit

This page is for designing the numbered text menus (USSD) that people dial on basic phones. You nest
the choices and write them in English and Swahili. The page breaks them into screens that fit, adds
Back and More, times each service, runs it all on a pretend handset, and exports the screens for a
gateway. It has no server, and keeps your design in the browser.

## Start it

It's written in Stet, whose pages are experimental. You need Node 22.15 or later, and Chromium for
the tests.

    stet run --watch    # serves it at http://127.0.0.1:8080
    stet test           # add --scripts to time the built page too
    stet prove
    stet release        # writes the site to site/dist

It opens with a made-up savings cooperative, whose Swahili no native speaker has checked. Select
**Electricity tokens** and press ▷ to watch a customer run out of time. Then select **Pay a bill**,
press **Put most wanted first**, and watch again.

The outline lists the choices, and **Screens** has the selected one's words, questions, number and
daily demand. **Journeys** gives each service's replies and its time in each language, **Shortcuts**
lists the codes that you've advertised, and **Checks** lists faults and warnings. **Settings** has
the limits, the customer's pace, values such as `{name}`, and the words for Back, More, Yes, No and
cancelling. **File** downloads, opens and exports a design.

## From a choice to an export

1. In **File**, choose **Start an empty design**.
2. Press **Add a service**. Label it `Send money` in English and `Tuma pesa` in Swahili.
3. Press **Add a question**, and write `Enter amount` and `Weka kiasi`. Name it `amount`, make its
   **Most** `6`, and switch on **Amount of money**.
4. Make the last message `Sent Ksh {amount}.` and `Umetuma Ksh {amount}.`
5. On the handset, send `1` and then `2500`. It shows "Sent Ksh 2,500."
6. In **File**, choose **Export screens for the gateway**. You get this `menu-screens.json`, which
   [The export](#the-export) explains:

```json
{
  "code": "*384*55#",
  "limit": 160,
  "longest_values": {},
  "start": "0.1",
  "screens": {
    "0.1": {
      "choice": "Main menu",
      "english": "Welcome\n1. Send money",
      "swahili": "Karibu\n1. Tuma pesa",
      "replies": {
        "1": "1.1"
      }
    },
    "1.1": {
      "choice": "Send money",
      "english": "Enter amount\n0. Back",
      "swahili": "Weka kiasi\n0. Rudi",
      "replies": {
        "0": "0.1"
      },
      "name": "amount",
      "answer": "1.2",
      "fewest": 1,
      "most": 6,
      "is_amount": true
    },
    "1.2": {
      "choice": "Send money",
      "english": "Sent Ksh {amount}.",
      "swahili": "Umetuma Ksh {amount}.",
      "replies": {}
    }
  }
}
```

## What is proved, and what is only tested

The page's three promises are proved: no screen exceeds the limit in either language, the same
digits reach the same service in both, and pinned numbers never change. Below, each rule that's
marked **Proved** holds for every input. The other rules aren't proved, and are only tested.

The proofs don't rule out a panic, and those about when the page asks, saves or downloads rest on
Stet's experimental model of a page. Several also rely on these jobs, which are only tested:

- The page draws what the rules work out, each control asks for the right edit, and saving and Undo
  work.
- The previews and the handset fill each `{name}` with the right words. The proofs cover only how
  long the filled text is.
- Replies are written correctly as a code such as `*384*55*3*1#`.

## The rules

### Screens

A menu or a Pick one takes the fewest screens that it can, and anything else has to fit on one. A
screen that can't fit is never cut short. It's withheld in both languages, and is a fault. The
handset takes no reply on it and a watched journey stops there, though a whole code can be dialed
past it.

- **Proved:** A screen's text is all of its lines, in order, and is within the limit with typical
  values, the longest values or any accepted answers. Its length counts numbers, words, line breaks,
  and the longest value or answer for each `{name}`.
- **Proved:** A screen is withheld exactly when one language is too long, whatever was answered.
  That only happens to a Confirm, or to a screen with at most one option.
- **Proved:** Breaking a list loses, repeats and reorders no option. Each screen has the heading,
  its options, More unless it's the last, and Back unless it's the main menu's first.

### Numbers and replies

Back is `0` and More is `98`. The languages share their numbers and their breaks, and numbers carry
on from one screen to the next.

- **Proved:** Every choice has its screens. A menu lists each of its choices once, under a number of
  its own that isn't 0 or 98, and a Pick one numbers its options from 1 in order.
- **Proved:** A number is beside its label in both languages. Typed just as it's printed, it picks
  that choice or option from any screen of its list, so a shortcut needs no More.
- **Proved:** More turns the page, an accepted answer leads to the next question, and No leads to
  the cancelling message. Back returns to the page before, or else the first page of the question
  before, or else the page that offered the choice. Anything else is refused, but a printed number
  never is.
- **Proved:** A list of replies leads where they would one at a time, and never to a missing screen.

### The outline and its pins

You move a choice by dragging it, by its buttons, or with Alt, Shift and an arrow. A move that would
change no number does nothing and leaves no Undo step, and its button is disabled. A pinned choice
can't move within its own menu. Adding a choice or switching its pin renumbers no other.

A pin is from 1 to 97, and you change it by the choice's Number field or its **Pin it** switch.
While that's off, a click or tap on it after you type a new Number does just what Enter does. Undo,
Redo and opening another design replace the whole design, so they can change pins too.

- **Proved:** A pinned choice is listed under its pin, and two choices in one menu never share one.
  No edit of the outline changes a choice's pin, except pinning or unpinning that choice.
- **Proved:** The outline is always one tree under the main menu. Only deleting loses a choice, and
  it takes just that choice and what's under it. Adding, rewording, pinning and moving change only
  what was asked, and sorting only reorders.
- **Proved:** The outline refuses a move, and changes nothing, just when the choice or the menu
  isn't there, a menu would go inside itself, or the choice's pin is taken there.

The order that sorting gives, and turning a dropped row into a move, are only tested.

### Questions

A question moves up or down, and has one of three kinds. It keeps its words when its kind changes.
Whatever the new kind doesn't use is remembered, and counts for nothing until the kind changes back.

- **Digits** takes from Fewest to Most digits, which start at 1 and 40, though a lone `0` is Back.
  The handset refuses another length, and says how many it needs. The usual length is for timing,
  and an entry that would put it outside Fewest to Most is refused.
- **Pick one** has up to 97 options, which have no pins and all lead on. You drag one by its handle,
  or press Space there and use the arrows.
- **Confirm** offers `1. Yes`, `2. No` and Back. The cancelling message ends the session, and a
  service only has that screen if it has a Confirm.

**Proved:** Nobody reaches a service's last message unless the last reply to each of its questions
was one that it accepts, which for a Confirm is Yes.

### Repeated answers and amounts

A Digits or Pick one question may have a name, such as `amount`, and spaces round it are ignored.
Then `{amount}` repeats its answer in that service's later questions and last message. Using it
anywhere else, even in the cancelling message, is a fault. So is a name that a value or another of
that service's questions has, and until that's mended the handset shows the longer.

An answer is repeated as it was typed, unless you switch on **Amount of money**. Then `0012500`
reads `12,500`, and `00` reads `0`. Customers still type digits alone, and the lengths count what
they type.

- **Proved:** The answers that the handset collects are the last replies to their questions: the
  digits, their amount, or the picked label in each language.
- **Proved:** An amount is the typed number, however long, with no leading zeros and a comma between
  groups of three digits from the right. It's the same in both languages, and never changes which
  replies a question takes.
- **Proved:** The room for an answer is Most digits, with an amount's commas, or else its longest
  label in that language, with values at their longest.

Previews and timing use that room too, and show digits as nines, such as `9,999,999` for a Most of
7. So commas can make a later screen too long, or move a Pick one's breaks, as any other edit can.

### Words, values and faults

A fault blocks the export. Besides those above, each of these is one:

- A menu has no choices, or a Pick one has no options.
- A label, a question or one of the five texts in Settings is blank. A fault in those five counts
  even if no screen shows them.
- A `{` isn't closed, or doesn't begin a known name.
- A value lacks a name or a longest form, which it needs even if that's the same as its typical one.
- A customer would read a character outside the basic GSM alphabet, such as `’`, `€`, `[` or a stray
  `}`. One in either form of a value is listed wherever that value is used. What isn't sent doesn't
  count, such as a known `{name}`, an unused value or a tab at the end of a label.

A character is a Unicode code point, and the list of GSM characters is tested against a second one.
**Use plain characters** replaces curly quotes, long dashes, `…` and no-break spaces in all that a
customer reads, as one edit. It leaves names and unused values alone.

A missing translation borrows the other language, and gets a warning. There's no warning if only one
language repeats an answer, or if two values share a name, in which case screens use the longer.

### Settings

The service code is `*`, then numbers with a `*` between them, then `#`. The other settings are
whole numbers: 20 to 1,000 characters a screen, 10 to 600 seconds a session, 0 to 30 seconds to load
a screen or to press a key, and 1 to 100 characters read a second. The starting figures are guesses,
so put in your network's own. A refused setting says only "This isn't valid."

### Journeys

A journey takes each Pick one's last option, and says Yes. Its time is an estimate, which counts a
wait for each screen, reading down to the wanted line with the longest values, and each key
including Send. A Pick one with no options is timed as one reply, and a watched journey stops there.
A journey is "Tight" if it leaves under a fifth of the session. "Likely timeouts a day" adds up the
demand of every service that times out.

**Proved:** Every service has one journey, whose replies are a More for each screen that's passed, a
number for each menu and an answer for each question. They reach its last message, unless a Pick one
has no options. It's rated "Times out" exactly when its estimate exceeds the timeout in either
language.

### The handset and dialed codes

The handset's clock starts at your first key, and adds no network delay when you drive it yourself.
It repeats a picked label in its current language, with values that follow **Longest values**. It
keeps its replies through an edit. So after questions move, it reads the old answers in the new
order, and may show a PIN as an amount, until you press Restart.

It also takes a whole code. Spaces round that are ignored, and its `#` may be left off.

**Proved:** A code is for this service just when it begins with the service code's numbers, and its
replies are then all that stands between its other stars. They lead nowhere if one is empty, or has
a space or anything else but digits. That the handset sends those replies is only tested.

### Shortcuts

Shortcuts takes a whole code, or a short form such as `4*2` or `4 2`, if it stops at a choice. The
code may have More or Back in it, since it may be on a poster already, but then **rewording or a new
limit can break it.** It can't have answers in it, as `*384*55*5*100#` does. That includes a picked
option, so moving a Pick one's options changes what such a code picks, unasked.

A shortcut keeps the service code that it was advertised with, so a new one nearly always breaks it.
It's only said to have the wrong service code if it doesn't begin with today's. So under `*384#`, an
old poster's `*384*55*1#` replies 55 and then 1. A broken shortcut's number isn't reserved, and it
doesn't block the export.

- **Proved:** A shortcut counts as working just when dialing it as it's printed opens its own
  choice. If Shortcuts takes a code that begins with `*`, it has the replies that dialing it sends.
- **Proved:** The numbers in the code that's shown for a choice lead to it. No change of words,
  questions, values or limit can break a shortcut that sends neither More nor Back.

### Edits that would harm a shortcut

Before an edit breaks a shortcut or misdirects a dead one, the page says where each code would lead.
You then press **Cancel**, **Change anyway** or, if it's offered, **Pin and change**. It doesn't ask
when a broken shortcut goes from one wrong choice to another, or when you undo a repair, though it
flags the code.

Words are judged when you leave their field, or press Enter in a one-line one, against the design
from before the first key. Cancel brings that design back. Words that need the question are
previewed but not saved, so a reload or another tab's edit drops them.

The question offers pins if it finds some that save every shortcut, and none are sought for a code
with Back in it. After Change anyway, Shortcuts offers repairs one at a time. Those are tested
against a slow, plain search, and timed with some 280 broken codes.

- **Proved:** A search finds each shortcut that opens its choice now and wouldn't after the edit,
  even if that's a new service code. It also finds each that leads nowhere now and would lead into
  another choice, and it finds no others. That it starts from the design before the edit is only
  tested.
- **Proved:** An edit is only saved once that search has found none, apart from Undo, Redo, opening
  another design and Change anyway.
- **Proved:** Typing never opens the question partway. Words are saved only while the search finds
  none, and otherwise the design that it compared them with is saved.
- **Proved:** Pin and change adds pins to your edit, and alters nothing else. That those pins keep
  the shortcuts working is checked on every call.

### Saving and removing

The browser keeps one design. Harmless words are saved as they're typed, but a number or a service
code is only saved once you press Enter or leave its field. A browser that's killed may lose its
last minute of edits. A save that can't be read is reported, and can be downloaded until your next
edit. It doesn't count as work, so another design replaces it unasked.

**Proved:** Another design is only opened after a yes, or once a check has found no work to lose.
That check is only tested, and so is that a saved design reads back.

One click, double click or double tap removes at most one choice, question, option, value or
shortcut, as one Undo step. Every press of a key counts, however quick, and so does each on the
handset's Erase.

### The export

`start` names the first of the `screens`. `longest_values` gives each value in Settings its longest
length, once for each name, and leaves out answers. Your gateway has to keep its real values within
those lengths, and in the GSM alphabet. It shows a screen's `english` or `swahili`, and treats a
reply, typed or dialed, like this:

1. If `replies` has it, go to that screen. That covers menus, More, Back, Yes, No and each option of
   a Pick one. A Pick one's `options` has an `english` and a `swahili` label under each number, so
   if that has the reply too, keep its label under `name`.
2. Otherwise, if the screen has `answer` and the reply is `fewest` to `most` digits, keep the digits
   under `name`, and go to `answer`. If it has `is_amount`, keep them
   [as an amount](#repeated-answers-and-amounts). Work on the text, since 40 digits don't fit a
   machine's integer.
3. Otherwise refuse it. A screen with no `replies` and no `answer` ends the session.

With no `name`, nothing needs keeping, and a later answer replaces one that's kept under the same
name. Each `{name}` is a value or a kept answer, never both, and a label may have values of its own
to fill in. The cancelling message is its service's last screen in number. `is_amount` is about that
screen's answer alone, since another service may use the same name for one that isn't an amount.

- **Proved:** The file has every screen, with the handset's lines in both languages. Each is within
  the limit once it's filled with any values no longer than `longest_values`, and any accepted
  answers, with their commas.
- **Proved:** Every reply leads where it does on the handset, so no question is skipped, and each
  printed number leads to its choice. No answer to a Digits question is among a screen's `replies`.
- **Proved:** A question's screens have its answer's name, and a Pick one's have every label, under
  the number that picks it. Just the Digits questions with Amount of money on have `is_amount`, as
  `true`, whether or not they have a name.
- **Proved:** Each screen and label stays in the GSM alphabet when it's filled with any mix of the
  design's typical and longest values, and any answers in that alphabet.
- **Proved:** The file can't be made exactly when a screen is too long, has a `{` that doesn't begin
  a name that it may use, or has a character outside that alphabet in its words or its values, or
  when an answer's name clashes. That Checks then says why, and that the other faults block it, is
  only tested.
- **Proved:** The screens are only downloaded after a yes, or once a search has found no broken
  shortcut. That this search is of the exported design is only tested.

It's also only tested that a gateway which follows these steps shows the handset's words and
amounts.

## The code

site/src/rules has the rules and their claims, with no vars or views. Its proofs/ has the longer
lemmas, and specs/ has the export's spec functions. The state is in site/src, and the views are in
site/src/views. These are good places in rules/ to start:

- design.stet is what's saved, and texts.stet lists every text in it that a customer reads.
- template.stet finds each `{name}`, phrase.stet fills it in, and wording.stet checks it.
- plan.stet lays out the screens, session.stet follows replies, and gateway.stet exports them.
- standing.stet says which shortcuts work, harm.stet which an edit would harm, and repair.stet mends
  them.

A test file is named for its module or its rule, such as views/amounts.tests. The page's tests share
helpers.tests, and the designs that tests start from are in rules/fixtures.tests and
rules/sample.tests. readme.tests runs the example above, and test/ times the built page. saved/
records the layout of a saved design, and proofs/found has the proofs that took a long search.

The page uses Stet's look, tree_view, data_table, sortable, undo, uploads, icons, tabs, menus,
dialog, toasts, tooltips and shortcuts. It leaves out extra/panes, because the three columns have to
stack on a phone, where panes would scroll sideways. Questions move by buttons and not by
extra/sortable, because one can be taller than a phone's screen.
