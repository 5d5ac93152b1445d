# Reviews

## 2027-01-08, of 94f6833

### What was tried

All of it was on the built page, in Chromium.

- 120 generated designs, with up to 115 choices in a menu, 97 options, 40-digit amounts and odd names
  such as `__proto__`. Their exports and 2,026 dialed codes agreed with a separate model of README.md on
  numbers, breaks, words, amounts and the limit, in both languages. All 120 could be exported, so
  this didn't try withheld screens.
- Mouse, touch, keys and an input method; dragging round pins; leaving a field by another control; Undo
  in fields and dialogs; two tabs; full storage; and watching a journey a second either side of its timeout.
- Opening files that were cut short, doubled, looped or in the older form, and replacing a design and
  getting it back. No panic was seen, and no readable design was lost.

### Bugs, worst first

The first three each start from the sample.

**1. After a new service code, an old poster can be sent into the wrong service unasked.**
- Input: in Settings, make the service code `*384#`, and press Change anyway. In Shortcuts, Dial
  `*384*55*1#`, the code for Check balance: "These digits lead nowhere." Give Loans the Number 55.
- Right: the page asks first, and says that the code would open Emergency loan. README.md says that an
  edit asks "if it would make a code that leads nowhere lead into the wrong choice".
- Seen: it's saved with no question. Dial now opens Emergency loan, at "Enter amount in Ksh". Shortcuts
  and the export's question only say that the code "has the wrong service code".
- Likewise, with the service code `*384*55*3#`, the dialog doesn't say that Emergency loan's
  `*384*55*3*1#` would open Check balance, which it then does.

**2. Typing a number and then pressing Pin it leaves the choice unpinned, under a third number.**
- Input: select Buy airtime, which is 5. Type `8` in Number and, without Enter, click or tap Pin it,
  which is off.
- Right: Buy airtime is pinned to 8. Both the entry and the switch asked for that.
- Seen: Buy airtime is 7, Pin it is off, and nothing is said. Pay a bill and Mini statement have become
  5 and 6. One Undo gives 8.

**3. A space in a dialed code splits one answer into several.**
- Input: send `*384*55*2*0712 345 678#` on the handset.
- Right: it leads nowhere, as `0712 345 678` is refused when it's typed at that question, and by the
  export's steps. Or, if spaces are ignored, it stops at "Enter amount in Ksh". It has no amount or PIN.
- Seen: "Paid. Your balance is Ksh 4,250.00.", with the phone `0712`, the amount `345` and the PIN `678`.
  `*384*55*5*1 000#` pays too, with the amount `1` and the PIN `000`. Only the pretend handset does this.

**4. Shortcuts takes over five seconds a key when many codes are broken.**
- Input: 47 unpinned menus of 6 services each, as for counties and their markets, with mixed demand and
  all 282 services advertised. On the main menu, press Put most wanted first, and Change anyway. In
  Shortcuts, type `Posters at the depots` in the first "Where is it advertised?".
- Right: a second or two. The same keys take 1.5 s in all while the codes work.
- Seen: 119 s, with the page frozen at each key. Opening the panel takes 7 s, and each Forget 5 s. With
  45 broken codes among 189 choices, a key takes 0.6 s.

### For the owner to decide

These look deliberate, but could hurt someone.

- **Should an edit ask when a broken code moves from one wrong choice to another?** Delete Send money,
  press Change anyway, and move Beans up. Emergency loan's code goes from Maize to Beans, unasked.
- **Should replacing a save that can't be read ask first?** Start an empty design doesn't, and says "Undo
  brings back the design that you had." Undo brings the sample, and Download what was saved has gone.
  The text is still in the browser's storage, but no control reaches it.
- **Should the dialog offer pins that save only some shortcuts?** Advertise Send money and delete it. No
  pins are offered, though two would save the other two codes, as Shortcuts then says. Nor are any
  offered for a code with Back, such as `*384*55*98*0*5#` when Buy airtime moves down.
- **Should a number be saved before its field is left?** Type a limit of `140` and reload: it's 160.
- **Should the handset start over when questions move?** Name Send money's second answer `amount`, and
  repeat it in the last message. Dial `*384*55*2*0712345678*500*4321#`, and move the PIN up. The old
  replies are read in the new order, so the PIN is shown as the amount.

## 2027-01-08, of 3524416

A second look at the same code, where the first didn't go. The four bugs above are still open.

### What was tried

All of it was on the built page, in Chromium.

- 300 generated designs, most with faults: screens too long, stray braces, clashing names, blank labels
  and odd characters. 84 were tried again after Use plain characters. All agreed with a separate model
  of README.md on how many screens there are and how many fit, each journey's replies and seconds, the
  daily figures, whether Checks lists a fault, and whether the export is refused.
- About 5,800 random clicks, drags and entries, with five shortcuts listed, two of them through More.
  Nothing panicked, no pin changed and no shortcut broke unasked, and Undo and Redo went all the way
  back and forth.
- Double clicks, tapping away from a half-entered number, Undo during a drag, returning by the browser's
  Back after another tab's edit, blocked storage, a file with a byte order mark, and Journeys' pages.
- 1,740 choices, where a key takes under 0.2 s, and three Pick ones of 97 options in one service.

### Bugs

**5. A double click on a question's × removes the next question too.**
- Input: in the sample, select Send money, and double-click or double-tap the × of question 2, "Enter
  amount in Ksh".
- Right: just that question goes. A double click on Delete, Forget or an option's × removes one thing.
- Seen: "Enter your PIN" goes too, and nothing is said. `*384*55*2*0712345678#` now shows "Paid.", Checks
  has nothing new, and the design exports with no PIN. One Undo brings back only the PIN.
- Likewise in Settings, a double click on the × of `market` removes `price` too.

**More on bug 3.** An empty reply in a dialed code is dropped, so the later answers shift.
`*384*55*2**5*6#` should lead nowhere, as the export's steps refuse an empty phone number. The handset
shows "Enter your PIN", having taken `5` as the phone number and `6` as the amount.

### For the owner to decide

- **Should a code that picks an option be protected?** Give Maize a Pick one of Kitale and Meru.
  `*384*55*4*1*2#` gives Meru, and could be on a poster, but Shortcuts won't list it, as README.md says.
  Move Meru up, and it gives Kitale, unasked, though Maize's own code is advertised.
- **Should two values with one name be a fault, as two answers are?** Add a second `name`, with `Kenya
  Power` and the longest form `Nairobi Water and Sewerage`. The handset says "Welcome, Kenya Power".
  Checks doesn't mention it, and the export has one `name`, so a gateway can't tell that two were meant.
- **Should Checks warn when only one language repeats an answer?** Name Send money's second answer
  `amount`, and put `{amount}` in the next question's English alone. Nothing says that Swahili customers
  won't have their amount read back.
- **Should a refused setting say what's allowed?** A session of `900` seconds, a limit of `15` or the
  service code `*384*77` gets only "This isn't valid." The code has words for each, such as "Enter from
  10 to 600 seconds.", but they aren't shown, and README.md doesn't give those ranges.
