# Fitting Room Shorthand

A keyboard screen that takes down a cutter's alterations as they're called. Each one lands as a numbered callout on the coat, waistcoat or trouser pieces, and is checked against the cloth left in its seam. If there's too little, the page says so at once and offers neighboring seams to share it. The result is a bench sheet in working order, ready to print.

It's written in Stet, whose pages are experimental, and has only been tried in Chromium. There's no server. The customers are kept in this browser alone, so clearing its data erases them.

    stet run --watch     # serves it at http://127.0.0.1:8080, and needs Node 22.15 or later
    stet prove           # proves the claims
    stet test            # runs the tests, a few of which need Chromium
    stet test --scripts  # also prints bench sheets to PDF, and reads each page back

## Using it

The page opens in the middle of a sample fitting. Type a seam, a side, a direction and an amount, and press Enter. The seams' codes are on the plates, and `?` opens a crib.

| Type | For |
|-|-|
| `ss l o 1/4`, `ssloq` or `left side seam out 1/4` | Side seam, left: let out ¼ |
| `cb i 3e` | Center back: take in three eighths |
| `th up 1 1/2` | Trouser hems, both sides: take up 1½ |
| `ua o e, bl o e` | Two seams in one entry |
| `let out the side seams 1/4` | The same as `ss o 1/4`, in spoken order |
| `take in the waist 1` or `cw i 1` | A girth: 1 all round, on seams that the page picks |
| `note pad the chest` | A note for the bench |

`let out`, `take in`, `let down` or `take up` may come first, and `the` before the side or the name. A whole name may be plural, and `centre` is `center`. A sleeve that goes up or down means the cuff. The amount is always last.

While the line is empty, single keys act on the selected entry, which ↑ and ↓ choose.

| Key | Does |
|-|-|
| `=` | Mirrors it to the other side, as a new entry |
| `/` | Corrects it, and its mirror if that still matches |
| `\` | Undoes the last thing done to it |
| `\|` | Strikes it out |
| `;` | Takes the share that ← and → have chosen, or keeps unread words as a note |
| `!` | Goes to the next entry that's short or unread |
| `[` and `]` | Recall the previous fitting, and come forward again |
| `,` and `<` | Turn through the plates and sheets |

To begin a line with one of those characters, type a space first. Space only presses a button that you've tabbed to, or a question's.

The page asks before it finishes a fitting or removes a customer. A character that would begin a line withdraws the question, as Cancel does, and begins the line. Until then Tab, Space, Enter and Escape work its buttons, and the single keys do nothing. If a line was already half typed, any character but a space goes on the end of it.

The customers' menu gives way to a call too, even one that begins with a space. Until then the arrows, Enter and Escape work it, so a name isn't found by typing it. Once the menu, its form or a question has closed, keys go to the line.

A new customer starts with the usual inlays. Set what was really cut under **Spare cloth**, where Tab goes to the next figure, and Enter back to the line.

## Calling a girth

| Girth | Code | Its seams, in order of use |
|-|-|-|
| `chest` | `cs` | ua, bl, fe |
| `coat waist` | `cw` | ss, cb, fs |
| `waistcoat waist` | `ww` | ws, wb, wf |
| `trouser waist` | `tw` | tb, ts |
| `seat` | `se` | st, hp |
| `sleeve` | `sl` | ha, fa |
| `knee` | `kn` | il, ol |

- **The amount is all the way round.** Each side of the body gets half, so a body girth with a left or a right, or with an odd number of sixteenths, stays unread, and the page says why. `both` is the same as no side. A sleeve or a knee gets the whole amount, on the side called or on each.
- `waist` alone belongs to the garment whose plate is showing, and is unread on any other sheet. So once a line has it, typing more doesn't turn the plate, though a seam named before it does. `th` doesn't turn the plate until the next key, since it may be the start of `the`.
- An unread line keeps the garment that its `waist` had, both in what the page says of it and in its correction, unless that names another, as `coat waist` does. Undo brings the garment back with the words. A remark such as `slack at the waist` has the garment that showed before it was begun. A line that had no garment, as on another sheet, goes by the plate that's showing.
- A line or a correction that lands unread turns back to the plate that showed before it was begun. Someone who has turned to another sheet meanwhile is left on it.
- Taking in all goes on the first seam. In letting out, each seam in order gives what it has to spare on the poorer of the sides called. A knee, in or out, is dealt a sixteenth at a time to each seam in turn, passing over one that has run out.
- What's left over goes on the first seam, and is flagged and offered for sharing. If there's no share, the page says the most that the girth can give all round, with each side giving the same.
- In a line with commas, the named seams take their cloth first, and then the girths in order. So where they use one seam, it's the last girth's part that's offered for sharing.
- It's one entry, which is listed with its seams and keeps them. Only its own correction, share or undo changes them, or for a mirror, a correction that it follows.
- Correct and Call it again bring back the girth call, with its garment named. A correction is dealt afresh, with the entry's own cloth given back. One that makes the same calls, however it's spelled, leaves the entry as it is.
- The mirror of one sleeve or knee is the same call on the other, dealt from that side's cloth.
- A line that was saved unread stays so until it's entered again, even if it could be read now.

## Correcting an entry that has a mirror

A mirror *matches* if its calls are just those that `=` would have made from its entry before the correction, in any order.

| The new line | A matching mirror |
|-|-|
| Has something to mirror | Keeps its number, and takes the calls that `=` would make now. If it has those already, it stays on its seams. |
| Is an alteration with nothing to mirror | Is struck out |
| Is a note, is unread, or makes the same calls | Stays as it is |

- A mirror that's struck out, or doesn't match, stays as it is. An entry that's unread, a note or struck out has no calls, so nothing matches it. A share of a named seam changes an entry's calls, and a share of a girth call doesn't.
- The corrected entry stays selected. The page names each mirror that wasn't already struck out, and says whether it was corrected, struck out or left as it was. If one that was corrected is short, the page says by how much, and its shares are offered once it's selected, as by `!`.
- The cloth of a mirror that follows is given back along with the entry's own. Then the entry is dealt, and then the mirror, as if the line had been entered and `=` pressed.
- Correcting the mirror leaves the first entry alone. Striking out and sharing aren't carried over, and nor is Undo, which touches only its own entry. So to take back a correction that a mirror followed, undo each of them, or correct the entry again.
- If an Undo leaves its entry and the other half of its pair both alterations that don't match, the page names the other, and says that the sides differ.
- If an Undo or a correction brings back a mirror while another of the same entry alters the same side, the page names that one, and says that the side is altered twice. A mirror is brought back if it had been struck out, unread or a note, or if it returns to the other's seam or girth. An entry and its mirror's mirror count as two such mirrors. Neither message stops a fitting from being finished, and each goes at the next key.
- An entry can have two mirrors, as when one is struck out, made again and then brought back. Each that matches follows. A mirror's own mirror follows only when that mirror is the one corrected.

## Where the brief is silent

- **A seam's amount is for each side.** So ¼ on one side seam adds ¼ to the waist, and ¼ on both adds ½. A center seam always moves both halves, so ¼ there adds ½ too. Each sleeve and each leg has a girth of its own.
- The usual inlays and the working order are those in the table of seams, in site/src/seams.stet.
- A seam's neighbors are the other seams in the same girth. Hems, shoulders and the neck have none.
- A share alters left and right alike wherever the cloth allows. As a last resort, each side uses its own seams, and the offer names the sides.
- An entry that's short still lands, and its seam shows a negative figure until it's settled. If several of its moves are short, each seam has a flag. The offers are for the first, and the next comes up once that's settled.
- A mirror leaves out a call that's on both sides, and one whose entry also has a call on just the other side of the same seam or girth, whichever way that goes. So `=` skips `ss l o 1/4, fs r i 1/8`, whose waist is already altered on each side.
- A bare number is inches. Amounts run from 1/16 to 4 inches, in sixteenths, for a girth too. Any other, or a doubtful one such as `11/4`, leaves its line unread. So does an amount in words, such as `an inch` or `a quarter`.
- If the direction comes first, an `e` for ⅛ needs a space before it. So `take up the` is unread, and isn't `th u e`.
- Notes and unread lines share room for 300 characters under a plate, on paper too. One that's longer than its part is shown by its number alone, and is whole in the list and on the bench sheet.
- A fitting can't be finished while an entry is short or unread, or a line is half typed. Once finished, it counts as sewn.
- The last finished fitting can be reopened while every entry in the next is struck out. Those entries move to its end, in order, under its next numbers, and each keeps its words, its undo and its mirror. That's the only time that an entry changes its fitting or number. The reopened fitting keeps its date, and the next is dated afresh by its own first entry. A fitting whose entries are all struck out can be finished instead.
- What was cut can be set right at any time, and the finished fittings' figures follow it. If they've let out more than that, the page takes the figure and says so, and a fitting can still be finished. While that seam's spare cloth is below zero, the current bench sheet says by how much under "Ask the cutter before you start", even if its fitting has no entries. A recalled sheet has that query as of its own fitting, so it's still there on the sheet that Finish turns to.
- Every printed page of the bench sheet is headed by the customer, the cloth and the fitting. A long name or cloth is set smaller, since Chromium stops repeating a heading that's over a quarter of the page.
- Each tab keeps its own customer, through a reload too. A new tab starts on the one last chosen.
- If another tab removes the open customer, the page says so, and keeps each new line unread in the first customer's fitting until one is chosen. No key changes that customer's suit meanwhile.
- If a tab has missed another's change to the open suit, a key does nothing but bring the screen up to date and say so. A new line still lands.
- If a save fails, the page says so until one works, and asks before it's left. Should another tab save meanwhile, this one can't save again until it's reloaded, which loses its unsaved entries.
- A line belongs to the suit that was open at its first word. If another customer is opened before Enter, the line is labeled with its own customer's name and lands in that suit, while the page stays on the other. Emptying the line, or typing over all of it, begins a new one. If its customer has been removed, it's kept unread in the first customer's fitting.
- A half-typed correction follows its entry through a reopening, and Escape drops it. If it's cut short by opening another customer or another correction, its words are kept as an unread entry. The page asks before it's left with a half-typed line.
- Undoing an entry that was never changed strikes it out. It keeps its number, and `/` brings its words back. If they said `waist` alone, they come back with its garment, spelled out if they can be read.

## Limits

- **There's no Redo.** Undoing a correction forgets the corrected words. Only an entry's first words are kept for good.
- **There's no backup file.** The browser has room for some 600 suits of 60 entries, or about half as many if they're all girth calls. If the saved book is ever damaged, the page shows the samples, and the next line replaces it. The old text is kept under `book.unread`, but nothing on the page restores it.
- **If two tabs save at the same instant, one change is lost.** One typist can't cause that.
- **A word that spells shorthand is obeyed.** `shoe` is `sh o e`, and lets out the shoulders ⅛.
- **`hips` is the seam,** so its amount is for each side. `take in the hips 1` takes 2 off the seat, where `take in the seat 1` takes 1.
- **A share that's clicked during a correction leaves the correction open on the old words.** Entering those takes the share back.
- **Enter in "Find a seam" stays in that box.**
- **The refusal of a cut figure is replaced by the next message,** and a figure that hasn't been entered is lost on a reload.
- **A slip that's deleted has still turned the plate,** which can change what `waist` means.
- **`take in the cuffs` shortens them.**
- **A mirror doesn't follow past an unread correction,** and isn't named once it's struck out.
- **A correction with the same calls in another order is dealt afresh.**
- **No share is offered where another move would have to shift.**
- **The customers' menu lists names alone.**
- **After a crash, the page may open on the customer before.** The entries are kept, but the browser can lose about a minute of which customer was chosen, so check the name.

## The rules that it keeps

Here a *call* is one part of a line, between commas. A *move* is what it does to one seam, so a girth call may have several.

| Rule | Proved | Only tested |
|-|-|-|
| Spare cloth is what was cut, adjusted by every alteration since. | That sum, for each side of each seam, over all fittings. A new suit is cut with the usual inlays, and only the field under Spare cloth changes what was cut. Finishing or reopening a fitting doesn't change the sum. A recalled fitting counts itself and those before it, and nothing later. A row under Spare cloth adds up. | That the field sets its own seam to the figure typed. |
| A change in girth counts both sides. | Each girth listed for a fitting has changed by exactly the cloth that left its seams. The body's two sides are added, each sleeve or leg stands alone, and none is left out. | The girths in the read-back of a line. |
| Typing is never interrupted. | Taking down a line adds one entry with those exact words, and changes no other. An unread line is kept word for word. A line that starts with `note` and a space is a note, and keeps all its other words. | That reading a line never panics, and that keys reach the line after a click elsewhere, over a question or the customers' menu, and once either has closed. A form or another field keeps its own keys. |
| The shorthand is understood. | Any calls in the form that the page writes, such as `ss l o 1/4, trouser waist i 1`, read as just those calls, whichever plate is showing. So the line that Correct spells out makes the entry's own calls. | The other forms, such as `ssloq`, spoken order, a girth's code and decimals. Which garment `waist` goes to, that a doubtful line stays unread, and that lines read as they did before girths. |
| A girth call gives what was called. | A line's moves change each side of each girth by just what it calls for: half for the body, the whole for a limb that's called, and nothing for any other girth. After a share, each call's moves give each side as much as before. | Which seams get it, against a model that deals a sixteenth at a time, and that a shared call is still listed and corrected as one. |
| A girth call is short only if it must be. | A new entry of one girth call is short just when its seams haven't the cloth to give it alike on the sides called. | The same for a correction or a line with commas, which move is offered for sharing, and the most that a girth can give. |
| A girth call stays on its seams. | It stays when another entry is taken down, changed or undone, when the cut is set, and when its own correction is entered unchanged. The one exception is a mirror that follows a correction. | A reload, that an older book opens as it was, and the garment of a `waist` that was struck out. |
| An unread `waist` keeps its garment. | A line or a new correction that's unread is saved with the garment that it was given, if it's found to say `waist` alone. Undo puts that back with the words. | Finding the `waist`, which garment it's given, and that the page's words and its correction go by the one that was saved. That an unread line turns the plate back. |
| Undo touches only its own entry. | Undoing, striking out or sharing leaves every other entry, the past fittings and the cut as they were. Undo puts a changed entry back exactly. | |
| A lopsided pair is told of. | The entries found to differ from one are just the other halves of its pairs that don't match it, where both are alterations. When a mirror that had no moves comes back, every other mirror of its entry that alters the same side is found. A side is only found to be altered twice if both entries alter it. | That an Undo or a correction says so. A mirror that returns from another seam, a mirror's own mirror, and that no other entry is named as altering a side twice. |
| Nothing that was called is lost. | No key, click or save drops an entry or changes its first words, unless it removes that customer, which takes a yes. Only a reopening renumbers an entry, and only that or a correction changes several at once. A finished fitting's entries change only once its button has reopened it. A new line lands in the suit that it's handed in for, while that customer is there. Any other change to the entries or the cut touches one suit alone, and is refused if this tab has missed a change to that suit. | That a line is handed in for the suit that was open when it was begun. That a save starts from what another tab last stored. That a line for a removed customer is kept, unread, in the first suit. What becomes of words that haven't been entered or saved. |
| Reopening loses nothing. | A fitting can be reopened just when it's the last one finished, and every entry in the next is struck out. It keeps its date and its own entries, and moves each seam as it did. The struck-out entries follow in order, each with its words, its undo and its mirror. Finishing leaves the next fitting with no entries and no date. | When the button shows, and that a half-typed correction follows its entry. |
| Too little cloth is warned of. | If the current fitting lets a seam out too far, an entry is listed for the warning, and none is if every seam has enough. The shortage falls on the latest entries first, and its figure is never more than the seam lacks. An entry has a figure for each seam that it's short in, which is all that it lacks on the worse side. | The warning that shows while typing, and the one for a cut that's set too low. |
| Only a settled fitting is sewn. | A fitting is finished only after a yes. It then has no unread line, and lets out no seam too far, going by the cut as it was then. Having something to settle is the only reason that the rule refuses one. | |
| A share gives the same room. | An offer only lets out, in the seam called or its neighbors, and gives each side just the amount called. Its parts together ask no seam for more than it has. Taking one keeps every girth, makes up what that move lacked, and makes no seam short or shorter. There's an offer whenever the short move can be shared by itself. There may be none where shifting another move would make room. | The offers' order, that no two are the same, and that a spread is even. |
| The bench gets what was called. | The steps move each side of each seam by what the fitting's entries call for. No stage that moves a seam is left out. Stages and steps follow the table of seams, with a garment's hems last. | The entry numbers beside a step, joining two equal sides, and the notes. |
| No seam is below zero without a query. | A side of a seam has a query of its own just when the finished fittings let out more than was cut and it's still below zero. The figure is how far. Any other that's below zero has a query for an entry that's short there. | That a center seam is listed once. |
| A mirror swaps left and right. | It makes the entry's one-sided calls with their sides swapped, and repeats none of the entry's own. It leaves out just the calls that are on both sides, or whose entry has one on just the other side of the same seam or girth. It's refused only if that leaves nothing, or if the entry is one of a mirrored pair whose other half still alters the other side of that seam or girth. | |
| A mirror follows its entry's correction. | A correction changes no entry but its own and a mirror of it that matched. If the new line is an alteration with different calls, each such mirror then makes just those that can be mirrored, with their sides swapped, or is struck out if there are none. A mirror that changes gives each girth what it calls for, and one Undo on it puts it back. Any other line leaves every mirror as it is. | Which seams the two are dealt, against entering the new line and mirroring it. What the page says of the mirror, which entry is selected, and the read-back while the correction is typed. |

**Where the proofs stop.** These gaps apply to every row.

- **Keys and buttons.** It's only tested that each does its own job, on the selected entry of the open customer. That includes Enter, which takes down a line or makes a correction, and that only a question's button gives a yes. What's proved of every key and click rests on Stet's experimental model of a page.
- **What's shown or printed,** including the words, such as "let out" or "left", and each figure as a fraction. Page tests read back the figures, lists, callouts and chalk lines, and one plays whole sessions in two tabs against a plain model. A script reads the heading on each printed page, on four kinds of paper.
- **The browser's storage.** Tests try reloads and full storage. Entries can still be lost to a failed save, a damaged book or two tabs that save at the same instant, as said above. Only `change_book` and `open`, in shop.stet, can save, and the claims wouldn't stop a slip in those two from replacing the whole book.
- **The table of seams** is taken on trust. Tests say again which girth each seam is in, and in what order they're worked.
- **Panics.** A proof says nothing of a step that panics or never ends. That an entry's number is in range is checked at run time.

A plate has room for 19 balloons in each quarter. Their amounts crowd from about 12, and the list and the bench sheet still have every entry.

## The code

The page is all in site/src.

- **Rules,** with no vars or views: inches, seams, moves, calls, entry, shorthand, dealing, ledger, shortage, sharing, mirror, bench, preview and book.
- **Proofs only:** history, sums, and the lemmas in proofs/.
- **Geometry:** curves, patterns and callouts.
- **State:** shop has what's saved, desk what's on the screen, typing the line, keys the single keys, and question what's being asked.
- **Views** are the rest, starting from app.

The script that prints is in test/.

It uses Stet's look, tabs, menus, dialog, shortcuts, icons and data table, and leaves these parts:

- **extra/undo** steps a whole document back, but here each entry has a history of its own.
- **dialog.confirm** keeps every key from the page, so the two questions are drawn in a dialog.AlertDialog.
- **combobox** takes Up and Down, and Enter once an option is active, but Enter must always land the line.
- **extra/zoomable** takes `+`, `-`, `0` and the arrows while it has the focus, and those belong to the line. On a phone, a plate scrolls sideways.
- **toasts** go away by themselves, but a shortage has to show until it's settled.
- **extra/data_table** isn't used for the bench sheet, which is a checklist whose order mustn't be changed.
