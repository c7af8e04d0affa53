# Fitting Room Shorthand

This is a web page for a tailor's apprentice, who has to take down alterations as fast as the cutter calls them. You type a few letters for each one. The page marks it on a drawing of the garment, and checks that the seam has the cloth for it. If there's too little, it says so while the customer is still standing there, and offers other seams to share the amount. At the end it prints a sheet for the workroom.

To start it, run this in the project's folder, and open http://127.0.0.1:8080. It needs Stet, and Node 22.15 or later.

    stet run --watch

There's no server behind the page. The customers are kept in this browser alone, so clearing its data erases them. Stet's pages are experimental, and this one has only been tried in Chromium.

## A first fitting

The page opens in the middle of a sample fitting for Mr. Ashworth.

1. Click his name, and choose **Dr. Okafor**, who has no entries yet.
2. The cutter calls, "Left shoulder in a quarter." Type `sh l i 1/4`, and press Enter. The page says "No. 1. Shoulder, left: take in ¼."
3. The cutter calls, "Same on the right." Press `=`. The page says "No. 2. Shoulder, right: take in ¼."
4. The cutter calls, "Side seams out an inch." Type `ss o 1`, and press Enter. No. 3 is flagged "¼ short", and the page says "Side seam has only ¾ to give. Share it:"
5. The first share is "¾ side seam + ¼ center back". Press `;` to take it. The flag goes, and the drawing still has "Waist +2" under it, as the cutter wanted.
6. Click **Finish fitting**, and then **Finish**. The page turns to the bench sheet, which is ready to print with these steps:

| Seam | Work | Cloth | Entries |
|-|-|-|-|
| Center back, both sides | let out ¼ each | leaves ¼ spare | 3 |
| Side seam, both sides | let out ¾ each | leaves 0 spare | 3 |
| Shoulder, both sides | take in ¼ each | leaves ¾ spare | 1, 2 |

The seams' codes are on the drawings, and `?` opens a crib.

## The words

These come from the trade.

- The **cutter** cuts the suit, and calls its alterations at a **fitting**, where the customer tries it on. They're sewn at the **bench**, from the **bench sheet**.
- An **inlay** is the cloth that the cutter leaves inside a seam. **Letting out** uses some, and **taking in** gives some back. What's left is the seam's **spare cloth**.
- A **girth** is a measure all the way round, such as the chest or a knee. A seam's **neighbors** are the other seams in its girth. Hems, shoulders and the neck have none.
- A **plate** is the drawing of one garment's pieces: the coat, the waistcoat or the trousers. Left and right are the wearer's.

These are the page's own.

- The **line** is the box that you type in. Enter turns it into a numbered **entry**.
- A **call** is one part of a line, between commas. A **move** is what a call does to one seam.
- An entry is **unread** if the page can't make it out, and **short** if a seam has too little cloth for it. Either one has to be **settled**.
- A **share** settles a shortage, by giving part of the amount to the seam's neighbors.
- To **deal** a call on a girth is to pick its seams.
- A **mirror** is an entry that repeats another on the other side. The two are a **pair**.

## The rules

### The shorthand

A call is a seam, a side, a direction and an amount. With no side, or with `both`, it's for both.

| Type | For |
|-|-|
| `ss l o 1/4`, `ssloq` or `left side seam out 1/4` | Side seam, left: let out ¼ |
| `cb i 3e` | Center back: take in ⅜ |
| `th up 1 1/2` | Trouser hems, both sides: take up 1½ |
| `ua o e, bl o e` | Two seams in one entry |
| `let out the side seams 1/4` | The same as `ss o 1/4` |
| `take in the chest 1` or `cs i 1` | A girth, by 1 all round |
| `note pad the chest` | A note for the bench |

- **A seam's amount is for each side.** So ¼ on one side seam adds ¼ to the waist, and ¼ on both adds ½. A center seam always moves both halves, so ¼ there adds ½ too.
- `let out`, `take in`, `let down` or `take up` may come first, and `the` before the side or the name. A whole name may be plural, and `centre` is `center`. A sleeve that goes up or down means the cuff.
- The amount comes last, and a bare number is inches. It runs from 1/16 to 4 inches, in sixteenths. Any other amount leaves the line unread, and so does a doubtful one such as `11/4`, or one in words such as `an inch`.
- If the direction comes first, an `e` for ⅛ needs a space before it. So `take up the` isn't read as `th u e`.
- A line that starts with `note` and a space is a note. An unread line is kept word for word, and stays unread until it's entered again, even if it could be read now.
- Some words may surprise you. `shoe` spells `sh o e`, and lets out the shoulders ⅛. `take in the cuffs` shortens them. `hips` is a seam, so `take in the hips 1` takes 2 off the seat, where `take in the seat 1` takes 1.

### Girths

| Girth | Code | Its seams, in order of use |
|-|-|-|
| `chest` | `cs` | ua, bl, fe |
| `coat waist` | `cw` | ss, cb, fs |
| `waistcoat waist` | `ww` | ws, wb, wf |
| `trouser waist` | `tw` | tb, ts |
| `seat` | `se` | st, hp |
| `sleeve` | `sl` | ha, fa |
| `knee` | `kn` | il, ol |

- **A girth's amount is all the way round.** Each side of the body gets half, so a call with a left or a right, or an odd number of sixteenths, stays unread, and the page says why. Each sleeve and each knee is a girth of its own, and gets the whole amount if its side is called.
- Taking in all goes on the first seam. In letting out, each seam in order gives what it can spare on the poorer of the sides called, and any amount that's left over goes on the first, as a shortage. A knee, in or out, is dealt a sixteenth to each seam in turn, passing over one that has run out.
- In a line with commas, the named seams take their cloth first, and then the girths in order. So where they use one seam, the last girth's part is the one that's offered for sharing.
- A girth call is one entry, and is listed with its seams. It keeps them until it's corrected, shared or undone, or follows a correction as a mirror.

### Which waist

- `waist` alone means the garment whose plate is showing. On any other sheet it's unread.
- Naming a seam turns to its plate. Once a line has said `waist`, typing more doesn't. `th` waits for the next key, since it may be the start of `the`.
- A slip that's deleted has still turned the plate, which can change what `waist` means.
- A remark such as `slack at the waist` may turn the plate by chance, so it means the garment that showed before it was begun.
- A line or a correction that lands unread turns back to the plate that showed before it was begun, unless you've turned to another sheet meanwhile.
- An unread line keeps its garment, both for what the page says of it and for its correction, unless that names another. Undo brings the garment back with the words. A line that had no garment goes by the plate that's showing.
- A struck-out entry's first words keep their garment too, and come back with it spelled out if they can be read.

### Spare cloth and shares

- A new suit has the usual inlays, from the table in site/src/seams.stet. You can set what was really cut under **Spare cloth** at any time, and the finished fittings' figures follow it. If those let out more than was cut, the page takes the figure and says so.
- There, Tab goes to the next figure and Enter back to the line, but Enter in "Find a seam" stays in that box. The refusal of a figure is replaced by the next message, and a figure that hasn't been entered is lost on a reload.
- A short entry still lands, and its seam shows a negative figure until it's settled. Each seam that it's short in has a flag. Shares are offered for the first short move, and for the next once that's settled.
- A share alters left and right alike wherever the cloth allows. As a last resort each side uses its own seams, and the offer names the sides.
- No share is offered where another move would have to shift. If a girth call has no share, the page says the most that it can give all round, with each side giving the same.

### Keys

While the line is empty, these single keys work. To begin a line with one of their characters, type a space first.

| Key | What it does |
|-|-|
| ↑ and ↓ | Select an entry |
| `=` | Mirrors it |
| `/` | Corrects it, or calls it again if it has been sewn |
| `\` | Undoes the last thing done to it |
| `\|` | Strikes it out |
| `;` | Takes the share that ← and → have chosen, or keeps unread words as a note |
| `!` | Goes to the next entry that's short or unread |
| `[` and `]` | Recall the previous fitting, and come forward again |
| `,` and `<` | Turn through the plates and sheets |

- Typing reaches the line even after a click elsewhere, unless you're in a form or another field. Space only presses a button that you've tabbed to, or a question's.
- The page asks before it finishes a fitting or removes a customer. Tab, Space, Enter and Escape work the question's buttons. The arrows, Enter and Escape work the customers' menu, so a name isn't found by typing it.
- Over a question or the menu, the single keys do nothing. Any other character closes it and goes to the line, except that a question keeps Space. If a line is half typed, the single keys count as characters. Once a question, the menu or its form has closed, keys go to the line.

### Correcting and undoing

- Correct and Call it again bring up an entry's calls, so a girth call comes back as one, with its garment named. Escape drops a correction.
- A correction is dealt afresh, with the entry's own cloth freed. One that makes the same calls leaves the entry as it is, however they're spelled, but the same calls in another order are dealt afresh.
- If a half-typed correction is cut short by opening another customer or another correction, its words are kept as an unread entry.
- A share that's clicked during a correction leaves the correction open on the old words. Entering those takes the share back.
- Undo touches only its own entry. Undoing one that was never changed strikes it out. It keeps its number, and `/` brings back its first words.
- There's no Redo. Undoing a correction forgets the corrected words, and only an entry's first words are kept for good.

### Mirrors

A mirror makes its entry's one-sided calls on the other side, and a sleeve or a knee is dealt from that side's cloth. It leaves out a call whose entry also has one on just the other side of the same seam or girth, whichever way that goes. So `ss l o 1/4, fs r i 1/8` has nothing to mirror. Neither of a pair can be mirrored again while the other still alters the other side of that seam or girth.

A mirror **matches** if its calls are just those that `=` would make from its entry, in any order. Nothing matches an entry that's unread, a note or struck out, since it has no calls. Sharing a named seam changes an entry's calls, but sharing a girth call doesn't.

When an entry is corrected, each mirror that matched it **follows**, and any other stays as it is.

| If the new line | The mirror |
|-|-|
| has something to mirror | keeps its number, and takes the calls that `=` would make now. If it has those already, it isn't dealt afresh. |
| is an alteration with nothing to mirror | is struck out. |
| is a note, is unread or makes the same calls | stays as it is. So it doesn't follow past an unread correction. |

- A following mirror's cloth is freed along with the entry's. Then the entry is dealt, and then the mirror.
- The corrected entry stays selected. The page says whether each of its mirrors was corrected, struck out or left as it was, and how much a corrected one is short. Select that mirror to see its shares. One that was already struck out isn't named.
- Nothing else is carried over: not a strike, a share, an Undo, or a correction of the mirror. So to take back a correction that was followed, undo each of the two, or correct the entry again. A mirror's own mirror follows only when that mirror is the one corrected.
- If an Undo leaves a pair of alterations that don't match, the page names the other entry, and says that the sides differ.
- An entry can have two mirrors, as when one is struck out, made again and then brought back. If an Undo or a correction brings one back while the other alters the same side, the page names the other, and says that the side is altered twice. A mirror is brought back if it had been struck out, unread or a note, or if it returns to the other's seam or girth. An entry and its mirror's mirror count as two such mirrors.
- Those two warnings go at the next key, and don't stop a fitting from being finished.

### Fittings and the bench sheet

- A fitting is dated by its first entry. It can't be finished while an entry is short or unread, or a line is half typed. Once finished, it counts as sewn, and its entries can't be changed.
- The last finished fitting can be reopened while every entry in the next is struck out, though that one can be finished instead. The struck-out entries move to the reopened fitting's end, in order, with their words, undos, mirrors and any half-typed correction. Nothing else changes an entry's fitting or number. The reopened fitting keeps its date, and the next is dated afresh.
- The bench sheet is in working order, which is that of the table of seams.
- If finished fittings let out more than was cut, a fitting can still be finished. But while that seam is below zero, the sheet says by how much under "Ask the cutter before you start", even with no entries. A recalled sheet has that query as of its own fitting.
- Every printed page is headed by the customer, the cloth and the fitting. A long name or cloth is set smaller, since Chromium stops repeating a heading that's over a quarter of the page.
- Under a plate, on paper too, notes and unread lines share 300 characters. One that's longer than its part shows only its number there. Each quarter of a plate holds 19 numbered balloons, whose amounts crowd from about 12. The list and the bench sheet always have every entry whole.

### Customers, tabs and saving

- The customers' menu lists names alone, so two suits for one customer look alike there.
- A line belongs to the suit that was open at its first word. If you open another customer before Enter, the line is labeled with its own customer's name and lands in that suit, while the page stays on the other. Emptying the line, or typing over all of it, begins a new one.
- A line whose customer has been removed is kept, unread, in the first customer's fitting. If another tab removes the open customer, the page says so, and that goes for every new line until you choose one. No key changes the first customer's suit meanwhile.
- Each tab keeps its own customer, through a reload too, and a new tab starts on the one last chosen. A crash keeps the entries, but can lose about a minute of that choice, so check the name.
- If a tab has missed another's change to the open suit, a key that would change it only brings the screen up to date and says so. A new line still lands. If two tabs save at the same instant, one change is lost, but one typist can't cause that.
- If a save fails, the page says so until one works. Should another tab save meanwhile, this one can't save again until it's reloaded, which loses its unsaved entries.
- The page asks before it's left with a failed save or a half-typed line.
- There's no backup file. The browser holds some 600 suits of 60 entries, or half as many if they're all girth calls. If the saved book is damaged, the page shows the samples, and the next line replaces it. The old text is kept under `book.unread`, but nothing on the page restores it.

## What's proved, and what's only tested

A proof covers every possible input, while a test tries some. Everything in this list is proved, except what it calls only tested.

- **Reading a line.** Taking down a line adds one entry with those exact words, and changes no other. An unread line or a note keeps its words. Calls in the form that Correct writes are read as just those calls, on any plate. The other forms, doubtful lines and that reading never panics are only tested.
- **Spare cloth** is what was cut, adjusted by every alteration since, on each side of each seam. A new suit has the usual inlays, and only the field under Spare cloth changes the cut. Finishing or reopening changes no sum, a recalled fitting counts nothing later, and each row under Spare cloth adds up. It's only tested that the field sets its own seam to the figure typed.
- **Changes in girth.** Each girth that's listed for a fitting has changed by just the cloth that left its seams. The body's sides are added, each limb stands alone, and none is left out. The girths that are read back while you type are only tested.
- **Girth calls.** A line changes each side of each girth by just what it calls for, after a share too. A new entry of one girth call is short just when its seams can't give it alike on the sides called. It keeps its seams when the cut is set, when its correction is entered unchanged, and when another entry changes, unless it follows that one. It's only tested which seams are dealt, when a correction or a line with commas is short, which move is shared, how much a girth can give, and that a shared call stays one call.
- **Which waist.** A line or a new correction that's unread is saved with the garment that it's given, if it's found to say `waist` alone. Undo puts that garment back. Finding the word, choosing the garment, using the saved one and turning the plates are only tested.
- **Shortages.** If the current fitting lets a seam out too far, an entry is listed for the warning, and none is if every seam has enough. A shortage falls on the latest entries first. An entry has a figure for each seam that it's short in, which is all that it lacks on the worse side, and never more than the seam lacks. The warnings while you type, and for a cut that's set too low, are only tested.
- **Shares.** A share only lets out, in the seam or its neighbors, gives each side just the amount called, and asks no seam for more than it has. Taking one keeps every girth, makes up what the move lacked, and makes no seam short or shorter. There's one whenever the short move can be shared by itself. Their order, that no two are the same and that a spread is even are only tested.
- **Undo** puts a changed entry back exactly. Undoing, striking out or sharing leaves every other entry, the past fittings and the cut as they were.
- **Mirroring** makes and leaves out just the calls given above, and repeats none of the entry's own. It's refused only if there's nothing to mirror, or the other of its pair still alters the other side.
- **Following.** A correction changes only its own entry and mirrors that matched, whose calls follow as the table above says. A mirror that changes gives each girth what it calls for, and one Undo puts it back. It's only tested which seams the two are dealt, which entry is selected, and what the page says of them.
- **Lopsided pairs.** The pairs found to differ are just the pairs of alterations that don't match. When a mirror with no moves comes back, every other mirror of its entry on the same side is found. A side is only found to be altered twice if both entries alter it. The warnings themselves, a mirror that returns from another seam, a mirror's own mirror and that no other entry is named are only tested.
- **Finishing** takes a yes, no unread line, and no seam let out too far by the cut as it was then. The next fitting starts with no entries and no date. The ledger refuses only if there's something to settle, and it's only tested that a half-typed line stops it too.
- **Reopening** is allowed just as given above. The fitting keeps its date, its entries and what it does to each seam. The struck-out entries follow in order, with their words, undos and mirrors. It's only tested when the button shows, and that a half-typed correction follows.
- **The bench sheet** moves each side of each seam by what was called, in working order with a garment's hems last, and leaves out no stage that moves a seam. A side has a query of its own, for how far it's below zero, just when finished fittings let out more than was cut and it's still below. Any other that's below zero has a query for a short entry. The entry numbers, the notes, joining two equal sides and listing a center seam once are only tested.
- **Losing nothing.** No key, click or save drops an entry or changes its first words, unless it removes that customer after a yes. Only a reopening renumbers entries, and only that or a correction changes several at once. A sewn entry changes only once its button has reopened the fitting. A new line lands in the suit that it's given, while that's there. Any other change to the entries or the cut touches one suit, and is refused if this tab has missed a change to it. It's only tested which suit a line is given, what becomes of a removed customer's line or of unsaved words, and that a save starts from what was last stored.

For every subject, the proofs stop short of these things.

- **Keys and buttons** are only tested to do their own jobs, on the selected entry of the open customer. That includes which keys reach the line, and that only a question's button gives a yes. What's proved of every key and click rests on Stet's experimental model of a page.
- **What's shown or printed** is only tested, including words such as "let out" and each fraction.
- **The browser's storage** is only tested, with reloads, older books and full storage. Only `change_book` and `open` in shop.stet can save, but no claim would stop a slip in those two from replacing the whole book.
- **The table of seams** is taken on trust, though tests say again each seam's girth and place in the working order.
- **A step that panics or never ends** isn't covered. That an entry's number is in range is checked at run time.

## The code

    stet prove           # proves the claims
    stet test            # runs the tests, a few of which need Chromium
    stet test --scripts  # also prints bench sheets on four kinds of paper, and reads them back

The page is all in site/src.

| For | Read |
|-|-|
| The basic types | inches, seams, moves, calls, entry |
| Reading a line | shorthand, waist, dealing, preview |
| A suit's cloth | ledger, shortage, sharing, bench |
| Mirrors | mirror, pairs, following, lopsided |
| What's said of a changed entry | report |
| What's saved | book, shop |
| What's on the screen, in the line or being asked | desk, typing, question |
| Where a key goes, and what it does | keys, single_keys |
| The drawings | curves, patterns, callouts, plate |
| The other views | app, and what it imports |
| Proofs only | history, sums, proofs/ |

The tests of x.stet are in x.tests, and their shared steps are in helpers.tests and driving.tests. Four files cut across the code: girth_calls.tests, older_books.tests, session.tests, which plays two tabs against a plain model, and readme.tests, which runs the first fitting above. Spec functions, slow models and first_reader.tests repeat the code on purpose, so never merge one with what it checks.

The page uses Stet's look, tabs, menus, dialog, shortcuts, icons and data table. It leaves these parts:

- **extra/undo** steps a whole document back, but here each entry has a history of its own.
- **dialog.confirm** keeps every key from the page, so the two questions are drawn in a dialog.AlertDialog.
- **combobox** takes Up and Down, and Enter once an option is active, but Enter must always land the line.
- **extra/zoomable** takes `+`, `-`, `0` and the arrows, which belong to the line. On a phone, a plate scrolls sideways.
- **toasts** go away by themselves, but a shortage has to show until it's settled.
- **extra/data_table** isn't used for the bench sheet, which is a checklist whose order mustn't be changed.
