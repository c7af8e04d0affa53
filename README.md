# Fitting Room Shorthand

A keyboard screen that takes down a cutter's alterations as they're called. Each one lands as a numbered callout on the coat, waistcoat or trouser pieces, and is checked against the cloth left in its seam. If there's too little, the page says so at once and offers neighboring seams to share it. The result is a bench sheet in working order, ready to print.

It's written in Stet, whose pages are experimental, and has only been tried in Chromium. There's no server. The customers are kept in this browser alone, so clearing its data erases them.

    stet run --watch    # serves it at http://127.0.0.1:8080, and needs Node 22.15 or later
    stet prove          # proves the claims
    stet test           # runs the tests, a few of which need Chromium

## Using it

The page opens in the middle of a sample fitting. Type a seam, a side, a direction and an amount, and press Enter. The seams' codes are on the plates, and `?` opens a crib.

| Type | For |
|-|-|
| `ss l o 1/4`, `ssloq` or `left side seam out 1/4` | Side seam, left: let out ¼ |
| `cb i 3e` | Center back: take in three eighths |
| `th up 1 1/2` | Trouser hems, both sides: take up 1½ |
| `ua o e, bl o e` | Two seams in one entry |
| `note pad the chest` | A note for the bench |

While the line is empty, single keys act on the selected entry, which ↑ and ↓ choose.

| Key | Does |
|-|-|
| `=` | Mirrors it to the other side, as a new entry |
| `/` | Corrects it |
| `\` | Undoes the last thing done to it |
| `\|` | Strikes it out |
| `;` | Takes the share that ← and → have chosen, or keeps unread words as a note |
| `.` | Goes to the next entry that's short or unread |
| `[` and `]` | Recall the previous fitting, and come forward again |
| `,` and `<` | Turn through the plates and sheets |

A new customer starts with the usual inlays. Set what was really cut under **Spare cloth**.

## Where the brief is silent

- **An amount is for each side.** Workrooms differ on this, so check it against yours. Here ¼ on one side seam adds ¼ to the waist, and ¼ on both adds ½. A center seam always moves both halves, so ¼ there adds ½ too. Each sleeve and each leg has a girth of its own.
- A seam's neighbors are the other seams in the same girth. Hems, shoulders and the neck have none.
- An entry that's short still lands, and its seam shows a negative figure until it's settled.
- A bare number is inches. Amounts run from 1/16 to 4 inches, in sixteenths. Any other, or a doubtful one such as `11/4`, leaves its line unread.
- A fitting can't be finished while an entry is short or unread. Once finished, it counts as sewn, and can only be reopened until the next one has an entry.
- Undoing an entry that was never changed strikes it out. It keeps its number, and `/` brings its words back.

## The rules that it keeps

| Rule | Proved | Only tested |
|-|-|-|
| Spare cloth is what was cut, adjusted by every alteration since. | That sum, for each side of each seam, over all fittings. Finishing or reopening a fitting doesn't change it. | |
| A change in girth counts both sides. | Around the body, a move on both sides or on a center seam counts twice, and one on a single side once. | Gathering a fitting's moves, and the totals for sleeves and legs. |
| Typing is never interrupted. | Taking down a line adds one entry with those exact words, and changes no other. An unread line is kept word for word, and nothing done to an entry changes its first words. | What the shorthand means, that reading it never panics, and that keys reach the line after a click elsewhere. |
| Undo touches only its own entry. | Undoing or correcting leaves every other entry, the past fittings and the cut as they were. Undo puts a changed entry back exactly. | That the key acts on the selected entry. |
| Too little cloth is warned of. | Where a seam is let out too far, the fitting's last entry to let it out is counted as short there. No entry is counted as short at a seam that has enough. | Turning that count into the warning. |
| A share gives the same room. | Every offer adds up to the amount called, in the same girth and on the same sides, and asks no neighbor for more than it has. | That there's an offer when the cloth is there, and that taking it ends the shortage. |
| The bench gets what was called. | A seam's steps add up, on each side, to what the fitting's entries call for. | That the sheet has every such step, in working order. |
| A mirror swaps left and right. | That, for one move. | Making the entry, and refusing a second one. |

No proof covers what's drawn or saved. Page tests read back the figures, lists, callouts and chalk lines, and try reloads, two tabs and full storage. A plate has room for 19 balloons in each quarter. Their amounts crowd from about 12, and the list and the bench sheet still have every entry.

## The code

It's all in site/src.

- **Rules,** with no vars or views: inches, seams, moves, entry, shorthand, ledger, shortage, sharing, mirror, bench, preview and book.
- **Geometry:** curves, patterns and callouts.
- **State:** shop has what's saved, desk what's on the screen, typing the line, and keys the single keys.
- **Views** are the rest, starting from app.

It uses Stet's look, tabs, menus, dialog, shortcuts, icons and data table, and leaves these parts:

- **extra/undo** steps a whole document back, but here each entry has a history of its own.
- **combobox** takes Up and Down, and Enter once an option is active, but Enter must always land the line.
- **extra/zoomable** takes `+`, `-`, `0` and the arrows while it has the focus, and those belong to the line. On a phone, a plate scrolls sideways.
- **toasts** go away by themselves, but a shortage has to show until it's settled.
- **extra/data_table** isn't used for the bench sheet, which is a checklist whose order mustn't be changed.
