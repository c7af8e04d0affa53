# Reviews

## 2027-01-08, at 31519ce

**Tried,** on the built page in Chromium, by real keys and clicks: the ticket's seven cases; 1,000 random entries, mirrors, corrections, undos, strikes and shares, with the mirrors, the coat's spare cloth and its waist checked against a separate model; a mirror corrected in another tab, after a reopening and with the storage full; a damaged book; double clicks; the cut fields, the customers' menu and its form; the bench sheet's print layout; a fitting of 200 entries; and a book of 500 suits, where Enter took under half a second. No proved rule failed, and no bug was found in how a mirror follows.

Each case below starts on a new customer, with the usual inlays.

### Bugs

**1. After a change of name or cloth, ↑ and ↓ open the customers' menu, and the next call is lost.**

- **Input.** Enter `ss l o 1/4` and `cb i 1/8`. Choose "Change name or cloth…", and save. Press ↓. Type `sh l i 1/4` and Enter, and then `cu u 1/2` and Enter.
- **Right answer.** The arrow only chooses an entry, and both calls land in this customer's fitting. README.md says that ↑ and ↓ choose an entry while the line is empty, and SPEC.md that typing is never interrupted.
- **What it did.** ↓ opened the menu. The shoulder call was kept nowhere, and its Enter opened the first customer, Mr. Ashworth. The cuff call then landed in his suit, as no. 7, with no warning.
- With ↑, as for choosing no. 1 to mirror or correct, the selection stays on no. 2, the call is lost, and its Enter asks "Remove …?". The arrows also open the menu after that question is canceled.

**2. An unread `waist` changes its garment before it's settled.**

- **Input.** Enter `tb o 1/4`, which turns to the trousers, then `take in the waist an inch`, and then `ss o 1/4`. Press `!` and `/`, change `an inch` to `1`, and press Enter.
- **Right answer.** No. 2 was called with the trousers showing, so it's the trouser waist, and takes in the trouser back ½ each. README.md gives `waist` to the plate that's showing, and SPEC.md keeps an unread line so that it can be settled afterward.
- **What it did.** At first the page said of no. 2, "Trouser waist, but by how much?". After `!` it said of the same entry, "Coat waist, but by how much?". The correction was read back as the coat's waist, and took in the coat's side seams ½ each. Nothing on the page still told which waist the cutter had meant.

### For the owner to decide

The first four leave the two sides different, and the fitting can be finished so.

1. **Should Undo say that a mirror was left?** Enter `ss l o 1/4`, mirror it, correct no. 1 to `ss l o 1/2`, and undo. The left is ¼ and the right ½, with no word of no. 2. Later corrections of no. 1 no longer carry over.
2. **Should a mirror follow past a slip of the finger?** Correct that no. 1 to `ss l o 1/3`, which is unread, and then to `ss l o 1/2`. The mirror stays at ¼. The page does say that it was left as it was.
3. **Should the page name a mirror that a correction struck out?** Correct that no. 1 to `ss l o 1/2`, then `ss o 1/2`, and then `ss l o 1/2` again. The mirror stays struck out, with no word. `/` on it offers its first words, `ss r o 1/4`, and not the ½ that it last had.
4. **Should a second mirror be warned of?** Mirror `ss l o 1/4`, strike out no. 2, mirror no. 1 again, and undo the strike. The right side seam is let out twice, with no word.
5. **Should a mirror whose calls don't change be dealt afresh?** Mirror `sl l o 1/2`, and correct no. 1 to `sl l o 1/2, ha o 1/4`. No. 2 stays on the hindarm, and is ¼ short. Entering that line and mirroring it leaves nothing short.
6. **Should "tell the cutter now" look at the other calls?** Enter `ss o 3/4` and `ss l o 1/2`. There's no offer, and "Even with its neighbors there's only ⅜". Yet moving ½ of no. 1 to the center back gives the same waist with nothing short. In one line, `ss l o 1/2, ss o 3/4` gets no offer, and `ss o 3/4, ss l o 1/2` gets two.
7. **Should an unread line turn the plate?** With the trousers showing, `slack at the fork` turns to the coat, since it begins with `sl`. A `waist in 1` straight after it takes in the coat.
8. **Should a call withdraw the customers' menu, as it does a question?** Once the menu has been opened on purpose, a call that's typed is lost, and its Enter chooses an item.
9. **Should `take in` and `let out` be read for a hem?** `take in the cuffs 1/2` shortens the sleeves, though a cutter may mean to narrow them. It's read back as "take up".

No Redo, no backup file and two saves at the same instant are limits that the owner has already accepted.

## 2027-01-08, a second review, at d4a8db5

**Tried,** on the built page in Chromium, where the first review didn't look: about 5,900 random keys and clicks in two tabs, with finishing, reopening, cuts, reloads and removals, comparing the list, the bench sheet with its plates and girths, and Spare cloth for all three garments after every sixth; keys sent in one burst on a slowed browser, also after a click and over a question; killing the browser in mid-fitting; storage that's refused outright; every seam's chalk line and callout, by eye; everyday words that look like shorthand, and odd characters; clicks in the middle of a correction; the sorted and searched cloth table; three time zones; small screens; and printing to PDF, in dark mode too. No figure disagreed, nothing panicked, no proved rule failed, and a crash lost no entry. README.md's account of what's proved wasn't checked again.

The first review's two bugs are still open, since the code hasn't changed. Each case below starts on a new customer, with the usual inlays.

### Bugs

**1. After a click, a space no longer protects a line that begins with a single key, so the line alters the fitting.**

- **Input.** Enter `ss l o 1/4`, and click that entry in the list. Type a space, then `= on the cuffs`, and press Enter.
- **Right answer.** No. 2 is unread, with all its words, and nothing else changes, as happens without the click. README.md says "To begin a line with one of those characters, type a space first", and that keys reach the line after a click elsewhere. SPEC.md keeps what's unreadable word for word.
- **What it did.** It mirrored no. 1, so the right side seam was let out ¼, which nobody had called. No. 3 was kept as `on the cuffs`, without its `=`, and the page's last message was only of that.
- In the same way, a space and `| is the chalk line` struck out no. 1. A space and `/ check the vent` replaced it with the unread `ss l o 1/4 check the vent`. The space is also lost after a click on a plate's tab or a blank part of the masthead.

**2. After a crash, the page can open on the customer before.** This one is slight, as the name is on the screen.

- **Input.** In a new browser profile, enter a line for Mr. Ashworth, and wait 7 seconds. Add a customer, and enter three lines. Kill the browser 30 seconds later, start it again, and open the page.
- **Right answer.** It opens on the new customer. README.md says that a new tab starts on the one last chosen.
- **What it did.** It opened on Mr. Ashworth, with no word, ready to take the next call into his suit. With a wait of 70 seconds it was right. In runs that killed it within 3 seconds, it was also wrong, though the new customer and all three lines had been kept.

### For the owner to decide

1. **Should `hips` be a girth?** `take in the hips 1` takes 1 from each side, so the seat loses 2. `take in the seat 1` loses 1, as the chest and the waist do. It's read back as "1 each", but a cutter who means all round gets double.
2. **Should every printed page name the customer?** Enter `ss o 1/4`, `sh l i 1/4`, `cu u 1/2`, `tb o 1/4` and `th u 1`, and print the bench sheet. The trousers are on page 2, which has no name, cloth or fitting, and may go to another bench.
3. **Should a refused cut figure stay flagged?** Under Spare cloth, type `11/4` for the left trouser hem, Tab, and `1 1/4` and Enter for the right. The second message replaces the refusal, and the left is back at 2. `th l d 2` then gets no warning. A figure that's typed but not yet entered is also lost on a reload, with no question.
4. **Should Enter in "Find a seam" go back to the line,** as it does in a cut field? It doesn't, so the next call goes into the search box and is kept nowhere. README.md names only the customers' menu and its form as keeping keys from the line.
5. **Should a slip that's been deleted still turn the plate?** With the coat showing, type `take in thw`, Backspace, and `e waist 1`. It takes in the trousers. Typing `ws` for the start of `waist` likewise gives the waistcoat. The read-back does name the garment.
6. **Should settling an entry end its correction?** Enter `ss o 1`, press `/`, and click a share. It's taken, but the correction stays open on the old words. Enter then takes the share back, and a new call is joined to them, which leaves no. 1 unread as `ss o 1cu u 1/2`. An open correction that's entered unchanged also brings back an entry that another tab has struck out.
7. **Are the same calls in another order the same calls?** They are for matching a mirror, but not for a correction. Enter `ha l o 1/4` and `sl l o 1/2, cu l u 1/2`, strike out no. 1, and correct no. 2 to `cu l u 1/2, sl l o 1/2`. Its forearm's ¼ moves to the hindarm. The ticket says that the same calls change nothing.
8. **Should the menu tell two suits of one customer apart?** It lists names alone, so a second suit for Dr. Okafor is a second "Dr. Okafor". The cloth shows only once it's open.
