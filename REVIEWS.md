# Reviews

## 2027-01-08, at 31519ce

**Tried,** on the built page in Chromium, by real keys and clicks: the ticket's seven cases; 1,000 random entries, mirrors, corrections, undos, strikes and shares, with the mirrors, the coat's spare cloth and its waist checked against a separate model; a mirror corrected in another tab, after a reopening and with the storage full; a damaged book; double clicks; the cut fields, the customers' menu and its form; the bench sheet's print layout; a fitting of 200 entries; and a book of 500 suits, where Enter took under half a second. No proved rule failed, and no bug was found in how a mirror follows.

Each case below starts on a new customer, with the usual inlays.

### Bugs

**1. After a change of name or cloth, ↑ and ↓ open the customers' menu, and the next call is lost.**

- **Input.** Enter `ss l o 1/4` and `cb i 1/8`. Choose "Change name or cloth…", and save. Press ↓. Type `sh l i 1/4` and Enter, and then `cu u 1/2` and Enter.
- **Right answer.** The arrow only chooses an entry, and both calls land in this customer's fitting. README.md says that ↑ and ↓ choose an entry while the line is empty, and SPEC.md that typing is never interrupted.
- **What it did.** ↓ opened the menu. The shoulder call was kept nowhere, and its Enter opened the first customer, Mr. Ashworth. The cuff call then landed in his suit, as no. 7, with no warning.
- With ↑, as for choosing no. 1 to mirror or correct, the selection stays on no. 2, the call is lost, and its Enter asks "Remove …?". The arrows also open the menu after that question is canceled.

**2. An unread `waist` changes its garment before it's settled.**

- **Input.** Enter `tb o 1/4`, which turns to the trousers, then `take in the waist an inch`, and then `ss o 1/4`. Press `!` and `/`, change `an inch` to `1`, and press Enter.
- **Right answer.** No. 2 was called with the trousers showing, so it's the trouser waist, and takes in the trouser back ½ each. README.md gives `waist` to the plate that's showing, and SPEC.md keeps an unread line so that it can be settled afterward.
- **What it did.** At first the page said of no. 2, "Trouser waist, but by how much?". After `!` it said of the same entry, "Coat waist, but by how much?". The correction was read back as the coat's waist, and took in the coat's side seams ½ each. Nothing on the page still told which waist the cutter had meant.

### For the owner to decide

The first four leave the two sides different, and the fitting can be finished so.

1. **Should Undo say that a mirror was left?** Enter `ss l o 1/4`, mirror it, correct no. 1 to `ss l o 1/2`, and undo. The left is ¼ and the right ½, with no word of no. 2. Later corrections of no. 1 no longer carry over.
2. **Should a mirror follow past a slip of the finger?** Correct that no. 1 to `ss l o 1/3`, which is unread, and then to `ss l o 1/2`. The mirror stays at ¼. The page does say that it was left as it was.
3. **Should the page name a mirror that a correction struck out?** Correct that no. 1 to `ss l o 1/2`, then `ss o 1/2`, and then `ss l o 1/2` again. The mirror stays struck out, with no word. `/` on it offers its first words, `ss r o 1/4`, and not the ½ that it last had.
4. **Should a second mirror be warned of?** Mirror `ss l o 1/4`, strike out no. 2, mirror no. 1 again, and undo the strike. The right side seam is let out twice, with no word.
5. **Should a mirror whose calls don't change be dealt afresh?** Mirror `sl l o 1/2`, and correct no. 1 to `sl l o 1/2, ha o 1/4`. No. 2 stays on the hindarm, and is ¼ short. Entering that line and mirroring it leaves nothing short.
6. **Should "tell the cutter now" look at the other calls?** Enter `ss o 3/4` and `ss l o 1/2`. There's no offer, and "Even with its neighbors there's only ⅜". Yet moving ½ of no. 1 to the center back gives the same waist with nothing short. In one line, `ss l o 1/2, ss o 3/4` gets no offer, and `ss o 3/4, ss l o 1/2` gets two.
7. **Should an unread line turn the plate?** With the trousers showing, `slack at the fork` turns to the coat, since it begins with `sl`. A `waist in 1` straight after it takes in the coat.
8. **Should a call withdraw the customers' menu, as it does a question?** Once the menu has been opened on purpose, a call that's typed is lost, and its Enter chooses an item.
9. **Should `take in` and `let out` be read for a hem?** `take in the cuffs 1/2` shortens the sleeves, though a cutter may mean to narrow them. It's read back as "take up".

No Redo, no backup file and two saves at the same instant are limits that the owner has already accepted.
