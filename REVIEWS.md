# Reviews

Every point in the two reviews below has since been fixed, or settled by the owner. README.md says what
holds now.

## 2027-01-09, of 39f8d7f

Tried on the built page in Chromium, with real clicks and keys, at widths from 390 to 1440:

- 200 random trays with slips, ties and withdrawals, against a separate model. Every standing and mark
  agreed, each listed conflict was real, and what still counted had no circle.
- Finding a piece: the ticket's searches, a held Enter, Ctrl+Z in the field, keys while a card is open,
  and searching in a round. Double clicks on matches, the bench's stones and a card's buttons.
- Odd labels, a pasted list, the spreadsheet, a backup that's whole or cut short, starting over and Undo.
- Two tabs, a tab of an older version (it can't overwrite a check), full storage and an unreadable tray.
- 2,000 pieces, where an answer took under a second and a new reference 1.6, and a chain of nearly 300.

No bug was found in the proved rules. Below, trays are written as in TICKET.md: P1 to P4 are the
references, and 5<1 means that P5 was called clearer than P1.

### Bugs, worst first

1. **A double click on Withdraw withdraws a second answer, and can give another piece a grade.**
   - Input: P1 to P6, with 1<2 2<3 3<4 5>1 5<1 6>1 6<1, so P5 and P6 each have a conflict. Under "Needs
     another look", double-click the eraser of #4.
   - Right: only #4 is withdrawn, and P6 stays in conflict, since she chose nothing about it. The bench's
     answers and "Check the grades" already take a double click as one.
   - Seen: #4 and #6 are withdrawn. P6's conflict leaves the list, and P6 is graded Clear. A passing
     notice names each number, but not the piece, and one Undo brings back only #6.
   - It happens on a card too. In the fresh practice tray, open BA-22 and double-click the eraser of #12:
     #11 is withdrawn as well. In tray B, P5's #4 takes #5 with it, with the clicks 80 to 300 ms apart.

2. **"Find a piece" doesn't find a label that's pasted just as it was added.**
   - Input: add `MZ 101`, where the space is a no-break one (U+00A0), as it may be when it's copied from a
     catalogue. Paste the same text into "Find a piece".
   - Right: that piece, as a whole label. Adding the text again says "MZ 101 is in the tray already."
   - Seen: no match. It's the same for a label with two spaces in a row or a zero-width space, and for
     "from Palanga" with a plain space when the note has a no-break one.
   - Some letters fail too, though README.md says "in any case of letters". `Gdańsk` as typed doesn't find
     a label whose ń was pasted as n and U+0301. `STRASSE` doesn't find `Straße 2`, nor `İZMİR` `İzmir`,
     and `ΑΣ` doesn't find `ΑΣΑ`, which begins with those very letters.

3. **The bench goes on asking about a piece that's marked as away, if she had asked for the pair.**
   - Input: in tray B, open P5 and click "Look again" at #5. Click P5 on the bench, mark it as away, save
     and close the card.
   - Right: the bench moves on, as in the ticket's case 5. README.md says "Mark it as away, and the page
     stops asking about it."
   - Seen: it still says "Hold P5 beside P3". It's the same after "Test my eye on an earlier pair", where
     the page chose the pair. "Never mind" gets her out.

4. **A pasted row becomes two pieces if its label's cell has a line break.**
   - Input: among the rows pasted into "Add pieces", a label cell that ends in a stray line break, which a
     spreadsheet copies as `"BA-2⏎"⇥note`.
   - Right: one piece, BA-2, with its note, or else a refusal. A note's cell with a break is read whole.
   - Seen: two pieces are added, labeled `"BA-2` and `"`, and the second has the note.

### For the owner to decide

- **A replaced tray is gone for good after one look at the other tray.** Start "My tray" over, click
  "Practice tray" and come back, and Undo brings back nothing. README.md says that Undo is forgotten
  then, but the question before replacing gives only the counts, and doesn't suggest a backup. Should it?
- **One slip can make several conflicts.** With 1<2 2<3 3<4 5<1 5>2 5>3 5>4, only #4 need be wrong, and
  it's in three listed circles. Each is real, so this isn't counted as a bug, but README.md said that one
  slip makes one. Should they be shown as one?

## 2027-01-09, of 09e46e0

The code is as it was for the review above, whose bugs aren't repeated here. This one tried what that
left out, on the built page in Chromium:

- Dragging by mouse and by touch, and answering or undoing in the middle of a drag. Replacing, swapping,
  splitting and merging, and about 6,000 random clicks, keys and drags, mostly across two tabs. Nothing
  panicked, and each piece stayed on the board just once.
- A killed browser, the Back button, blocked storage, a failed save together with a second tab, and
  restoring the same backup twice.
- The log's search, a held Enter on an answer, keys after a card has lost the focus, Escape over unsaved
  edits, and double clicks on "Look again", "Swap" and "Test my eye on an earlier pair".
- Labels that look like numbers or formulas, and seven grades with long names, down to a width of 320.
- Pasting 2,000 pieces, which took under a second, and 500 pieces with 136 conflicts, where an answer
  took 0.14 seconds.

### Bug

1. **After one failed save, a tab erases all that another tab has saved since, with no warning.**
   - Input: "My tray" has P1 to P6, with 1<2 2<3 3<4. Fill the site's local storage, and in tab A answer
     5<3. A says that it couldn't be saved. Make room again, and open tab B. There, add P7 and answer 5>3
     and 5>4, which are saved and make P5 Opaque. Then, in A, answer the bench's question with 5<2.
   - Right: P7 and B's two answers are kept, or she's asked before either tab's work is dropped. README.md
     says that a tab that has missed another's save "catches up at its next change", and allows a lost
     change only between saves a few milliseconds apart. If A's first save doesn't fail, all is kept.
   - Seen: A never shows B's work, and the saved tray becomes P1 to P6 with 1<2 2<3 3<4 5<3 5<2. P7 and
     both answers are gone from both tabs, and after a reload. A's warning goes away, B shows none, and
     B's Undo is disabled. B's saves were six seconds earlier.
   - Undo in A, in place of that last answer, erases them too, and leaves only 1<2 2<3 3<4.

### For the owner to decide

- **The question before restoring can be read as describing the backup.** With tray B open, choose a
  backup of 7 pieces and 3 comparisons. It asks "Replace this tray with the backup? It has 12 pieces and
  11 comparisons." Those are the tray's counts, so an old backup can seem up to date. Should it give both?
- **The spreadsheet doesn't say that the ladder is out of order.** With 1<2 3<2 3<4 5>1 5<2 5>1 5<2, the
  page reports P2 and P3 as the wrong way round. The file has P5 as Hazy and confirmed, and no word of
  that, though P5 may be cloudier than P3, the last of Cloudy. Should the file or its dialog warn her?
- **A label that looks like a number gets an apostrophe in the spreadsheet.** `2019.10`, `007` and `12/3`
  are written as `'2019.10`, `'007` and `'12/3`. That stops Excel from changing them, but they no longer
  match the catalogue's, and README.md doesn't mention it. Is that wanted?
- **Correcting a label calls off a second look.** In tray B, click "Look again" at #10, open P9 from the
  bench and change its label. The bench goes to another pair, and doesn't say why. Should the pair stay?
