# Reviews

## 2027-01-09, of 39f8d7f

Tried on the built page in Chromium, with real clicks and keys, at widths from 390 to 1440:

- 200 random trays with slips, ties and withdrawals, against a separate model. Every standing and mark
  agreed, each listed conflict was real, and what still counted had no circle.
- Finding a piece: the ticket's searches, a held Enter, Ctrl+Z in the field, keys while a card is open,
  and searching in a round. Double clicks on matches, the bench's stones and a card's buttons.
- Odd labels, a pasted list, the spreadsheet, a backup that's whole or cut short, starting over and Undo.
- Two tabs, a tab of an older version (it can't overwrite a check), full storage and an unreadable tray.
- 2,000 pieces, where an answer took under a second and a new reference 1.6, and a chain of nearly 300.

No bug was found in the proved rules. Below, trays are written as in TICKET.md: P1 to P4 are the
references, and 5<1 means that P5 was called clearer than P1.

### Bugs, worst first

1. **A double click on Withdraw withdraws a second answer, and can give another piece a grade.**
   - Input: P1 to P6, with 1<2 2<3 3<4 5>1 5<1 6>1 6<1, so P5 and P6 each have a conflict. Under "Needs
     another look", double-click the eraser of #4.
   - Right: only #4 is withdrawn, and P6 stays in conflict, since she chose nothing about it. The bench's
     answers and "Check the grades" already take a double click as one.
   - Seen: #4 and #6 are withdrawn. P6's conflict leaves the list, and P6 is graded Clear. A passing
     notice names each number, but not the piece, and one Undo brings back only #6.
   - It happens on a card too. In the fresh practice tray, open BA-22 and double-click the eraser of #12:
     #11 is withdrawn as well. In tray B, P5's #4 takes #5 with it, with the clicks 80 to 300 ms apart.

2. **"Find a piece" doesn't find a label that's pasted just as it was added.**
   - Input: add `MZ 101`, where the space is a no-break one (U+00A0), as it may be when it's copied from a
     catalogue. Paste the same text into "Find a piece".
   - Right: that piece, as a whole label. Adding the text again says "MZ 101 is in the tray already."
   - Seen: no match. It's the same for a label with two spaces in a row or a zero-width space, and for
     "from Palanga" with a plain space when the note has a no-break one.
   - Some letters fail too, though README.md says "in any case of letters". `Gdańsk` as typed doesn't find
     a label whose ń was pasted as n and U+0301. `STRASSE` doesn't find `Straße 2`, nor `İZMİR` `İzmir`,
     and `ΑΣ` doesn't find `ΑΣΑ`, which begins with those very letters.

3. **The bench goes on asking about a piece that's marked as away, if she had asked for the pair.**
   - Input: in tray B, open P5 and click "Look again" at #5. Click P5 on the bench, mark it as away, save
     and close the card.
   - Right: the bench moves on, as in the ticket's case 5. README.md says "Mark it as away, and the page
     stops asking about it."
   - Seen: it still says "Hold P5 beside P3". It's the same after "Test my eye on an earlier pair", where
     the page chose the pair. "Never mind" gets her out.

4. **A pasted row becomes two pieces if its label's cell has a line break.**
   - Input: among the rows pasted into "Add pieces", a label cell that ends in a stray line break, which a
     spreadsheet copies as `"BA-2⏎"⇥note`.
   - Right: one piece, BA-2, with its note, or else a refusal. A note's cell with a break is read whole.
   - Seen: two pieces are added, labeled `"BA-2` and `"`, and the second has the note.

### For the owner to decide

- **A replaced tray is gone for good after one look at the other tray.** Start "My tray" over, click
  "Practice tray" and come back, and Undo brings back nothing. README.md says that Undo is forgotten
  then, but the question before replacing gives only the counts, and doesn't suggest a backup. Should it?
- **One slip can make several conflicts.** With 1<2 2<3 3<4 5<1 5>2 5>3 5>4, only #4 need be wrong, and
  it's in three listed circles. Each is real, so this isn't counted as a bug, but README.md said that one
  slip makes one. Should they be shown as one?
