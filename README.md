# Amber Clarity Ladder

A grading board for amber. You compare two pieces at a time, and it works out each piece's grade,
from clear to opaque, and notices when your judgments conflict. It's a web page with no server,
written in Stet. Stet's pages are experimental, and this one has been tried only in Chromium.

    stet run --watch    # serves it at http://127.0.0.1:8080, and needs Node 22.15 or later
    stet test           # runs the tests
    stet prove          # proves the claims
    stet release        # writes the site to site/dist

## Using it

The page opens on a practice tray, whose pictures you can judge on the screen. For real amber, switch
to **My tray**, list your pieces, and choose a reference for each line between two grades.

- **Answer the bench.** It names two pieces to hold side by side. Click the clearer, or press 1, 2 or
  3. With five grades, a piece usually takes two or three. Now and then a question is a repeat.
- **Click a piece** to see the comparisons behind its grade, or to compare it with any other.
- **Drag a piece to a column.** If an earlier judgment is against that, you're shown it. Otherwise the
  bench tests your hunch.
- **Click a reference** to replace it, and a grade's name to rename, split or merge it.
- **Needs another look** lists conflicts, references that are out of order, and the pieces that a
  change to the ladder has left without a grade.

Each tray is saved in the browser. If it can't be, the page says so until it has been, and asks before
you leave. You can download the grades as CSV, and your own tray as a backup. Before you start over or
restore a backup, you're told how many pieces and comparisons the tray has, and the backup too. If My
tray has any piece, you're also advised to download a backup first, since Undo doesn't last.

If another tab saves the tray while this one has changes that it couldn't save, the two aren't merged.
This tab says so, and changes nothing until you've chosen which tray to keep. Until then, its downloads
have its own work. Undo doesn't take the choice back.

## Adding pieces

Each line is one piece. Its note follows the first tab, or the first comma if the line has no tab.

- **A label that's wholly in quotes, with any quote inside it doubled, is one cell,** even if it has a
  comma, a tab or a line break. It loses the outer quotes, a doubled quote becomes one, and it's then
  tidied and checked like any label. Spaces outside the quotes don't matter.
- **That's the limit: any other quote in a label stays as typed,** as in `"Sun" stone`. So for the label
  `"Moon"`, write `"""Moon"""`.
- A note keeps its quotes, unless it's a quoted cell after a tab and has a line break. That's one note.

## Finding a piece

**Find a piece,** in the header, searches the labels and notes of the tray that's showing, references
included. The key / moves to it, unless you're typing or a dialog is open.

- A whole label comes first, then part of a label, then a note. Ties are in the order that the pieces were
  added. Each match shows where it stands.
- Whatever "Add pieces" would call the same label matches as a whole label, even in a spreadsheet's quotes.
  No match depends on kinds and runs of spaces, invisible marks, how an accent is encoded, or the case of
  letters. Accents count, so `Gdansk` doesn't find Gdańsk. The other fields that pick a piece match in
  the same way.
- A click on a match, or Enter for the highlighted one, opens its card and empties the field. Escape closes
  the list, and a switch of trays empties the field.
- The two pieces on the bench open their cards too, by a click or from the keyboard.
- Finding a piece or opening its card changes nothing in the tray, and the bench still asks the same pair.
  Nothing that's typed in the field answers the bench or puts off its question.
- **A round of checks stays blind,** so until it ends the field lists no piece, and the bench opens no card.
  The field still takes what's typed, so that a label's digits aren't taken as answers.

## Checking the grades

A graded piece can have two marks, which follow from the tray as it stands. They're on the board, on its
card and in the spreadsheet's last two columns. References and ungraded pieces have none.

- **Confirmed.** It's firm against each of its grade's references: whichever one comparison is left out
  of those that still count, the rest still put it on that side, directly or by a chain.
- **Borderline** with a neighboring grade. Some answer between it and the reference that divides them,
  even a withdrawn one, said that they look the same or put it on the other side. Its card lists those
  answers, oldest first, each with its number and whether it was withdrawn.

**Check the grades** starts a round, which asks each piece beside each reference that it isn't firm
against, unless one of them is away. It goes by reference, clearest first, and then by when the pieces
were added. "Ask me later" puts a pair last.

- The round is blind: it shows the pair and how many are left, and no grade, earlier answer or conflict.
- Each answer is an ordinary comparison, listed as a "Check". It withdraws nothing, and isn't a repeat.
- The round ends when no pair is left, or at "Stop checking", a reload or a switch of trays.
- Undo takes back a check and asks it again, reopening the round if need be. Undoing anything else ends
  the round.

While any grade is unconfirmed, the idle bench says how many. Beside an ordinary question, the bench says
if a line has no reference or the ladder is out of order.

## The rules, and what's proved

A comparison *counts* unless it has been withdrawn, or its pair is part of a listed conflict. A *chain*
joins comparisons through other pieces: A is clearer than B, and B than C. A *circle* is a chain that
would make a piece clearer than itself, and a conflict is a circle that the page lists.

These are proved of the code in site/src/rules, for every tray. That the page shows what the rules work
out, and asks them for the right change, is only tested.

- **A piece has a grade only when comparisons that count place it between that grade's references,**
  directly or by a chain. It does get the grade then, unless it's a reference, is in a conflict, or is
  also on the wrong side of another reference. So if every answer is right, every grade is. A range such
  as "Hazy to Milky" is just the grades left open (grading.stet).
- **The evidence for a grade is real.** It's a chain of comparisons that count, from the nearest
  reference on each side that has one (grading.stet).
- **Every conflict is real:** one of its answers must be wrong. Its pieces have no grade, and any other
  piece is affected only if its evidence no longer counts (conflicts.stet, survey.stet).
- **The comparisons that count never contradict each other.** Not every circle is listed, but each
  shares a pair with one that is. If there's a circle and just one answer is wrong, all that counts is
  right (conflicts.stet, survey.stet).
- **If at most one answer is wrong, every confirmed grade is right.** The same mistake made twice is two
  wrong answers. The references that a piece isn't firm against are just those that "Checking the
  grades" gives. That a piece which is firm against them all is then marked as confirmed is only tested
  (marks.stet).
- **A graded piece is borderline just when some answer makes it so,** and the answers given for the mark
  are just those, oldest first. No other piece has either mark (marks.stet).
- **A round's pairs are just those that aren't firm and have neither piece away** (questions.stet).
- **A second look withdraws the answers for its pair that disagree with it,** and no others. A first
  look, a repeat or a check withdraws nothing. That the bench records each answer as the right one of
  these four is only tested (tray.stet, changes.stet).
- **A drop on a column is opposed just when comparisons that count speak against it.** The reasons are
  real chains, and include each of the piece's own comparisons that rules the grade out. A piece that's
  in a conflict is refused for that instead (dropping.stet).
- **Replacing a reference puts the new one in, and keeps every comparison and every piece.** Its forecast
  is what then happens to the pieces that had a grade. Swapping references, and splitting, merging or
  renaming a grade, keep them all too (ladder.stet, changes.stet).
- **A piece that loses its place when the ladder changes is listed for another look,** with the place
  that it had, until it has one again or is deleted. One that goes straight to another grade isn't
  listed (ladder.stet, changes.stet).
- **References that are out of order are reported.** If comparisons that count show two of them tied or
  the wrong way round, then those two are reported, or a closer pair between them is. Each report is
  real, and two neighbors are taken to be in order just when comparisons show it (ladder.stet).
- **No change to a tray removes a comparison or rewrites its answer,** though it may withdraw or restore
  one. If adding, editing or deleting a piece is accepted, it does just that, and no change touches
  another piece's card. Undo, Redo and replacing the whole tray are covered below (changes.stet).
- **Each piece appears exactly once on the board,** with its own label, and is in a column only if
  that's its grade (board.stet).
- **No two pieces share a label, and no two grades a name,** and only a piece that exists is listed
  for another look (tray.stet).

This is proved of the whole page, by the claims at the top of site/src/app.stet. It relies on Stet's
model of a page, which is experimental.

- **Only Undo, Redo, starting over, restoring a backup and choosing between two tabs' trays can remove a
  comparison.** What's proved is that every other change hands over, to be saved, a tray with all the
  comparisons that it has just read. That the right tray is read, and that what's handed over is what's
  stored, is only tested.
- **Starting over, restoring a backup and that choice happen only after a yes,** and only the header and
  the keyboard can call Undo and Redo.
- **Apart from that choice, nothing is saved until a look for another tab's work has found none in the
  way.** That the look finds it, after a save has failed, is only tested.

The proofs say nothing about a call that panics or never ends. Nor do they cover the browser's storage.
There a save can fail, two tabs that save within a few milliseconds can lose one change, and a tray that
can't be read gives way to a fresh one.

This is checked at run time:

- A backup or a saved tray is tested against the rules of `Tray` as it's read, since it may have been
  edited. Those include the distinct labels and names. A backup that breaks one is refused. Its ids
  have no limit, so if it's edited to use up the largest, adding a piece fails with an error.

These are only tested:

- All that the page draws and writes: that it shows the board, the log, the chains and the conflicts
  that the rules give it, and that each control asks for the right change. Whole sittings are compared
  with a plain model, and random clicks with what's saved.
- That a round is blind: it looks the same on trays with different grades, answers and conflicts. Its
  order, how it ends, and Undo within it. That the board, the cards and the spreadsheet show the marks
  that the rules give, and that older trays open.
- Finding a piece: the matches and their order, however a label or a note is spelled. That neither it nor
  opening a card changes the tray or the bench's pair, that typing answers nothing, and that a round lists
  no match and opens no card.
- Dragging, keys, what Undo and Redo bring back, reading and saving the right tray, two tabs at once,
  a tab that's behind, the warnings about unsaved work, and the files. That whichever saves fail, neither
  of two tabs loses its work until you've chosen.
- That a double click on Withdraw or Restore does just what one click does, in a conflict, on a card and
  under Comparisons.
- Reading a pasted list, and tidying names.
- Which questions are asked, that they run out, and that repeats are slipped in and counted. That a
  hunch or a pair of your choosing stays with its own pieces.
- Which circles are chosen as the conflicts: that giving the same answer again adds none, and that none
  lists a needless answer.
- Mending a tray that an earlier version saved with a label or a name used twice.

The largest tray that's tested has 500 pieces. There, an answer took about 0.15 seconds, and a check
under 0.1. Bringing the board back after a round took about 0.35, and a search that matches all 500
about 0.25.

## Settled by the owner

- **Not every piece on a circle of answers loses its grade.** Say that A was called clearer than the
  first reference, and then cloudier. If B is then called cloudier than A but clearer than that
  reference, B is graded Clear, in the spreadsheet too, and its own conflict appears only if A's is
  settled against it. It takes two slips for such a grade to be wrong.
- **"Clear" and "clear" are allowed as two grades,** though a spreadsheet's filter would join them.
- **Two tabs can't be used within the same few milliseconds.** One change would be lost, with no warning.
- **A saved tray that can't be read isn't offered as a download.** The page says that it can't be read,
  and starts afresh. The browser keeps the text, but only a developer could get at it.
- **The spreadsheet doesn't protect a label such as MAR12,** which Excel may read as a date.
- **In the spreadsheet, a label such as 2019.10 has a leading apostrophe,** so that Excel can't change it.
- **The spreadsheet doesn't say that the ladder is out of order.** Only the page does.
- **One slip can be listed in several conflicts,** if several other answers contradict it.
- **A pair that you asked for stays on the bench when one of its pieces is marked as away.** It's called
  off when one of their labels is corrected.

## Where the brief was silent

- A reference is the cloudiest piece of the grade before it, so a piece that looks the same as one
  takes the clearer grade. "The same" is taken literally: if A matches B and B matches C, then calling
  A clearer than C is a conflict.
- The first and last grades have only one reference each. A ladder has from two to seven grades.
- A piece in a conflict has no grade until a second look or a withdrawal settles it. No comparison of
  a pair in a conflict counts as evidence for any other piece. A circle that shares a pair with a
  listed conflict isn't always listed too, and then its other pieces can keep their grades.
- A double click on Withdraw or Restore counts as one click. That's whatever the browser counts as one, or
  two clicks or taps on the same spot within half a second. Each press of a key counts.
- A repeat comes after five other answers, once the piece in hand is finished, with its sides swapped.
- A round also hides the pieces' notes, which may name a grade, and turns off "Download or start over".
  A practice piece is still drawn as it is, since the picture is what you judge.
- A second look or a pair of your choosing that's waiting on the bench is asked after the round.
- Redo of a check lets a round go on, and doesn't open one. Redo of anything else ends the round.
- A check counts toward the five answers between repeats, so one is often due after a round.
- A pair can come up a second time in a round, if a conflict takes away a chain that it relied on.
- A tray that has a check can't be read by an earlier version of the page, so reload any older tab.
- Closing a card that you found puts you back in "Find a piece". Leave the field to answer with the keys.
- The order of the pieces within a column means nothing, and can't be changed.
- A piece that has been compared can't be deleted, since other grades may rest on it. Mark it as away,
  and the page stops asking about it, except in a pair that you asked for. Undo is forgotten at a reload,
  at a switch of trays, or when this tab takes in another's save.
- You're asked before you lose edits to a piece's card, or a list that you haven't added. A grade's new
  name is just dropped if you close its dialog.
- A tab that has missed another's save, as a frozen one does, catches up at its next change, and asks
  you to make that again. An answer is kept, if its two pieces still have the labels that you saw. If it
  has unsaved changes of its own, it has you choose between the two trays instead.
- If another tab saves the tray while you're being asked whether to replace it, or which tab's to keep, a
  yes does nothing, and the page says so.
- A label or a grade's name is tidied as it's typed: its spaces become plain and single, and invisible
  marks are dropped, apart from the two joiners that change how letters are drawn. One that's saved
  already, or is in a backup, is left as it is.
- Labels that differ only in case, or in how an accent is encoded, count as the same, but grades' names
  don't. Case follows Unicode's default rules, so ß is ss, but the Turkish İ isn't i. An earlier version
  would restore a backup that repeated either. If the browser still holds such a tray, it opens with
  "(duplicate)" after each repeat. If a saved tray can't be read at all, the page starts afresh.
- A real piece has no photograph. It's an outline on the bench, and is drawn to match its grade on the
  board.

## The code

| In site/src | |
|-|-|
| rules/ | Types and plain functions, with the claims. Read comparison, chains, conflicts, survey and grading, in that order, and then deciders, firmness and marks. changes has all that can be done to a tray |
| desk.stet | The saved trays, Undo, what another tab has saved, and what's derived from them |
| sitting.stet | Which question is on the bench |
| withdrawing.stet | Which clicks on Withdraw and Restore count |
| round.stet | The round of checks, and what Undo does to it |
| views/ | Each part of the page, with its styles and its tests |

It uses Stet's look, sortable, data_table, undo, combobox, dialog, tabs, toasts, tooltips, shortcuts,
icons and the file button from uploads. It leaves out menus, since the few commands fit in the header
and each download needs a sentence beside it, and panes, since the bench has one good width.
