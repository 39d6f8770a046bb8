# Amber Clarity Ladder

This page helps a curator to grade a tray of amber from clear to opaque. It asks you which of two pieces is
the clearer, works out each piece's grade from your answers, and tells you when they can't all be right.

It has no server, and saves your work in the browser. It's written in Stet, whose pages are experimental,
and it has been tried only in Chromium. To open it, run this with Node 22.15 or later, and go to
http://127.0.0.1:8080.

    stet run --watch

## What you see

- A **tray** is a set of pieces. The practice tray has pictures to judge, and **My tray** is for real amber.
- The **board** has a column for each grade, from Clear to Opaque.
- A **reference** is a piece that you choose to mark the **line** between two grades. The grades and their
  references are the **ladder**.
- The **bench** is the dark panel, which names two pieces to hold side by side. Each answer is kept as a
  numbered **comparison**.
- A piece's **card** opens when you click it, and shows the comparisons behind its grade.
- **Needs another look** lists answers that conflict, references that are out of order, and the pieces that
  a change to the ladder has left without a grade.

## Grading a tray

The page opens on the practice tray. Click an answer, or press 1 if the left piece is clearer, 3 if the right
one is, and 2 if they look the same. In a fresh practice tray, press 1, 1 and 3, with a moment between them.
The bench says "BA-41 is graded Hazy."

This example grades a real piece.

1. **List the pieces.** Click "My tray" and "Add your pieces". Type these lines, and click "Add to the tray".

       MZ-1
       MZ-2
       MZ-3
       MZ-4
       MZ-5, Beach pebble

2. **Choose the references.** Click "Choose it". The page asks for the cloudiest piece that you'd still
   call Clear. Type MZ-1, press Enter, and click "Make MZ-1 the reference". Do the same with MZ-2, MZ-3
   and MZ-4.
3. **Answer the bench.** It first asks three times whether the references are in order, so press 1 each time.
   At "Hold MZ-5 beside MZ-3", press 1, and at "Hold MZ-5 beside MZ-2", press 3. It says "MZ-5 is graded
   Cloudy." With five grades, a piece usually takes two or three answers.
4. **Check the grade,** if you like. Click "Check the grades", and press 3 and then 1. MZ-5 is marked Confirmed.
5. **Download the grades.** Click the header's "Download or start over" button, and then "Download the grades".
   The spreadsheet has each piece's grade, and the comparisons that it rests on. The same dialog offers a
   backup of My tray.

## The rules

### The ladder and the board

- A ladder has from two to seven grades, and the first and the last have only one reference each. Click a
  reference to replace it, and a grade's name to rename, split or merge it.
- A reference is the cloudiest piece of the grade before it, so a piece that looks the same as one takes
  the clearer grade.
- If you drag a piece to a column and an earlier answer is against that, you're shown it. Otherwise the
  bench tests your hunch. The order within a column means nothing, and can't be changed.
- A real piece has no photograph. It's an outline on the bench, and is drawn to match its grade on the
  board.

### The bench

- After five other answers, once the piece in hand is finished, the bench **repeats** an earlier pair with
  its sides swapped.
- You can ask for a pair yourself. A card lets you compare its piece with any other, and "Look again" beside
  an answer asks for a **second look.**
- If you mark a piece as **away** on its card, the bench stops asking about it. A pair that you asked for
  stays even so, but it's called off when one of its labels is corrected.
- "Ask me later" puts a pair last, in a round of checks too.
- Beside an ordinary question, the bench says if a line has no reference or the ladder is out of order.
  When it has nothing to ask, it says how many grades are unconfirmed, if any are.

### Conflicts

Comparisons join up into **chains:** if A is clearer than B, and B than C, then A is clearer than C. A
**circle** is a chain that would make a piece clearer than itself, and a **conflict** is a circle that the
page lists. A comparison **counts** unless you've withdrawn it, or its pair is part of a conflict.

- "The same" is taken literally. If A matches B and B matches C, then calling A clearer than C is a conflict.
- A piece in a conflict has no grade until a second look or a withdrawal settles it.
- One slip can be listed in several conflicts, if several other answers contradict it.
- A circle that shares a pair with a conflict isn't always listed too, and then its other pieces can keep
  their grades. Say that A was called clearer than the first reference, and then cloudier. If B is then
  called cloudier than A but clearer than that reference, B is graded Clear, in the spreadsheet too. Its own
  conflict appears only if A's is settled against it. It takes two slips for such a grade to be wrong.
- A double click on Withdraw or Restore counts as one click. That's whatever the browser counts as a double
  click, or two clicks or taps on the same spot within half a second. Each press of a key counts.

### Checking the grades

A graded piece can have two marks, which follow from the tray as it stands. They're on the board, on its
card and in the spreadsheet's last two columns. References and ungraded pieces have none.

- It's **confirmed** if it's firm against each of its grade's references. **Firm** means that whichever one
  comparison is left out of those that count, the rest still put it on that side, directly or by a chain.
- It's **borderline** with a neighboring grade if some answer between it and the reference that divides
  them, even a withdrawn one, said that they look the same or put it on the other side. Its card lists
  those answers, oldest first, each with its number and whether it was withdrawn.

"Check the grades" starts a **round,** which asks each piece beside each reference that it isn't firm against,
unless one of them is away. It goes by reference, clearest first, and then by when the pieces were added. A
pair can come up twice, if a conflict takes away a chain that it relied on.

- A round is blind. It shows the pair and how many are left, and no grade, note, earlier answer or conflict.
  "Download or start over" is turned off, the bench opens no card, and "Find a piece" lists no match, though
  it still takes what's typed. A practice piece is drawn as it is, since the picture is what you judge.
- Each answer is an ordinary comparison, which is listed as a "Check" and withdraws nothing. It isn't a
  repeat, but it counts toward the five answers between repeats, so one is often due after a round.
- A round ends when no pair is left, or at "Stop checking", a reload or a switch of trays. A pair that you
  had asked for is asked after it.
- Undo takes back a check and asks it again, reopening the round if need be. Redo of a check lets a round go
  on, and doesn't open one. Undoing or redoing anything else ends the round.

### Pieces and their labels

- In "Add pieces", each line is one piece. Its note follows the first tab, or the first comma if the line
  has no tab.
- A label that's wholly in quotes, with any quote inside it doubled, is one cell, even if it has a comma, a
  tab or a line break. It loses the outer quotes and any spaces outside them, a doubled quote becomes one,
  and it's then treated like any label. Any other quote stays as typed, as in `"Sun" stone`. So for the
  label `"Moon"`, write `"""Moon"""`.
- A note keeps its quotes, unless it's a quoted cell after a tab and has a line break. That's one note.
- A label or a grade's name is tidied as it's typed. Its spaces become plain and single, and invisible marks
  are dropped, apart from the two joiners that change how letters are drawn. One that's saved already, or is
  in a backup, is left as it is.
- Labels that differ only in case, or in how an accent is encoded, count as the same. Case follows Unicode's
  default rules, so ß is ss, but the Turkish İ isn't i. Grades' names that differ in those ways are distinct,
  so "Clear" and "clear" can be two grades, though a spreadsheet's filter would join them.
- A piece that has been compared can't be deleted, since other grades may rest on it. Mark it as away instead.
- You're asked before you lose edits to a card, or a list that you haven't added. A grade's new name is just
  dropped if you close its dialog.

### Finding a piece

"Find a piece", in the header, searches the labels and notes of the tray that's showing, references included.
The key / moves to it, unless you're typing or a dialog is open.

- A whole label comes first, then part of a label, then a note. Ties are in the order that the pieces were
  added, and each match shows where it stands.
- Whatever "Add pieces" would call the same label matches as a whole label, even in a spreadsheet's quotes.
  No match depends on kinds and runs of spaces, invisible marks, how an accent is encoded, or case. Accents
  count, so `Gdansk` doesn't find Gdańsk. The other fields that pick a piece match in the same way.
- A click on a match, or Enter for the highlighted one, opens its card and empties the field. Escape closes
  the list, and a switch of trays empties the field.
- Closing that card puts you back in the field. Nothing that's typed there answers the bench or puts off its
  question, so leave the field to answer with the keys.
- The two pieces on the bench open their cards too, by a click or from the keyboard. Finding a piece or
  opening its card changes nothing in the tray, and the bench still asks the same pair.

### Saving, Undo and downloads

- Each tray is saved as you go. If it can't be, the page says so until it has been, and asks before you leave.
- Undo takes back up to 200 changes. It's forgotten at a reload, at a switch of trays, or when this tab takes
  in another's save.
- Before you start over or restore a backup, you're told how many pieces and comparisons the tray has, and
  the backup too. If My tray has any piece, you're also advised to download a backup first.
- An earlier version would restore a backup that repeated a label or a grade's name. If the browser still
  holds such a tray, it opens with "(duplicate)" after each repeat.
- If a saved tray can't be read at all, the page starts afresh, and for My tray it says so. The browser keeps
  the text, but it isn't offered as a download, so only a developer could get at it.
- In the spreadsheet, a label such as 2019.10 has a leading apostrophe, so that Excel can't change it. One
  such as MAR12 has none, and Excel may read it as a date.
- The spreadsheet doesn't say that the ladder is out of order. Only the page does.

### Two tabs

- Tabs share their trays, but can't be used within the same few milliseconds. One change would be lost, with
  no warning.
- A tab that has missed another's save, as a frozen one does, catches up at its next change, and asks you to
  make that again. An answer is kept, if its two pieces still have the labels that you saw.
- If another tab saves the tray while this one has changes that it couldn't save, the two aren't merged. This
  tab says so, and changes nothing until you've chosen which tray to keep. Until then, its downloads have its
  own work. Undo doesn't take the choice back.
- If another tab saves the tray while you're being asked whether to replace it, or which tab's to keep, a yes
  does nothing, and the page says so.
- An earlier version of the page can't read a tray that has a check, so reload any older tab.

## What is proved

These are proved of the code in site/src/rules, for every tray. That the page shows what that code works
out, and asks it for the right change, is only tested.

- **A piece has a grade only when comparisons that count place it between that grade's references,**
  directly or by a chain. It does get the grade then, unless it's a reference, is in a conflict, or is
  also on the wrong side of another reference. So if every answer is right, every grade is. A range such
  as "Hazy to Milky" is just the grades left open (grading.stet).
- **The evidence for a grade is real.** It's a chain of comparisons that count, from the nearest
  reference on each side that has one (grading.stet).
- **Every conflict is real,** in that one of its answers must be wrong. Its pieces have no grade, and any
  other piece is affected only if its evidence no longer counts (conflicts.stet, survey.stet).
- **The comparisons that count never contradict each other.** Every circle shares a pair with a listed one.
  If there's a circle and just one answer is wrong, all that counts is right (conflicts.stet, survey.stet).
- **If at most one answer is wrong, every confirmed grade is right.** The same mistake made twice is two
  wrong answers. The references that a piece isn't firm against are just those that "Checking the
  grades" gives. That a piece which is firm against them all is then marked as confirmed is only tested
  (marks.stet).
- **A graded piece is borderline just when some answer makes it so,** and the answers given for the mark
  are just those, oldest first. No other piece has either mark (marks.stet).
- **A round's pairs are just those that aren't firm and have neither piece away** (questions.stet).
- **A second look withdraws the answers for its pair that disagree with it,** and no others. A first
  look, a repeat or a check withdraws nothing. That the bench records each answer as the right one of
  these four is only tested (tray.stet, changes.stet).
- **A drop on a column is opposed just when comparisons that count speak against it.** The reasons are
  real chains, and include each of the piece's own comparisons that rules the grade out. A piece that's
  in a conflict is refused for that instead (dropping.stet).
- **Replacing a reference puts the new one in, and keeps every comparison and every piece.** The forecast
  that you're shown first is what then happens to the pieces that had a grade. Swapping references, and
  splitting, merging or renaming a grade, keep them all too (ladder.stet, changes.stet).
- **A piece that loses its place when the ladder changes is listed for another look,** with the place
  that it had, until it has one again or is deleted. One that goes straight to another grade isn't
  listed (ladder.stet, changes.stet).
- **References that are out of order are reported.** If comparisons that count show two of them tied or
  the wrong way round, then those two are reported, or a closer pair between them is. Each report is
  real, and two neighbors are taken to be in order just when comparisons show it (ladder.stet).
- **No change to a tray removes a comparison or rewrites its answer,** though it may withdraw or restore
  one. If adding, editing or deleting a piece is accepted, it does just that, and no change touches
  another piece's card. Undo, Redo and replacing the whole tray are covered below (changes.stet).
- **Each piece appears exactly once on the board,** with its own label, and is in a column only if
  that's its grade (board.stet).
- **No two pieces share a label, and no two grades a name,** and only a piece that exists is listed
  for another look (tray.stet).

These are proved of the whole page, by the claims at the top of site/src/app.stet. They rely on Stet's
model of a page, which is experimental.

- **Only Undo, Redo, starting over, restoring a backup and choosing between two tabs' trays can remove a
  comparison.** Every other change hands over, to be saved, a tray with all the comparisons that it has
  just read. That the right tray is read, and that what's handed over is what's stored, is only tested.
- **Starting over, restoring a backup and that choice happen only after a yes,** and only the header and
  the keyboard can call Undo and Redo.
- **Apart from that choice, nothing is saved until a look for another tab's work has found none in the
  way.** That the look finds it, after a save has failed, is only tested.

The proofs say nothing about a call that panics or never ends. Nor do they cover the browser's storage.

A backup or a saved tray may have been edited, so it's checked as it's read against the rules of `Tray`,
which include the distinct labels and names. A backup that breaks one is refused. Its ids have no limit, so
if it's edited to use up the largest, adding a piece fails with an error.

## What is only tested

- Tests read back all that the page draws and downloads, and check that each control, key and drag asks for
  the right change. Whole sittings are compared with a plain model, and random clicks with what's saved.
- They check which questions are asked, that they run out, that repeats are slipped in and counted, and that
  a hunch or a pair that you asked for stays with its own pieces.
- They check which circles are listed. Giving an answer again adds no conflict, and none has a needless answer.
- They check a round's order, its end, Undo within it, and that it looks the same on trays with different
  grades, answers and conflicts.
- They check double clicks, pasted lists, the tidying of names, and finding a piece.
- They check Undo and Redo, saving the right tray, the warnings about unsaved work, and older trays.
- They check two tabs. Whichever saves fail, neither loses its work until you've chosen.

The largest tray that's tested has 500 pieces. There, an answer took about 0.15 seconds, and a check under
0.1. Bringing the board back after a round took about 0.35, and a search that matches all 500 about 0.25.

## The code

    stet test       # runs the tests
    stet prove      # proves the claims
    stet release    # writes the site to site/dist

| In site/src | What it has |
|-|-|
| rules/ | Types and plain functions, with the claims. Read comparison, chains, conflicts, survey and grading, in that order, and then deciders, firmness and marks. changes has all that can be done to a tray |
| app.stet | The page's frame, and the claims about the whole page |
| shelves.stet | The two stored trays, which is showing, and failed saves |
| desk.stet | What's derived from the tray that's showing |
| saving.stet | The five ways to save a tray |
| other_tabs.stet | When a save is safe from erasing another tab's work |
| history.stet | The versions that Undo and Redo bring back |
| sitting.stet | Which question is on the bench, and what an answer does |
| round.stet, requests.stet | The round of checks, and the pairs that you ask for |
| turns.stet | The order of the waiting questions, and "Ask me later" |
| commands.stet | The keys, and the page's Undo and Redo |
| withdrawing.stet | Which clicks on Withdraw and Restore count |
| dialogs.stet, wording.stet, report.stet | Which dialog is open, the shared phrases, and the spreadsheet |
| views/ | Each part of the page, with its styles. A view that several parts share has a file of its own |

Tests sit beside what they test, and share helpers.tests. The plain model is in desk.tests, and the examples
above are in readme.tests.

The page uses Stet's look, sortable, data_table, undo, combobox, dialog, tabs, toasts, tooltips, shortcuts,
icons and the file button from uploads. It leaves out menus, since the few commands fit in the header
and each download needs a sentence beside it, and panes, since the bench has one good width.
