# Amber Clarity Ladder

A grading board for amber. You compare two pieces at a time, and it works out each piece's grade,
from clear to opaque, and notices when your judgments conflict. It's a web page with no server,
written in Stet. Stet's pages are experimental, and this one has been tried only in Chromium.

    stet run --watch    # serves it at http://127.0.0.1:8080, and needs Node 22.15 or later
    stet test           # runs the tests
    stet prove          # proves the claims
    stet release        # writes the site to site/dist

## Using it

The page opens on a practice tray, whose pictures you can judge on the screen. For real amber, switch
to **My tray**, list your pieces, and choose a reference for each line between two grades.

- **Answer the bench.** It names two pieces to hold side by side. Click the clearer, or press 1, 2 or
  3. With five grades, a piece usually takes two or three. Now and then a question is a repeat.
- **Click a piece** to see the comparisons behind its grade, or to compare it with any other.
- **Drag a piece to a column.** If an earlier judgment is against that, you're shown it. Otherwise the
  bench tests your hunch.
- **Click a reference** to replace it, and a grade's name to rename, split or merge it.
- **Needs another look** lists conflicts, references that are out of order, and the pieces that a
  change to the ladder has left without a grade.

Each tray is saved in the browser. You can download the grades as CSV, and your own tray as a backup.

## The rules, and what's proved

These are proved of the code in site/src/rules, for every tray.

- **A piece has a grade only when recorded comparisons place it between that grade's references,**
  directly or by a chain through other pieces. It does get the grade then, unless it's in a conflict
  or the comparisons also put it on the wrong side of another reference. So if every answer is right,
  every grade is (grading.stet).
- **Conflicts are real, and are noticed.** Each one that's reported has an answer that must be wrong.
  If none is reported, no answers go round in a circle (conflicts.stet).
- **A drop is opposed exactly when comparisons speak against it,** and what's offered as the reason is
  a real chain of them. A piece that's in a conflict is refused for that instead (dropping.stet).
- **Replacing a reference keeps every comparison** and every piece, as does any other change to the
  ladder. Recording an answer never removes or rewrites an earlier one, though a second look may mark
  it withdrawn (tray.stet, ladder.stet).
- **Each piece appears exactly once on the board,** and is in a column only if that's its grade
  (board.stet).

The proofs say nothing about a call that panics or never ends.

These are only tested:

- All that the page draws and does: that it shows the board, the chains and the conflicts that the
  rules give it, and dragging, keys, Undo, saving, two tabs at once, and the files.
- Which questions are asked, that they run out, and that repeats are slipped in and counted.
- Which pieces and pairs a conflict holds back, and that a second look overrules the earlier answers.
- The list of what a new reference unsettles. Choosing the pieces for it is proved, but keeping it up
  to date isn't, and nor is the forecast or the check of the ladder's order.

The largest tray that's tested has 500 pieces. There, an answer took about a quarter of a second.

## Where the brief was silent

- A reference is the cloudiest piece of the grade before it, so a piece that looks the same as one
  takes the clearer grade. "The same" is taken literally: if A matches B and B matches C, then calling
  A clearer than C is a conflict.
- The first and last grades have only one reference each. A ladder has from two to seven grades.
- A piece in a conflict has no grade until a second look or a withdrawal settles it. No comparison of
  a pair in a conflict counts as evidence for any other piece.
- A repeat comes after five other answers, once the piece in hand is finished, with its sides swapped.
- The order of the pieces within a column means nothing, and can't be changed.
- A piece that has been compared can't be deleted, since other grades may rest on it. Mark it as away,
  and the page stops asking about it. Only Undo, starting over and restoring a backup remove
  comparisons. Undo is forgotten at a reload, at a switch of trays, or when another tab saves the tray.
- A real piece has no photograph. It's an outline on the bench, and is drawn to match its grade on the
  board.

## The code

| In site/src | |
|-|-|
| rules/ | Types and plain functions, with the claims. Read comparison, chains, conflicts, survey and grading, in that order |
| desk.stet | The saved trays, Undo, and what's derived from them |
| sitting.stet | Which question is on the bench |
| views/ | Each part of the page, with its styles and its tests |

It uses Stet's look, sortable, data_table, undo, combobox, dialog, tabs, toasts, tooltips, shortcuts,
icons and the file button from uploads. It leaves out menus, since the few commands fit in the header
and each download needs a sentence beside it, and panes, since the bench has one good width.
