# Reviews

## 2027-01-08, at eecb1ed
Letters are drawings, `_` is a blank canvas, and lower case is a redraw. Each word is one export, with a file for each letter, named 1.png, 2.png and so on, and taken in by `panels scan exports --quiet 1ms`.

### Bug
**`accept` moves a note and a frame count to an unrelated drawing, if both panels started blank.**

1. Export `A_CD`. Run `panels note 2.png "She turns"` and `panels frames 2.png 36`.
2. Draw the blank panel, and export `ABCD`. B has the note and the 36 frames, as it should.
3. Add a blank panel at the end, and export `ABCD_`. It asks "Is @2 now @5 5.png?"
4. Draw that panel too, and export `ABCDE`. The question stays open.
5. Run `panels accept`.

*The right answer:* B keeps its note and its 36 frames. It's unchanged, it has no duplicate, and it's still where it was, while E is a different drawing at the other end of the story. Rule 10 in NOTES.md says that `accept` never moves my notes to an unrelated drawing elsewhere in the story.

*What it did:* it printed only "1 settled, 0 left". B then had no note and 24 frames, and E had "She turns" and 36. The same happens with real PNGs, and when `accept` is run to answer a different question.

README.md's condition for `accept`, "has shown the same drawing", is met here, since both panels were once blank. So that condition, which is proved, allows what rule 10 forbids.

### For the owner to decide
Each of these follows the written rules, or is a gap that they name. I saw each one, and it could hurt.

1. **Should a blank canvas count as a drawing?** Give `_` a note in `A_C`, and export `ABC_`, having drawn it and added a new blank. The note goes to the new blank, with no question. Also, each new blank raises a question about every panel that started blank and has notes, a frame count or a shot, even after a `dismiss`. Those questions block `fit`.
2. **Should `clear` take a cut panel that has notes?** Today it stays, and still raises questions when something is drawn in its place. This is NOTES.md's open question.
3. **Should a panel that `accept` settled be asked about if its drawing comes back?** Give B a note in `ABCD`, export `ANMD`, and `accept`. After `ANMDB`, the note is on N, B has none, and there's no question. After a redraw that was matched without `accept`, there is one.
4. **Should a cut duplicate be asked about when its drawing is back in its place?** Give each X its own note in `AXBXC`. Export `ABXC`, and then `AXBC`. That X has the second one's note, and the first stays on the shelf with no question.
5. **Should a redrawn cutaway join the shot around it?** In `ABCD`, put A and D in a shot, and give B a note. After `AbcD` and `accept`, b and c are in that shot, and its two parts are one row of the shot list. Nothing says so.
6. **Should a follower notice that board.json was put back from a backup?** It doesn't until the next export. Meanwhile `show` lists the backup's panels under their old file names, so an edit by name can go to the wrong drawing.
7. **Should `clear` list the panels before it saves?** `panels clear > /dev/full` exits with 101, with the panels gone and unlisted. So can `kill -9`, just after the save. No interrupt, hangup or plain `kill` lost a line.
8. **Should `clear` be safe in the middle of a slow export?** After `ABC`, `A`, `clear`, `ABC`, B and C are back at 24 frames. `clear` did list their counts.

Two smaller things: a link such as `exports/3.png -> ../exports/1.png` fails the export, though its file is in the folder. And a long list from `clear` that waits in a pager holds up other edits until it's read.

### What else I tried, and found nothing
- 600 random sessions of 60 exports and edits each. Nothing panicked, `fit` agreed with a separate model, `clear` listed just what left the shelf, the pictures matched the board, and taking in an export twice changed no panel or suggestion.
- Odd file names and notes, including invalid UTF-8, line breaks and markup. The order of names, the limits of the numbers, stamped PNGs, and a file that's cut short or still open.
- An exports folder that's replaced, deleted, or reached by a link that changes. A board that's cut short, moved away and back, linked, or inside the exports.
- Thumbnail commands that fail, are missing, ignore signals or print a lot, and 300 at once. 50 edits at once during an export. `clear` under 3,000 signals at random moments.
- 10,000 panels that are all redrawn, duplicated, identical, shuffled or cut. The slowest command took 8 s.

I read the page's script, but didn't run it in a browser.
