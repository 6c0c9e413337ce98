# Reviews

## 2027-01-08, at eecb1ed
Letters are drawings, `_` is a blank canvas, and lower case is a redraw. Each word is one export, with a file for each letter, named 1.png, 2.png and so on, and taken in by `panels scan exports --quiet 1ms`.

### Bug
**`accept` moves a note and a frame count to an unrelated drawing, if both panels started blank.**

1. Export `A_CD`. Run `panels note 2.png "She turns"` and `panels frames 2.png 36`.
2. Draw the blank panel, and export `ABCD`. B has the note and the 36 frames, as it should.
3. Add a blank panel at the end, and export `ABCD_`. It asks "Is @2 now @5 5.png?"
4. Draw that panel too, and export `ABCDE`. The question stays open.
5. Run `panels accept`.

*The right answer:* B keeps its note and its 36 frames. It's unchanged, it has no duplicate, and it's still where it was, while E is a different drawing at the other end of the story. Rule 10 in NOTES.md says that `accept` never moves my notes to an unrelated drawing elsewhere in the story.

*What it did:* it printed only "1 settled, 0 left". B then had no note and 24 frames, and E had "She turns" and 36. The same happens with real PNGs, and when `accept` is run to answer a different question.

README.md's condition for `accept`, "has shown the same drawing", is met here, since both panels were once blank. So that condition, which is proved, allows what rule 10 forbids.

### For the owner to decide
Each of these follows the written rules, or is a gap that they name. I saw each one, and it could hurt.

1. **Should a blank canvas count as a drawing?** Give `_` a note in `A_C`, and export `ABC_`, having drawn it and added a new blank. The note goes to the new blank, with no question. Also, each new blank raises a question about every panel that started blank and has notes, a frame count or a shot, even after a `dismiss`. Those questions block `fit`.
2. **Should `clear` take a cut panel that has notes?** Today it stays, and still raises questions when something is drawn in its place. This is NOTES.md's open question.
3. **Should a panel that `accept` settled be asked about if its drawing comes back?** Give B a note in `ABCD`, export `ANMD`, and `accept`. After `ANMDB`, the note is on N, B has none, and there's no question. After a redraw that was matched without `accept`, there is one.
4. **Should a cut duplicate be asked about when its drawing is back in its place?** Give each X its own note in `AXBXC`. Export `ABXC`, and then `AXBC`. That X has the second one's note, and the first stays on the shelf with no question.
5. **Should a redrawn cutaway join the shot around it?** In `ABCD`, put A and D in a shot, and give B a note. After `AbcD` and `accept`, b and c are in that shot, and its two parts are one row of the shot list. Nothing says so.
6. **Should a follower notice that board.json was put back from a backup?** It doesn't until the next export. Meanwhile `show` lists the backup's panels under their old file names, so an edit by name can go to the wrong drawing.
7. **Should `clear` list the panels before it saves?** `panels clear > /dev/full` exits with 101, with the panels gone and unlisted. So can `kill -9`, just after the save. No interrupt, hangup or plain `kill` lost a line.
8. **Should `clear` be safe in the middle of a slow export?** After `ABC`, `A`, `clear`, `ABC`, B and C are back at 24 frames. `clear` did list their counts.

Two smaller things: a link such as `exports/3.png -> ../exports/1.png` fails the export, though its file is in the folder. And a long list from `clear` that waits in a pager holds up other edits until it's read.

### What else I tried, and found nothing
- 600 random sessions of 60 exports and edits each. Nothing panicked, `fit` agreed with a separate model, `clear` listed just what left the shelf, the pictures matched the board, and taking in an export twice changed no panel or suggestion.
- Odd file names and notes, including invalid UTF-8, line breaks and markup. The order of names, the limits of the numbers, stamped PNGs, and a file that's cut short or still open.
- An exports folder that's replaced, deleted, or reached by a link that changes. A board that's cut short, moved away and back, linked, or inside the exports.
- Thumbnail commands that fail, are missing, ignore signals or print a lot, and 300 at once. 50 edits at once during an export. `clear` under 3,000 signals at random moments.
- 10,000 panels that are all redrawn, duplicated, identical, shuffled or cut. The slowest command took 8 s.

I read the page's script, but didn't run it in a browser.

## 2027-01-08, second review, at 1369e27
The code is the same as above, so that bug is still there. This review uses the same notation, and a release build.

### Bugs
**1. `accept` moves a note to a drawing that it was never on, with no blank canvas involved.**

1. Export `ABCD`. Cut B, put a new drawing X in its place, and export `AXCD`.
2. Run `panels note 2.png "She turns"` and `panels frames 2.png 36`. Both are for X.
3. Put B back at the end, and export `AXCDB`. It asks "Is @2 now @5 5.png?"
4. Run `panels accept`.

*The right answer:* X keeps its note and its 36 frames. It's unchanged, it has no duplicate, and it hasn't moved. Both were set after B had left, so B is an unrelated drawing elsewhere in the story, which rule 10 in NOTES.md rules out.

*What it did:* it printed only "1 settled, 0 left". X then had no note and 24 frames, and B had "She turns" and 36.

This breaks the same rule as the first review's bug, and meets the same proved condition, but treating blanks differently wouldn't mend it. I also saw it in these ways:
- **After I'd said that they're different panels.** In step 4, run `panels dismiss @2` instead. Export `AXCD` and then `AXCDB`, and `accept` moves X's note to B. It also does after `panels settle @2 5.png`, for a note that X is given afterward.
- **When a panel is copied and drawn over.** Export `ABC`, `ABCA` and `ABCa`, and give 4.png a note. Use A again, in `ABACa`, and `accept` moves the note from a to that new copy of A.
- **With a shot.** In step 2, run `panels shot s1 1.png 2.png` instead. `accept` puts B in s1, which gains a second part at the end of the story.

**2. A file that's open for writing, but hasn't changed, holds up a new `scan` or `follow` in silence.** This one is minor.

Export `ABC`, and take it in. Hold 2.png open without writing to it, as with `exec 3<>exports/2.png`. Then start `panels follow exports --quiet 100ms`, and add 4.png.

*The right answer:* the board gets four panels. NOTES.md says that an export has ended when "none that changed is still open for writing", and 2.png hasn't changed. A follower that was started before 2.png was opened does take in 4.png.

*What it did:* after 30 s it had printed nothing, and the board still had three panels. It went on only when 2.png was closed. `scan` also printed nothing until I stopped it at 30 s.

### For the owner to decide
Each of these follows the written rules, or is a gap that they name. I saw each one, and it could hurt.

1. **Should the page's commands name their board?** With `--board two`, the page still offers `panels settle @2 @5`. Run as shown, that moved a note on another film's board, in ./storyboard, and printed nothing.
2. **Should an edit by name warn when the folder is newer than the board?** Take in `ABC`, and export `NABC` with no follower running. `panels note 2.png …` goes to B, though exports/2.png is now A.
3. **Should a stamp in a PNG's color profile be ignored too?** With a different time in the profile at each export, every panel looks redrawn. After `ABCD`, `ACBD` and `accept`, B and C had each other's notes. README.md names only TIFF and PSD for this.
4. **Should a rotation in Exif data count as a change?** After it's corrected and exported again, the board still has its first copy, with the wrong rotation.
5. **Should you be asked when a cut suggestion comes back?** Give B a note in `ABCD`, and export `AbcD`, which asks if B is now b. After `AcD` and `AcDb`, b is back, and the note is on the shelf with no question.
6. **Should you be asked when an old version is cut after its new one was added?** Give B a note in `ABC`. After `ABbC` and `AbC`, the note is on the shelf, and there was never a question.
7. **Should a panel that a slow export brings back count as added?** Give B a note in `ABC`, and cut it. After `AC`, `A`, `AC` and `accept`, the note is on C, which was there all along. And a file that's still being written under another name, such as 3.png.tmp, doesn't keep the export from ending.
8. **Should `--board` refuse a folder that has other files in it?** With `--board .`, my own preview.html was overwritten. A file and a folder of mine in pictures/ were deleted, since their names were 64 hex digits.

One smaller thing: a copy in pictures/ that's been cut short is never made again, though a deleted one is.

### What else I tried
- 400 sessions of up to 22 exports by a simulated artist, who knows where each note belongs, makes one kind of change at a time, and answers with `settle` or `dismiss`. No note was on a wrong drawing without a question. In 13 sessions a note stayed on the shelf, unasked, when its panel came back. The two that I read were case 5.
- 12 followers with slow thumbnail commands, each through 80 exports and edits, and killed and restarted at random. No note was lost, no thumbnail was wrong or half written, and each board and page ended up current.
- Thumbnail commands that move, link or overwrite their input, write other names, or leave work in the background. `nohup`, a broken link for board.json, a 3 GB drawing, and notes and shot names that look like options or keywords.
- A 3,000-panel film through 200 revisions, which left 1,086 panels on the shelf. Each command that I timed took under a second.

The page's script still hasn't been run, since I had no browser. I checked only the timings and the escaping in the page's HTML.
