# Notes

## Rules that always hold
1. A drawing that I only renamed or moved, and that has no duplicate, keeps its notes and its frame count. A color profile never makes it count as redrawn.
2. No export or `clear` ever discards a note, even if its panel vanished or can't be told from another.
3. Each panel starts on exactly the frame after the previous one ends, and the shot list covers each of those frames exactly once, in order.
4. The board has one panel for each exported file, in the files' order.
5. When it isn't clear where my notes belong, I'm asked. That includes when a panel is added in the place of a shelved one that I haven't dismissed.
6. An export that's still being written doesn't change the board, and emptying the folder first, for however long, never changes what that export does.
7. A panel never shows another drawing's thumbnail, or half of one.
8. `accept` never moves my notes to an unrelated drawing elsewhere in the story, and never takes a note, a frame count or a shot off a panel that's in the story.
9. No frame count that I set is dropped, and no panel is cleared, without my being told which.
10. No export changes or discards the shot that a panel is in.
11. After `fit`, the shot lasts exactly COUNT frames, each of its panels at least one, and no other panel's length has changed.
12. `clear` changes no panel in the story, and no question.
13. Starting a board never overwrites or deletes a file of mine that was in its folder first.

## Other rules
These are the ones that neither SPEC.md nor README.md gives.

### Files and drawings
- A panel is a file directly in the exports folder, with a picture's extension (src/names.stet lists them) and no dot at the start of its name.
- A link to a file within the exports folder counts as a file, and a link to a missing file there is skipped. A loop of links fails the export.
- Names are ordered with numbers by value, ignoring ASCII case: p9, p10, p10a, p11.
- Two files are the same drawing if their bytes are the same, apart from a PNG's or a JPEG's text, time, Exif data and embedded ICC profile. A PNG's gamma or sRGB chunk counts. A damaged file is known by all of its bytes.

### Waiting for an export
- An open file holds up an export only where the system can tell that it's open. The "open for writing" line names every file that's holding it up at that moment.
- Open files are compared with the story's names, and not the shelf's, both at the start and when a follower starts over after a fault. A file that's written to after that has changed, even if its drawing is the same.
- A folder counts as left empty when it has had no panel files for `--quiet`. So `scan` waits that long before it says "no panels", and takes in an export that begins by then.
- An export that's deleted before it has been taken in doesn't change the board.
- With no board yet, `follow` starts an empty board and page at once, and `scan` starts one only when it has an export.

### Matching and the shelf
- A new drawing that's where exactly one panel was is a redraw. If the old drawing ever comes back, I'm asked, unless it simply replaces the redraw.
- Neighbors that are redrawn at once count as uncertain, so their notes and frame counts wait for `accept`. If they're all redrawn again while they wait, each new drawing is in each one's place, so they need `settle`.
- Duplicates are matched if their neighbors tell them apart, or if just one is left over on each side. Duplicating a panel right beside itself raises a question.
- A shelved panel returns by itself when its drawing does, if there's one copy and no other panel claims it. A panel with notes, a frame count or a shot also claims the drawings that it showed before a redraw, so I'm then asked about both.
- A panel with no notes, no frame count and no shot is never shelved or asked about. One that `unnote` or `unshot` leaves with none of them keeps its place on the shelf and its question until the next export, unless it's cleared first.
- A stand-in for a shelved panel's neighbor is the next one outward in the story as it was when that panel left. A panel counts as newer by when it was first added, even if it has been on the shelf since.
- A redraw that's matched, a panel that's moved, or one that returns from the shelf, isn't an added panel. So it raises no question by its place, and joins no shot.
- Ids aren't reused.

### Questions
- Any panel in the story can be a question's answer, whether or not it's suggested.
- Panels that are added in a shelved panel's place go after the suggestions that its question has. If it already has six, one of them replaces the last suggestion that hasn't shown one of the panel's drawings. Of a long run, those nearest to where the panel was are picked.
- An export closes a question when all of its suggestions have been cut, or when its shelved panel returns. A panel that returns is still asked about any suggestion that it was redrawn from, and those are listed first.
- Settling takes the second panel out of the other questions. A shelved panel that's left with no suggestion gets the settled question's other ones. A question that still has none is closed.
- `accept` goes by where the suggestion is now, and not where it was when the question was raised.
- A dismissed panel keeps its place, and is asked about a new copy of a drawing that it has shown.

### Notes, timings and shots
- A panel doesn't get the same note twice.
- Frames count from 1 and timecodes from zero. The rate is a whole number.
- A shelved panel is alone in `unshot` only if there's no LAST, so `unshot @2 @2` is refused.
- A panel that's added at either end of the story joins no shot. A shelved panel of another shot keeps an added one out even if that same export shelved it. A shelved panel with no shot keeps none out.
- A shot that a panel joined in an export is its own, just like one that was set by `shot`.
- `fit` sets a frame count on each of the shot's panels, even one that stays at 24. If it has several reasons to refuse, it gives the first of: no panel in the story, too few frames, a question.

### What's printed
- A dropped frame count or shot, each line of `fit`, and each cleared panel is printed even if the command then fails, as when the page can't be written. If the disk can't say whether the board was saved, it's printed too. The totals that end `accept` and `clear` are printed only if the command succeeds.
- `show` prints each line break in a note, including a CR LF, as one space. Other control characters, and any in a file's name, print as a replacement character.
- The page's commands write a folder that starts with a dash as `--board=-x`, and spell out unprintable characters with `printf`.

### Thumbnails and pictures
- A thumbnail fails unless its command exits with 0 and leaves a file that isn't empty. The file's contents aren't checked. A failure is reported, and tried again at the next export or run. It makes `scan` exit with 1, after the board has been updated.
- The board's pictures/ folder has a copy of each drawing in the story or on the shelf. If an exported drawing's copy or thumbnail is deleted, the next export or run makes it again.

### The board's folder
- A missing exports folder or a damaged board stops a command from starting. A follower that's already running reports it and keeps trying. A damaged board is never overwritten.
- A board is damaged if it can't be parsed, or has an unknown field, a repeated or unknown id, two questions about one panel, a shot's name that `shot` wouldn't take, or a `next_id` of 2^63-1. An export also reports it as damaged if an id for each file would take `next_id` that far.
- Only one `follow` or `scan` works on a board at a time. If the board's folder is deleted or replaced under one, it finds out when it next has something to write there, or within a second while a thumbnail command is running. If another holds the board by then, it changes nothing, says "already being followed" and exits with 1. If nobody does, it holds that board and takes in its export. If there's no board, `follow` reports it and keeps trying, and `scan` exits with 1. Neither makes anything in a folder that's "not a board".
