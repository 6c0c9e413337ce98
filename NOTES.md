# Notes

## Rules that always hold
1. A drawing that I only renamed or moved, and that has no duplicate, keeps its notes and its frame count.
2. No export or `clear` ever discards a note, even if its panel vanished or can't be told from another.
3. Each panel starts on exactly the frame after the previous one ends.
4. The board has one panel for each exported file, in the files' order.
5. When it isn't clear where my notes belong, I'm asked.
6. An export that's still being written doesn't change the board.
7. A panel never shows another drawing's thumbnail, or half of one.
8. Emptying the folder before an export, for however long, never changes what that export does to my board.
9. When a panel is added in a shelved panel's place, I'm asked, unless I've dismissed it.
10. `accept` never moves my notes to an unrelated drawing elsewhere in the story.
11. No frame count that I set is dropped without my being told.
12. No export changes or discards the shot that a panel is in.
13. After `fit`, the shot lasts exactly COUNT frames, each of its panels at least one, and no other panel's length has changed.
14. The shot list covers every frame of the story exactly once, in order.
15. `clear` changes no panel in the story, and no question.
16. Each panel that's cleared is listed for me.
17. `accept` never takes a note, a frame count or a shot off a panel that's in the story.
18. Starting a board never overwrites or deletes a file of mine that was in its folder first.
19. A color profile never makes a drawing count as redrawn.

## Other rules
- A panel is a file directly in the exports folder, with a picture's extension (src/names.stet lists them) and no dot at the start of its name.
- A link to a file within the exports folder counts as a file, and a link to a missing file there is skipped. A loop of links fails the export.
- Names are ordered with numbers by value, ignoring ASCII case: p9, p10, p10a, p11.
- Two files are the same drawing if their bytes are the same, apart from a PNG's or a JPEG's text, time, Exif data and color profile. The profile is the embedded ICC one, so a PNG's gamma or sRGB chunk still counts. A damaged file is known by all of its bytes.
- A board from before profiles were ignored is brought up to date by its next export, from its copies in pictures/, and keeps its thumbnails and its questions. A drawing with no intact copy, such as one from before a redraw, is recognized only if it's exported with the profile that it had.
- An export has ended when no panel file has changed for `--quiet` (2 s), and none that changed is still open for writing, where the system can tell.
- A follower that starts over after a fault compares open files with the board, as a new one does. Only the story's names count, and not the shelf's. A file that's written to after the start has changed, even if its drawing is the same.
- The "open for writing" line names every file that's holding up the export at that moment. It isn't repeated if other files then hold up the same export.
- A folder counts as left empty when it has had no panel files for `--quiet`. So `scan` waits that long before it says "no panels", and takes in an export that begins by then.
- An export that's deleted before it has been taken in doesn't change the board.
- With no board yet, `follow` starts an empty board and page at once, and `scan` starts one only when it has an export.
- A panel lasts 24 frames until that's set, and a board runs at 24 a second. Frames count from 1 and timecodes from zero. The rate is a whole number.
- A new drawing in exactly one panel's place is a redraw. If the old drawing ever comes back, the artist is asked, unless it simply replaces the redraw.
- Neighbors that are redrawn at once count as uncertain, so their notes and frame counts wait for `accept`.
- Duplicates are matched if their neighbors tell them apart, or if just one is left over on each side. Duplicating a panel right beside itself raises a question.
- A shelved panel returns by itself when its drawing does, if there's one copy and no other panel claims it. A panel with notes, a frame count or a shot also claims the drawings that it showed before a redraw, so the artist is then asked about both.
- A panel with no notes, no frame count and no shot is never shelved or asked about. One that `unnote` or `unshot` leaves with none of them keeps its place on the shelf and its question until the next export, unless it's cleared first. Ids aren't reused.
- A question suggests up to six panels, and any panel can be the answer.
- A stand-in for a shelved panel's neighbor is the next one outward in the story as it was when that panel left. A panel counts as newer by when it was first added, even if it has been on the shelf since.
- Panels that are added in a shelved panel's place go after the suggestions that its question has. If it's full, one of them replaces the last suggestion that hasn't shown one of the panel's drawings. Of a long run, those nearest to where the panel was are picked. A redraw that's matched, a panel that's moved, or one that returns from the shelf, isn't an added panel. So it raises no question by its place, and joins no shot.
- `accept` goes by where the suggestion is now, and not where it was when the question was raised.
- If neighbors that wait on the shelf are all redrawn again, each new drawing is in each one's place, so they need `settle` and not `accept`.
- A dismissed panel keeps its place, and is still asked about a new copy of a drawing that it has shown.
- An export closes a question when all of its suggestions have been cut, or when its shelved panel returns. A panel that returns is still asked about any suggestion that it was redrawn from, and those are listed first.
- When a panel is settled onto another, the second keeps its own notes, and its frame count if one was set. It also takes over the drawings that the first showed before a redraw, so it's asked about if one of those comes back.
- A dropped frame count or shot, each line of `fit`, and each cleared panel is printed even if the command then fails, as when the page can't be written. If the disk can't say whether the board was saved, it's printed too. The totals that end `accept` and `clear` are printed only if the command succeeds.
- Settling takes the second panel out of the other questions. A shelved panel that's left with no suggestion gets the settled question's other ones. A question that still has none is closed.
- A panel doesn't get the same note twice.
- `show` prints each line break in a note, including a CR LF, as one space. Other control characters, and any in a file's name, print as a replacement character.
- A shelved panel is alone in `unshot` only if there's no LAST, so `unshot @2 @2` is refused.
- A panel that's added at either end of the story joins no shot. A shelved panel of another shot keeps an added one out even if that same export shelved it. A shelved panel with no shot keeps none out.
- A shot that a panel joined in an export is its own, just like one that was set by `shot`.
- `fit` sets a frame count on each of the shot's panels, even one that stays at 24. If it has several reasons to refuse, it gives the first of: no panel in the story, too few frames, a question.
- The page has no groups while no panel has a shot, in the story or on the shelf.
- The page's commands write a folder that starts with a dash as `--board=-x`, and spell out unprintable characters with `printf`.
- A thumbnail fails unless its command exits with 0 and leaves a file that isn't empty. The file's contents aren't checked.
- A failed thumbnail is reported, and tried again at the next export or run. It makes `scan` exit with 1, after the board has been updated.
- A missing exports folder or a damaged board stops a command from starting. A follower that's already running reports it and keeps trying. A damaged board is never overwritten.
- A board is damaged if it can't be parsed, or has an unknown field, a repeated or unknown id, two questions about one panel, a shot's name that `shot` wouldn't take, or a `next_id` of 2^63-1. An export also reports it as damaged if an id for each file would take `next_id` that far.
- Only one `follow` or `scan` works on a board at a time. If the board's folder is deleted or replaced under one, it finds out when it next has something to write there, or within a second while a thumbnail command is running. If another holds the board by then, it changes nothing, says "already being followed" and exits with 1. If nobody does, it holds that board and takes in its export. If there's no board, `follow` reports it and keeps trying, and `scan` exits with 1. Neither makes anything in a folder that's "not a board".
- The board's pictures/ folder has a copy of each drawing in the story or on the shelf. Other drawings' copies and thumbnails are removed by the next export. If an exported drawing's copy or thumbnail is deleted, the next export or run makes it again.
