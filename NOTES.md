# Notes

## Open questions
- Is a new drawing in exactly one old panel's place a redraw? It could also be a cut and an insert, and the files can't tell. It's taken as a redraw. If the old drawing ever comes back, the artist is asked.
- Should several neighbors that are redrawn at once be matched in order? For now that counts as uncertain, so their notes and frame counts wait until the artist accepts the suggestions.
- Can a shot have several panels? The spec doesn't say how they'd be grouped, so each panel is one shot.

## Rules that always hold
1. A drawing that I only renamed or moved, and that has no duplicate, keeps its notes and its frame count.
2. No export ever discards a note, even if its panel vanished or can't be told from another.
3. Each panel starts on exactly the frame after the previous one ends.
4. The board has one panel for each exported file, in the files' order.
5. When it isn't clear where my notes belong, I'm asked.
6. An export that's still being written doesn't change the board.
7. A panel never shows another drawing's thumbnail, or half of one.
