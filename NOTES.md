# Notes

## Open questions
- **Should the old ranking stay while a newer scene is scored?** SPEC.md says that the stored ranking *always* comes from the highest scene number, and that items move. So it's withdrawn as the newer scene arrives. A bin that's captured faster than it's scored has no ranking until the captures pause.
- **Does a bin belong to one cell?** Bins travel, so we assume not. All cells share one set of bin ids, and any cell may upload or fetch any bin. Warehouses that mustn't see each other's bins each need their own server.
- **What if a scene counter restarts, or jumps ahead by mistake?** A bin's highest number is never forgotten, so lower ones are refused for good. The refusal says which number to beat. Cells that share a bin need one sequence, such as the capture time in milliseconds.
- **What are the units and the weights?** SPEC.md gives none. Depths are taken as meters from a camera above the bin. The formula in README.md is our own, and hasn't been tuned on a real cell.

## Rules that must always hold
1. A bin's ranking always comes from the highest scene number received for that bin. A stale job never replaces a newer ranking.
2. A ranking is sorted by score, highest first, and then by row and by column.
3. No candidate lies on a pixel with missing depth, or inside the border margin.
4. Every score lies between 0 and 1000.
5. An accepted scene gets its ranking, even after a crash, unless a newer scene replaces it.
6. One cell's backlog doesn't hold up the other cells.
7. A controller that's listening is told when its bin's ranking changes.
