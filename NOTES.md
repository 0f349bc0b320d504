# Notes

## Rules that must always hold
1. A bin's ranking and its items always come from the highest scene number received for that bin, whether that scene was accepted or refused, and even after a crash. So a stale job never replaces a newer ranking, and once a cell has been told that there was no room for a scene, its bin never shows an older one. The one exception is a 5xx when the disk, or memory that stays full, can't take even the number.
2. A ranking is sorted by score, highest first, and then by row and by column.
3. No candidate or pick lies on a pixel with missing depth, even one that's filled, or inside the border margin.
4. Every score lies between 0 and 1000.
5. An accepted scene gets its ranking, and its items if it has a floor, even after a crash and however busy any cell stays, unless a newer scene is received first. If there's no room to save the ranking, the scene waits until there is. Refusing a scene with the same number or a lower one never takes away its ranking, or its bin's place in line.
6. One cell's backlog doesn't hold up the other cells, or get it more turns than they have.
7. Under overload, each bin whose captures are at least three jobs' time apart keeps getting rankings, so long as there are at most two busy cells for each worker. Past that, cells keep their equal turns, and such a bin may miss many rounds.
8. One cell's waiting scenes never take more than its share of the memory, unless there's only one, or they were accepted under another limit.
9. A controller that's listening is told when its bin's number or status changes.
10. A pick's whole cup lies on its own item, never on the floor or across two surfaces, and no item is listed twice.
11. The listed items' areas and the three counts in `rest` add up to exactly the number of pixels clear of the margin.
12. Filling never changes a depth that the camera measured, and a missing pixel that isn't filled makes every cup over it score 0.

## Other rules
- A bin that's captured faster than it's scored has no ranking until the captures pause. Under overload, a ranking may be stored only just before the next capture withdraws it.
- A stale scene's 409 says which number to beat. Cells that share a bin need one sequence, such as the capture time in milliseconds.
- The score's weights haven't been tuned on a real cell.
- A 5xx counts as a refusal for lack of room unless it's known to be something else. So an upload changes nothing if it's cut off, by its cell or by a shutdown, or if the store reports a disk error other than a full disk. If the body wasn't read, the upload counts as well formed when its token, path, query and `Content-Length` are right. One that's sent in chunks is taken to have the right length.
- Memory counts as staying full once a refusal's number couldn't be saved for 30 seconds, or 5 seconds into a shutdown. For a bin that has had no scene, it also does if what's stored takes 70% of the limit, not counting waiting scenes.
- If a 429's number can't be saved, as for a new bin when memory is full, the cell gets 507 or another 5xx instead.
- A bin's id has 1 to 200 bytes and no slash, and a scene number is from 0 to 2^53 − 1. Others get 404, except that `.`, `..`, an encoded slash, a control character, invalid UTF-8 or a `;` that isn't encoded gets 400. A scene's sides are 1 to 4,096 pixels, and its margin is at most 4,096.
- In an upload's query, capitals make a different name. If it has several unknown names, the 400 gives the first, ahead of any missing or bad value. The other routes ignore their queries.
- `floor_mm=` with no value gets 400, and so does `fill_holes` spelled as `01` or `+1`. `fill_holes=1` makes another scene even if there's no pixel to fill.
- `CELL_TOKENS` may also be a JSON object that maps each token to a name, with the same 16-byte minimum. The error for a short token doesn't name the cell, since a name and a token may have been swapped.
- A cup lies on a surface if all of its pixels do, even where they're only joined by a way round that's outside the cup.
- A margin that leaves no room for the cup gives an empty ranking, and not an error. Candidates that score 0 are listed if there's room.
- A restart forgets the bins' places in line, and lines them up by their waiting scenes' ages.
- A job that hasn't stored its ranking about 10 seconds after it started goes to the back of its cell's line. If it was only slow, as when `WORKERS` is several times the number of cores, the scene is scored twice, which changes no answer.
- A job that has started isn't interrupted, so a cell may wait for other cells' running jobs. If there are more busy cells than workers, it also waits for a round of turns, which has one job for each busy cell. Turns count jobs, and not the time that they take, so a cell with the largest scenes gets about 25 times the scoring time of one at 640 × 480, and a floor makes a job several times as long.
- Changes that come close together may be reported by one event. A controller may listen to a bin that has had no scene yet.
