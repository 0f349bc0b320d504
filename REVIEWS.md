# Reviews
Each describes the commit that it names. README.md and NOTES.md say what holds today.

## 2027-01-07, second review, at 1b265a1
No new bug was found. The code hasn't changed since the first review, below, so its bug is still open. Everything here was seen in the built server, on four cores.

### For the owner to decide
Each of these follows from the documented rules, or is the server library's way. But each could hurt a user.
- **A cell that sends a little more than can be scored may get no rankings at all.** One cell sent 16 bins in turn, a scene every 125 ms: `width=4096&height=2048&margin=0&floor_mm=990`, every depth 0.5. So each bin was captured every 2 seconds, and a job takes only 0.55. In three runs, no bin was ranked after the first 10 seconds, until the captures stopped at 35. Every upload got 202, and the workers stayed busy on results that were thrown away. At a scene every 160 ms, all were ranked. NOTES.md gives a turn to the scene that has been in line longest, and here that's always the next to be replaced.
- **One stray far depth gives bare floor the top score.** Take a 320 × 240 floor at 1.0, with margin 0, a box at 0.95 over rows and columns 40–80, and the pixel (120, 160) at 1.5. Then 24 points on the floor score 1000, as the box's best do. The items are unaffected.
- **After a disk error, a bin keeps its old points, and `/healthz` says 200.** That was so straight after an upload's 503 for a failed write, a failed sync, a moved data folder and a replaced data file. An upload that stalls and gets 408 leaves the old points too.
- **A cell may get fewer than its 100 streams.** The server holds three for each MiB of its memory limit. At 128M, four cells opened 100 each, and 16 of those waited 30 seconds and got 503.
- **An upload that gets 500 may have been accepted.** At 160M, one of the largest scenes got 500, and was then ranked. Refused scenes in README.md doesn't give that outcome, though its advice to send the scene again covers it.

### Tried, and found right
- **Events:** 3,900 listeners on 1,300 bins, which fetched at each event through racing uploads and 429s. None was left behind. Also 2,000 reconnections, streams that are never read, and a shutdown with streams open.
- **Awkward clients:** a body that takes 80 seconds, hang-ups, 200 pipelined uploads, `Expect: 100-continue`, and odd headers. One cell's 700 stalled uploads didn't delay another's.
- **Load:** 2,000 uploads at once, from one cell and from 100, with every 429 recorded. Also 150,000 bins from 500 cells, `WORKERS` up to 1,024, and two minutes of steady uploads at 256M, in which memory and disk use leveled off.
- **Disk faults,** injected into the running server: no space, failed writes and syncs, 11-second syncs, and a limit on file size. Every accepted scene was ranked, and uploads worked again without a restart.
- **Restarts:** with the memory full of ranked bins, and after kills with the largest scenes waiting, at limits from 144M to 512M. The largest scene was also uploaded with each of the 256 values in its depths' low byte.
- **Older releases:** data from four releases before `floor_mm`, with ranked and waiting scenes, after a kill and after a clean stop. Without `fill_holes`, two of the largest scenes get the same candidates and items as in the release before that option, and no slower.

The disk faults were simulated, and a real power loss wasn't tried. README.md's account of what's proved wasn't checked again.

## 2027-01-07, at 87eeae4
One bug was found. Everything below was seen in the built server, on four cores.

### Bug: a scene that's turned away can leave its bin's old points on offer, though there's room to save its number
**Input.** Start with `STET_MEMORY=256M` and four cells. Give each cell 100 bins, each ranked at scene 5 (20 × 20, margin 0, every depth 1.0). Then have the four cells, at the same time, each send scene 7 to its bins, one after another: `width=4096&height=2048&margin=0&cup_radius=2&floor_mm=990`, every depth 0.5. Fetch the bin's ranking after each reply. It takes about 25 seconds.

**Right answer.** A bin whose upload gets 500, 503 or 507 is `refused` at scene 7, with no points, and a late scene 6 gets 409. That's rule 1 in NOTES.md, and Refused scenes in README.md. Their exceptions don't fit: the disk was fine, the server had started on the request, and the last of the memory wasn't gone.

**What it did.** In three runs, 4, 6 and 10 of about 345 such bins stayed `ranked` at scene 5, with its points. They were still so 12 seconds after the server went idle. A late scene 6 then got 202 and was ranked. The log has "couldn't record that scene … was refused: the job was stopped before it finished". Where it also gives the memory in use, that was 192 of 256 MB, or 393 of 512. In 17 of the 20 cases, a whole small scene that was sent to a new bin straight afterwards got 202.

It also happened at 512M, to 1 of 281 such bins with four cells, and to 7 of 746 with eight. It wasn't seen with one cell, at 1G or 2G, or without a memory limit. A controller that checks `scene`, as README.md advises, is safe from it.

### For the owner to decide
Each of these is documented, or is the server library's way, so none is counted as a bug. But each could hurt a user.
- **One cell's backlog can fill the memory, and hold up another cell, despite rule 6.** The limit of 32 counts scenes and not bytes. At 512M, one cell kept sending the largest scenes while another sent 640 × 480 ones. Up to 15% of the second cell's got 500 or 503. A few hung for 10 to 30 seconds, while those sent after them went through, and the longest ended in 503. At 1G none was turned away, but some took 8 seconds to be ranked.
- **Other scenes that are turned away leave no trace.** At 48M, the largest scene gets 413, and its bin keeps the old points. At 64M, a new bin's scene 7 got 500, and its scene 6 was then ranked. At 128M, the largest scene gets 507 on an empty server however often it's sent, where 413 would tell the cell to stop.
- **Tiny scenes can stay unranked.** When eight cells filled 64M with 37 × 37 scenes, 246 that had got 202 were still `scoring` 25 seconds later. That's nearly all of the cells' 32 places. A restart ranked them. Scenes of 64 × 48 and up were all ranked.
- **A bin that's captured faster than it's scored never has a ranking.** That was so for the largest scene, with a floor, sent about every 0.3 seconds.
- **Any cell can put any bin out of use for good,** by sending it scene 9007199254740991.
- **`fill_holes=1` loses an item if the dropped pixel is its only pick** (the open question in NOTES.md). A 9 × 9 box over rows and columns 8–16 is listed with (12, 13) missing, but not with (12, 12).
- **An `Idempotency-Key` header overrides the scene numbers.** A newer scene with a used key gets 409 `key_reused`, which Routes doesn't list, and the bin keeps its old points. A repeat with its key gets 202 even once it's stale.
- **Data that's cut short after a crash opens without its last writes,** with only a line in the log. After a clean stop it's refused.

### Tried, and found right
- 1,200 drawn scenes, and one with over 64 items, against a separate model written from README.md. They had all kinds of missing depth, thin shapes and cups from 2 to 64, with and without floors and filling.
- The largest scene in 11 awkward patterns, such as stripes, a comb, specks and half holes, both wide and tall. None took over 2.3 seconds.
- About 76,000 racing uploads, with 429s and stale numbers, through 25 kills and shutdowns. No bin went back, showed another scene's ranking or stayed waiting. Restarts with the memory full of waiting scenes lost none.
- The last release's data, with 30 ranked and 30 waiting scenes. A damaged file, a missing one, a linked folder, and two servers on one folder.
- Odd bin ids, numbers, queries and `CELL_TOKENS`, chunked bodies, strangers, the limit on streams, and the 429 after 100,000 idempotency keys.

A real full disk and a real power loss weren't tried.
