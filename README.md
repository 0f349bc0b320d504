# Shared grasp scoring service

Picking cells upload depth scenes of bins. Background workers, which the cells share fairly, rank the suction points in each. Controllers fetch a bin's ranking, or its items with one pick for each, and are told when it changes. A new scene withdraws the bin's old ranking, and a job for an older scene throws its result away.

## Running it

    stet build
    CELL_TOKENS=cell-1:[REDACTED] tmp/main

| Setting | Meaning | Default |
|-|-|-|
| `CELL_TOKENS` | Each cell's `name:token`, with commas between. The server doesn't start if a token has under 16 bytes. A controller uses its cell's token | Required |
| `WORKERS` | How many scenes are scored at once | One for each core |
| `STET_MEMORY` | The memory limit, such as `512M` | The container's or the machine's |
| `DATA` | The folder for stored data | `data` |
| `HOST`, `PORT` | Where it listens | `127.0.0.1`, `8080` |
| `HOSTS` | The domain names that it answers to | |

In another terminal, upload a 64 × 48 scene of a box on a bin's floor, fetch its ranking and its items, and listen for changes:

    auth='Authorization: Bearer [REDACTED]'
    python3 -c 'import struct, sys; sys.stdout.buffer.write(b"".join(struct.pack("<e",
      0.9 if 16 <= r <= 32 and 24 <= c <= 40 else 1.0) for r in range(48) for c in range(64)))' |
      curl -X PUT -H "$auth" --data-binary @- '127.0.0.1:8080/bins/A7/scenes/1?width=64&height=48&margin=2&floor_mm=990'
    curl -H "$auth" 127.0.0.1:8080/bins/A7/ranking
    curl -H "$auth" 127.0.0.1:8080/bins/A7/items
    curl -N -H "$auth" 127.0.0.1:8080/bins/A7/events

## Routes

**`PUT /bins/BIN/scenes/NUMBER?width=W&height=H&margin=M&cup_radius=R&floor_mm=F&fill_holes=1`** uploads a scene. The body is W × H little-endian 16-bit floats, row by row, each a distance in meters from a camera above the bin. Zero, negative numbers, infinities and NaNs are missing depths. The margin is the border that holds the walls, and `cup_radius` is the suction cup's, from 2 to 64, or 4 if it's left out. Both are in pixels. `floor_mm` is optional, and is needed for Items, below. It's a whole number from 1 to 100,000, and changes nothing in the ranking. `fill_holes` is `0` or `1`, or `0` if it's left out. See Filling holes. An `Idempotency-Key` header is ignored.

| Status | Meaning |
|-|-|
| 202 | The scene is on disk and will be scored. Sending the same scene again is harmless |
| 400 | The query is wrong or has any other name, which the message gives, or the body doesn't have two bytes for each pixel (`wrong_size`) |
| 409 | The bin has a newer scene (`stale_scene`), or another with this number (`number_reused`) |
| 413 | The body is over 16 MiB, or over a quarter of the server's memory limit |
| 429 | The cell has 32 scenes waiting already, or would pass its share of the memory (`backlog_full`). See Refused scenes |
| 507 | The server's disk or memory is full. When memory is short, an upload may get 500 or 503 instead. See Refused scenes |

**`GET /bins/BIN/ranking`** returns the bin's newest scene number and its candidates, best first. Rows and columns count from 0. Until that scene is scored, `status` is `scoring`, or `refused` if it was turned away, and the list is empty. A bin that has had no scene gets 404.

    {"bin":"A7","scene":1,"status":"ranked","candidates":[{"row":24,"column":28,"score":906},…]}

**`GET /bins/BIN/items`** returns the best 64 items of that same scene, by score and then by their picks' rows and columns. `rest` counts the other pixels that are clear of the margin: floor, missing, and those on surfaces that aren't listed. `scene` and `status` are the ranking's, except that a ranked scene without `floor_mm` is `no_floor`. Unless the status is `ranked`, `items` is empty and `rest` is null. A bin that has had no scene gets 404.

    {"bin":"A7","scene":1,"status":"ranked","items":[{"row":24,"column":32,"depth_um":899902,"score":906,"area":289}],"rest":{"floor":2351,"missing":0,"other":0}}

A `ranked` bin with no items is empty if `other` and `missing` are about 0. Otherwise it holds something that the cup can't pick, or that the camera can't see.

**`GET /bins/BIN/events`** is a stream of server-sent events. It sends `changed` at once, and again whenever the bin's number or status changes. Fetch the ranking or the items at each.

`GET /healthz` is the only route that needs no token.

## Refused scenes

**A cell's share is a tenth of the memory limit.** It's full if it has 32 scenes waiting, or if its waiting scenes and the new one would take more than that share, at two bytes a pixel. A scene counts as waiting until it's ranked. One that the new scene replaces doesn't count, and a cell with nothing else waiting is never full. So at 256M a cell may have 32 scenes of 640 × 480 waiting, or one of the largest, and at 512M three of the largest.

The share only covers waiting scenes. One that's being saved takes about five times its size, and one that's replaced while it's scored stays in memory until its job ends. So at 256M, several cells that send the largest scenes at once, or one that keeps replacing them, can still get another cell's upload a 5xx.

A scene that's turned away for lack of room has still been received, and its bin's items have moved. So by the time that a cell gets 429, the scene's number is on disk as the bin's highest, even if the bin had no scene:

    {"bin":"A7","scene":7,"status":"refused","candidates":[]}

The bin's older ranking or waiting scene is dropped, and lower numbers are stale. A refused bin doesn't count toward any cell's 32, or its share. Any cell may send the refused number again, and the first such upload that's accepted is that number's scene, whatever its pixels. One that's refused again changes nothing, and nor does an upload that gets 400, 401, 404, 409 or 413.

An upload that gets 507, 503 or 500 for lack of memory or disk does the same, before the cell is told. That includes a scene that's too large to be read into the memory that's left. If other uploads or jobs hold the memory for the moment, the reply waits until the number is saved. **But the bin stays as it was if not even the number can be saved:** when the disk can't take it, when the memory stays full, or when the server is too busy to start on the request. And an upload that gets 500 may have been accepted just before it was stopped. The reply doesn't say which happened.

So after a 5xx, or no reply, the cell should send the scene again, and its controller should only use points whose `scene` is at least the number of the bin's latest capture.

## Taking turns

Busy cells get equal turns with the workers, and each cell's bins wait in a line for those turns. **A bin keeps its place in line, whatever new scenes it gets, until it's ranked or has had two turns.** Then it goes to the back.

A turn scores the bin's newest scene. If another arrives meanwhile, the result is thrown away, and the second turn starts on a scene that's still fresh. So a cell that sends more than can be scored has some scenes skipped, but each bin whose captures are at least three jobs' time apart keeps getting rankings, so long as there are at most two busy cells for each worker. Past that, cells still get equal turns, and a bin whose captures fall into step with its cell's turns can miss many rounds.

## Scores

A point is tried if its row and column are multiples of R, the camera measured its depth, and a cup there stays clear of the margin. The cup covers the pixels within R rows and columns of the point. The best 256 are kept, and ties go by row and then by column, even for the last place.

Each depth is first rounded down to whole micrometers. A point then gets three parts, each a whole number that's held to the range 0 to 1000. ⌊ ⌋ rounds down.

| Part | Is | Where |
|-|-|-|
| **Flatness** | 1000 − ⌊U / 10⌋ | U is the most that a pixel under the cup differs from the point, in micrometers. Flatness is 0 if any of them is missing, or if U reaches 10 mm |
| **Clearance** | ⌊1000 × G / (8 × R)⌋ | G is the number of pixels between the cup and the nearest side of the margin |
| **Height** | ⌊A / 20⌋ | A is the mean depth of the point's neighbors minus its own, in micrometers. They're the pixels 2R, 4R and 8R steps away in each of eight directions, where a diagonal step is one row and one column. Those that are missing, in the margin or outside the scene don't count, and nor does a stray. With none left, height is 0. It's 1000 once A reaches 20 mm |

A **stray** is a neighbor that's at least 20 mm deeper than the point, and also at least 20 mm deeper than each other neighbor that counts, as a reflection may be. So at most one is left out, and a point's only neighbor always counts. **Two strays among a point's neighbors can still fool it,** and give bare floor a high score.

The score is ⌊flatness × (3000 + 2 × clearance + 5 × height) / 10,000⌋. So bare, level floor scores at most 500, and a point where the cup can't seal scores 0.

For example, take a 41 × 41 floor at 1 m, with margin 0, R = 4 and the pixel (18, 18) at 1.0009765625 m. At the point (20, 20), U is 976, G is 16 and A is 0. So its parts are 903, 500 and 0, and it scores ⌊361.2⌋ = 361.

On four cores, a 640 × 480 scene is ranked about 20 ms after its upload begins, and the largest takes about a second.

## Items

Only pixels that are clear of the margin count, with their depths in whole micrometers.

- A pixel is **floor** if its depth is `floor_mm` millimeters or more.
- The others that have a depth form **surfaces**. Two that share a side are on the same surface if their depths differ by less than 5 mm, and so is everything that's joined by a chain of such steps. Corners don't join.
- A surface's **usable points** are the tried points that score above 0 and whose whole cup lies on it, whether or not they're among the ranking's 256. A surface that has one is an **item**.
- An item's `score` is the best of its usable points' scores, and its `area` is its number of pixels. Its center is their mean row and mean column, each rounded down.
- Its **pick** is the usable point nearest to the center in a straight line, of those whose flatness is at most 200 below that of its flattest. Ties go by row and then by column. `depth_um` is the depth there.

**Things that touch at about the same height count as one item.** Two such boxes get one pick, which may lie on the seam between them.

**To choose `floor_mm`,** capture the empty bin, and take the smallest depth that's clear of the margin, since the floor may be tilted or bowed. Subtract a few millimeters for the camera's noise, but less than the height of your thinnest item. For a floor at 1 m, that might be 990. If it's too large, the floor is listed as an item, and if it's too small, thin items count as floor and their bin looks empty. To check it, upload the empty bin, which should have no items and an `other` of 0.

With a floor, a 640 × 480 scene takes about 60 ms, and the largest takes one to three seconds.

## Filling holes

Depth cameras drop single pixels, and one under the cup makes a point score 0. With `fill_holes=1`, a missing pixel is **filled** if both of these are true of the four pixels that share a side with it:

- Each is clear of the margin, and has a depth in the upload.
- The largest of their depths is less than 5 mm more than the smallest.

Its depth is then the mean of those four, in whole micrometers, rounded down. So two missing pixels side by side stay missing, and so does one at a box's rim.

In Scores and Items, a filled pixel has a depth and isn't missing, so it counts as floor or as part of a surface. The one exception is that it's never tried as a point: a cup may cover filled pixels, but is always centered on a measured one.

**Warning: a real pinhole in an item looks just like a dropped pixel.** It's filled too, so a cup may be sent there with a high score, and fail to seal. Leave the option off for items that are perforated, or may be punctured.

The option works with or without `floor_mm`. It's part of the scene, as the margin is, so sending a scene again with the other value gets `number_reused`. A scene with many holes to fill takes longer, but the largest still takes under a second, or up to about three with a floor.

## What's proved, and what's tested

**Proved about the stored data,** given that the store library works as it says:
- A bin is never forgotten, and never goes back to a lower number. Its ranking always has the highest number that was saved for it.
- An accepted scene is never marked as refused, and no cell has more than 32 scenes waiting.
- A finished job's ranking is kept if the bin is still waiting for that number, and is thrown away otherwise.
- A scene with a higher number, or with the bin's refused one, is accepted unless it would be its cell's 33rd, or would take a cell that has others waiting past a tenth of the memory limit. Then it's always turned away. That goes by the store's total for the cell. One with a lower number is stale. One with an accepted scene's number is a repeat exactly when the two have the same hash.
- Recording a refusal leaves the bin with just that number if it's the highest yet, and otherwise changes nothing. It never changes another bin.
- A reply from the ranking route has all of the stored points, in their order. It has none if the scene is waiting or was refused, and its status says which.
- A reply from the items route has the ranking's scene number, and all of the items and counts that were stored with it. If there are none, its status says why.

The first two are also checked at each save.

**It isn't proved that a change gets saved.** When memory or disk is short, an upload may be turned away, and a ranking may have to wait. That a refusal is recorded before the cell is told is only tested.

These are only tested too:
- A job scores its own bin's scene, and a route reads the bin that was asked for.
- Different scenes have different hashes.
- Each waiting scene counts toward its own cell's 32, and adds its size to that cell's total.
- The upload route is given the real memory limit, and its early answer to a stale scene follows the same rule.

**Proved about scoring,** for every scene:
- A ranking has the number of the scene that was scored, and is sorted by score, highest first, then by row and by column.
- It holds the best 256 of the tried points in that order, or all of them if there are fewer. It has no other point, and none twice.
- No candidate lies on a missing depth, even one that's filled, or inside the margin, and every score is from 0 to 1000.
- Each score follows the rule under Scores. If it's above 0, every pixel under the cup has a measured or filled depth that's less than 10 mm from the point's.
- If a point has N neighbors that count or are strays, N is at least 2, and only one is deeper than the point, its height is under 1000 / N, however deep that one is.
- Scoring and finding items both end, and don't panic, unless memory runs out.

**Proved about items,** for every scene:
- The items come from the same scene as the ranking, and use that scene's floor. A scene without a floor has none.
- Every pixel under a pick's cup is clear of the margin, has a depth, isn't floor, and is on the same surface as the pick. No two picks are on the same surface.
- A pick is a tried point that scores above 0, and `depth_um` is the depth there.
- At most 64 are listed, sorted by score, highest first, then by row and by column.
- The listed areas and the three counts add up to the number of pixels that are clear of the margin. `other` is worked out as what's left, so this doesn't show that an area is right.

It isn't proved that the best 64 items are all found, that each has the right score, area and pick, or that each count is right. Those are tested against a slow version, on random scenes.

**Proved about filling holes,** for every scene:
- Without `fill_holes=1`, no pixel is filled. With it, the rule under Filling holes decides which are filled, and with what depth.
- Filling never changes a depth that the camera measured, and a filled depth is less than 5 mm from each of the four beside it.
- A missing pixel that isn't filled makes every cup over it score 0.

The speed of scenes without the option was only measured by hand.

The proofs about scoring, items and filling start from depths in micrometers. Turning a 16-bit float into micrometers is only tested, though on all 65,536 patterns.

**Proved about a cell's turn with a worker:** if any of its waiting scenes is due, the turn picks one that has been due longest, and the other bins keep their places. The bin that's picked keeps its place at its first turn, and goes to the back at its second. A scene is due from when its bin joined the line, and is due again 10 seconds after it's picked, in case the job failed. The rest is only tested: how ties go, that a ranked bin leaves the line, that the list of waiting scenes and their times are kept right, and that the cells take turns fairly.

**Only tested:**
- Reading requests and writing JSON, and refusing callers without a token.
- Each bin shows its own newest scene's ranking and items, through random histories of uploads, refusals, crashes and power losses.
- After a 429, a bin never shows an older scene, whatever fails and whichever uploads race with it.
- The built server, with its memory full of ranked bins, marks a bin as refused for scenes from 8 KB to 16 MiB, sent alone or four at once. A disk that fills as a scene is written does the same in a simulation.
- With up to eight cells competing for the built server's memory, every reply leaves its bin at that scene's number, whether or not the bin is new, and a late scene gets 409.
- An upload has the same reply and effect with an `Idempotency-Key` header as without one.
- Under overload, each bin whose captures are at least three jobs' time apart keeps getting rankings, even beside bins that are captured too fast to rank. That's tried with one or two cells, and up to four workers.
- Scenes that were accepted under a higher memory limit are all ranked.
- An upload with an unknown name in its query gets 400, which names it.
- The server doesn't start with a token of under 16 bytes, and then neither shows it nor writes to its data.
- Data from before `floor_mm` or `fill_holes` opens, its scenes don't have those options, and they can be sent again.
- `fill_holes` is read from the query and kept through a crash, and any value but `0` or `1` gets 400.
- A number can't be reused with another pixel, margin, cup radius, floor, `fill_holes` or shape.
- An accepted scene gets its ranking through crashes, power losses, a full disk and failed jobs. A failed job is tried again however busy its cell is.
- Other cells' backlogs don't hold up a cell's scene for more than a round. That's tried with up to four cells, one to four workers, slow and quick scenes, and a cell that keeps replacing its scene.
- At 256M and 512M, a cell that keeps sending the largest scenes to 100 bins gets only 202 or 429, and another's 640 × 480 scenes are all ranked within 5 seconds.
- Busy cells whose scenes take equally long get equal turns, however many scenes each sends.
- Controllers are told of changes, and a cell is held to 100 streams.
- A body over 16 MiB gets 413, and an upload gets 507 when the disk is full or bins have filled the memory.
- Scoring takes at most 128 KB beyond the scene itself, and finding items at most half a byte more for each pixel. Filling holes adds nothing to those limits. The built server ranks the largest scene, with or without a floor, even when there was only just room to accept it.
- The built server finds the items of the largest scene when it's one winding surface, eight million specks, 230,000 boxes or four million holes to fill.

The longest of the tests of memory are in slow/busy_memory.stet, which `stet test --scripts` doesn't run.
