# Shared grasp scoring service

This HTTP service tells warehouse robots where to put a suction cup to lift an item out of a bin.

A **cell** is a picking station, with a robot and a depth camera above its bins. Each time that it captures a bin, it uploads a **scene**: a grid of distances from the camera, with a number that rises with each capture. In the background, a **worker** runs a **job** that scores the scene's suction points from 0 to 1000, and stores the best of them as the bin's **ranking**. The cells take turns with the workers.

A **controller** is the program that drives a cell's robot. It fetches a bin's ranking, or its items with one point to pick for each, and is told when they change. Items move when a cell picks, so a new scene withdraws the bin's old ranking at once, and a job for an older scene throws its result away.

## Running it

Build the server, and start it with one cell, whose name is `cell-1`:

    stet build
    CELL_TOKENS=cell-1:[REDACTED] tmp/main

In another terminal, upload scene 1 of bin A7. It has 64 × 48 pixels, and shows a box that's 10 cm tall on a floor that's 1 m from the camera. Each command follows a `$`, and its reply is below it.

    $ auth='Authorization: Bearer [REDACTED]'
    $ python3 -c 'import struct, sys; sys.stdout.buffer.write(b"".join(struct.pack("<e",
        0.9 if 16 <= r <= 32 and 24 <= c <= 40 else 1.0) for r in range(48) for c in range(64)))' |
        curl -X PUT -H "$auth" --data-binary @- '127.0.0.1:8080/bins/A7/scenes/1?width=64&height=48&margin=2&floor_mm=990'
    {"bin":"A7","scene":1}

Fetch the ranking. Its best points are on the box, and only the first two of its 117 are shown here.

    $ curl -H "$auth" 127.0.0.1:8080/bins/A7/ranking
    {"bin":"A7","scene":1,"status":"ranked","candidates":[{"row":24,"column":28,"score":906},{"row":24,"column":32,"score":906},…]}

Fetch the items. The box is the only one, and its pick is at its center.

    $ curl -H "$auth" 127.0.0.1:8080/bins/A7/items
    {"bin":"A7","scene":1,"status":"ranked","items":[{"row":24,"column":32,"depth_um":899902,"score":906,"area":289}],"rest":{"floor":2351,"missing":0,"other":0}}

Listen for changes to the bin, until you press Ctrl-C.

    $ curl -N -H "$auth" 127.0.0.1:8080/bins/A7/events
    : open
    heartbeat: 15000

    event: changed
    data: 1

## Settings

These are environment variables.

| Setting | Meaning | Default |
|-|-|-|
| `CELL_TOKENS` | Each cell's `name:token`, with commas between. The server doesn't start if a token has under 16 bytes. A controller uses its cell's token | Required |
| `WORKERS` | How many scenes are scored at once, from 1 to 1,024 | One for each core |
| `STET_MEMORY` | The memory limit, such as `512M` | The container's or the machine's |
| `DATA` | The folder for stored data | `data` |
| `HOST`, `PORT` | Where it listens | `127.0.0.1`, `8080` |
| `HOSTS` | The domain names that it answers to | |

In another terminal, upload a 64 × 48 scene of a box on a bin's floor, fetch its ranking and its items, and listen for changes:

    auth='Authorization: Bearer [REDACTED]'
    python3 -c 'import struct, sys; sys.stdout.buffer.write(b"".join(struct.pack("<e",
      0.9 if 16 <= r <= 32 and 24 <= c <= 40 else 1.0) for r in range(48) for c in range(64)))' |
      curl -X PUT -H "$auth" --data-binary @- '127.0.0.1:8080/bins/A7/scenes/1?width=64&height=48&margin=2&floor_mm=990'
    curl -H "$auth" 127.0.0.1:8080/bins/A7/ranking
    curl -H "$auth" 127.0.0.1:8080/bins/A7/items
    curl -N -H "$auth" 127.0.0.1:8080/bins/A7/events

## Routes

**`PUT /bins/BIN/scenes/NUMBER?width=W&height=H&margin=M&cup_radius=R&floor_mm=F&fill_holes=1`** uploads a scene. The body is W × H little-endian 16-bit floats, row by row, each a distance in meters from a camera above the bin. Zero, negative numbers, infinities and NaNs are missing depths. The margin is the border that holds the walls, and `cup_radius` is the suction cup's, from 2 to 64, or 4 if it's left out. Both are in pixels. `floor_mm` is optional, and is needed for Items, below. It's a whole number from 1 to 100,000, and changes nothing in the ranking. `fill_holes` is `0` or `1`, or `0` if it's left out. See Filling holes. An `Idempotency-Key` header is ignored.

| Status | Meaning |
|-|-|
| 202 | The scene is on disk and will be scored. Sending the same scene again is harmless |
| 400 | The query is wrong or has any other name, which the message gives, or the body doesn't have two bytes for each pixel (`wrong_size`) |
| 409 | The bin has a newer scene (`stale_scene`), or another with this number (`number_reused`) |
| 413 | The body is over 16 MiB, or over a quarter of the server's memory limit |
| 429 | The cell has 32 scenes waiting already, or would pass its share of the memory (`backlog_full`). See Refused scenes |
| 507 | The server's disk or memory is full. When memory is short, an upload may get 500 or 503 instead. See Refused scenes |

**`GET /bins/BIN/ranking`** returns the bin's newest scene number and its candidates, best first. Rows and columns count from 0. Until that scene is scored, `status` is `scoring`, or `refused` if it was turned away, and the list is empty. A bin that has had no scene gets 404.

    {"bin":"A7","scene":1,"status":"ranked","candidates":[{"row":24,"column":28,"score":906},…]}

**`GET /bins/BIN/items`** returns the best 64 items of that same scene, by score and then by their picks' rows and columns. `rest` counts the other pixels that are clear of the margin: floor, missing, and those on surfaces that aren't listed. `scene` and `status` are the ranking's, except that a ranked scene without `floor_mm` is `no_floor`. Unless the status is `ranked`, `items` is empty and `rest` is null. A bin that has had no scene gets 404.

    {"bin":"A7","scene":1,"status":"ranked","items":[{"row":24,"column":32,"depth_um":899902,"score":906,"area":289}],"rest":{"floor":2351,"missing":0,"other":0}}

A `ranked` bin with no items is empty if `other` and `missing` are about 0. Otherwise it holds something that the cup can't pick, or that the camera can't see.

**`GET /bins/BIN/events`** is a stream of server-sent events. It sends `changed` at once, and again whenever the bin's number or status changes. Fetch the ranking or the items at each.

Every route but `GET /healthz` needs a cell's token, as in the example.

## Refused scenes

**A cell's share is a tenth of the memory limit.** It's full if it has 32 scenes waiting, or if its waiting scenes and the new one would take more than that share, at two bytes a pixel. A scene counts as waiting until it's ranked. One that the new scene replaces doesn't count, and a cell with nothing else waiting is never full. So at 256M a cell may have 32 scenes of 640 × 480 waiting, or one of the largest, and at 512M three of the largest.

The share only covers waiting scenes. One that's being saved takes about five times its size, and one that's replaced while it's scored stays in memory until its job ends. So at 256M, several cells that send the largest scenes at once, or one that keeps replacing them, can still get another cell's upload a 5xx.

A scene that's turned away for lack of room has still been received, and its bin's items have moved. So by the time that a cell gets 429, the scene's number is on disk as the bin's highest, even if the bin had no scene:

    {"bin":"A7","scene":7,"status":"refused","candidates":[]}

The bin's older ranking or waiting scene is dropped, and lower numbers are stale. A refused bin doesn't count toward any cell's 32, or its share. Any cell may send the refused number again, and the first such upload that's accepted is that number's scene, whatever its pixels. One that's refused again changes nothing, and nor does an upload that gets 400, 401, 404, 409 or 413.

An upload that gets 507, 503 or 500 for lack of memory or disk does the same, before the cell is told. That includes a scene that's too large to be read into the memory that's left. If other uploads or jobs hold the memory for the moment, the reply waits until the number is saved. **But the bin stays as it was if not even the number can be saved:** when the disk can't take it, when the memory stays full, or when the server is too busy to start on the request. And an upload that gets 500 may have been accepted just before it was stopped. The reply doesn't say which happened.

So after a 5xx, or no reply, the cell should send the scene again, and its controller should only use points whose `scene` is at least the number of the bin's latest capture.

## Taking turns

Busy cells get equal turns with the workers, and each cell's bins wait in a line for those turns. **A bin keeps its place in line, whatever new scenes it gets, until it's ranked or has had two turns.** Then it goes to the back. A bin's job is **due** from when the bin joins the line, and again 10 seconds after the job starts, in case it failed.

A turn scores the bin's newest scene. If another arrives meanwhile, the result is thrown away, and the second turn starts on a scene that's still fresh. So a cell that sends more than can be scored has some scenes skipped, but each bin whose captures are at least three jobs' time apart keeps getting rankings, so long as there are at most two busy cells for each worker. Past that, cells still get equal turns, and a bin whose captures fall into step with its cell's turns can miss many rounds.

## Limits

- **The largest scene has 16 MiB of depths, such as 4096 × 2048, and needs a memory limit of about 150M,** on top of what the bins take. At 128M it gets 507 even on an empty server, however often it's sent. Under 64M it gets 413, which leaves its bin's old points on offer.
- **Bins are never forgotten,** and only the memory limits their number. A ranked one takes about 7 KB, and up to 3 KB more for its items.
- **Tiny scenes can stay unranked once bins have filled the memory,** until the server is given more. Those of under about 3,000 pixels, or 4,500 if they have 64 items, are smaller than their rankings.
- **Memory limits the streams of events.** Each cell may have 100 open, and another gets 429. But the whole server only holds three for each MiB of its memory limit, which is 384 at 128M. One more waits for up to 30 seconds, and then gets 503.
- **Cells have to trust each other.** They share one set of bin ids, and any cell may upload or fetch any bin. A bin's highest number is never reset, so a cell that sends scene 9007199254740991 puts that bin out of use for good. Warehouses that mustn't see each other's bins each need their own server.
- **A disk error leaves a bin's old points on offer.** The upload gets 503, though `/healthz` may still say 200. An upload that stalls and gets 408 leaves them too.
- **A data file that's cut short after a crash opens without its last writes,** with only a line in the log. After a clean stop, the server refuses such a file.

## Scores

A point is tried if its row and column are multiples of R, the camera measured its depth, and a cup there stays clear of the margin. The cup covers the pixels within R rows and columns of the point. The best 256 are kept, and ties go by row and then by column, even for the last place.

Each depth is first rounded down to whole micrometers. A point then gets three parts, each a whole number that's held to the range 0 to 1000. ⌊ ⌋ rounds down.

| Part | Is | Where |
|-|-|-|
| **Flatness** | 1000 − ⌊U / 10⌋ | U is the most that a pixel under the cup differs from the point, in micrometers. Flatness is 0 if any of them is missing, or if U reaches 10 mm |
| **Clearance** | ⌊1000 × G / (8 × R)⌋ | G is the number of pixels between the cup and the nearest side of the margin |
| **Height** | ⌊A / 20⌋ | A is the mean depth of the point's neighbors minus its own, in micrometers. They're the pixels 2R, 4R and 8R steps away in each of eight directions, where a diagonal step is one row and one column. Those that are missing, in the margin or outside the scene don't count, and nor does a stray. With none left, height is 0. It's 1000 once A reaches 20 mm |

A **stray** is a neighbor that's at least 20 mm deeper than the point, and also at least 20 mm deeper than each other neighbor that counts, as a reflection may be. So at most one is left out, and a point's only neighbor always counts. **Two strays among a point's neighbors can still fool it,** and give bare floor a high score.

The score is ⌊flatness × (3000 + 2 × clearance + 5 × height) / 10,000⌋. So bare, level floor scores at most 500, and a point where the cup can't seal scores 0.

For example, take a 41 × 41 floor at 1 m, with margin 0, R = 4 and the pixel (18, 18) at 1.0009765625 m. At the point (20, 20), U is 976, G is 16 and A is 0. So its parts are 903, 500 and 0, and it scores ⌊361.2⌋ = 361.

On four cores, a 640 × 480 scene is ranked about 20 ms after its upload begins, and the largest takes about a second.

## Items

Only pixels that are clear of the margin count, with their depths in whole micrometers.

- A pixel is **floor** if its depth is `floor_mm` millimeters or more.
- The others that have a depth form **surfaces**. Two that share a side are on the same surface if their depths differ by less than 5 mm, and so is everything that's joined by a chain of such steps. Corners don't join.
- A surface's **usable points** are the tried points that score above 0 and whose whole cup lies on it, whether or not they're among the ranking's 256. A surface that has one is an **item**.
- An item's `score` is the best of its usable points' scores, and its `area` is its number of pixels. Its center is their mean row and mean column, each rounded down.
- Its **pick** is the usable point nearest to the center in a straight line, of those whose flatness is at most 200 below that of its flattest. Ties go by row and then by column. `depth_um` is the depth there.

**Things that touch at about the same height count as one item.** Two such boxes get one pick, which may lie on the seam between them.

**To choose `floor_mm`,** capture the empty bin, and take the smallest depth that's clear of the margin, since the floor may be tilted or bowed. Subtract a few millimeters for the camera's noise, but less than the height of your thinnest item. For a floor at 1 m, that might be 990. If it's too large, the floor is listed as an item, and if it's too small, thin items count as floor and their bin looks empty. To check it, upload the empty bin, which should have no items and an `other` of 0.

With a floor, a 640 × 480 scene takes about 60 ms, and the largest takes one to three seconds.

## Filling holes

Depth cameras drop single pixels, and one under the cup makes a point score 0. With `fill_holes=1`, a missing pixel is **filled** if both of these are true of the four pixels that share a side with it:

- Each is clear of the margin, and has a depth in the upload.
- The largest of their depths is less than 5 mm more than the smallest.

Its depth is then the mean of those four, in whole micrometers, rounded down. So two missing pixels side by side stay missing, and so does one at a box's rim.

In Scores and Items, a filled pixel has a depth and isn't missing, so it counts as floor or as part of a surface. The one exception is that it's never tried as a point: a cup may cover filled pixels, but is always centered on a measured one.

**Warning: a real pinhole in an item looks just like a dropped pixel.** It's filled too, so a cup may be sent there with a high score, and fail to seal. Leave the option off for items that are perforated, or may be punctured.

The option works with or without `floor_mm`. It's part of the scene, as the margin is, so sending a scene again with the other value gets `number_reused`. A scene with many holes to fill takes longer, but the largest still takes under a second, or up to about three with a floor.

## What's proved, and what's tested

What's proved holds for every input. What's only tested has been tried on chosen and random cases, many of them with simulated crashes, power losses and disk faults. The numbers are those of the rules in NOTES.md.

| Rule | Proved | Only tested |
|-|-|-|
| A bin shows its newest scene (1) | A bin is never forgotten or taken back to a lower number. A job's ranking and items are kept just when the bin is still waiting for that scene. A reply has all that's stored, in order, or a status that says why it's empty | A job scores its own bin's scene, and a route reads the bin that was asked for |
| Stale and repeated scenes | The store calls a lower number stale, and an accepted number a repeat just when the two scenes have the same hash | Different scenes have different hashes, and the route's early 409 follows the same rule |
| Refusals (1, 5) | Recording one leaves the bin with just that number if it's the highest yet, and otherwise changes nothing | It's recorded before the cell is told, even when memory is full |
| Rankings (2, 3, 4) | A ranking is the best 256 tried points, in order, with none twice. None is on a missing depth or in the margin. Each score follows Scores, strays included, and is from 0 to 1000 | |
| Items (3, 10, 11) | The items come from the ranking's scene. A pick is a tried point that scores above 0, and its whole cup is on one surface, which has no other pick. At most 64 are listed, in order. The areas and counts add up, though only because `other` is what's left | The best 64 are all found, with the right score, area and pick, and each count is right |
| Filling (12) | Pixels are filled just as Filling holes says, and only if that's asked for. No measured depth changes, and a cup over a hole that isn't filled scores 0 | |
| An accepted scene is ranked (5) | Scoring and finding items end without a panic, unless memory runs out | Jobs outlast crashes and are tried again if they fail. The largest scene is ranked even if there was only just room for it, but see Limits for tiny ones |
| A full cell (8) | No cell has over 32 scenes waiting. The store turns a scene away just when its cell is full, going by its own count and total for the cell | That count and total are right, the total stays within the share, and the real memory limit is used |
| Turns (6, 7) | A turn starts the cell's job that has been due longest, and its other bins keep their places. A bin goes to the back at its second turn | Cells get equal turns, and wait at most a round. A ranked bin leaves the line. Bins keep getting rankings under overload, which is tried with one or two cells |
| Events (9) | | Controllers are told of each change |
| Requests and settings | | Tokens, queries, JSON, the other limits, and opening data from older releases |

The proofs about stored data assume that the store library works as it says, and **it isn't proved that a change gets saved.** Those about scenes start from depths in micrometers. Turning a 16-bit float into micrometers is only tested, though on all 65,536 patterns.

To check it all, run `stet prove --thorough` and `stet test --thorough --scripts`. The longest tests of memory are in slow/busy_memory.stet, which has to be run by hand.
