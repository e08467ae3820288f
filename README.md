# When the Water Reaches Us

This server tells flood volunteers when a river's flood will reach their village, how deep it will be, and when the road to shelter may be cut. A question and its answer are one small UDP datagram each, so they can get through on a failing phone signal.

It carries each gauge's readings downstream, and compares them with the lowest barrier on any path from the river to the place, over or around embankments.

**Use it beside the official warnings.** It's a simple model that hasn't been checked against a real flood. It knows nothing of rain, tides, breaking embankments or water from beyond its map, and it has some [known limits](#known-limits).

## Asking about a place
Send `WHEN`, your latitude and your longitude, such as `WHEN 25.315 89.623`. If no reply comes, send it again. A reply looks like this:

    FLOOD age=20m arrives=7h-11h40m depth=1.25m road=cut:7h shelter=High-School

That says that water will come in between 7 hours and 11 hours 40 minutes, and will be 1.25 m deep. The way to the high school may be cut in 7 hours, and the news is 20 minutes old. Times count from when the reply was sent.

Every reply begins with one of four warnings.

| Warning | What it means |
|-|-|
| `FLOOD` | Water is expected, or is there now. |
| `WATCH` | The river comes close to flooding the place, or would flood it if the water were trapped. |
| `UNKNOWN` | No reading floods the place, but some are missing. **This isn't an all-clear.** |
| `CLEAR` | No reading is missing, and none comes near flooding the place. **The road may still be cut.** |

The age always comes next, and then any other details.

| Detail | What it means |
|-|-|
| `age=20m` | For FLOOD and WATCH, this is the age of the newest reading that raises the warning. Otherwise it's how long the quietest gauge has been silent, or `unknown`. |
| `readings=missing` | The water could be sooner or deeper than is said. |
| `arrives=7h-11h40m` | The water arrives between these times. The first, or both, may be `now`. |
| `depth=1.25m` | The water will be this deep, in metres, at its deepest. |
| `for=7h` | A rise that no gauge has seen yet would take this long to arrive. |
| `road=cut:7h` | Water may be on the way to shelter this soon, or `now`. It has `-or-sooner` if readings are missing. |
| `road=watch`, `road=unknown`, `road=open` | These are WATCH, UNKNOWN and CLEAR for the way to shelter. |
| `road=none` | No road can be reached on foot. |
| `shelter=High-School` | The road leads to this shelter. |
| `ponded=4.99m` | The water could get this deep if it's trapped. This is only sent if the map follows the valley. |
| `error=off-map`, `error=malformed` | The place isn't on the map, or the question couldn't be read. These come with UNKNOWN. |

Write the position in decimal degrees, with decimal points. A comma may stand between the two numbers.

For a shorter reply, add the most bytes that you want, as in `WHEN 25.315 89.623 30`. Details are dropped from the end, but never the warning or its age. Don't put a comma before that number, since `89,0015` may be meant as a longitude, and is refused.

## Try it
The folder example/ has a made-up district, and two clients that need bash, GNU coreutils and openssl. Run these commands from the top of the project. Each `#` line is the reply to the command above it. If the clock's minute changes meanwhile, its times will be a minute out.

    stet build
    export GAUGE_KEY=$(openssl rand -hex 16)
    tmp/main --listen 127.0.0.1:7070 --ground example/ground.asc --map example/map.json --data "$(mktemp -d)" &
    sleep 2

    example/send.sh 7070 "WHEN 25.315 89.623"
    # UNKNOWN age=unknown readings=missing road=unknown shelter=High-School

    for hours in 24 21 18 15 12 9 6 3; do example/report.sh 7070 border "$hours hours ago" 21.00; done >/dev/null
    example/send.sh 7070 "WHEN 25.315 89.623"
    # CLEAR age=3h for=7h road=open shelter=High-School

    example/report.sh 7070 border "20 minutes ago" 23.65 >/dev/null
    example/send.sh 7070 "WHEN 25.315 89.623"
    # FLOOD age=20m arrives=7h-11h40m depth=1.25m road=cut:7h shelter=High-School

    example/send.sh 7070 "WHEN 25.315 89.623 0"
    # FLOOD age=20m

    kill $!

The server knows nothing at first. It then gets a day of low readings, and then a high one. The village's embankment is high enough, but the water goes around its southern end. The three messages that the server logs as it starts are explained under [Running the server](#running-the-server).

## Known limits
The worst come first. Those at the top can give a wrong all-clear.

1. **A low bridge can get `road=open` while it's under water.** That happens where the river is too narrow to hold the centre of the bridge's cell.
2. **Another channel can hide a flood.** Water isn't followed into a channel that's downstream of the one that it started from or is in. So land beyond a lower branch of the same river, or further down a river that it has spilled into, can get CLEAR.
3. **A real flood above a gauge's `highest_level` is told as too shallow,** and only the report's sender gets a hint. Places that only the extra height would flood can stay CLEAR until the gauge is overdue.
4. **With `follow_valley`, two warnings can end too soon,** since they keep the upstream times. The WATCH for trapped water can turn to CLEAR before the flood has come, and water that runs back up behind an embankment is gone from the forecast while it's still there.
5. **A house behind an embankment, in a narrow river's cell, takes the next cell's height.** If that's a hill, the house gets CLEAR though the river is over the embankment.
6. **`for=` isn't the time that's left to leave.** It says nothing of the road, and one that runs upstream can be cut a day sooner.
7. **The shortest reply can be a bare CLEAR** while the road is cut, or when the full reply has `for=0m`.
8. **A dead sensor's 0.00 gives CLEAR** if its gauge has no `lowest_level`, and the server doesn't insist on one.
9. **A reading that's sent for the wrong time or gauge can't be withdrawn.** It can fill a real gap and so turn UNKNOWN into CLEAR, and all that can be done is to correct its level.
10. **A report that was refused as `future` can be sent again by anyone who saw it,** once its time comes. It's then saved, and the real reading for that minute gets `ERR conflict`.
11. **Two slips in a map are accepted without a word.** A channel whose corners are given in a Z, and not around its edge, loses half its water, which can give a wrong CLEAR. An embankment that's given as `[longitude, latitude]` lies off the map and is ignored, which can give a wrong FLOOD.
12. **A file that's cut a little short can still open.** After a crash, a data file that has lost its end loses its newest readings, with just a line in the log. A grid that's cut inside its last number gives that cell another height.
13. **A road that's over a fiftieth of a cell into the water is taken for a bridge.** People on the far bank are then sent to it, though it may only run along this one.
14. **A house on a pocket of bank can get `road=none`** though there's a road on its side of the river. That happens if no road is within a cell's width, and no centre of land that leads to one is in sight within four cells.
15. **A channel that's drawn across an embankment, even slightly, can take water past it,** which gives a wrong FLOOD.
16. **A suspect report can turn the age of UNKNOWN into `age=unknown`.** That happens if the gauge has long been silent, and a new map has put its last reading below `lowest_level`.

## Supplying readings
Send `LEVEL gauge time metres revision signature`, as example/report.sh does.
- The time is in RFC 3339, such as `2027-01-09T17:00:00+06:00`.
- The level has at most two decimal places.
- The revision is 0, or a higher number to correct a reading.
- The signature is the HMAC-SHA-256, in hex, of all that comes before its space, under GAUGE_KEY.

**Repeat a report until there's a reply.** Sending one twice or late does no harm. Reports share their port with questions, so a crowd of questions can push them out, just when they matter most. On the largest map with 64 channels, 2,000 questions a second pushed out about 7 reports in 10.

| Reply | What it means |
|-|-|
| `OK gauge time` | The reading is on disk. |
| `OK gauge time suspect` | It's on disk, but is above the gauge's `highest_level`. **Check it,** and if it's wrong, send the right one with a higher revision. |
| `ERR signature` | The signature is wrong. |
| `ERR malformed` | The report couldn't be read. |
| `ERR gauge` | That gauge isn't on the map. |
| `ERR future`, `ERR expired` | Its time hasn't come yet, or is too old to matter. |
| `ERR low` | It's below the gauge's `lowest_level`. Even a correction is refused for that. |
| `ERR conflict` | That minute already has another reading, so this one needs a higher revision. |
| `ERR unsaved` | It couldn't be written to disk, so try again. |

A gauge that's silent, or has a gap in its readings, takes the all-clear from every place that its water has any path to. A gap matters until late readings fill it, or its water would have passed and drained. So a new server needs that much history before it says CLEAR.

## Running the server
    GAUGE_KEY=SECRET tmp/main --listen HOST:PORT --ground FILE --map FILE [--data FOLDER]

GAUGE_KEY is a secret of at least 16 bytes, which is shared with those who send readings. The readings are kept in the folder that `--data` names, which is data by default. Restart the server after changing the ground or the map.

The server prints `listening on` and its address when it's ready. A first start also logs three messages, and none of them is a failure.

| Message | What it means |
|-|-|
| `app: WARNING: the data folder has no store` | There are no saved readings yet. On later starts, set `DATA_THERE=1`, so that a mistyped or missing folder stops the server and doesn't start it empty. |
| `journal: state wasn't in data` | The server has created an empty file for the readings. |
| `backup: the server doesn't know of any backup` | Nothing is known to copy the readings off this machine. This comes at every start until `BACKUP_SENT` is set, either to the folder of a backup's receipts, or to `none` if you can do without one. |

| Exit code | What it means |
|-|-|
| 0 | It was told to stop, by SIGTERM or Ctrl-C. |
| 1 | Something else failed. For example, the port is in use. |
| 2 | An option, GAUGE_KEY, the ground or the map is wrong, or `DATA_THERE=1` found no data. The log says which. |
| 3 | Another server is using the data folder. |
| 4 | The saved data is damaged. |
| 101, 102, 143 | Stet's runtime ended it, because of a bug, a lack of memory, or a stop that interrupted a write. |

If you write a client, use a new socket for each question, so that a late reply isn't taken for the next one's. So that forged requests can't be used to swamp someone, a reply is kept to three times its request's size, counting 28 bytes of headers on each. To make room for a long shelter name, pad the question with spaces.

## Making a map
`--ground` is an ESRI ASCII grid in degrees, with no holes and up to a million cells. `--map` is JSON, like example/map.json. Positions are `[latitude, longitude]`, and all heights and readings are in metres above one datum.

| Field | What it holds |
|-|-|
| `drain_minutes` | Water stays on the land for this long after the river drops. |
| `margin` | The river has to come this near to a flood, in metres, for a WATCH. |
| `follow_valley` | If this is `true`, a flood gets lower and later as it goes down the valley. It's `false` if it's left out. |
| `stations` | These are up to 64 named points on the rivers, from upstream down. Each may have a `gauge` and a `channel`. |
| `stretches` | Each is the river `from` one station `to` another, with its `fastest_minutes`, its `slowest_minutes`, and the `fall` of its surface. |
| `embankments` | Each has a `crest`, which is a line of `[latitude, longitude, height]`. |
| `culverts` | Each is a sluice, a pipe or a narrow canal, `from` one position `to` another, with the height of its `sill`. |
| `roads` | Each has a `surface`, which is a line like a crest, and ends at its `shelter`. |

### Gauges
A gauge's readings are missing if they're more than `max_gap_minutes` apart. Keep that under twice the usual interval, so that one lost reading is noticed. The server won't start if a gauge's water gets to no channel, at its own station or down the stretches.

**Give every gauge a `lowest_level`,** a little below the lowest that its river ever falls. Otherwise a dead sensor's 0.00 or -99.99 is believed, and gives CLEAR. A report below that level is refused, and a saved reading counts as missing for as long as the map puts it below.

A gauge may also have a `highest_level`, which can't be below its `lowest_level`. Decimal points slip, and without one, 236.5 for 23.65 floods every hill. A reading above `highest_level` is suspect, and one that's exactly at it isn't. It's saved, and its sender is told. It counts as missing, so it fills no gap and doesn't renew a CLEAR. But the river may really be that high, so until it's corrected or has drained, **it still warns as a reading of exactly `highest_level` would,** and no deeper. Saved readings are judged by the map in use, so the level can be changed at any restart.

**Choose a level that the river could never reach,** such as a metre or two above its record flood, and not its danger level. If it's too low, a real flood above it is told as too shallow, and places that only the extra height would flood get no FLOOD. They can even stay CLEAR until the gauge is overdue. So if a suspect reading turns out to be right, raise the level and restart at once. If it's too high, a mistyped reading warns more places, of deeper water.

### Channels
A station that's on the map has a `channel`, which outlines its part of the river from bank to bank. It may be narrower than a cell, but has to hold at least one cell's centre. Keep it on the river's side of the embankments.

Water gets into another station's channel whenever it gets into any ground that the channel runs through. It keeps its own river's level and times, fills that whole channel, and goes on over its banks or into the next channel. So a big flood crosses a khal, which is a creek or a canal, or backs up a tributary, and its gauges have to be heard from before the land there is CLEAR. Draw a tributary's channel right up to the river's, so that they're joined even through a high bank. But a channel that's drawn across an embankment, even slightly, can take water past it. So where a khal has a sluice, end its channel at the embankment, and give the sluice as a culvert that ends in the khal or on that line.

**The way down a river is by the stretches alone,** with their fall and their time. Water never enters a channel that's downstream, by one or more stretches, of the one that it started from. Nor does it pass straight from any channel into one that's downstream of that. So a flood that spills into another river isn't followed down that river to its next channel. Places there are warned only if the water can also get to them another way, or once that river's own gauges read high.

### Embankments, culverts and roads
Leave a gap in an embankment for a breach. Any gap counts, so run an embankment right into the high ground or the embankment that it ends against.

Water that's above a culvert's sill gets into any channel that an end is in, wherever in the channel that is. **An end that's on an embankment's line opens on both sides of it,** at the sill. That's within two thousandths of a cell, north to south and east to west, which is about 20 cm if cells are 0.001 wide. An end that's further from the line opens on its own side alone.

Give a road on an embankment the crest's own positions, since one that's drawn on the river's side is reached through the water there.

### Following the valley
Without `follow_valley`, a flood keeps the level and the times of the channel that it left, however far it spreads. **Turn it on if your land slopes with its river,** and the river is drawn as several channels with stretches between them. Otherwise places far downstream are told of water that's much too deep and too soon. The water falls in steps, one for each channel, so shorter channels give a truer slope. It can be changed at any restart, and saved readings are kept.

With it on, each cell is beside the nearest of the channel that the water left and the channels downstream of that. There the water is lower by the stretches' fall to that channel, and later by their times, whichever way it came. That level decides whether it gets over the ground, an embankment or a sill into the cell, and gives `FLOOD`, `arrives=` and `depth=`. Those times also decide `for=`, how long a crest stays, and how long a gap matters. Each part of the way to shelter is judged in its own cell, so a road upstream can be cut before the home floods.

Water that's trapped behind something can still rise to the level that it left the river at, so the answer without `follow_valley` stays as a worst case. A place or a road that only that would flood, or come near, gets `WATCH` or `road=watch`. If it would flood the place, `ponded=` gives its depth, unless that's no more than `depth=`. It comes last, so a short reply drops it first. `FLOOD … depth=1.00m … ponded=3.00m` means a metre if the water can run on down the valley, and up to three if it can't.

**Time spent crossing the plain away from the river still isn't counted, and water that cuts across a bend may come sooner than is said.**

Water that gets behind an embankment far downstream, and then runs back up behind it, is told at the upstream level and times. So it's told as deeper and sooner than it could be, but its warning also ends too soon.

### Size
On a million cells with 4 channels, the server took 2 s and 240 MB to start, and answered about 20,000 questions a second. With 64 channels, each with a gauge that's read every 15 minutes, that was 16 s, 830 MB and 300 a second.

With `follow_valley`, and a road down the whole valley, 4 channels took 2 s and 370 MB, and answered about 7,000 questions a second. For 64 channels it was about 20 s, 1.6 GB and 150 a second, or 50 a second with a stretch between every two. 64 rivers side by side took 1.9 GB. Those times are on four cores. On one, the slowest of these maps took 40 s to start.

Banks that run along embankments take longer. With a bank, its embankment and a road on that of 50,000 points each, a million cells took 5 s to start. On 10,000 cells, where those points crowd together, it took 50 s, and a question from beside the river took 9 ms.

## What's proved
`stet prove` checks these rules for every input.

The forecast is proved from what the server has worked out about a place: its ground, its gauges' travel times, and its *barriers*, which are the levels that water has to top to get there. Working those out from the map is mostly only tested. **So it isn't proved that the right places flood, or that `road=open` means a dry way to shelter.** The known limits include faults in both.

These rules hold for as long as the map stays the same. A place's gauges are those whose water has any path to it. A suspect reading warns as one of `highest_level` would, and otherwise counts as missing, so a real flood above that level is deeper and wider than is told.

**The forecast.** With `follow_valley`, this is for the water as it falls down the valley, and the next list adds trapped water.
- Higher readings, or more of them, never take away a `FLOOD` or make it shallower.
- A place gets `FLOOD` exactly when a reading that hasn't yet drained tops both its barrier and its ground. The depth is the greatest that such a reading gives.
- The window opens at the soonest that such a reading's water could come, counting from the reading before it at the fastest travel. It closes when the first of them must have come, at the slowest.
- A place is `CLEAR`, or a road `open`, exactly when no reading that hasn't drained comes within the margin, and none of its gauges has a gap that still matters or a reading that's ahead of the clock. Two readings that are more than `max_gap_minutes` apart leave a gap, even if it's by one minute, and it matters until the later one's water would have passed and drained.
- `for=` ends exactly when a rise that no gauge has seen yet could first arrive. Whatever the gauges read next, no later `FLOOD` arrives sooner, unless older readings are corrected or filled in. It promises nothing about the road, or about trapped water.
- An all-clear is as old as its quietest gauge, and a warning as old as the newest reading that raises it.
- A suspect reading never gives `CLEAR` or an open road where there was none, even if it replaces another reading.
- No depth, ponded or not, is more than the `highest_level` of a gauge that floods the place could give.

**Following the valley.**
- A place is `CLEAR`, or a road `open`, exactly when it's safe from both the falling water and trapped water. So turning it on never gives a new all-clear.
- A place that isn't flooded is to be watched exactly when either water comes within the margin. That warning is as old as the newest reading that does so.
- The ponded depth is the depth without `follow_valley`, and is worked out exactly when that's deeper than the forecast. A higher river never lowers the greater of the two.

**From the map to a place.** Each of these steps is proved alone. Reading the map, finding where water can step from cell to cell or from channel to channel, and handing each step's results to the next are only tested.
- Each stretch carries the water of every gauge above it, with a window that's wide enough, and no more fall than it has. That the window is no wider, and the fall no less, is only tested.
- The search for a barrier finds exactly the lowest on any path from the river.
- A flood goes on from each channel that it fills, but never into one that's downstream of where it started. For water that falls down the valley, that's only tested, and so are its fall and its times in each cell.
- Once water is found to have a path to a home or its way to shelter, its gauge is never left out, or given a higher barrier or another gauge's travel times. With `follow_valley`, the times are those for the home's own ground, and for each part of the way. That a barrier isn't too low is only tested.
- Each gauge is judged by its own `max_gap_minutes` and `highest_level`, and by just those of its own saved readings that aren't below its `lowest_level`.
- A way to shelter always counts the ground at the house, however near or high the road is. Whether there's a way, where it goes, and that it crosses no river are only tested.

**Replies.** Their wording is mostly only tested. That includes telling `WATCH` from `UNKNOWN`, working out the hours and minutes that are shown, and adding the details after the age, or the word `suspect`.
- However short a reply to a question has to be, it begins with a warning and an age. It says `FLOOD` or `CLEAR` exactly when that place's forecast does.
- It never says `CLEAR` while one of the place's gauges is overdue, whatever that has sent from below its `lowest_level` or above its `highest_level`.
- `arrives=`, `depth=` and `for=` are made from the forecast's own figures.

**Readings.**
- A reading is saved only if its signature is right and it isn't below its gauge's `lowest_level`. It's confirmed only after the store has taken it.
- A wrong signature always gets `ERR signature`. The key is read only by the code that checks its length or a signature.
- A report that's saved is found to be suspect exactly when it's above its gauge's `highest_level`.
- Saving a reading removes only the one that it corrects, and those of its gauge that are too old to flood any place or to fill a gap that matters.

The proofs take the store's library on trust, and don't show that a reply is always sent. Indexes and arithmetic that aren't proved safe are checked at run time. If such a check fails, the datagram gets no reply, or the server doesn't start.

## What's only tested
`stet test --scripts` tries these on examples and random maps, so a fault could have been missed.

- **That no low path around an embankment is overlooked, and none is made up.** Each cell is split exactly into the patches that its embankments keep apart. Those are compared with a separate model, on random embankments that bend, cross, touch and overlap.
- **That water gets through culverts, and out of rivers that are narrower than a cell.** Both are tried on random maps, including sluices from anywhere in a river to anywhere in a khal, and ones that end on an embankment.
- **That a river floods its open banks, whatever stands on the other side,** and that an embankment along its edge holds until it's topped. Both are tried on random winding rivers.
- **That a flood gets into just the channels that it should.** It's compared with pouring water over random maps of four channels, and tried on winding khals and on narrow channels that join in high ground.
- **That a flood follows the valley.** Each place's level and times are compared with pouring water over random maps with falls, culverts and four channels, and the nearest channel with measuring to every cell. Embankments and narrow channels are tried on examples, and on random maps with no fall, where following the valley has to change nothing.
- **That the walk to a road counts all the ground that it crosses, and crosses no river.** It's tried on random raised roads, roads on embankments and winding rivers, with houses and roads right by their banks.
- **The whole server, from the map to the reply.** It's compared with a model that forecasts from every reading ever sent, on random rivers with several unlike gauges and channels, late, lost, too low and suspect readings, and power failures, with and without `follow_valley`. That model's map is one row of cells, with no embankments.
- **That maps, questions and reports are read rightly,** and that a position gets the right ground. These are tried on examples.
- **That a wrong map is refused,** such as one where a gauge's water gets to no channel, or its `highest_level` is below its `lowest_level`.
- **That a valid report is accepted, and that a confirmed reading survives a crash.** The server is tried with simulated crashes and power failures.
