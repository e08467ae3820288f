# When the Water Reaches Us

A UDP server that turns upstream river readings into a village's expected flood time and depth. It carries each reading downstream, and compares it with the lowest barrier on any path from the river to the place, over or around embankments. A question and its answer are one small datagram each.

It's a simple model that hasn't been checked against a real flood. It knows nothing of rain, tides, breaking embankments or water from beyond its map, so use it beside the official warnings.

## Try it
Build it with `stet build`, and start it on the made-up district in example/. The example's clients need bash, GNU coreutils and openssl.

    export GAUGE_KEY=$(openssl rand -hex 16)
    tmp/main --listen 127.0.0.1:7070 --ground example/ground.asc --map example/map.json &
    sleep 1

    example/send.sh 7070 "WHEN 25.315 89.623"
    # UNKNOWN age=unknown readings=missing road=unknown shelter=High-School

    for hours in 24 21 18 15 12 9 6 3; do example/report.sh 7070 border "$hours hours ago" 21.00; done
    example/send.sh 7070 "WHEN 25.315 89.623"
    # CLEAR age=3h for=7h road=open shelter=High-School

    example/report.sh 7070 border "20 minutes ago" 23.65
    example/send.sh 7070 "WHEN 25.315 89.623"
    # FLOOD age=20m arrives=7h-11h40m depth=1.25m road=cut:7h shelter=High-School

    example/send.sh 7070 "WHEN 25.315 89.623 0"
    # FLOOD age=20m

The village's embankment is high enough, but the water goes around its southern end. Readings are kept in the folder that `--data` names, which is data by default.

## Asking
Send `WHEN latitude longitude`, in decimal degrees. If no reply comes, send it again. Use a new socket for each question, so that a late reply isn't taken for the next one's. Times in a reply count from when it was sent.

| The reply | Means |
|-|-|
| `FLOOD` | Water is expected, or is there now. |
| `WATCH` | The river comes within the map's margin of flooding the place. |
| `UNKNOWN` | No reading floods the place, but some are missing. **This isn't an all-clear.** |
| `CLEAR` | No reading is missing, and none comes near flooding the place. |
| `age=20m` | For FLOOD and WATCH, the age of the newest reading that raises the warning. Otherwise, how long the quietest gauge has been silent, or `unknown`. |
| `readings=missing` | The water could be sooner or deeper than is said. |
| `arrives=7h-11h40m` | The arrival window. Its start, or all of it, may be `now`. |
| `depth=1.25m` | The depth in metres, at its deepest. |
| `for=7h` | How long it would take a rise that no gauge has seen yet to arrive. |
| `road=cut:7h` | The earliest that water may be on the way to shelter. It has `-or-sooner` if readings are missing. The others are `cut:now`, `watch`, `unknown`, `open`, and `none` if no road can be reached. |
| `shelter=High-School` | Where that road leads. |
| `error=off-map` | With UNKNOWN. The other is `error=malformed`. |

Add a number to the question to limit the reply to that many bytes. Details are dropped from the end, but never the warning or its age. So that forged requests can't be used to swamp someone, a reply is also kept to three times its request's size, counting 28 bytes of headers on each. To make room for a long shelter name, pad the question with spaces.

## Supplying readings
Send `LEVEL gauge time metres revision signature`. The time is RFC 3339, and the level has at most two decimal places. The revision is 0, or a higher number to correct a reading. The signature is the HMAC-SHA-256, in hex, of all that comes before its space, under GAUGE_KEY. Sending a reading twice or late does no harm, so repeat it until there's a reply.

The reply is `OK gauge time` once the reading is on disk. Otherwise it's `ERR` and one of `signature`, `malformed`, `gauge` (not on the map), `future`, `expired` (too old to matter), `conflict` (it needs a higher revision) or `unsaved` (try again).

## The map
`--ground` is an ESRI ASCII grid in degrees, with no holes and up to a million cells. `--map` is JSON, like example/map.json. Positions are `[latitude, longitude]`, and all heights and readings are in metres above one datum. Restart the server after changing either file.

| Field | Holds |
|-|-|
| `drain_minutes` | How long water stays on the land after the river drops. |
| `margin` | How near to a flood, in metres, the river has to come for a WATCH. |
| `stations` | Up to 64 named points on the rivers, from upstream down. One may have a `gauge`, whose readings are missing if they're more than `max_gap_minutes` apart. Keep that under twice the usual interval, so that one lost reading is noticed. One that's on the map has a `channel`, which outlines its part of the river from bank to bank. |
| `stretches` | The river `from` one station `to` another, with its `fastest_minutes`, its `slowest_minutes`, and the `fall` of its surface. |
| `embankments` | Each `crest` is a line of `[latitude, longitude, height]`. Leave a gap for a breach. |
| `culverts` | Sluices, pipes and narrow canals, `from` one position `to` another, with the height of their `sill`. |
| `roads` | Each `surface` is a line like a crest, which ends at the road's `shelter`. |

On a million cells with 4 reaches, the server took 2 s and 240 MB to start, and answered about 20,000 questions a second. With 64 reaches, each with a gauge that's read every 15 minutes, that was 16 s, 770 MB and 300 a second.

## What's proved
- With travel times unchanged, higher readings, or more of them, never take away a flood warning or make it shallower.
- Given the links between cells, the barrier that's found for a cell is exactly the lowest on any path from the river.
- Given a place's barriers and travel times, a flood is forecast exactly when a reading that hasn't yet drained tops both the barrier and the ground. The depth is the greatest that such a reading gives, and the window opens and closes no later than that of any such reading.
- Given the same, the all-clear comes exactly when no reading comes within the margin, and each of the place's gauges has no gap in all the time whose water could still matter, and no reading that's ahead of the clock. Only that outlook is worded `CLEAR`, or `open` for a road.
- However short a reply to a question has to be, it begins with the warning and the age.

The rest is only tested, partly against slow models that pour water over small maps. That includes reading the map, making links from its ground and embankments, adding up travel times, placing a position, finding the way to shelter, and passing all of those to the proved parts. It also includes how early the window opens, the figures in a reply's words, signatures, and that confirmed readings survive a crash.
