# Notes

## What must always hold
1. With travel times unchanged, a higher river never gives me a shallower forecast.
2. My ground floods in the model only when water has a path to it, so an embankment with no way through or around it keeps me dry. No path to my home or my road is overlooked, whether it goes around an embankment, through a sluice, over an open bank or across another river. The exception is a channel that's downstream of the one that the water started from or is in. The water isn't followed into that, so it can hide a flood. Two of README.md's known limits also break this rule today: a low bridge over a narrow river, and a house behind an embankment in a narrow river's cell.
3. Missing readings never give me an all-clear, for my home or my road. A reading is missing if it's overdue, below its gauge's `lowest_level` or suspect, which means above its `highest_level`. So is one between two that still matter and are further apart than their gauge allows.
4. A crest that has passed the gauge is still in my forecast until it has passed me and drained. With `follow_valley`, that's until it has passed my part of the valley. The exceptions are trapped water, and water that runs back up behind an embankment. Both keep the upstream times, so their warnings can end too soon.
5. Even the shortest reply tells me the warning and its age.
6. Nobody without the key can change a reading, and a reading that was confirmed isn't lost in a crash. The exception is a signed report that was refused as `future`, which anyone who saw it can send again once its time comes.
7. Following the valley never gives me CLEAR, or an open road, where I wouldn't have had it without.
8. I'm never told of deeper water than a gauge's `highest_level` could give from that gauge.
9. The walk to my road never crosses a river, even from a position inside an outline. The exception is a bridge, which is any road that's over a fiftieth of a cell into the water, and is reached from either bank. A road that's no further in is reached from its own bank alone.

## Other rules
### Readings
- Times are whole minutes. Two readings of a gauge in the same minute are the same reading.
- Land doesn't dry as the river drops, but after the map's draining time. So a reading counts for its gauge's `max_gap_minutes`, plus the slowest travel time, plus the draining time. After that it may be deleted, and if the gauge has stayed silent, its FLOOD becomes UNKNOWN.
- A nearer gauge doesn't overrule one further up. The highest forecast stands, and flows aren't added where rivers join.
- A reading that couldn't be saved isn't used, however high it is. With a full disk, replies stay CLEAR until that gauge is overdue.
- A saved reading that the map puts below its gauge's `lowest_level` is still kept, so it takes a higher revision to replace it.
- A suspect reading doesn't count for `for=`, or for the age of CLEAR or UNKNOWN, but it does for the ages and times of FLOOD, WATCH and the road. It brings `readings=missing` only if it leaves a gap.
- However long a gauge sends only suspect readings, its last believed one is kept, to give UNKNOWN its age. If a new map leaves it with no believed reading, that's `age=unknown`. So it can be if the map puts just the last one below `lowest_level`, which is a known limit.
- While the clock is earlier than a gauge's newest reading, even a suspect one, that gauge gives no all-clear.

### Datagrams
- A datagram gets no reply if it's over 512 bytes, isn't UTF-8, or doesn't begin with WHEN or LEVEL, in capitals or not.
- A report that's wrong in several ways gets the first of `signature`, `malformed`, `gauge`, `future` or `expired`, `low` and `conflict`.
- Anyone may ask, at any pace, and replies aren't signed or encrypted. Whoever holds the one shared key may report for any gauge.

### Ground and embankments
- Water has to be above a barrier to pass it. It moves between cells that share a side or a corner. A cell is level throughout, so water follows any strip of it that an embankment leaves open. At a corner it needn't top the other two cells' ground, but has to top any embankment that it meets there.
- Without `follow_valley`, the depth is the most that the forecast level could give, and the window is when the river tops the barrier.
- Each piece of an embankment or a road is as high as the lower of its ends. No water goes around an embankment's end that's off the map.
- Positions are rounded to a thousandth of a cell, and the narrowest gap that's left lets through as much as a wide one. But an embankment that ends within that distance of the side of a slanting one is joined to it.
- A position takes the height of the nearest cell on its own side of every embankment, within a cell's width. If an embankment touches the position's own cell, the ground that it stands on counts too, and the lower gives the depth. That's left out behind an embankment in a channel's cell, whose height is the riverbed's, unless there's no other cell to use.

### Culverts
- A culvert's ends are placed as a position is, once for each side if they're on an embankment's line.
- Water that's above a culvert's sill runs into and out of the cells at its ends, however high they are, but not across an embankment there. So a culvert that ends in a ridge's cell opens the ridge at that height. A house in such a cell keeps its own ground.
- A culvert that ends in a channel, or within two thousandths of a cell of its outline, takes water into and out of that channel. A sliver of the outline that an embankment cuts off from the channel's middle doesn't count.

### Channels
- A channel's cells are those whose centres are inside its outline. Where an embankment divides one, only the part that holds the centre is the channel.
- A bank in a channel's cell is as low as the riverbed. So a house there, or one on the foreshore whose nearest cell on its side is the channel's, gets FLOOD at an ordinary level, and water can run along behind an embankment there.
- A channel also floods any other cell that it runs through, once it's above that cell's ground. It also has to top any embankment between the middle of the river and that part of its bank, or within two thousandths of a cell of the bank. So a bank may be drawn a little behind an embankment.
- Water gets into another station's channel from that same ground, or by topping one of the channel's cells. A cell that the outline only runs along the edge of isn't a way in.
- Channels whose outlines touch or overlap, to within two thousandths of a cell, are open to each other there, however high the land is. Water only has to top any embankment between them, and the ground of a cell that one of them fills completely.
- Water in a channel's cell is in that channel, so going on from there into the next is passing straight, as is going by a culvert between them or where their outlines meet. Water that has come out onto the land between them isn't.

### The way to shelter
- The way to shelter is the shortest walk to any road, and then the rest of that road, even if another would stay open longer. Any water on it cuts it, even in a narrow strip between embankments, or on the ground at the house or right beside a raised road.
- The walk goes to the centre of the position's cell, or the nearest on its own bank if a river is in the way, then north, south, east or west from centre to centre, and straight to the road once that's within a cell's width. Where it crosses the bank in a channel's cell, that's taken to be as high as the cell beside it.
- A house that's outside every outline never makes for the centre of a channel's cell. If the nearest centre on its own bank leads to no road, or there's none within a cell's width, it goes straight to a road that's that near, or else straight to the nearest centre within four cells that leads to one.

### With `follow_valley`
- The channel that a cell is beside is measured in cells, from centre to centre, to the nearest cell that a channel runs through, and not just along the edge of. A tie goes to the station that's listed first.
- Where stretches split and rejoin, the water has the least fall and the widest window.
- Where two outlines meet, an embankment is judged by the level in the cell with the nearest open water of the channel that's entered.
- A place has the level and the times of the cell that gives it its ground. If two cells give the same ground, it's the one that the position is in.
- `road=cut:` is the earliest of any part of the way.
- The age of WATCH is that of the newest reading that comes within the margin for either water, even if an older one gives `ponded=`. That lasts only as long as the FLOOD without `follow_valley` would.
- A map is refused if the stretches from a gauge, by way of any channel, fall over 9,500 m in all, even if a branch that misses that channel falls less.
