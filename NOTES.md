# Notes

## Open questions
- Which comes first for a position inside an outline: that its answer stays as it was, or rule 13? Its walk may go by a centre on land, and from there it could cross the river to a road on the far bank's line. Rule 13 comes first, so on such a map it gets that land's new way, as a house there does.

## What must always hold
1. With travel times unchanged, a higher river never gives me a shallower forecast.
2. My ground floods in the model only when water has a path to it, and a low path around an embankment is never overlooked.
3. Missing readings never give me an all-clear, for my home or for my road. Nor do readings that still matter and are further apart than their gauge allows.
4. A crest that has passed the gauge is still in my forecast until it has passed me and drained. With `follow_valley`, that's until it has passed my part of the valley.
5. Even the shortest reply tells me the warning and its age.
6. Nobody without the key can change a reading, and a reading that was confirmed isn't lost in a crash.
7. A reading below its gauge's lowest level never helps to give me an all-clear.
8. If water has a path to my home or my road, another river lying across that path never hides it.
9. Following the valley never gives me CLEAR, or an open road, where I wouldn't have had it without.
10. A suspect reading, which is one above its gauge's `highest_level`, never helps to give me an all-clear, for my home or my road.
11. I'm never told of deeper water than a gauge's `highest_level` could give from that gauge.
12. If the river can get to my home through a sluice or over an open bank, I'm warned, and an embankment with no way through or around it still keeps me dry.
13. The walk from my house to its road never crosses a river.

## Other rules
- Times are whole minutes. Two readings of a gauge in the same minute are the same reading.
- Land doesn't dry as the river drops, but after the map's draining time. So a reading counts for its gauge's `max_gap_minutes`, plus the slowest travel time, plus the draining time. After that it may be deleted, and if the gauge has stayed silent, its FLOOD becomes UNKNOWN.
- A gap takes away the all-clear until its water would have passed and drained, or until late readings fill it. A new server needs that much history too.
- The window opens at the reading before the first high one, plus the fastest travel time, since the river may have risen at any time between them. It closes at the first high one, plus the slowest.
- CLEAR is sent even when unseen water could already have come. It then has `for=0m`, which the shortest reply drops.
- A nearer gauge doesn't overrule one further up. The highest forecast stands, flows aren't added where rivers join, and one silent gauge takes the all-clear from every place that its water has any path to.
- The warning is about the place alone, so the shortest reply can be CLEAR while the road is cut.
- A reading that couldn't be saved isn't used, however high it is. With a full disk, replies stay CLEAR until that gauge is overdue.
- A saved reading that the map puts below its gauge's `lowest_level` is still kept, so it takes a higher revision to replace it.
- A suspect reading fills no gap, and doesn't count for `for=`, or for the age of CLEAR or UNKNOWN. It brings `readings=missing` only if it leaves a gap, so a place that `highest_level` doesn't come near stays CLEAR until the gauge is overdue.
- For FLOOD, WATCH and the road, and for their ages, times and depths, a suspect reading counts as one of exactly `highest_level`.
- However long a gauge sends only suspect readings, its last believed one is kept, to give UNKNOWN its age. If a new map leaves it with no believed reading, that's `age=unknown`.
- A suspect report with a higher revision replaces the saved reading, like any other correction.
- A report that's wrong in several ways gets the first of `signature`, `malformed`, `gauge`, `future` or `expired`, `low` and `conflict`.
- While the clock is earlier than a gauge's newest reading, even a suspect one, that gauge gives no all-clear.
- Water has to be above a barrier to pass it. It moves between cells that share a side or a corner. A cell is level throughout, so water follows any strip of it that an embankment leaves open. At a corner it needn't top the other two cells' ground, but has to top any embankment that it meets there.
- No embankment ever breaks, and without `follow_valley`, water loses neither height nor time as it crosses land. So the depth is the most that the forecast level could give, and the window is when the river tops the barrier.
- The narrowest gap in an embankment lets through as much as a wide one.
- Water that's above a culvert's sill runs into and out of the cells at its ends, however high they are, but not across an embankment there. So a culvert that ends in a ridge's cell opens the ridge at that height. A house in such a cell keeps its own ground.
- A culvert that ends in a channel, or within two thousandths of a cell of its outline, takes water into and out of that channel. A sliver of the outline that an embankment cuts off from the channel's middle doesn't count.
- A channel's cells are those whose centres are inside its outline. Where an embankment divides one, only the part that holds the centre is the channel.
- A bank in a channel's cell is as low as the riverbed. So a house there, or one on the foreshore whose nearest cell on its side is the channel's, gets FLOOD at an ordinary level, and water can run along behind an embankment there.
- A channel also floods any other cell that it runs through, once it's above that cell's ground. It also has to top any embankment between the middle of the river and that part of its bank, or within two thousandths of a cell of the bank. So a bank may be drawn a little behind an embankment.
- Water gets into another station's channel from that same ground, or by topping one of the channel's cells. A cell that the outline only runs along the edge of isn't a way in.
- Channels whose outlines touch or overlap, to within two thousandths of a cell, are open to each other there, however high the land is. Water only has to top any embankment between them, and the ground of a cell that one of them fills completely.
- Water in a channel's cell is in that channel, so going on from there into the next is passing straight, as is going by a culvert between them or where their outlines meet. Water that has come out onto the land between them isn't.
- Each piece of an embankment or a road is as high as the lower of its ends. No water goes around an embankment's end that's off the map.
- Positions are rounded to a thousandth of a cell, and any gap that's left lets water through. But an embankment that ends within that distance of the side of a slanting one is joined to it.
- A position takes the height of the nearest cell on its own side of every embankment, within a cell's width. If an embankment touches the position's own cell, the ground that it stands on counts too, and the lower gives the depth. That's left out behind an embankment in a channel's cell, whose height is the riverbed's, unless there's no other cell to use. A culvert's ends are placed in the same way, once for each side if they're on an embankment's line.
- The way to shelter is the shortest walk to any road, without crossing a channel, and then the rest of that road, even if another would stay open longer. Any water on it cuts it, even in a narrow strip between embankments, or on the ground at the house or right beside a raised road.
- The walk goes to the centre of the position's cell, or the nearest on its own bank if a river is in the way, then north, south, east or west from centre to centre, and straight to the road once that's within a cell's width. Where it crosses the bank in a channel's cell, that's taken to be as high as the cell beside it.
- A house that's outside every outline never makes for the centre of a channel's cell. If the nearest centre on its own bank leads to no road, or there's none within a cell's width, it goes straight to a road that's that near, or else straight to the nearest centre within four cells that leads to one.
- A road that's drawn along a bank, or up to a fiftieth of a cell into the water, is reached from that bank alone. Further out it's a bridge, which is reached from either.
- A datagram gets no reply if it's over 512 bytes, isn't UTF-8, or doesn't begin with WHEN or LEVEL, in capitals or not.
- Reports and questions share one port, and nobody's pace is limited. Whoever holds the one shared key may report for any gauge, and anyone may ask.
- Replies aren't signed or encrypted.

## Other rules with `follow_valley`
- For the water that starts from one channel, each cell is beside the nearest of that channel and those downstream of it. That's measured in cells, from centre to centre, to the nearest cell that a channel runs through, and not just along the edge of. A tie goes to the station that's listed first.
- In each cell, the water is lower and later by the stretches from its own channel to the one that the cell is beside, whichever way it came. Where stretches split and rejoin, that's the least fall and the widest window.
- Each step over ground, an embankment or a sill is judged by the level in the cell that it enters. Where two outlines meet, that's the cell with the nearest open water of the channel that's entered.
- A place has the level and the times of the cell that gives it its ground. If two cells give the same ground, it's the one that the position is in. Those times also decide `for=`, how long a crest stays, and how long a gap matters.
- Each part of the way to shelter is judged in its own cell, and `road=cut:` is the earliest of them.
- A place that doesn't get FLOOD gets WATCH if the lowered water comes within the margin, or if it would get FLOOD or WATCH without `follow_valley`. So does a road. The age is that of the newest reading that comes within the margin either way, even if an older one gives `ponded=`.
- `ponded=` is the depth without `follow_valley`, and lasts only as long as that FLOOD would. It's left out when it's no more than `depth=`.
- A map is refused if the stretches from a gauge, by way of any channel, fall over 9,500 m in all, even if a branch that misses that channel falls less.
