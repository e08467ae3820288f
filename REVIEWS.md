# Reviews
Bugs that have been fixed and questions that have been settled are taken out. The rest keep their numbers.

## 2027-01-09, of commit 29b5e90
I read the code and its claims, and ran the built server over a real socket. I changed no code.

**Tried with no fault found:** odd questions, reports and map files, the edges of `expired`, `future`, `low` and `suspect`, a wrong key, 40 different reports for one minute at once, a kill and restart, two servers on one data folder, and a folder that's linked, damaged or replaced while in use. 3,700 random maps with embankments, culverts and falls gave the same forecasts when mirrored and turned, but for positions that tie between cells, and two maps where a valley's depth differed by one stretch's fall. I didn't trace those two, and didn't compare the roads. None of 19,000 banks that were drawn along an embankment leaked. A million cells, with 64 reaches and a week of readings, answered in about 40 ms. That map took 43 s to start, or 60 s with `follow_valley`, and README.md's own took 24 s and 31 s here.

**Unless a case says otherwise,** cells are 0.001 wide, the south-west corner is at 25.0, 89.0, and rows are given from the north. `drain_minutes` is 720 and `margin` 0.30. The gauge `up` has a `max_gap_minutes` of 240, and leads to the channel `river` in 600 to 720 minutes with no fall. It read 17.00 every 3 hours from 27 hours ago to 3 hours ago, and reads 22.00 now. The *small map* is one row, `10 20 30`, whose first cell is `river`.

### Bugs, worst first
**2. `road=open` over a low bridge that's 2 m under the river.**
- Input: three rows of `23 23 23 23`. `river` is narrow, with the outline `[[25.0, 89.0021], [25.0, 89.0023], [25.003, 89.0027], [25.003, 89.0025]]`. A road to `School` crosses it at 20 m, as `[[25.0005, 89.0005, 23], [25.0005, 89.002, 20], [25.0005, 89.0028, 20], [25.0005, 89.0035, 23]]`. Ask `WHEN 25.0005 89.0005`.
- Right: `road=cut:7h`. The river is at 22 m where the road is at 20 m, and by NOTES.md any water on the way cuts it. That's the reply if the river is moved 0.0002 east, so that it holds the centre of the bridge's cell.
- Got: `CLEAR age=0m for=10h road=open shelter=School`, with or without `follow_valley`.

**6. A suspect report can wipe out the age of UNKNOWN.**
- Input: the small map, with a `drain_minutes` of 3000. The only readings are 17.00 for 33 hours ago, and 0.00 for 30 hours ago. Restart with a `drain_minutes` of 720, a `lowest_level` of 15.00 and a `highest_level` of 25.00. `WHEN 25.0005 89.0025` gets `UNKNOWN age=33h …`. Report 210.00 for now, and ask again.
- Right: still `age=33h`, as it is without the 0.00. NOTES.md keeps a gauge's last believed reading, however long it sends only suspect ones.
- Got: `UNKNOWN age=unknown readings=missing road=none`.

### For the owner to decide
I saw each of these. They follow from the rules as written, or from limits that are already named, but could hurt someone.

- **A real flood above `highest_level` is understated, and only the report's sender gets a hint.** With ground `10 20 26`, a `highest_level` of 25.00 and a true 27.00, the village is told `depth=5.00m` for 7 m, with no `readings=missing`. The hill, which will be a metre under, gets `CLEAR age=3h for=7h`. Should a suspect reading take away the all-clear at once?
- **Another channel can still hide a flood,** though rule 8 in NOTES.md has no exception. With ground `15 19 15 21`, `river` in the first cell and a branch of it in the third, 60 minutes on and 2.00 lower, the fourth gets CLEAR while the second is under water at 22 m. With `15 19 15 15 18`, and another river's two channels in the third and fourth cells, the first of them fills to 22 m, and the land at 18 m gets CLEAR.
- **Water that runs back up behind an embankment doesn't always err toward a warning,** as README.md and the ticket say. Its upstream times also end the warning sooner. Take the valley of the `follow_valley` ticket, with the second column 24 m high but for 20.50 in row 1, the fourth 18 m high, and a 25 m embankment west of the fourth that's open only in row 6. Thirty hours after one reading of 21.00, row 6 of the fourth column still gets `FLOOD … depth=1.00m`. Row 1, which is as low and has nothing between, gets CLEAR.
- **A report that was refused as `future` can be sent again by anyone who saw it,** once its time comes. One of 17.00 was then saved and renewed CLEAR, and the real 22.00 for that minute got `ERR conflict`.
- **The shortest reply can be a bare CLEAR** while the road is cut, or when the full one has `for=0m`.
- **A gauge needn't have a `lowest_level`,** and without one a dead sensor's 0.00 gives CLEAR.
- **A file that's cut a little short still opens.** With the last 40 bytes of readings cut from the data file, a confirmed 22.00 was dropped as a torn write, with a line in the log, and FLOOD became CLEAR. A grid that's cut inside its last number gives that cell another height.

I didn't try a full disk or a crowd of questions again. The owner has settled both.

## 2027-01-09, a second review, of commit 9c469ce
I looked where the first review didn't, in the built server, and changed no code.

**Tried with no fault found:** time zones, odd spaces, empty and oversized datagrams, and misspelled or repeated map fields. No confirmed reading was lost when the server was killed or stopped 30 times while 8 senders were reporting. Two weeks of readings, one a minute, were saved in 18 s. A million cells with 5,000 roads, 1,000 embankments and 10,000 culverts started in 4 s, and a 50,000-point embankment and road on a coarse grid in 10 s. On 5,000 random maps with roads, no flooded home had an open road, and `follow_valley` with no fall changed no warning, depth or road. Drawing their river as one channel or as three changed no home's warning or depth. It did change the road for some houses on a third of them, mostly ones in the river or its cells. I didn't trace those, and the way from such a house has changed since.

The defaults are the first review's.

### For the owner to decide
I saw each of these. They follow from the rules as written, or from a slip that the server accepts, but could hurt someone.

- **The warning of trapped water can end before the flood has come.** It keeps the upstream times, though rule 4 keeps a crest until it has passed. Take the rows `10 21 21` and `10 19 21` with `follow_valley`. `river` is the first row's first cell, and `low` the second's, 1,440 to 1,800 minutes on and 2.00 lower. `up` has read 17.00 for 60 hours, but for one 22.00. After 27 hours, the south-eastern cell gets `WATCH … ponded=1.00m`. After 30, it gets `CLEAR age=0m for=34h`, while its neighbour gets `FLOOD … arrives=1h-12h`.
- **`for=` can be read as time to leave, but the road may go a day sooner.** In a valley with those stretches, a high house whose road runs upstream got `CLEAR age=3h for=31h road=open`. The next reading gave `road=cut:7h`. Should `road=open` have a time of its own?
- **A house behind an embankment in a narrow river's cell takes the next cell's height, even a hill's.** Take rows of `24 24 19 19`, `river` from 89.0024 to 89.0026, and a 21 m embankment at 89.0023. The river is a metre over it, but `WHEN 25.0015 89.0021`, in a 19 m cell, gets CLEAR.
- **A reading that's sent for the wrong time or gauge can't be withdrawn.** One of 17.00 filled a real gap, and turned UNKNOWN into CLEAR. Correcting it to 0 gets `ERR low`, and correcting it to a suspect level gives a false FLOOD.
- **Two slips in a map are accepted without a word.** A channel whose four corners are given in a Z, and not around its edge, loses half its water, and a flooded place got CLEAR. An embankment that's given as `[longitude, latitude]` lies off the map and is ignored, for a false FLOOD.
