# Notes

## Open questions
SPEC.md is a short brief. These are the choices that its owner is likeliest to want changed.

- **Who supplies the readings?** Whoever holds one shared key, in signed datagrams. Anyone may ask for a forecast.
- **How long is water taken to stay?** The brief doesn't say, and land doesn't dry as the river drops. So a high reading goes on counting for a draining time that the map sets.
- **Should water lose height or time as it crosses land?** Here it loses neither, and no embankment ever breaks. So the depth is the most that the forecast level could give, and the arrival window is when the river tops the barrier.

## What must always hold
1. With travel times unchanged, a higher river never gives me a shallower forecast.
2. My ground floods in the model only when water has a path to it, and a low path around an embankment is never overlooked.
3. Missing readings never give me an all-clear, for my home or for my road.
4. A crest that has passed the gauge is still in my forecast until it has passed me and drained.
5. Even the shortest reply tells me the warning and its age.
6. Nobody without the key can change a reading, and a reading that was confirmed isn't lost in a crash.
