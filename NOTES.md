# Notes

## Open questions
None.

## Rules that always hold
1. A matched route follows connected trails. It never hops between switchbacks, and never goes further between two readings than the visitor could have walked at top speed, plus 4 m.
2. The live guess uses no future readings, and nor does an announcement.
3. The walk is split at a reading exactly when none of its trail points can be reached, and the gap is shown. No route is drawn across it.
4. The final route is the best-scoring explanation of each piece of the walk.
5. If the final route disagrees with a live guess, some later reading is shown as overturning it.
6. A place is announced by how far away it is along the trails, so the waterfall isn't announced to someone who is matched to the ridge above it.
7. For as long as the visitor stays at a place, at most one announcement of it counts as right.
8. A park that's too large is refused at once and in little memory, however far apart its corners are.
9. Changing one place's own wait never changes another place's announcements, verdicts or missed visits.
10. Every total is the sum of each walk's own counts, in whatever order the walks are given.
11. After `b`, no listed wait, given to every place, would have fewer faults.
12. A line that `q` prints, put back into the park, gives that place the same own wait, or lack of one.
13. If a reading is on the trails, no point is left out that's at most three times the noise further from it than the nearest.
14. No park opens with one stretch of ground laid twice, on lines exactly along each other.
15. One announcement saves at most one visit.

## Other rules
- The top speed limits each leg, with its extra 4 m, and not the whole route. So with a reading each second a route can be 14 km/h faster, and readings that share a time can go any distance.
- One reading with no trail nearby is enough to split the walk.
- A guess is overturned when the best explanation moves that reading more than 25 m from it, on foot. So near a junction, a guess can hold although the trail's name changes.
- A later reading can restore an overturned guess, which then counts as held. A split settles all the guesses before it.
- A rival is a nearby point with no better neighbor. Its odds compare the best explanations that end at the listed points, and so they change when all the points are listed.
- Of two equally cheap candidates, the nearer one wins, and then the one that was laid first from the park file.
- Of two equally short ways between points, a leg takes the one with fewer links, and then the one whose link was laid first where they part.
- The visitor arrives at a place on coming within 20 m of it on foot, and leaves as soon as the route goes beyond 45 m, even between two readings. The guide announces it once for each visit that it believes in. A reading that's off the trails doesn't end a visit.
- The common wait, the listed waits and Best are in readings. Only an own wait can be in seconds, and it too ends at a reading, since only a new reading can change a guess.
- With a wait of N, the guide acts on where the best explanation puts the visitor N readings ago. It never acts on the last N readings of a walk, so a walk that's too short for a place's wait never announces it, and its visits are missed.
- A wait in seconds ends at the first reading that's at least that much later. So on an unevenly spaced walk, one reading can end the wait for several earlier ones, or for none. The guide acts on each of them once, in order, by the best explanation at that time. `0s` acts on each reading at once, even if readings share a time.
- Announcements that play together come in order of arrival, as the guide believes it: by reading, then along that reading's leg, and then in the file's order.
- Announcements are judged against the final route, since a walk file doesn't hold true positions.
- By the final route, an announcement is right if the visitor is within 45 m of the place on foot when it plays. Otherwise it's late if they were that close on the leg to the reading that the guide acts on, and wrong if they weren't.
- At a reading that's off the trails, an announcement is right if the nearest readings on a trail before and after it both exist, are at most 60 seconds apart, and both have the visitor within 45 m of the place on foot. Otherwise it's late or wrong, as above. The reading is still shown as a gap.
- An announcement that would be right is "again" if an earlier one of that place was right, and the final route hasn't gone beyond 45 m of it since that one played, even between two readings. A gap isn't by itself leaving. A late or wrong announcement doesn't make a later one "again".
- A visit is missed unless an announcement of that place saves it. One that plays during a visit saves only that visit. Any other saves the visit that includes the reading that it acts on, even if the visitor is still approaching. If that reading's leg has several visits, it saves only the last at which the visitor had arrived by that reading.
- If the leg to a reading leaves a place and comes back within 45 m, an announcement there counts as playing during the last visit on that leg. One at a reading that's off the trails plays during a visit only if that visit goes on afterward.
- The starred wait has the fewest wrong, late, again and missed together, then the fewest wrong, and then is the shortest. Only the listed waits are compared, each as the common wait with the own waits kept. A place's Best goes by the same rule, on its own totals.
- The longest wait is the most readings in any walk, less one. The list has the waits from 0 to 60, or to 8 beyond the highest common wait that has been chosen, but none past the longest wait. Own waits never lengthen it.
- A wait's seconds go by the walks' total duration and total intervals, rounded down.
- Showing another walk with `.` or `,` goes to its first reading and pauses. The tab, zoom, waits and selected place stay. Past either end, they do nothing.
- On the fourth tab, `[` does nothing at 0, and `]` does nothing at or beyond the longest wait, so neither then gives the place an own wait. For a wait in seconds, `]` goes by the greatest duration of any walk, from its first reading to its last.
- `b` keeps a wait in seconds at which the place has no more faults than at its Best, even if more of them are wrong.
- `b` leaves a place whose Best is `-` alone, unless it has a fault at its own wait, of either kind. Then it returns to the common wait.
- `f` finds an announcement at the reading where it plays, and a missed visit where the visitor arrives. It pauses there, even if it has come round to the shown reading.
- An own wait in a park file is written in digits alone, with an `s` after them for seconds, and has to fit in 63 bits.
- In the lines that `q` prints, a control character in a name is printed as `?`, unless it's a tab.
- Of the readings to come, the first tab knows only how many there are, which sets the header, the timeline's scrolling and the longest wait.
- The third tab's panel is up to six columns wider than the others, to fit its counts, so its map is narrower.
- The fourth tab's panel is 53 columns wide, and grows for long names and waits to seven tenths of the screen. A name or a map's title that still doesn't fit is cut off with an ellipsis, and so is a wait of more than ten characters, counting its `s`.
- The sentences below the timeline get two rows, or up to six if they need them. Any more are cut off, with an ellipsis.
- The timeline marks a trail with its name's first character, without any marks that combine with it. If that isn't one column wide, it shows the last digit of the trail's number, counting the file's trails from 1.
- If several announcements play at one reading, the timeline's ♪ has the color of the first one's verdict.
- Any key closes the help and does nothing else, whatever is held with it. But Ctrl-C still quits, and Ctrl-L redraws and Ctrl-Z suspends with the help left open.
- A junction, or a line that two trails share, takes the name of the trail that comes first in the file.
- A place has to be within 4 m of a trail point. Of those points, it goes on the one whose trail passes nearest, then on the nearest, and then on the first that was laid. So a place under a bridge stays on its own trail, unless it's exactly at the crossing.
- Readings may share a time, but can't go back in time. Coordinates are rounded to centimeters, and are within 10,000 km of 0,0.
- Toward a park's 2,000 km, each straight line's length is rounded down to centimeters.
- A park that lays ground twice is refused at the earliest line of the file that makes it so, and only if nothing else is wrong with the park. The message names that line's trail, and the first trail in the file that it lies along, which may be itself.
- Whether two lines lie exactly along each other goes by their rounded corners. So an extra corner that rounds to just off a slanting line makes a separate path, and isn't refused.
- A bad file is reported before the screen opens, with exit code 1. A bad command line exits with 2.
