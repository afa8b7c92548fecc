# Notes

## Rules that always hold
1. A matched route follows connected trails. It never hops between switchbacks, and never goes further between two readings than the visitor could have walked at top speed, plus 4 m.
2. The live guess uses no future readings, and nor does an announcement.
3. The walk is split at a reading exactly when none of its trail points can be reached, and the gap is shown. No route is drawn across it.
4. The final route is the best-scoring explanation of each piece of the walk.
5. If the final route disagrees with a live guess, some later reading is shown as overturning it.
6. A place is announced by how far away it is along the trails, so the waterfall isn't announced to someone who is matched to the ridge above it.
7. For as long as the visitor stays at a place, at most one announcement of it counts as right.
8. A park that's too large is refused at once and in little memory, however far apart its corners are.
9. Changing one place's own wait never changes another place's announcements, verdicts or missed visits.
10. Every total is the sum of each walk's own counts, in whatever order the walks are given.
11. After `b`, no listed wait, given to every place, would have fewer faults.
12. A line that `q` prints, put back into the park, gives that place the same own wait, or lack of one.
13. If a reading is on the trails, no point is left out that's at most three times the noise further from it than the nearest.
14. No park opens with one stretch of ground laid twice, on lines exactly along each other.
15. One announcement saves at most one visit.

## Other rules
These are the rules that neither SPEC.md nor README.md gives.

### Matching
- A guess is overturned when the best explanation moves that reading more than 25 m from it, on foot. So near a junction, a guess can hold although the trail's name changes. A later reading can restore an overturned guess, which then counts as held. A split settles all the guesses before it.
- A rival is a nearby point with no better neighbor. Its odds compare the best explanations that end at the listed points, and so they change when all the points are listed.
- Of two equally cheap candidates, the nearer one wins, and then the one that was laid first from the park file.
- Of two equally short ways between points, a leg takes the one with fewer links, and then the one whose link was laid first where they part.

### Announcements
- The visitor arrives at a place on coming within 20 m of it on foot, and leaves as soon as the route goes beyond 45 m, even between two readings. A split in the walk isn't by itself leaving. The guide announces a place once for each visit that it believes in.
- When a reading's wait ends, the guide acts on where the best explanation then puts the visitor at that reading. It acts on each reading once, in order, and never on those that it's still waiting on when the walk ends. On an unevenly spaced walk, one reading can end a wait in seconds for several earlier ones, or for none. `0s` acts on each reading at once, even if readings share a time.
- Announcements that play together come in order of arrival, as the guide believes it: by reading, then along that reading's leg, and then in the file's order. The timeline's ♪ has the color of the first one's verdict.
- A visit includes the readings at which the visitor is still approaching, so an announcement at or about one of those can save it. If the leg to a reading leaves a place and comes back within 45 m, an announcement there plays during the last visit on that leg. One at a reading that's off the trails plays during a visit only if that visit goes on afterward.

### Tuning
- The longest wait is the most readings in any walk, less one. The third tab lists the waits from 0 to 60, or to 8 beyond the highest common wait that has been chosen, but none past the longest wait. Each row has that wait as the common one, with the own waits kept, and only these rows are compared for the star.
- The seconds beside a listed wait go by the walks' total duration and total intervals, rounded down.
- On the fourth tab, `[` does nothing at 0, and `]` does nothing at or beyond the longest wait, so neither then gives the place an own wait. For a wait in seconds, `]` goes by the greatest duration of any walk, from its first reading to its last.
- `f` finds an announcement at the reading where it plays, and a missed visit where the visitor arrives. It pauses there, even if it has come round to the shown reading.
- In the lines that `q` prints, a control character in a name is printed as `?`, unless it's a tab.

### The screen
- Showing another walk with `.` or `,` goes to its first reading and pauses, with the same tab, zoom, waits and selected place. Past either end, they do nothing.
- Of the readings to come, the first tab knows only how many there are, which sets the header, the timeline's scrolling and the longest wait.
- The third tab's panel is up to six columns wider than the first two's, to fit its counts. The fourth's is 53 columns wide, and grows for long names and waits to seven tenths of the screen.
- What doesn't fit is cut off with an ellipsis: a name, a map's title, a wait of more than ten characters counting its `s`, and the sentences below the timeline. Those get two rows, or up to six if they need them.
- The timeline marks a trail with its name's first character, without any marks that combine with it. If that isn't one column wide, it shows the last digit of the trail's number, counting the file's trails from 1.
- Any key closes the help and does nothing else, whatever is held with it. But Ctrl-C quits, and Ctrl-L redraws and Ctrl-Z suspends with the help left open.

### The files
- Readings may share a time, but can't go back in time. Coordinates are rounded to centimeters, and are within 10,000 km of 0,0.
- An own wait is written in digits alone, but for its `s`, and has to fit in 63 bits.
- A junction, or a line that two trails share, takes the name of the trail that comes first in the file.
- A place has to be within 4 m of a trail point. Of those points, it goes on the one whose trail passes nearest, then on the nearest, and then on the first that was laid. So a place under a bridge stays on its own trail, unless it's exactly at the crossing.
- Toward a park's 2,000 km, each straight line's length is rounded down to centimeters.
- Whether two lines lie exactly along each other goes by their rounded corners. So an extra corner that rounds to just off a slanting line makes a separate path, and isn't refused.
- A park is refused for the first of these that it has: a line that can't be read or that takes it past 2,000 km, no trails, a place that's off the trails, and ground that's laid twice. The message gives the earliest line with that fault. For ground that's laid twice, it names that line's trail and the first trail in the file that it lies along, which may be itself.
- A bad file is reported before the screen opens, with exit code 1. A bad command line exits with 2.
