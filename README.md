# Which Trail Was That

A park's offline guide sometimes announces the waterfall while the visitor is on the ridge above it. This terminal program shows the guide's developer why that happens, and helps her choose how long each announcement should wait.

It reads a map of the park's trails and one or more walks, which are lists of noisy position readings. It matches the readings to the trails one at a time, with the Viterbi algorithm. Its best answer so far is the **live guess**, and its answer once the whole walk is known is the **final route**. A later reading can overturn a live guess, so a guide that waits makes fewer wrong announcements, but more late ones.

```
 1 Rivals  2 Routes  3 Waits  4 Places                Reading 18 of 100, at 2:50
╭ Map ──────────────────────────────────╮╭ Explanations ───────────────────────╮
│       ⢀⣀⣀⣀⣀⣀⣀⣀⣀⠤⠤⠤⠤⠜                ⢣ ││Trail            Near Walk Past Odds │
│  ⡰⠉⠉⠉⠉⠁                             ⠘⡄││1 Ridge Trail       3    3  241  73% │
│  ⠱⣀⣀⣀⣀⣀⣀⣀⣀⣀               Old Quarry⢠◆││2 Creek Trail     333    3    8  27% │
│            ⠉⠉⠉⠉⠉⠉⠉⠉⢹                ⡎ ││                                     │
│                     ⡇              ⢰⠁ ││                                     │
│                     ⢣              ⠃  ││                                     │
│                    ⢀⠎                 ││                                     │
│   ⣀⢀⣀⣀⣀⠤⠤⠤⠤⠤⠤⠤⠤⠤⢄⣀●⠁                  ││                                     │
│⠒⠉⠉⠉⠁           ·                      ││                                     │
│ · ·  ·⣀⣀⣀⣀xx⣀x    2⢀⣀⣀⡠⠤⠤⠔⠒⠒⠢⠤⠤⣀⣀     ││3 m from the reading.                │
│⠤⠒⠒⠒⠉⠉⠉      ⠈⠉⠉◆⠉x⠁⠁             ⠉⠉⠑⠒⠒││Walked 4 m from Ridge Trail.         │
│            Waterfall                  ││                                     │
│                            ├────┤ 31 m││Costs add up, and the lowest wins.   │
╰───────────────────────────────────────╯╰─────────────────────────────────────╯
Live     CCCCCRRRRRRRRCCCCR
Now      CCCCRRRRRRRRRRRRRR
Events   ─────────────!───!
Wait 0                 ♪
                          ▲
Overturns 4 guesses, back to reading 14: Ridge Trail, not Creek Trail. The live
guess is Ridge Trail.
←→ step  n/p event  space play  ↑↓ select  [ ] wait  +- zoom  ? help  q quit
```

## A first run
You need a terminal of 80 by 24 or more, with a font that has Braille dots. Build the program, and open the sample park and walk:

    stet build
    tmp/main samples/alder-falls.park samples/ridge.walk

1. Press `n` twice. At reading 15, the guide announces the waterfall.
2. Press `n` again. Reading 18 overturns that guess, as in the picture above: the visitor was on the ridge.
3. Press `3` to compare the waits. With no wait, one announcement is wrong. The star is on a wait of 3 readings, at which none is.
4. Press `4` to see the places, and `b` to give each its best wait. Only the waterfall has to wait.
5. Press `q`. The program quits, and prints a line for each place whose wait you changed:

```
place Waterfall: 188,8 wait 3
place Lookout: 190,170 wait 0
place Old Quarry: 304,90 wait 0
```

The program writes no file. To keep these waits, copy the lines into the park file, where **each one replaces that place's old line**.

To tune your own park, name its file and then as many walks as you have. With no files, the program opens the sample.

    tmp/main my.park walks/*.walk --noise 8 --top-speed 7

`--noise` is how far a reading typically strays, and is 10 m by default. `--top-speed` is the fastest that the visitor can go, and is 9 km/h by default.

## The keys
| Key | What it does |
|-|-|
| ← → Home End, Space | Step through the readings, or play them |
| n, p | Jump to the next or previous overturn, gap or announcement, or on tabs 2 and 3 a missed visit |
| , . | Show the previous or next walk |
| 1 | **Rivals:** the explanations at this reading, using only what was known by then. ↑ ↓ select one, and `a` lists every nearby trail point |
| 2 | **Routes:** each live guess beside the final route |
| 3 | **Waits:** how many announcements are right, wrong, late, again or missed for each common wait, over all the walks. The shown walk's are listed below |
| 4 | **Places:** each place's wait, its Best and its counts, over all the walks |
| [ ] | On tabs 1 to 3, make the common wait fewer or more readings |
| + - | Zoom the map |
| ?, q | Explain the symbols, or quit |

## Tuning each place
A **fault** is a missed visit, or an announcement that's wrong, late or again (see [The verdicts](#the-verdicts)). On the third tab, the star goes to the listed wait with the fewest faults, then the fewest wrong, and then to the shortest.

A place follows the common wait unless it has one of its own. The fourth tab shows a common one in parentheses. A place's **Best** is the listed wait that the star's rule picks from its totals alone, or `-` if it has nothing to count at any of them.

| Key on tab 4 | What it does |
|-|-|
| ↑ ↓ | Select a place |
| [ ] | Give it its own wait, one below or above its present one. A wait in seconds changes by a second |
| c | Return it to the common wait |
| b | Give every place its Best as its own wait, but keep a wait in seconds that has no more faults |
| f | Show its next fault, going on through the later walks and round from the first |

`b` leaves a place whose Best is `-` alone, unless it has a fault at its own wait, in readings or in seconds. Then it returns to the common wait, where it has none.

After `q`, the program prints a line for each place whose own wait, or lack of one, differs from the park file's. A wait in seconds differs from every wait in readings, so `0s` isn't `0`.

## The files
Positions are `X,Y`, in meters east and north. Blank lines and those that start with `#` are skipped. In a park, trails join only where they list the same position, so one can bridge another. A place is the spot on a trail where it should be announced, and its line may end in its own wait: a whole number of readings, or of seconds if an `s` follows it.

    trail Creek Trail: 0,0 50,6 200,8
    trail Ridge Trail: 50,6 68,26 205,32
    place Waterfall: 188,8 wait 3
    place Overlook: 205,32 wait 30s
    place Fork: 50,6

Each trail, place and comment needs its own line. A name may have colons and `#`, but it's refused if a colon is followed, after any spaces or tabs, by text that begins with a position, as in `Stairs: 1,200 steps`.

A wait in seconds suits walks with different rates of readings. It lasts for as many readings as cover that time, so `21s` and `30s` are both 3 readings on a walk with one every 10 seconds. If they're unevenly spaced, it ends at the first reading that's at least that much later, since the guide can't know the walk's average rate in advance. A walk that lasts less than the wait never announces the place. The common wait, the listed waits and Best are always in readings.

Trails that share a stretch have to list the same corners along it, and so does one that doubles back. A park is refused if two straight lines lie exactly along each other for some length, unless they have the same two ends. Lines that are even a centimeter apart are separate paths.

A walk has a reading on each line, with its time in whole seconds. Each walk is matched and judged alone.

    0 1.5,-2
    10 14,3.2

## The scores
Trails have a point every 4 m or less. A reading is off the trails if none is within three times `--noise` (10 m) of it. Otherwise its nearby points are all those that are at most three times the noise further from it than the nearest, and they're its candidates. Each has three costs, and the lowest sum is the live guess.

- **Near** is 50 × (distance from the reading ÷ noise)².
- **Walk** is 200 × distance × the greater of distance and 4 m ÷ reach², where the distance is along the trails from the previous candidate. So a leg that's shorter than 4 m costs its share of a 4 m one. The reach is how far `--top-speed` (9 km/h) goes between the two readings, plus 4 m. Anything further is unreachable.
- **Past** is how far that previous candidate was behind the best one.

The walk is split at a reading that has no reachable candidate, or is off the trails.

## The verdicts
Each announcement is judged by the final route, since a walk file doesn't hold true positions. The visitor is at a place while they're within 45 m of it on foot.

- **Right:** the visitor is at the place when it plays. If that reading is off the trails, they have to be there at the nearest readings on a trail before and after it, and those can be at most 60 seconds apart.
- **Again:** it would be right, but an earlier announcement of that place was, and the visitor hasn't left since.
- **Late:** they aren't there, but were on the leg to the reading that the guide acts on.
- **Wrong:** they weren't there then either.

A visit that isn't announced is **missed**. An announcement stands for one visit at most: the one that it plays during, or else the one that the guide acts on. If the leg to that reading has several, it's the last at which the visitor had arrived by then.

## Limits
**The park**
- A park can have at most 2,000 km of trail in all, counting each straight line as often as it's listed. A larger one is refused, with the line of the trail that takes it past that.
- A spur that starts away from another trail's corners looks joined to it on the map, but isn't. That can move the route to the wrong trail with no gap. To join them, list the spur's first position in both trails.
- A place that's listed twice counts twice, and there's no warning.
- Degrees of longitude and latitude are taken as meters, so convert them first.

**Matching**
- A stray reading far ahead or behind can mislead. If it's near another trail that could have been reached in time, and the visitor's own couldn't, the route is moved to that trail with no gap. A stray that's more than three times the noise closer to another trail than to their own can do that too.
- The top speed limits each leg, with its extra 4 m, and not the whole route. So with a reading each second a route can be 14 km/h faster, and readings that share a time can go any distance.
- Very close corners, such as one every half meter, can list one explanation as several rivals, which skews the odds.
- "No trail is within 3 m" means that no trail *point* is. The points are up to 4 m apart, so the trail itself can be a little nearer, which matters at a very low `--noise`.

**Tuning**
- Time off the trails never ends a visit. If a visitor leaves the trails at a place and comes back there hours later, their return is neither announced nor missed.
- The lines that `q` prints can't be redirected to a file, since the program needs its output to be a terminal. Copy them from the screen. Any other ending, such as Ctrl-C, prints none.

**Time and memory**

A walk of 30,000 readings, a second apart, on 300 km of trails opens in about 1.5 s, and 100 copies of the sample's in 0.5 s. These cost more:
- More walks, since they're all matched before the screen opens. Thirty of that long one take 45 s and 2.5 GB.
- Many different own waits in seconds or beyond the list, since each is tried on every walk. With 200 of them, that walk takes up to 2.5 s.
- More noise, since each candidate is compared with each previous one. The long walk takes about 8 s and 420 MB at `--noise 30`.
- A long way on foot between two readings' points, since all the trails within that distance are searched from each candidate. On that park, two readings that are an hour and 4.3 km apart take 0.3 s, or 8 s and 3.8 GB at `--noise 100`. Beside a trail that joins no other, all that's in reach is searched, which takes 0.3 s even for an hour's rest.
- Close corners, since each is a trail point. Those two readings take 3 s and 1.3 GB with a corner every 1.3 m on all the trails, and 1.5 s and 0.7 GB with that on about half.
- Readings that keep overturning all the earlier ones. If 30,000 of them do, that takes 30 s and 2 GB.
- Many kilometers of trail that lie due north or south of the readings. With all 300 km in one such line, it takes 18 s.

## What's proved, and what's tested
In short, the matcher's rules are proved. A route follows connected trails, the final route is the cheapest, the live guess uses no future readings, and the walk is split exactly when it has to be. A few rules of the announcements and the tuning are proved too, but those proofs take their inputs as given. Reading the files, most of the verdicts' rules, the keys and everything on the screen are only tested. The rest of this section gives each proof with what it leaves out.

The proofs hold for every list of trails, every walk and all settings, whenever the code returns an answer. That it doesn't panic is only tested. Distances are rounded down to centimeters, and costs to whole numbers.

**The network of trail points**
- **Each link lies along a trail.** It joins two consecutive points of a straight line between a trail's corners, which are within a centimeter of that line on each axis. It goes both ways, and is at most 4.03 m long.
- **Trails join just at the positions that they both list.** One that only crosses another, or itself, doesn't join it there.
- **Each trail is connected from end to end,** through all of its corners.

**The matcher**
- **A matched route follows connected trails.** Each leg starts where the last one ended, goes only along links, is no longer than the reach, and ends at one of its own reading's nearby points. So it can't hop between switchbacks. No leg crosses a split. The reach's extra 4 m is allowed on every leg, so a whole route can be faster than the top speed.
- **No nearby point is left out.** If a reading is on the trails, each point that's at most three times the noise further from it than the nearest is a candidate, unless it can't be reached in time.
- **The final route is the cheapest.** In each piece of the walk, no other such route has a lower sum of Near and Walk. The live guess is the end of the cheapest route so far.
- **Cutting a short leg in two saves nothing.** With the same reach, up to 4 m has the same Walk in two legs as in one, but for 1 of rounding.
- **The live guess uses no future readings.** Two walks that begin alike get the same candidates and scores for as long as they're alike.
- **The walk is split exactly when it has to be:** the reading is off the trails, or no route through the piece so far can get to a nearby point in time. Just those readings are reported as gaps.

**While the visitor stays at a place, at most one announcement of it is right.** And one is "again" only if an earlier one was right and the route hasn't left since. The proof takes the route, and which points are within 45 m of each place, as given. That the visitor is there when one is called right, and which are late or wrong, is only tested.

**The star** goes to the wait with the fewest faults, then the fewest wrong, and then to the shortest. The proof takes each row's counts as given. Adding up the places' faults for a row is proved too, but taking each place at the right wait is only tested.

**A wait ends at the first reading that's at least that many readings or seconds later,** or never if the walk has none. Later readings can't change where it ends. On an evenly spaced walk, a wait in seconds lasts for as many readings as cover that time, rounded up. These proofs take as given that the walk's times never go back. That the guide then acts at that reading, and what it announces, is only tested.

**Tuning.** These proofs take as given what each wait announces and misses on each walk, when every place has it. That the keys change the right place's wait, and that a place's row shows the totals for its wait, is only tested.
- **A place's totals are the sum of each walk's own counts,** in whatever order the walks are given.
- **Changing one place's own wait never changes another place's announcements, verdicts or totals.** That it leaves the same visits shown as missed is only tested, and so is the order of announcements.
- **After `b`, no listed wait, given to every place, would have fewer faults.**
- **`b` keeps a wait in seconds unless a listed wait has fewer faults.** The choice for each place is proved, but that `b` gives the place that choice is only tested.

**The park's reader never lays out more than 2,000 km of trail.** That a smaller park is accepted, and that a larger one is refused at the right line and in little memory, is only tested.

The other proofs start after the files and the command line have been read, and stop before the screen. These are only tested:
- Reading the files, which are compared with generated ones, and passing `--noise` and `--top-speed` to the matcher.
- That a park is refused just when it lays ground twice, which is compared with a slow model, that a line which runs on is refused, and the order of the refusals.
- Which trail a point is named after, which point a place is put on, how a tie between candidates or between equally short ways is broken, and the rivals and their odds.
- Overturns, announcements, missed visits and the rest of the verdicts' rules, such as the 60 seconds. Each is compared with a slow model on generated walks.
- That an announcement uses no future readings, and saves at most one visit.
- That one stray to the side, or the next trail's closer corners, doesn't move a walk that has no other noise.
- That a search comes to each point at most once by each of its links, however the corners are spaced.
- Which waits are listed, their seconds, where `[` and `]` stop, and where `f` goes.
- The lines that `q` prints, and that each reads back with the same wait.
- All that's on the screen. That includes showing each gap and each overturn, and drawing no route across a gap.
- That the first tab shows nothing of the future. It's compared, colors and all, with a walk that goes on differently: at every reading of the sample, and on generated walks with various waits.
