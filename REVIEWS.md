# Reviews

## 2027-01-07, after waits in seconds
I drove the built program on a terminal, and found two bugs. Both need a trail whose corners are close together, as a recorded GPS track's are. I found none in the waits in seconds.

**Tried, and found right:** runs from each of the ticket's cases 1 to 7; odd waits (`+5`, `30ss`, `007s`, and either side of 63 bits); CRLF, a byte order mark, and control characters in names; a folder, an empty file and swapped files; screens from 1 by 1 to 300 by 100. In 120 runs of random keys, on even and uneven walks with gaps, I pasted back the lines that `q` printed and reversed the walks' order. The fourth tab was the same each time.

### Bug 1: two readings take 94 s and 11 GB if only some trails have close corners
This prints a park with 300 km of trails in a rough grid. Each trail has a corner about every so many meters, chosen from the arguments. The trails lie in the same places whatever those are.

    import math, random, sys
    r = random.Random(1)
    J = [[(100*i + r.randint(-30, 30), 100*j + r.randint(-30, 30)) for j in range(40)] for i in range(40)]
    for i in range(40):
        for name, line in ("Row", [column[i] for column in J]), ("Column", J[i]):
            step, at = r.choice([float(a) for a in sys.argv[1:]]), [line[0]]
            for (a, b), (c, d) in zip(line, line[1:]):
                n = max(1, round(math.dist((a, b), (c, d)) / step))
                at += [(a + (c-a)*k/n, b + (d-b)*k/n) for k in range(1, n + 1)]
            print(f"trail {name} {i}:", *("%.2f,%.2f" % p for p in at))

The walk is 4.3 km on foot in an hour, as when a phone's GPS is off for a while. The settings are the defaults.

    0 77,117
    3600 2521,2520

| Arguments | Corners | Time to open | Memory |
|-|-|-|-|
| `1000` | only at junctions | 0.5 s | 156 MB |
| `1.3` | every 1.3 m on all trails | 5 s | 1.3 GB |
| `1.3 1000` | every 1.3 m on some | **94 s** | **11 GB** |

**Right:** the third should open in seconds, since it has fewer trail points than the second. README.md gives 0.05 s for an hour's walk on a park of this size, and doesn't list the corners' spacing among the things that cost more.

**Seen:** nothing is shown for 94 s, and then the route is as long as in the other two. Three other random choices of which trails have close corners took 17 to 37 s, and 3 to 5.5 GB. With the arguments `1 2 5 1000` and one more short trail that joins no other, it hadn't opened after 120 s and 11 GB. An hour's rest beside that short trail passed 12 GB, where I stopped it. Mixed parks of 20 by 20 junctions took about 2 s.

### Bug 2: close corners list one explanation as several rivals, which reverses the odds
The walk is `0 100,11`, `10 111,10` and `20 127,11`. Press End.

    trail Creek: 0,0 200,0
    trail Ridge: 0,20 200,20

That park lists Ridge at 60% and Creek at 40%. Now write the same straight Creek with a corner every half meter: `0,0 0.5,0 1,0` and so on to `200,0`.

**Right:** the same two rivals, at about the same odds. The trails haven't moved, Ridge is still the cheapest, and the help calls this list "the distinct rivals".

**Seen:** Ridge 33%, Creek 23%, Creek 22% and Creek 22%. The three Creek rows are about a meter apart, and together make the creek twice as likely as the live guess. Of 25 such walks, 9 listed Creek more than once. On another walk, corners 1 or 2 m apart didn't do it. This keeps to the letter of NOTES.md's "no better neighbor", and the live guess is still right.

### For the owner to decide
Each of these was seen. The park is the ticket's p.park.
- **On an unevenly spaced walk, seconds don't go by the walk's rate,** as NOTES.md's open question says. Take Waterfall at `30s`, and `0 100,0; 1 100,0; 2 100,0; 3 100,0; 120 200,0`. The average rate makes that 1 reading, which would be right. The program announces it at 2:00, late. The average would use future readings, so I'd keep this.
- **A printed line that's added to the park, with the old one left in, makes two places.** With `place Waterfall: 100,0 wait 3` added, a.walk counts 2 right for its one visit, and the old Waterfall still has its 2 again. There's no warning, and README.md says only to "paste in" the line.
- **A comment at the end of a line can move a place.** `place Waterfall: 100,0 # was: 200,0` is read as a place at 200,0, named `Waterfall: 100,0 # was`. A comment with no colon is refused.
- **The tuning is easy to lose.** Ctrl-C prints none of it, and `> changes.txt` is refused with "there's no terminal to read keys from or to draw on".
- **Time off the trails never ends a visit.** On `0 100,0; 60 100,500; 7200 100,500; 7260 100,0`, the visitor is 500 m away for two hours. Their return isn't announced, and isn't counted as missed.
- **Readings that share a time can go any distance.** 101 of them, all at second 0 and spread along the 400 m of Creek, are matched with no gap.

## 2027-01-08, a second look at the same code
I looked at whether the matcher's answers are sensible on walks whose true route is known, which the last review didn't. I found three more bugs, numbered on from its two, which are still open. Bugs 3 and 4 keep to the letter of README.md's scores, so no claim or slow model catches them. Counts are in the order right, wrong, late, again, missed.

**Tried, and found right:**
- 300 random parks with junctions, each with one to three walks, against a separate model of README.md's and NOTES.md's rules. They had strays, jumps, uneven times, both kinds of own wait, and various noises and speeds. Every live guess's and final route's trail, gap, overturn, total, star and Best on the screen agreed.
- Files through links and a named pipe, a file name that isn't UTF-8, and parks in Latin-1 and UTF-16, which are refused.
- Page Up and Down, Esc, pasted keys, resizing and the help while playing, `NO_COLOR`, and closing the terminal.
- 5,000 places, a garden with 2,000 close together, a plaza of paths 4 m apart, and a whole day spent standing still. Each opened within 3 s. 3,000 walks took 13 s.

### Bug 3: one stray reading moves the whole walk to the wrong trail, with no gap
    trail Creek: 0,0 400,0
    trail Ridge: 0,20 400,20
    place Waterfall: 200,0

The walk has 29 readings, 10 s apart, and the settings are the defaults. All are exactly on Creek, but for one that's 31 m north of it:

    for i in range(29): print(10 * i, f"{14 * i},{31 if i == 21 else 0}")

**Right:** the route keeps to Creek, perhaps with a gap at the stray, and Waterfall has 1 0 0 0 0. That's what the program says if the stray is a little better or much worse. By its own scores, the Ridge explanation is over 4,000 behind when the stray comes, and being 31 m from a reading would cost 480.

| The stray is north by | Final route | Waterfall | Best |
|-|-|-|-|
| 29 m | Creek | 1 0 0 0 0 | 0 |
| **31 or 49 m** | **Ridge, at all 29 readings** | **0 1 0 0 0** | **8** |
| 51 m | Creek, with a gap | 1 0 0 0 0 | 0 |

**Seen:** "Overturns 21 guesses, back to reading 1: Ridge, not Creek." The live guess then stays on Ridge to the end, though every later reading is exactly on Creek. A correct announcement is called wrong, and `4bq` prints `place Waterfall: 200,0 wait 8`. With the stray at `i == 8`, Waterfall is neither announced nor counted as missed. Joining the trails at both ends doesn't help. The sample's park does it too, for a walk along Creek Trail with one reading 32 m north of it at x = 112.

Ordinary noise is enough. I made 100 walks along Creek, at 1.4 m/s with a reading each second and Gaussian noise of 10 m on each axis. Of the 36 that had such a stray, the final route passed the waterfall on Ridge in 1 with the trails 20 m apart, 6 at 10 m, and 20 at 5 m. Of the other 64, it did in 0, 0 and 3.

### Bug 4: a walk with no noise at all is matched to the next trail, if that has closer corners
    trail Creek: 0,0 400,0
    trail Ridge: 0,5 2,5 4,5 and so on, every 2 m, to 400,5
    place Waterfall: 200,0

The walk has a reading each second, exactly on Creek: `0 0,0`, `1 2,0` and so on to `200 400,0`.

**Right:** Creek, and 1 0 0 0 0, as when the same straight Ridge is written `0,5 400,5`.

**Seen:** the final route is Ridge at all 201 readings, and the last lists Ridge at 100% and Creek at 0%. Waterfall has 0 0 0 0 0. Corners 1, 1.5 or 5 m apart also put the route on Ridge, and so does a Ridge that's 10 m away at `--noise 20`, or 15 m at `--noise 30`. Unlike bug 2, this changes the route and the verdicts. It didn't happen with readings 10 s apart, and on 20 noisy walks the corners made little difference.

### Bug 5, a small one: "no trail is within 3 m" of a reading that's 2.5 m from one
The park is `trail Creek: 0,0 400,0`, and the walk is `0 96,0`, `1 98,2.5` and `2 100,0`, with `--noise 1`.

**Right:** no gap at reading 2, or else a true reason for it. **Seen:** "Gap: no trail is within 3 m, so the walk is split." It's only the trail's points that are further than that.

### For the owner to decide
Each of these was seen, and none gives a warning.
- **Two trails that share a stretch become separate paths if one lists an extra corner on it.** Take `trail Creek: 0,0 400,0`, `trail Loop: 0,0 150,0 400,0 400,200` and Waterfall at `200,0`. A walk exactly along that line, 14 m every 10 s, goes right over the waterfall, which is neither announced nor missed. Twenty noisy ones give 5 8 0 3 1 and a Best of 15. Without `150,0`, they give 20 0 0 0 0 and a Best of 0. README.md does say that trails join only where they list the same position, but this is easy to write by accident, and the map shows one line. I'd join them, or warn.
- **A spur that starts in the middle of another trail's line isn't joined to it.** With `trail Spur: 200,0 200,200` off that Creek, a visitor who turns there gets a gap three readings later. The map shows a junction.
- **A missing line break loses a trail.** `trail Creek: 0,0 400,0trail Ridge: 0,20 200,20`, as `cat` makes of two files if the first has no final newline, is read as Ridge alone under a long name. So are two trails' lines that end in a bare CR.
- **Longitude and latitude are accepted as meters.** Two trails a kilometer apart are then a centimeter apart, and a reading exactly on one gives it 50%.
