# Reviews

## 2027-01-07, after waits in seconds
I drove the built program on a terminal, and found two bugs. Both need a trail whose corners are close together, as a recorded GPS track's are. I found none in the waits in seconds.

**Tried, and found right:** runs from each of the ticket's cases 1 to 7; odd waits (`+5`, `30ss`, `007s`, and either side of 63 bits); CRLF, a byte order mark, and control characters in names; a folder, an empty file and swapped files; screens from 1 by 1 to 300 by 100. In 120 runs of random keys, on even and uneven walks with gaps, I pasted back the lines that `q` printed and reversed the walks' order. The fourth tab was the same each time.

### Bug 1: two readings take 94 s and 11 GB if only some trails have close corners
This prints a park with 300 km of trails in a rough grid. Each trail has a corner about every so many meters, chosen from the arguments. The trails lie in the same places whatever those are.

    import math, random, sys
    r = random.Random(1)
    J = [[(100*i + r.randint(-30, 30), 100*j + r.randint(-30, 30)) for j in range(40)] for i in range(40)]
    for i in range(40):
        for name, line in ("Row", [column[i] for column in J]), ("Column", J[i]):
            step, at = r.choice([float(a) for a in sys.argv[1:]]), [line[0]]
            for (a, b), (c, d) in zip(line, line[1:]):
                n = max(1, round(math.dist((a, b), (c, d)) / step))
                at += [(a + (c-a)*k/n, b + (d-b)*k/n) for k in range(1, n + 1)]
            print(f"trail {name} {i}:", *("%.2f,%.2f" % p for p in at))

The walk is 4.3 km on foot in an hour, as when a phone's GPS is off for a while. The settings are the defaults.

    0 77,117
    3600 2521,2520

| Arguments | Corners | Time to open | Memory |
|-|-|-|-|
| `1000` | only at junctions | 0.5 s | 156 MB |
| `1.3` | every 1.3 m on all trails | 5 s | 1.3 GB |
| `1.3 1000` | every 1.3 m on some | **94 s** | **11 GB** |

**Right:** the third should open in seconds, since it has fewer trail points than the second. README.md gives 0.05 s for an hour's walk on a park of this size, and doesn't list the corners' spacing among the things that cost more.

**Seen:** nothing is shown for 94 s, and then the route is as long as in the other two. Three other random choices of which trails have close corners took 17 to 37 s, and 3 to 5.5 GB. With the arguments `1 2 5 1000` and one more short trail that joins no other, it hadn't opened after 120 s and 11 GB. An hour's rest beside that short trail passed 12 GB, where I stopped it. Mixed parks of 20 by 20 junctions took about 2 s.

### Bug 2: close corners list one explanation as several rivals, which reverses the odds
The walk is `0 100,11`, `10 111,10` and `20 127,11`. Press End.

    trail Creek: 0,0 200,0
    trail Ridge: 0,20 200,20

That park lists Ridge at 60% and Creek at 40%. Now write the same straight Creek with a corner every half meter: `0,0 0.5,0 1,0` and so on to `200,0`.

**Right:** the same two rivals, at about the same odds. The trails haven't moved, Ridge is still the cheapest, and the help calls this list "the distinct rivals".

**Seen:** Ridge 33%, Creek 23%, Creek 22% and Creek 22%. The three Creek rows are about a meter apart, and together make the creek twice as likely as the live guess. Of 25 such walks, 9 listed Creek more than once. On another walk, corners 1 or 2 m apart didn't do it. This keeps to the letter of NOTES.md's "no better neighbor", and the live guess is still right.

### For the owner to decide
Each of these was seen. The park is the ticket's p.park.
- **On an unevenly spaced walk, seconds don't go by the walk's rate,** as NOTES.md's open question says. Take Waterfall at `30s`, and `0 100,0; 1 100,0; 2 100,0; 3 100,0; 120 200,0`. The average rate makes that 1 reading, which would be right. The program announces it at 2:00, late. The average would use future readings, so I'd keep this.
- **A printed line that's added to the park, with the old one left in, makes two places.** With `place Waterfall: 100,0 wait 3` added, a.walk counts 2 right for its one visit, and the old Waterfall still has its 2 again. There's no warning, and README.md says only to "paste in" the line.
- **A comment at the end of a line can move a place.** `place Waterfall: 100,0 # was: 200,0` is read as a place at 200,0, named `Waterfall: 100,0 # was`. A comment with no colon is refused.
- **The tuning is easy to lose.** Ctrl-C prints none of it, and `> changes.txt` is refused with "there's no terminal to read keys from or to draw on".
- **Time off the trails never ends a visit.** On `0 100,0; 60 100,500; 7200 100,500; 7260 100,0`, the visitor is 500 m away for two hours. Their return isn't announced, and isn't counted as missed.
- **Readings that share a time can go any distance.** 101 of them, all at second 0 and spread along the 400 m of Creek, are matched with no gap.
