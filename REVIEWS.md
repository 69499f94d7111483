# Reviews

## 2027-01-07, at f55c8f4

**No bug was found.** Four things are for the owner to decide.

### What was tried
- About 21,000 drills from layout files, with 260,000 grids of up to 9 by 9, against a separate model. They mixed small clusters, spares, `--rack-safe`, network faults and time limits. The model checked each repair's inputs, stage and home, rule 8 by trying every choice, the lines about grids, the counts of fragments and of safe grids, the traffic on a sound network, and the exit code.
- About 24,000 `--rack-safe` drills of 100 drawn grids, up to 14 by 14, with failed racks and spares. None panicked or broke rule 10. In 8,900 more, the drawn layout was worked out by failing one node at a time, and rules 10 and 12 were checked against it.
- About 7,800 drills with lines of up to 3,000 fragments, in crowded clusters with hundreds of spares. The slowest took about a second.
- Layout files that are empty, linked or piped, that name a spare, or that have a byte-order mark or control characters. Odd rack names, extreme sizes, seeds and time limits, every disk failed, every message lost, and a full or closed output.

### For the owner to decide
NOTES.md allows the first three, and sets no limit on time. The worst is first.

1. **"Rack-safe" doesn't mean that there's room to rebuild a lost rack.** `--rack-safe --nodes-per-rack 2 --fail-random 0` says that all 100 grids are rack-safe, with no warning. With `--fail r1` in place of `--fail-random 0`, none of the 1,215 lost fragments is restored, as all are short of homes. With 3 nodes in a rack, 528 are. The data is still there in parity, but someone who checks a cluster this way won't learn that it needs more nodes first. Should the report say so?
2. **With `--rack-safe`, adding a spare can make grids less safe.** This is the open question in NOTES.md. The exposed grids are listed, and the exit code is 0.

   | `--rack-safe` with | Rack-safe after | And with `--spare r1` |
   |-|-|-|
   | `--fail r0n0 --fail r0n1 --fail r0n2 --fail r0n3` | 86 | 0 |
   | `--racks 8 --fail r0` | 100 | 63 |
   | `--racks 8 --nodes-per-rack 2 --fail r0n0` | 100 | 77 |
   | README.md's layout file, and `--fail r0n0` | 1 | 0 |

   With `--spare r0`, in the failed disks' own rack, every grid ends up rack-safe in all four. Should safety always come first?
3. **A spare is sometimes passed over when it would have been safe.** `--rack-safe --nodes-per-rack 4 --grids 1 --seed 15 --fail r0n0 --fail r0n3 --fail r3n2 --spare r0 --plan` puts (0,3) on r3n0. The spare, r0n4, ends up with nothing from that row or column, and the grid would be just as rack-safe with (0,3) there. The ticket makes a spare the first choice. It's rare, at 89 of 177,600 grids, and only costs space on the other disks. Is that close enough?
4. **A huge rack-safe grid takes minutes.** `--rack-safe --grids 1 --rows 2000 --columns 2000 --racks 1001 --fragment-size 1 --fail r1` took 258 s, and 16 s without `--rack-safe`. At 1,000 by 1,000 it took 24 s, and at 300 by 300 under a second. It isn't counted as a bug, since a real grid is unlikely to be that large. Would yours be?

## 2027-01-07, at a634ce1

**No bug was found.** This second review looked where the first didn't. Three more things are for the owner to decide.

### What was tried
- Whether the default layout gives the same answers as one drawn cell by cell at random, for 23 pairs of failed disks and for a failed rack in seven clusters. It doesn't: see 1 below.
- Replacing each failed disk with a spare in its own rack, in drawn layouts and in 1.9 million grids from layout files. See 2 below.
- Changing one thing at a time in 1.4 million grids in crowded clusters, where about a quarter are short of homes. A spare never meant fewer repairs. Neither `--rack-safe` nor the spare's rack changed the repairs or their stages, and swapping rows for columns never changed their number.
- Rule 10 at its edge: 40,000 drills of 200 grids, up to 21 by 21, with spares topping racks up to three working nodes. No grid was left exposed or short of homes.
- 78,000 runs that stop a drill at different times, on networks with up to half the messages lost and all of them late or doubled. The plan never changed, more time never undid a repair, and the counts and the exit code agreed.
- Scale: 100,000 grids, 2 million nodes, 1,000 `--fail` or `--spare` options, fragments of 20 MB, `--parallel` from 1 to a million, and `--loss` from 90 to 100. Memory was about what README.md says. The slowest run that finished took 160 s, for 74 million messages. See 3 below for one that didn't.
- A layout file cut short at every byte, in UTF-16, or with bare CRs, comments or no-break spaces, and the program's own output as a layout. Each was refused, unless the cut left a valid layout. Odd forms of the options.

### For the owner to decide
The worst is first.

1. **The default layout is far from evenly random, so a drill's answer depends on the failed disks' numbers.** NOTES.md says only that the layout "is random". But within a grid it follows a pattern, and more grids or other seeds don't average that out. These are the unrecoverable grids among 10,000. The last column is for a `--layout` file in which each cell got a random node that its row and column didn't have yet.

   | Options | With `--grids 10000` | Drawn cell by cell |
   |-|-|-|
   | `--fail r0n0 --fail r2n0` | 706 | 35 |
   | `--fail r0n0 --fail r2n1` | 0 | 26 |
   | `--racks 12 --nodes-per-rack 2 --fail r1` | 0 | 28 |
   | `--racks 20 --nodes-per-rack 20 --fail r1` | 247 | 25 |

   Beside r0n0, 18 of the other 23 disks cost no grid at all, where drawn cell by cell each costs 25 to 49. So someone who tries a pair of disks could conclude that two failures lose nothing. It isn't counted as a bug, since the spec asks for no particular spread, and the report is true of the layout that was drawn. Should the layout be evenly random, or should README.md warn that only `--layout` tells you about your own cluster?
2. **Replacing each failed disk with a spare in its own rack can still leave grids exposed, and put fragments on the old disks.** Giving each spare just what one failed disk had would avoid both. NOTES.md allows it, as fragments choose in the plan's order, but it's the ticket's main use.
   - `--rack-safe --nodes-per-rack 2 --fail r1 --spare r1 --spare r1` goes from 100 rack-safe grids to 94, and 6 of the 1,215 fragments aren't on the spares. The exposed grids are listed, and the exit code is 0. A third spare cures it.
   - `--fail r0n0 --fail r1n0 --spare r0 --spare r1` puts 14 of the 401 fragments on the old disks.
   - With `--layout` and `--rack-safe`, 222 of 1.2 million grids became exposed when two or three disks were replaced, and none when one was.

   Should a like-for-like replacement always bring back the first layout?
3. **A dead network with a high `--parallel` takes minutes, and prints nothing meanwhile.** Every retry of the default 24 hours is simulated. `--loss 100` took 3 s, and 38 s with `--parallel 1000`. `--loss 100 --parallel 10000 --grids 1000 --fragment-size 1` was stopped after 500 s. It isn't counted as a bug, since the report counts those retries, and `--time-limit` cuts them short. Should a drill give up sooner when nothing gets through?
