# Reviews

## 2027-01-07, at f55c8f4

**No bug was found.** Four things are for the owner to decide.

### What was tried
- About 21,000 drills from layout files, with 260,000 grids of up to 9 by 9, against a separate model. They mixed small clusters, spares, `--rack-safe`, network faults and time limits. The model checked each repair's inputs, stage and home, rule 8 by trying every choice, the lines about grids, the counts of fragments and of safe grids, the traffic on a sound network, and the exit code.
- About 24,000 `--rack-safe` drills of 100 drawn grids, up to 14 by 14, with failed racks and spares. None panicked or broke rule 10. In 8,900 more, the drawn layout was worked out by failing one node at a time, and rules 10 and 12 were checked against it.
- About 7,800 drills with lines of up to 3,000 fragments, in crowded clusters with hundreds of spares. The slowest took about a second.
- Layout files that are empty, linked or piped, that name a spare, or that have a byte-order mark or control characters. Odd rack names, extreme sizes, seeds and time limits, every disk failed, every message lost, and a full or closed output.

### For the owner to decide
NOTES.md allows the first three, and sets no limit on time. The worst is first.

1. **"Rack-safe" doesn't mean that there's room to rebuild a lost rack.** `--rack-safe --nodes-per-rack 2 --fail-random 0` says that all 100 grids are rack-safe, with no warning. With `--fail r1` in place of `--fail-random 0`, none of the 1,215 lost fragments is restored, as all are short of homes. With 3 nodes in a rack, 528 are. The data is still there in parity, but someone who checks a cluster this way won't learn that it needs more nodes first. Should the report say so?
2. **With `--rack-safe`, adding a spare can make grids less safe.** This is the open question in NOTES.md. The exposed grids are listed, and the exit code is 0.

   | `--rack-safe` with | Rack-safe after | And with `--spare r1` |
   |-|-|-|
   | `--fail r0n0 --fail r0n1 --fail r0n2 --fail r0n3` | 86 | 0 |
   | `--racks 8 --fail r0` | 100 | 63 |
   | `--racks 8 --nodes-per-rack 2 --fail r0n0` | 100 | 77 |
   | README.md's layout file, and `--fail r0n0` | 1 | 0 |

   With `--spare r0`, in the failed disks' own rack, every grid ends up rack-safe in all four. Should safety always come first?
3. **A spare is sometimes passed over when it would have been safe.** `--rack-safe --nodes-per-rack 4 --grids 1 --seed 15 --fail r0n0 --fail r0n3 --fail r3n2 --spare r0 --plan` puts (0,3) on r3n0. The spare, r0n4, ends up with nothing from that row or column, and the grid would be just as rack-safe with (0,3) there. The ticket makes a spare the first choice. It's rare, at 89 of 177,600 grids, and only costs space on the other disks. Is that close enough?
4. **A huge rack-safe grid takes minutes.** `--rack-safe --grids 1 --rows 2000 --columns 2000 --racks 1001 --fragment-size 1 --fail r1` took 258 s, and 16 s without `--rack-safe`. At 1,000 by 1,000 it took 24 s, and at 300 by 300 under a second. It isn't counted as a bug, since a real grid is unlikely to be that large. Would yours be?
