# Notes

## Open questions about the spec
- **Do the parity fragments have parity?** The spec gives each row and column a parity fragment. Those fragments make up a row and a column of their own, so we give them one too, which they share, in the corner. It lets a lost parity fragment be rebuilt in either direction.
- **Can a disk fail during the rebuild?** The spec plans "after disks fail", so here they all fail before the planning, and from then on only the network is faulty.
- **Can the network damage a message?** We take it that the transport's checksum turns a damaged message into a lost one. Messages are lost, duplicated, delayed and reordered, but never altered.
- **Should a large drill be refused?** The spec sets no limits, so only a drill that no machine could hold is refused, which is one of more than 2^48 bytes or nodes. A smaller one that doesn't fit runs out of memory, and one with tens of thousands of racks can take minutes to plan. The alternative is a stated limit on each.
- **Should a repeated request wait longer each time?** The spec wants to spare busy links, but says nothing about retries, so they come at a fixed interval. With `--late 100`, that sends six times the planned bytes between racks, and `--loss 100` repeats every order for the whole time limit. Backing off would send less, but finish later when messages are really lost.

## Rules that must always hold
1. A rebuilt fragment matches the original byte for byte, even when a helper's message arrives twice.
2. A repair starts only when all its inputs exist.
3. No node is given two fragments from the same row or column.
4. A grid is called unrecoverable only if no order of row and column repairs would bring it back.
5. Nothing is reported as restored unless it's on a working disk.
6. On a network with no faults, a repair sends at most one piece out of each rack.
7. A fragment on a working disk is never lost or moved, and a drill is complete only if every fragment is on a working disk.
8. A fragment that's ready for repair goes without a home only if no choice of homes would fit it in with those that are repaired. So a grid is short of homes only if there's no way to house all that parity can reach.

## Other rules
- A failed disk takes its node out of service. It's given no new fragments.
- Parity fragments are rebuilt like any other, and count toward the bytes lost and restored.
- An unrecoverable grid still gets every repair that's possible in it.
- The first layout is random, and keeps a line's fragments on different nodes, but not in different racks. So losing a rack can make grids unrecoverable. A cluster with fewer nodes than the longest line is refused.
- A repair is planned in the earliest stage that it can be, even if waiting would open a cheaper line.
- In a small cluster, the planner reserves a home for each repair that its neighbors could otherwise leave with none. Among the other nodes, it prefers the fewest pieces between racks, the least loaded rack link, and the node that has been given the least.
- A fragment with no allowed home stays lost, and so does any that needs it. They're reported as "short of homes", and not as unrecoverable. That can't happen with as many working nodes as a row and a column have cells between them, which is 13 by default. Where fragments compete for too few homes, the earlier stage wins, and then the earlier row and column.
- The coordinator is in no rack and never fails, but its messages suffer the same faults.
- A message takes 1 to 10 ms, and a late one up to a second more. Links have no limit on bandwidth. An unanswered request is repeated every 100 ms or so, until the time limit. Repairs that haven't been stored by then are reported as "out of time".
- Traffic counts the bytes of each piece that a node sends, even if it's lost, and not the network's own duplicates. Other messages count as no bytes. A link's traffic is what enters and leaves its rack. Each copy of a duplicated message can count as late.
- The network's faults never change the data, the layout, the failures or the plan that a seed gives.
