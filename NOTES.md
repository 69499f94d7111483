# Notes

## Open questions about the spec
None.

## Rules that must always hold
1. A rebuilt fragment matches the original byte for byte, even when a helper's message arrives twice.
2. A repair starts only when all its inputs exist.
3. No node is given two fragments from the same row or column.
4. A grid is called unrecoverable only if no order of row and column repairs would bring it back.
5. Nothing is reported as restored unless it's on a working disk.
6. On a network with no faults, a repair sends at most one piece out of each rack.
7. A fragment on a working disk is never lost or moved, and a drill is complete only if every fragment is on a working disk.
8. A fragment that's ready for repair goes without a home only if no choice of homes would fit it in with those that are repaired. So a grid is short of homes only if there's no way to house all that parity can reach. That's so with `--rack-safe` and `--spare` too.
9. A grid is counted as rack-safe exactly when it is, by what's really on the disks. It's *exposed* to a rack if it isn't unrecoverable, but would be if that rack were lost too, and *rack-safe* if it's neither unrecoverable nor exposed to any rack.
10. A grid that `--rack-safe` draws survives the loss of any one rack. If every rack still has three working nodes, counting spares, it's rack-safe again once it's wholly restored.
11. No repair is dropped or put off for safety.
12. Spares never change the first layout, or which disks fail.
13. A spare holds nothing but rebuilt fragments, and "on spares" counts just what's really on the spares.
14. The default layout favors no disk, and no pair of disks. Over many grids, any set of failed disks costs about as many as any other of that size. That's so for `--rack-safe` with one node in each rack too.
15. With `--rack-safe`, spares never leave a grid exposed that the same drill without `--spare` would have wholly restored and left rack-safe, given time to finish.
16. When every failed disk is replaced in its own rack, a rack-safe grid is rack-safe again once it's restored, with all its rebuilt fragments on spares.

## Other rules
- The parity row and the parity column share a parity fragment of their own, in the corner.
- Disks fail only before the planning. From then on, only the network is faulty.
- Messages are lost, duplicated, delayed and reordered. A damaged one counts as lost.
- A drill is refused for its size only if it has more than 2^48 bytes or nodes.
- A failed disk takes its node out of service. It's given no new fragments.
- Parity fragments are rebuilt like any other, and count toward the bytes lost and restored.
- An unrecoverable grid still gets every repair that's possible in it.
- Without `--layout` or `--rack-safe`, the first layout is drawn cell by cell at random, and keeps a line's fragments on different nodes, but not in different racks. So losing a rack can make grids unrecoverable. A cluster with fewer nodes than the longest line is refused.
- A layout that `--rack-safe` draws varies from grid to grid, and favors no single rack or node. A rack holds at most two fragments of a line, and its nodes' shares of a grid differ by at most one.
- With one node in each rack, `--rack-safe` still takes as many nodes as the longest line. If a cluster is short of both racks and nodes, the refusal names the racks.
- Exposure is about parity alone. A grid that would only be short of homes after losing a rack isn't exposed to it.
- A layout file names each node just as the report does, so `r01n0` is refused. Its lines may end in CR LF, and one with only spaces and tabs is blank. The first fault is the one that's reported, and a grid's height is judged after its rows.
- A repair is planned in the earliest stage that it can be, even if waiting would open a cheaper line.
- In a small cluster, the planner reserves a home for each repair that its neighbors could otherwise leave with none. Among the other nodes, it prefers the fewest pieces between racks, the least loaded rack link, and the node that has been given the least.
- With `--rack-safe`, a safe rack, a spare and the fragment's former rack come before those preferences, in that order. A reservation gives way to a safer home, unless the other repairs couldn't all be housed without that node.
- `--spare` names a rack just as the report does, so `r01` is refused. The order of the options doesn't matter. Spares don't count toward `--fail-random`, or toward the nodes that a first layout takes.
- A fragment that has a stand-in goes there, even in a grid that's unrecoverable. It's rebuilt from the line that sends less between racks, and from its row on a tie. The preferences are for grids without stand-ins.
- Without `--rack-safe`, a spare comes before all those preferences, and they then choose among the spares. Fragments choose in the plan's order, so an earlier one can take the only spare that a later one in its line could have used. A reservation gives way to a spare, unless that would break rule 8.
- Where rule 10 promises that a grid ends up rack-safe, and with spares the usual order of homes would leave it exposed, it's planned again so that each fragment could return to its own rack. A spare then takes another rack's fragment only if its rack would be safe with all its own back too. If the rack needs spares to make up its three nodes, none of its own may still be waiting in that fragment's row or column.
- Any other grid for which the usual order would break rule 15 gets just the homes that it would have had without `--spare`.
- A fragment with no allowed home stays lost, and so does any that needs it. They're reported as "short of homes", and not as unrecoverable. That can't happen with as many working nodes as a row and a column have cells between them, which is 13 by default. Where fragments compete for too few homes, the earlier stage wins, and then the earlier row and column.
- The coordinator is in no rack and never fails, but its messages suffer the same faults.
- A message takes 1 to 10 ms, and a late one up to a second more. Links have no limit on bandwidth. An unanswered request is repeated every 100 ms or so, until the time limit. Repairs that haven't been stored by then are reported as "out of time".
- Traffic counts the bytes of each piece that a node sends, even if it's lost, and not the network's own duplicates. Other messages count as no bytes. A link's traffic is what enters and leaves its rack. Each copy of a duplicated message can count as late.
- The network's faults never change the data, the layout, the failures or the plan that a seed gives. `--layout` and `--rack-safe` never change which disks fail.
