# Notes

## Open questions about the spec
None.

## Rules that must always hold
1. A rebuilt fragment matches the original byte for byte, even when a helper's message arrives twice.
2. A repair starts only when all its inputs exist.
3. No node is given two fragments from the same row or column.
4. A grid is called unrecoverable only if no order of row and column repairs would bring it back.
5. Nothing is reported as restored unless it's on a working disk.
6. On a network with no faults, a repair sends at most one piece out of each rack.
7. A fragment on a working disk is never lost or moved, and a drill is complete only if every fragment is on a working disk.
8. A fragment that's ready for repair goes without a home only if no choice of homes would fit it in with those that are repaired. So a grid is short of homes only if there's no way to house all that parity can reach. That's so with `--rack-safe` and `--spare` too.
9. A grid is counted as rack-safe exactly when it is, by what's really on the disks. It's *exposed* to a rack if it isn't unrecoverable, but would be if that rack were lost too, and *rack-safe* if it's neither unrecoverable nor exposed to any rack.
10. A grid that `--rack-safe` draws survives the loss of any one rack. If every rack still has three working nodes, counting spares, it's rack-safe again once it's wholly restored.
11. No repair is dropped or put off for safety.
12. Spares never change the first layout, or which disks fail.
13. A spare holds nothing but rebuilt fragments, and "on spares" counts just what's really on the spares.
14. The default layout favors no disk, and no pair of disks. Over many grids, any set of failed disks costs about as many as any other of that size. That's so for `--rack-safe` with one node in each rack too.
15. With `--rack-safe`, spares never leave a grid exposed that the same drill without `--spare` would have wholly restored and left rack-safe, given time to finish.
16. When every failed disk is replaced in its own rack, a rack-safe grid is rack-safe again once it's restored, with all its rebuilt fragments on spares.

## Other rules
- The parity row and the parity column share a parity fragment of their own, in the corner. Parity fragments are rebuilt like any other, and count toward the bytes lost and restored.
- Disks fail only before the planning, and from then on only the network is faulty. A failed disk takes its node out of service, so it's given no new fragments.
- A drill is refused as too large only if it has more than 2^48 bytes or nodes. A cluster with fewer nodes than the longest line is refused, and if it's also short of racks for `--rack-safe`, the refusal names the racks. Spares don't count toward those nodes, or toward `--fail-random`.
- Options and layout files name racks and nodes just as the report does, so `r01` and `r01n0` are refused. The order of the `--spare` options doesn't matter.
- A layout file's lines may end in CR LF, and one with only spaces and tabs is blank. The first fault is the one that's reported, and a grid's height is judged after its rows.
- An unrecoverable grid still gets every repair that's possible in it, and no repair waits for a later stage to get a cheaper line.
- README.md gives the order of homes, apart from these details:
  - Where fragments compete for too few homes, or for the only spare, the earlier stage wins, and then the earlier row and column.
  - In a small cluster, a home is reserved for each repair that its neighbors could otherwise leave with none. A reservation gives way to README.md's first three preferences, unless that would break rule 8, but not to traffic or load.
  - A fragment that goes to its stand-in is rebuilt from the line that sends less between racks, and from its row on a tie.
  - Where, with spares, the order would break rule 10, the grid is planned again so that each fragment could return to its own rack. A spare then takes another rack's fragment only if its rack would be safe with all its own back too. If the rack needs spares to make up its three nodes, none of its own may still be waiting in that fragment's row or column. Any other grid for which the order would break rule 15 gets just the homes that it would have had without `--spare`.
- A message takes 1 to 10 ms, a late one takes up to a second more, and a damaged one counts as lost. Links have no limit on bandwidth. An unanswered request is repeated every 100 ms or so, until the time limit, and a repair has finished once its fragment is stored. The coordinator is in no rack and never fails, but its messages suffer the same faults.
- Traffic counts the bytes of each piece that a node sends, even if it's lost, and not the network's own duplicates. Other messages count as no bytes. A link's traffic is what enters and leaves its rack. Each copy of a duplicated message can count as late.
- The network's faults never change the data, the layout, the failures or the plan that a seed gives. `--layout` and `--rack-safe` never change which disks fail.
