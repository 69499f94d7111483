# Notes

## Open questions about the spec
- **Do the parity fragments have parity?** The spec gives each row and column a parity fragment. Those fragments make up a row and a column of their own, so we give them one too, which they share, in the corner. It lets a lost parity fragment be rebuilt in either direction.
- **Can a disk fail during the rebuild?** The spec plans "after disks fail", so here they all fail before the planning, and from then on only the network is faulty.
- **Can the network damage a message?** We take it that the transport's checksum turns a damaged message into a lost one. Messages are lost, duplicated, delayed and reordered, but never altered.

## Rules that must always hold
1. A rebuilt fragment matches the original byte for byte, even when a helper's message arrives twice.
2. A repair starts only when all its inputs exist.
3. No node is given two fragments from the same row or column.
4. A grid is called unrecoverable only if no order of row and column repairs would bring it back.
5. Nothing is reported as restored unless it's on a working disk.
6. Unless a message has to be sent again, a repair sends at most one piece out of each rack.
