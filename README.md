# parity-rebuild

Simulated backup nodes rebuild lost fragments from row and column parity.

Data is stored as grids of fragments, and each row and column has a parity fragment that can recreate one missing member. The command spreads random data over racks of nodes, and fails some disks. A planner then finds which repairs unlock others, and picks the line and the new home that send the least between racks. Helpers XOR their rack's fragments into one piece before it crosses a network that loses, duplicates, delays and reorders messages.

## Running it

    stet build
    tmp/main

That backs up 100 grids of 6 by 6 fragments, plus parity, on 4 racks of 6 nodes, and fails 3 disks:

    Failed disks     r1n4 r1n5 r2n5
    Lost             640 fragments, 2,621,440 bytes
    Restored         622 fragments, 2,547,712 bytes
    Chained repairs  134, in chains of up to 4
    Unrecoverable    18 fragments, 73,728 bytes in 4 grids
    Rack-safe grids  0 before, 0 after
    Worst rack       r0, 83 grids

    Within racks       12,177,408 bytes
    Between racks      7,024,640 bytes
      as planned       5,935,104 bytes
      if not combined  10,866,688 bytes
    Busiest link       r0, 3,543,040 bytes
    Messages           11,825 sent, 589 lost, 577 duplicated, 565 late

    grid 1 is unrecoverable: (5,2) (5,4) (6,2) (6,4)
    grid 47 is unrecoverable: (4,4) (4,6) (5,4) (5,6)
    grid 78 is unrecoverable: (2,5) (2,6) (5,1) (5,6) (6,1) (6,5)
    grid 93 is unrecoverable: (2,2) (2,6) (4,2) (4,6)

Cells are `(row,column)`, from 0, and `r1n4` is node 4 of rack 1. "As planned" is what would cross between racks if nothing had to be sent again, and "if not combined" is the same plan with each fragment sent by itself.

A grid is *exposed* to a rack if it isn't unrecoverable, but would be if that rack were lost too. It's *rack-safe* if it's neither unrecoverable nor exposed to any rack. "Before" is before any disk fails, and "after" is the drill's end, when whatever wasn't restored counts as lost. The worst rack is the one to which most grids are then exposed, and the lowest on a tie.

This fails a whole rack, and lists the repairs. Those in stage 2 read what stage 1 rebuilt.

    tmp/main --grids 1 --rows 3 --columns 3 --racks 3 --nodes-per-rack 4 --fail r1 --plan --seed 4

    grid 0 stage 1: (0,0) to r0n2 by column from r2n0 r2n1 r0n0
    grid 0 stage 1: (0,2) to r2n0 by column from r0n0 r0n3 r2n1
    grid 0 stage 1: (1,3) to r0n3 by column from r0n1 r0n0 r0n2
    grid 0 stage 1: (2,1) to r2n2 by row from r2n1 r0n3 r0n0
    grid 0 stage 2: (0,1) to r0n0 by row from r0n2 r2n0 r0n1
    ...

`--help` lists the options, such as `--loss`, `--duplicate` and `--late` for the network's faults. The exit code is 0 if everything was restored, 1 if not, 2 for a wrong option or layout, 3 if the report couldn't be written, and 102 if memory ran out.

A run holds two copies of the data in memory, about 280 bytes more for each fragment and 250 for each node, and every piece that's on its way. With large fragments and many late messages, the pieces can take more than the data.

## Surviving the loss of a rack

`--fail r1` makes 69 of the default 100 grids unrecoverable, and with `--rack-safe` they're all restored. That option does three things:

- It draws a rack-safe layout from the seed. That takes more racks than half the longest line, parity included, which is 4 by default.
- It chooses homes for safety. It first prefers a rack whose fragments of the grid could all be rebuilt if they alone were lost, then a spare, and then the rack that the fragment was in. No repair is dropped or put off for that.
- It ends the output with a line for each grid that's left exposed, such as `grid 2 is exposed to: r0 r1`. Those don't change the exit code.

The default layout favors no disk and no set of disks, so over many grids it makes no difference which ones fail. The same goes for `--rack-safe` with one node in each rack. **The other layouts that `--rack-safe` draws follow a pattern between racks,** so their answers can depend on which racks the failed disks are in. Only `--layout` tells you about your own cluster.

`--layout FILE` starts from your own layout, in place of a drawn one. Each line is a row of node names with parity last, separated by spaces or tabs. A grid's parity row comes last, and blank lines separate the grids. This is one grid with 2 by 2 fragments of data:

    r0n0 r1n0 r1n1
    r1n0 r1n1 r2n0
    r2n0 r2n1 r0n1

The file sets the grids' number and shape, so `--grids`, `--rows` and `--columns` are refused beside it. A file is refused, with the line at fault, if it names a node that the cluster lacks or repeats one in a row or column, or if its grids aren't all of one shape, at least 2 by 2. To check a layout without failing anything:

    tmp/main --layout layout.txt --rack-safe --fail-random 0

## Rebuilding onto a spare

`--spare RACK` plugs an empty node into that rack after the disks fail, so it works even if the rest of its rack doesn't. It takes the rack's next number, which is `r0n6` here, and the option can be repeated.

    tmp/main --fail r0n0 --spare r0

    Failed disks     r0n0
    Lost             199 fragments, 815,104 bytes
    Restored         199 fragments, 815,104 bytes
      on spares      199 fragments, 815,104 bytes
    ...

Neither `--fail` nor a layout file can name a spare.

If every rack has at least as many spares as failed disks, each failed disk has a *stand-in*, and the first layout comes back. A rack's lowest spare stands in for its lowest failed disk, the next for the next, and so on. Each rebuilt fragment goes to its disk's stand-in, and extra spares get none of them. With `--rack-safe`, a grid that was exposed before the failures has no stand-ins, so that it has a chance to become safe.

Without stand-ins, a spare is the first choice of home for each rebuilt fragment, even if that sends more between racks. It's passed over only in these cases:

- The spare already has a fragment from the same row or column.
- In a small cluster, another repair couldn't be housed without the spare.
- With `--rack-safe`, the spare's rack would be unsafe, and another home's wouldn't.
- With `--rack-safe`, the grid has to end up rack-safe, and wouldn't otherwise. It has to if the same drill without `--spare` would wholly restore it and leave it rack-safe. So does a drawn grid that can be wholly restored, if every rack has three working nodes, counting spares. Such a grid may pass over every spare.

## What's proved

These hold for any cluster, grid, spares and set of failed disks, and whichever messages are lost, repeated, late or out of order. The numbers are those of the rules in NOTES.md. Most of the claims are on `Drill.run` and in src/simulation.stet.

1. **Every fragment on every disk matches the original byte for byte.** This covers making the parity, combining pieces, the nodes' rules and the loop that delivers their messages.
2. **A repair is ordered only when all its inputs exist.** The order names every other fragment in the line, and each is on the disk of the node that's named, both when the order is sent and when it arrives.
3. **No node is given two fragments from the same row or column,** counting the survivors, the rebuilt fragments and the orders that it's still working on. For a patterned layout that `--rack-safe` draws, the rule is checked on every call.
4. **A fragment is called unrecoverable only if no order of row and column repairs would bring it back.** Every other lost fragment has a repair planned, if there are as many working nodes as a row and a column have cells between them, which is 13 by default. With fewer, a fragment is left out only if its row and its column each still lack another, or every working node already has one from that row or column. That no other choice of homes would have made room (rule 8) is only tested.
5. **What's reported as restored was lost, is on a working disk, and is listed once.** Every other lost fragment is reported as out of time, short of homes or unrecoverable.
6. **On a network with no faults, a repair sends at most one piece out of each rack.** Only the asking is proved: each time that a node asks for a repair's pieces, it asks any other rack for at most one, and asks a helper only for what's in the helper's own rack. That each rack is then asked once, and answers once, is only tested.
7. **Just the fragments on the failed disks are lost, and the others stay where they were.** A drill counts as complete only if every fragment of every grid is on a working disk.

Of the rules about racks:

- **Rule 9: each grid is judged rack-safe, exposed or unrecoverable exactly when it is,** and an exposed one has just the right racks listed. That goes by the first layout before the failures, and by what's really on the disks at the end.
- **Rule 10: a grid that `--rack-safe` draws survives the loss of any one rack.** It should also be rack-safe again once it's wholly restored, if every rack still has three working nodes, but that's only tested.

Both are about parity alone: what's left is enough to work out every lost fragment. They don't say that there are enough nodes to put those fragments on. With `--rack-safe --nodes-per-rack 2`, all 100 grids are rack-safe, yet `--fail r1` leaves every lost fragment short of a home.

Of the rules about spares:

- **Rule 13: no fragment starts out on a spare, and a spare ends up with just the fragments that are reported as restored to it.** "On spares" counts just those. Which fragments go to the spares, and that spares change neither the first layout nor the failures (rule 12), is only tested.

A run also stops before its time limit only when no message is on its way, and no node has any work in hand.

The proofs leave out three things:

- **The input:** reading the options and any layout file, and working out from them which disks fail and where the spares go.
- **The output:** the printed report and the exit code. That includes the report's totals, such as the number of rack-safe grids, apart from the counts of lost fragments and of those on spares.
- **Finishing:** they don't rule out a panic, and they don't say that any repair finishes.

## What's checked at run time

A run panics if a helper is asked for a fragment that it doesn't have, if a piece comes from the wrong line, if a home's finished piece doesn't cover the rest of the line, or if a repair would be reported as out of time while there's time left. It also panics if a node would be drawn twice in a line of a patterned layout, if the reserved homes no longer fit when they're moved to make way for a safer one, or if a home that was set in advance for a fragment would break rule 3. Though they're proved, each order is also checked against the disks as it's sent, and the disks are checked for rules 1 and 3 at the end.

## What's only tested

- Planned repairs do finish, with up to 80% of messages lost. Whole drills on the default grid are compared with a separate model.
- On a sound network no question is repeated, so a repair sends just one piece out of each other rack that it reads. That's tried on lines of up to 20 fragments, in up to 12 racks.
- Each repair is in the earliest stage that it could be, so none waits on itself. This and rule 4 are compared with a model on random damage to grids of up to 9 by 9, and on chains of up to 36 repairs. Another model checks rule 4 on all 4,096 ways to damage a grid of 3 by 4.
- Rule 8: a grid is short of homes only if no choice of homes would do. That's compared with trying every choice, on grids of up to 6 by 6, with and without `--rack-safe`.
- Rule 10, second half: with three working nodes in every rack, a drawn grid is rack-safe again once it's wholly restored. That's tried on grids of up to 9 by 9, in the fewest racks and in one more, with spares and without.
- Rule 11: safety changes neither the repairs nor their stages. Without spares, each home is the safest that leaves room for the other repairs, which is compared with trying every choice.
- Rule 12: random drills have the same layout and lose the same fragments with their spares as without.
- Without stand-ins, a spare is the first choice of home, after a safe rack if `--rack-safe` is given, and the cheapest spare is chosen. In a small cluster it's also passed over if it would cost a repair, and preferring it changes neither the repairs nor their stages. The homes are compared with trying every choice. A grid leaves that order only if it has to end up rack-safe, and wouldn't.
- Rule 15: a grid that would be wholly restored and rack-safe without the spares is so with them. Random drills are planned both ways, with drawn and given layouts of up to 7 by 7.
- Rule 16: when every failed disk is replaced in its own rack, a rack-safe grid is restored onto spares, and is rack-safe again. Each repair's stand-in, stage and line are compared with a model, on the same kinds of drill.
- Rule 14: each pair of the 24 default disks costs 10 to 65 of 10,000 grids. In clusters of 5 to 9 nodes, every two or three disks cost about what they do in a model that's drawn cell by cell.
- A layout that `--rack-safe` draws has at most two fragments of a line in a rack, and even shares within each rack, for every shape up to 11 by 11. That it favors no node is tested on 6,000 grids.
- Where there are no spares and no homes need to be reserved, the line and the home send the least between racks, among the safest if `--rack-safe` is given. That is compared with trying them all. The other preferences have examples.
- The network's faults, the traffic counts, the report's words and figures, the options, reading a layout file and the exit codes.

## Where things are

| In src/ | What it has |
|-|-|
| grid, parity, backup | The grids and their parity |
| cluster, layout | The nodes, and which one holds what |
| latin, layout_file, safe_layout | The default layout, and those that `--layout` reads and `--rack-safe` draws |
| safety, risks | Which racks a grid is exposed to, and which are safe for a repair |
| policy | How each grid's homes are chosen: the stand-ins, and the fallbacks that keep it rack-safe |
| planner, losses | The repairs, and the reasons why some fragments have none |
| reservations, matching | The homes that a small cluster has to keep for later repairs |
| piece, messages, node, coordinator | The protocol, which has no clock or network of its own |
| network, simulation | The faulty network, and the loop that drives the protocol |
| drill, report, main | The command |
| placement, proofs/ | Definitions and lemmas that only the proofs use |

NOTES.md has the open questions about the spec, and the rules that it leaves out. REVIEWS.md has what reviewers tried and found.
