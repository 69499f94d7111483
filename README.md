# parity-rebuild

This command rehearses disk failures in a simulated backup cluster. It tells you how much of the lost data can be rebuilt from parity, how much traffic that takes, and whether the backup could then survive the loss of a whole rack.

The data is stored as grids of fragments, spread over racks of nodes, and each node has one disk. Every row and column of a grid is a *line*, and has a parity fragment that can recreate any one missing member. In each run, which is called a *drill*, some disks fail. A planner then finds which repairs unlock others, and picks a new node, or *home*, for each lost fragment. The nodes combine the fragments in each rack into one piece, and send it over a network that loses, duplicates, delays and reorders messages.

## Running a drill

Build the program, and run it with no options:

    stet build
    tmp/main

That backs up 100 grids of 6 by 6 fragments, plus parity, on 4 racks of 6 nodes, and fails 3 disks:

    Failed disks     r1n4 r1n5 r2n5
    Lost             640 fragments, 2,621,440 bytes
    Restored         622 fragments, 2,547,712 bytes
    Chained repairs  134, in chains of up to 4
    Unrecoverable    18 fragments, 73,728 bytes in 4 grids
    Rack-safe grids  0 before, 0 after
    Worst rack       r0, 83 grids

    Within racks       12,177,408 bytes
    Between racks      7,024,640 bytes
      as planned       5,935,104 bytes
      if not combined  10,866,688 bytes
    Busiest link       r0, 3,543,040 bytes
    Messages           11,825 sent, 589 lost, 577 duplicated, 565 late

    grid 1 is unrecoverable: (5,2) (5,4) (6,2) (6,4)
    grid 47 is unrecoverable: (4,4) (4,6) (5,4) (5,6)
    grid 78 is unrecoverable: (2,5) (2,6) (5,1) (5,6) (6,1) (6,5)
    grid 93 is unrecoverable: (2,2) (2,6) (4,2) (4,6)

Cells are written as `(row,column)`, counting from 0, and `r1n4` is node 4 of rack 1. "As planned" is what would cross between racks if nothing had to be sent again, and "if not combined" is the same plan with each fragment sent by itself.

A fragment can stay lost for three reasons. It's *unrecoverable* if no order of row and column repairs would bring it back. It's *short of homes* if no working node may hold it, or a fragment that it needs. It's *out of time* if its repair didn't finish within `--time-limit`.

A grid is *exposed* to a rack if it isn't unrecoverable, but would be if that rack were lost too. It's *rack-safe* if it's neither unrecoverable nor exposed to any rack. "Before" is before any disk fails, and "after" is the drill's end, when whatever wasn't restored counts as lost. The worst rack is the one to which most grids are then exposed, and the lowest on a tie.

This drill fails a whole rack, and lists the repairs. Those in stage 2 read what stage 1 rebuilt.

    tmp/main --grids 1 --rows 3 --columns 3 --racks 3 --nodes-per-rack 4 --fail r1 --plan --seed 4

    grid 0 stage 1: (0,0) to r0n2 by column from r2n0 r2n1 r0n0
    grid 0 stage 1: (0,2) to r2n0 by column from r0n0 r0n3 r2n1
    grid 0 stage 1: (1,3) to r0n3 by column from r0n1 r0n0 r0n2
    grid 0 stage 1: (2,1) to r2n2 by row from r2n1 r0n3 r0n0
    grid 0 stage 2: (0,1) to r0n0 by row from r0n2 r2n0 r0n1
    ...

`--help` lists the options, such as `--loss`, `--duplicate` and `--late` for the network's faults. The exit code is 0 if everything was restored, 1 if not, 2 for a wrong option or layout, 3 if the report couldn't be written, and 102 if memory ran out.

### Memory and time

A run holds two copies of the data in memory, about 280 bytes more for each fragment and 250 for each node, and every piece that's on its way. With large fragments and many late messages, the pieces can take more than the data.

Most drills take seconds, but two kinds can take minutes, and print nothing meanwhile:

- A huge grid is slow to plan with `--rack-safe`. Failing a rack under a grid of 2,000 by 2,000 takes a few minutes, where 300 by 300 takes under a second.
- A dead network is slow with a high `--parallel`, as in `--loss 100 --parallel 10000 --grids 1000`, because every retry in the default 24 hours is simulated. A lower `--time-limit` cuts that short.

## Where the fragments start

By default, each cell gets a random node that its row and column don't have yet. That keeps a line's fragments on different nodes, but not in different racks. It favors no disk and no set of disks, so over many grids it makes no difference which ones fail.

`--layout FILE` starts from your own layout, in place of a drawn one. Each line is a row of node names with parity last, separated by spaces or tabs. A grid's parity row comes last, and blank lines separate the grids. This is one grid with 2 by 2 fragments of data:

    r0n0 r1n0 r1n1
    r1n0 r1n1 r2n0
    r2n0 r2n1 r0n1

The file sets the grids' number and shape, so `--grids`, `--rows` and `--columns` are refused beside it. A file is refused, with the line at fault, if it names a node that the cluster lacks or repeats one in a row or column, or if its grids aren't all of one shape, at least 2 by 2. To check a layout without failing anything:

    tmp/main --layout layout.txt --rack-safe --fail-random 0

## Surviving the loss of a rack

`--fail r1` makes 69 of the default 100 grids unrecoverable, and with `--rack-safe` they're all restored. That option does three things:

- It draws a rack-safe layout from the seed, unless you give your own. That takes more racks than half the longest line, parity included, so the default grid needs 4.
- It chooses homes for safety, as described under "How a home is chosen".
- It ends the output with a line for each grid that's left exposed, such as `grid 2 is exposed to: r0 r1`. Those don't change the exit code.

With one node in each rack, `--rack-safe` draws the default layout, which is safe there. **The other layouts that it draws follow a pattern between racks,** so their answers can depend on which racks the failed disks are in. Only `--layout` tells you about your own cluster.

Rack safety is about parity alone: what's left is enough to work out every lost fragment. It doesn't say that there are enough nodes to put those fragments on. With `--rack-safe --nodes-per-rack 2`, all 100 grids are rack-safe, yet `--fail r1` leaves every lost fragment short of a home.

## Rebuilding onto a spare

`--spare RACK` plugs an empty node into that rack after the disks fail, so it works even if the rest of its rack doesn't. It takes the rack's next number, which is `r0n6` here, and the option can be repeated.

    tmp/main --fail r0n0 --spare r0

    Failed disks     r0n0
    Lost             199 fragments, 815,104 bytes
    Restored         199 fragments, 815,104 bytes
      on spares      199 fragments, 815,104 bytes
    ...

Neither `--fail` nor a layout file can name a spare.

## How a home is chosen

If every rack has at least as many spares as failed disks, each failed disk has a *stand-in*, and the first layout comes back. A rack's lowest spare stands in for its lowest failed disk, the next for the next, and so on. Each rebuilt fragment goes to its disk's stand-in, even in a grid that's unrecoverable, and extra spares get none of them. With `--rack-safe`, a grid that was exposed before the failures has no stand-ins, so that it has a chance to become safe.

In a grid without stand-ins, the fragments choose in the plan's order. A fragment can go to any working node that has nothing from its row or column, unless the other repairs couldn't all be housed without that node. Among those nodes, it prefers these things, in this order:

1. With `--rack-safe`, it prefers a safe rack, which is one whose fragments of the grid, with this one, could all be rebuilt if they alone were lost.
2. It prefers a spare.
3. With `--rack-safe`, it prefers the rack that it was in.
4. It prefers the line and the home that send the fewest pieces between racks, then the least loaded rack link, and then the node that has been given the least.

With `--rack-safe` and spares, that order could leave a grid exposed against rule 10 or rule 15 below. Such a grid gets other homes, and may pass over every spare.

## What's proved and what's only tested

What's *proved* holds for any cluster, grid, spares and set of failed disks, and whichever messages are lost, repeated, late or out of order. What's *checked* makes the program panic if it's ever false. What's *tested* has only been tried on some inputs.

The proofs begin once the options and any layout file have been read, and the failed disks and the spares are known. They end before the report is added up and printed, though they do cover its counts of lost fragments and of those on spares. They don't rule out a panic, or say that a drill or any of its repairs finishes.

The rules are numbered as in NOTES.md. Most of the claims are on `Drill.run` and in src/simulation.stet.

1. **Every fragment on every disk matches the original byte for byte.** This is proved, from making the parity to combining pieces and delivering the nodes' messages. The disks are also checked at the end.
2. **A repair starts only when all its inputs exist.** This is proved. The order for a repair names every other fragment in the line, and each is on the disk of the node that's named, both when the order is sent and when it arrives. Each order is also checked as it's sent.
3. **No node is given two fragments from the same row or column.** This is proved of the default layout, including the chain of swaps that fits a cell into a crowded grid, of the homes that the planner chooses, and of what each node holds or is working on. In two places, the proof rests on a check that's made on every call: the patterned layouts that `--rack-safe` draws, and homes that are set in advance, such as stand-ins. A layout file that breaks the rule is refused, and the disks are also checked at the end.
4. **A fragment is called unrecoverable only if no order of repairs would bring it back.** This is proved. It's also tested against one model on random damage to grids of up to 9 by 9, and against another on all 4,096 ways to damage a grid of 3 by 4.
5. **What's reported as restored was lost, is on a working disk, and is listed once.** This is proved, and so is that every other lost fragment is reported as out of time, short of homes or unrecoverable.
6. **On a network with no faults, a repair sends at most one piece out of each rack.** This is partly proved. Each time that a node asks for a repair's pieces, it's proved to ask any other rack for at most one, and to ask a helper only for what's in the helper's own rack. That each rack is then asked once, and answers once, is only tested, on lines of up to 20 fragments in up to 12 racks.
7. **Just the fragments on the failed disks are lost, and the others stay where they were.** This is proved, and so is that a drill counts as complete only if every fragment of every grid is on a working disk.
8. **A grid is short of homes only if no choice of homes would do.** This is partly proved. No grid is short of homes if there are as many working nodes as a row and a column have cells between them, which is 13 by default. With fewer, a fragment is left out only if its row and its column each still lack another, or every working node already has one from that row or column. That no other choice would have made room is only tested, by trying every choice on grids of up to 6 by 6, with and without `--rack-safe` and spares.
9. **Each grid is judged rack-safe, exposed or unrecoverable exactly when it is.** This is proved, of the first layout and of what's really on the disks at the end, and so is that an exposed grid has just the right racks listed.
10. **A grid that `--rack-safe` draws survives the loss of any one rack. If every rack still has three working nodes, counting spares, it's rack-safe again once it's wholly restored.** The first half is proved. The second is only tested, on grids of up to 9 by 9, in the fewest racks and in one more, with spares and without.
11. **No repair is dropped or put off for safety.** This is only tested, by planning random grids in small clusters with and without regard for safety.
12. **Spares never change the first layout, or which disks fail.** This is only tested, by running drills with their spares and without.
13. **A spare holds just the fragments that are reported as restored to it, and "on spares" counts just those.** This is proved.
14. **The default layout favors no disk and no set of disks.** This is only tested. Each pair of the 24 default disks costs 10 to 65 of 10,000 grids, and in clusters of 5 to 9 nodes, every two or three disks cost about what they do in a separate model.
15. **With `--rack-safe`, a grid that would be wholly restored and rack-safe without the spares is so with them, given time to finish.** This is only tested, by planning random drills both ways, with drawn and given layouts of up to 7 by 7.
16. **When every failed disk is replaced in its own rack, a rack-safe grid is restored onto spares, and is then rack-safe again.** This is only tested, on the same kinds of drill. Each repair's stand-in, stage and line are compared with a model.

The rest of the program stands as follows:

- **Planned repairs finish.** This is only tested, with up to 80% of messages lost, and against a separate model of whole drills. It's proved that a run stops before its time limit only when no message is on its way and no node has work in hand, and it's checked that no repair is reported as out of time while there's time left.
- **Each repair is in the earliest stage that it could be.** This is only tested, against a model, on grids of up to 9 by 9 and on chains of up to 36 repairs.
- **Homes are chosen in the order given above.** This is only tested. The preferences as far as the fewest pieces are compared with trying every choice, and the last two have examples. Other tests show that preferring a spare changes neither the repairs nor their stages, and that a grid leaves the order only when rule 10 or 15 calls for it. When the homes that are reserved for later repairs are moved, it's checked that they still fit.
- **A layout that `--rack-safe` draws is spread evenly.** This is only tested. For every shape up to 11 by 11, a rack has at most two fragments of a line, and its nodes' shares of a grid differ by at most one. Over 6,000 grids, the layout varies and favors no single rack or node.
- **The nodes ask for and send the right pieces.** It's checked that a helper has each fragment that it's asked for, that a piece comes from the right line, and that a home's finished piece covers the rest of that line.
- **The command's input and output are right.** This is only tested. It covers the options, reading a layout file, the network's faults, the traffic counts, the report's words and figures, and the exit codes.

## Where things are

| In src/ | What it has |
|-|-|
| grid, parity, backup | The grids and their parity |
| cluster, layout | The nodes, and which one holds what |
| random_layout | The default layout |
| safe_layout, staircases | The layouts that `--rack-safe` draws |
| layout_file, draft | Reading `--layout`, and checking a layout's rows for repeats |
| safety, risks | Which racks a grid is exposed to, and which are safe for a repair |
| policy, ranking | The strategy for a drill's homes, and the order in which a fragment prefers them |
| planner, losses | The repairs, and the reasons why some fragments have none |
| reservations, matching | The homes that a small cluster has to keep for later repairs |
| piece, messages, node, coordinator | The protocol, which has no clock or network of its own |
| network, simulation | The faulty network, and the loop that drives the protocol |
| drill, report, main | The command |
| placement, proofs/ | Definitions and lemmas that only the proofs use |
| fixtures, command/ | The helpers and slow models that tests share, and the command's tests by subject |

The scripts in test/ run the built program on large drills. `stet prove --thorough` checks the proofs, and `stet test --thorough --scripts` runs all the tests. NOTES.md lists the rules that must always hold, and the finer rules that this page leaves out.
