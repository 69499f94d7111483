# parity-rebuild

Simulated backup nodes rebuild lost fragments from row and column parity.

Data is stored as grids of fragments, and each row and column has a parity fragment that can recreate one missing member. The command spreads random data over racks of nodes, and fails some disks. A planner then finds which repairs unlock others, and picks the line and the new home that send the least between racks. Helpers XOR their rack's fragments into one piece before it crosses a network that loses, duplicates, delays and reorders messages.

## Running it

    stet build
    tmp/main

That backs up 100 grids of 6 by 6 fragments, plus parity, on 4 racks of 6 nodes, and fails 3 disks:

    Failed disks     r1n4 r1n5 r2n5
    Lost             620 fragments, 2,539,520 bytes
    Restored         602 fragments, 2,465,792 bytes
    Chained repairs  125, in chains of up to 4
    Unrecoverable    18 fragments, 73,728 bytes in 3 grids

    Within racks       11,665,408 bytes
    Between racks      6,852,608 bytes
      as planned       5,808,128 bytes
      if not combined  10,530,816 bytes
    Busiest link       r3, 3,436,544 bytes
    Messages           11,444 sent, 574 lost, 562 duplicated, 548 late

    grid 6 is unrecoverable: (1,2) (1,6) (2,0) (2,6) (4,0) (4,2)
    grid 40 is unrecoverable: (4,0) (4,1) (5,1) (5,5) (6,0) (6,5)
    grid 69 is unrecoverable: (0,0) (0,4) (2,2) (2,4) (3,0) (3,2)

Cells are `(row,column)`, from 0, and `r1n4` is node 4 of rack 1. "As planned" is what would cross between racks if nothing had to be sent again, and "if not combined" is the same plan with each fragment sent by itself.

This fails a whole rack, and lists the repairs. Those in stage 2 read what stage 1 rebuilt.

    tmp/main --grids 1 --rows 3 --columns 3 --racks 3 --nodes-per-rack 4 --fail r1 --plan --seed 1

    grid 0 stage 1: (0,2) to r0n3 by row from r2n1 r0n0 r0n2
    grid 0 stage 1: (1,1) to r0n1 by row from r0n3 r2n2 r2n0
    grid 0 stage 1: (3,0) to r0n0 by row from r2n1 r0n1 r2n3
    grid 0 stage 2: (2,0) to r0n2 by column from r2n1 r0n3 r0n0
    grid 0 stage 2: (2,1) to r2n0 by column from r0n0 r0n1 r2n1
    ...

`--help` lists the options, such as `--loss`, `--duplicate` and `--late` for the network's faults. The exit code is 0 if everything was restored, 1 if not, and 2 for a wrong option. A run holds two copies of the data in memory.

## What's proved

- **Every fragment on every disk matches the original byte for byte,** whichever messages are lost, repeated, late or out of order. This covers making the parity, combining pieces, the nodes' rules and the loop that delivers their messages.
- **A repair is ordered only when no other fragment in its line is missing,** by the coordinator's records. A fragment stays missing there until it's reported as rebuilt, and a node reports only what's on its disk. The list of lost fragments that it starts from, and the nodes that an order names, aren't proved: each order is checked against the real disks as it's sent.
- **The first layout and the planner's new homes never give a node two fragments from the same row or column.** That the disks end up that way too is checked at the end of every run.

## What's only tested

- Given enough nodes for new homes, the planner gives up on just the fragments that no order of repairs could reach. This is compared with a separate model, on all 4,096 ways to damage a grid of 3 by 4.
- Planned repairs do finish, with up to 80% of messages lost.
- On a sound network, a repair sends one piece out of each other rack that it reads.
- The choice of the cheapest line and home, the report's figures, and the options.

## Where things are

| In src/ | What it has |
|-|-|
| grid, parity, backup | The grids and their parity |
| cluster, layout | The nodes, and which one holds what |
| planner, losses | The repairs, and the reasons why some fragments have none |
| piece, messages, node, coordinator | The protocol, which has no clock or network of its own |
| network, simulation | The faulty network, and the loop that drives the protocol |
| drill, report, main | The command |

NOTES.md has the open questions about the spec, and the rules that it leaves out.
