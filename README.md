# Last Ship Before Freeze-Up
A TCP console that chooses the building materials for an Arctic town's few supply ships. You list each building's stages, their materials and the stock in town, and open a sailing. The server picks the crates that make the most buildings weathertight before freeze-up, within the ship's weight and space. If a crate is left behind, it proposes borrowing between projects, and shows which buildings can still be closed in.

## Running it
    stet build
    tmp/main --port 7000 --data data

It keeps its records in the data folder, and listens on 127.0.0.1 with no sign-in. Connect with any line client, such as nc or telnet, and type `help`. Or play a whole example from bash:

    exec 3<> /dev/tcp/127.0.0.1/7000
    cat examples/village.txt >&3
    printf '%s\n' 'load aivik' 'protect clinic' 'left aivik 15' 'accept 1' quit >&3
    cat <&3

Among its replies are these, to `load aivik` and `left aivik 15`:

      aivik arrives 2027-07-20 with 9510 of 10000 kg and 14510 of 16000 L
        crates 1-3: 12 piles (8 for clinic, 4 for house)
        crates 4-8: 250 lumber (90 for clinic, 100 for house, 50 for workshop, 10 spare)
        crates 9-14: 120 tin (60 for clinic, 40 for house, 20 for workshop)
        crate 15: 1000 screws (200 for clinic, 300 for house, 500 spare)
      clinic: gains footings, frame, roof; closed in on 2027-09-03
      house: gains footings, frame, roof; closed in on 2027-08-24
      workshop: gains frame, roof; closed in on 2027-07-29
    ok 3 of 3 closed in by 2027-10-01

      clinic can no longer be closed in
      house can no longer be closed in
      proposal 1:
        clinic borrows 200 screws (in town) from workshop
        house borrows 300 screws (in town) from workshop
        clinic: gains roof; closed in on 2027-09-03
        house: gains roof; closed in on 2027-08-24
        workshop: loses roof; stays open
        can be closed in: clinic, house
        would stay open: workshop
    ok 2 of 3 closed in by 2027-10-01, if you type: accept 1

## The protocol
A command is one line, and `#` begins a comment. A reply is any number of indented lines, and then one that begins with `ok` or `error`. Blank lines get no reply.

| To | Type |
|-|-|
| Set the calendar | `season TODAY FREEZE-UP`, `today DATE` |
| List materials | `material MATERIAL UNITS KG LITERS` for one crate, `stock MATERIAL UNITS` |
| List buildings | `project PROJECT PRIORITY`, `stage PROJECT STAGE DAYS [MATERIAL=UNITS ...]`, `weathertight PROJECT STAGE`, `drop PROJECT [STAGE]` |
| Share out stock | `allot`, `assign PROJECT MATERIAL UNITS`, `release PROJECT` |
| Fill a ship | `sailing SAILING ARRIVES KG LITERS`, `plan SAILING` to preview, `load SAILING` to book |
| Follow it | `eta SAILING ARRIVES`, `land SAILING`, `cancel SAILING` |
| Recover | `protect PROJECT`, `unprotect PROJECT`, `left SAILING CRATE [CRATE ...]`, `recover`, `accept PROPOSAL` |
| Record work | `start PROJECT`, `finish PROJECT DATE` |
| Look | `status`, `show PROJECT`, `materials`, `sailings` |

A priority is from 1 to 100, and is what closing that building in is worth. Material counts toward a project only once it's assigned to it, which `load`, `allot`, `assign` and `accept` do. After `error down` or no reply, a change may or may not have been saved, so look before you repeat it. NOTES.md has the finer rules.

There's room for 300 materials, 100 projects of 12 stages, 25 materials in a stage, 8 sailings at a time and 1,000 crates left behind from each. At that size, each command took under half a second. The search does a fixed amount of work, so in a large town it may miss the best plan, and its reply then warns of that.

## What's proved
- **Nothing counts twice.** The projects' shares of any stock or cargo never add up to more than is recorded there.
- **No sailing exceeds its limits** of weight or space.
- **The stages that are scheduled can be built.** Each has its materials by its first day, on top of what earlier stages use, starts after the one before it ends, and ends by freeze-up. No timetable fits in more stages with the same materials.
- **Accepting a proposal never undoes a protected project.** It has as much of everything as before, as early, so its timetable still works.

The first two rest on checks that run whenever material is assigned or a ship is loaded, so a mistake in the planner would fail the command. Each change is also checked, before it's saved, to count only the cargo that's aboard.

## What's only tested
- That loads and proposals are the best ones. They're compared with a model that tries every owner for every unit, in hundreds of small towns.
- Which stage closes a building in, who bears a loss, the stock after landing or building, and the wording of replies.
- That a proposal is withdrawn by any other change, that refused commands change nothing, and that confirmed ones survive races, crashes and disk faults.

## The code
In src/, talk, protocol, commands, queries and reports are the console. town holds projects, sailings and supplies, which are made of lots, and state saves it. schedule decides what's possible. planner poses the problem with deadlines, search solves it over a balance, and handout turns the answer into transfers.
