# Last Ship Before Freeze-Up
A TCP console that chooses the building materials for an Arctic town's few supply ships. You list each building's stages, their materials and the stock in town, and open the summer's sailings. The server picks the crates that make the most buildings weathertight before freeze-up, within each ship's weight and space. If a crate is left behind, it proposes borrowing between projects, and shows which buildings can still be closed in.

## Running it
    stet build
    tmp/main --port 7000 --data data

It keeps its records in the data folder, and listens on 127.0.0.1 with no sign-in. Connect with any line client, such as nc or telnet, and type `help`. Or play a whole example from bash:

    exec 3<> /dev/tcp/127.0.0.1/7000
    cat examples/village.txt >&3
    printf '%s\n' 'load aivik' 'protect clinic' 'left aivik 15' 'accept 1' quit >&3
    cat <&3

Among its replies are these, to `load aivik` and `left aivik 15`:

      aivik arrives 2027-07-20 with 9510 of 10000 kg and 14510 of 16000 L
        crates 1-3: 12 piles (8 for clinic, 4 for house)
        crates 4-8: 250 lumber (90 for clinic, 100 for house, 50 for workshop, 10 spare)
        crates 9-14: 120 tin (60 for clinic, 40 for house, 20 for workshop)
        crate 15: 1000 screws (200 for clinic, 300 for house, 500 spare)
      clinic: gains footings, frame, roof; closed in on 2027-09-03
      house: gains footings, frame, roof; closed in on 2027-08-24
      workshop: gains frame, roof; closed in on 2027-07-29
    ok 3 of 3 closed in by 2027-10-01

      clinic can no longer be closed in
      house can no longer be closed in
      proposal 1:
        clinic borrows 200 screws (in town) from workshop
        house borrows 300 screws (in town) from workshop
        clinic: gains roof; closed in on 2027-09-03
        house: gains roof; closed in on 2027-08-24
        workshop: loses roof; stays open
        can be closed in: clinic, house
        would stay open: workshop
    ok 2 of 3 closed in by 2027-10-01, if you type: accept 1

## The protocol
A command is one line, and `#` begins a comment. A reply is any number of indented lines, and then one that begins with `ok` or `error`. Blank lines get no reply.

| To | Type |
|-|-|
| Set the calendar | `season TODAY FREEZE-UP`, `today DATE` |
| List materials | `material MATERIAL UNITS KG LITERS` for one crate, `stock MATERIAL UNITS` |
| List buildings | `project PROJECT PRIORITY`, `stage PROJECT STAGE DAYS [MATERIAL=UNITS ...]`, `weathertight PROJECT STAGE`, `drop PROJECT [STAGE]` |
| Share out stock | `allot`, `assign PROJECT MATERIAL UNITS`, `release PROJECT` |
| Fill ships | `sailing SAILING ARRIVES KG LITERS`, `plan SAILING [SAILING ...]` to preview, `load SAILING [SAILING ...]` to book |
| Follow one | `limits SAILING KG LITERS`, `eta SAILING ARRIVES`, `land SAILING`, `landed DATE`, `cancel SAILING` |
| Recover | `protect PROJECT`, `unprotect PROJECT`, `left SAILING CRATE [CRATE ...]`, `recover`, `accept PROPOSAL` |
| Record work | `start PROJECT`, `finish PROJECT DATE` |
| Look | `status`, `show PROJECT`, `materials`, `sailings` |

A priority is from 1 to 100, and is what closing that building in is worth. Material counts toward a project only once it's assigned to it, which `load`, `allot`, `assign` and `accept` do. When `load` or `allot` replaces cargo that's too late for an unprotected project, that cargo goes to others or becomes spare. After `error down` or no reply, a change may or may not have been saved, so look before you repeat it. NOTES.md has the finer rules.

Name all the summer's ships in one `load`, in any order, as in `load first second last`. They get one choice between them, which may split a stage's crates, and puts cargo on the earliest ship that has room. Naming a ship that's already booked tops it up, and the reply marks its new crates `, added`, so you know what to order. A ship that has left a crate behind has gone, so replace that crate by loading a later one.

When the carrier revises your allowance, type the new one, as in `limits aivik 12000 16000`. The sailing keeps its date and its crates, and nothing is added until you `load` it again. Either limit may go down, but not below what's already booked, which gets `error booked`. To record a deeper cut, cancel the sailing, open it again and load it.

`land` moves the calendar up to the ship's date, and it can't go back before that. If the cargo really came sooner, type `landed DATE`, which is your word that everything landed so far was here by then. You can then move the calendar back as far as DATE.

`finish` refuses a date that's before both today and the day on which the stage was started. To record earlier work, move the calendar back first, with `today`.

If `plan` or `load` says that a stage is too big for the ships that it lists, name more ships that would come in time, so that they can share it. Failing that, split it into smaller stages. If `material`, `limits`, `plan`, `load` or `sailings` says that a ship would be overloaded at the present crate sizes, its booked crates haven't changed, and it takes no more. Raise its `limits` if the carrier agrees, report some crates as `left`, or cancel the sailing, open it again and load it.

If a reply says that a ship would bring less at the present crate sizes, its crates still count as they were booked. `land` says so again, so count what came and correct it with `stock`.

`drop` refuses a stage that `weathertight` has named, unless it's the project's only one. To split a roof, restate it as the first part, add the rest, and name the last of those.

There's room for 300 materials, 100 projects of 12 stages, 25 materials in a stage, 8 sailings at a time and 1,000 crates left behind from each. At that size, loading eight ships together took one to three and a half seconds, and other commands up to about a second. The search does a fixed amount of work, so it may miss the best plan, or a tight way to fit crates aboard, and its reply then warns of that. In trials with 100 projects, one ship's load closed in up to 5% less priority than it could have.

## What's proved
The proofs cover what a command does to the town's records, and the days that are worked out from those. They all share these limits:
- Reading your command, wording the reply and saving are only tested. So is discarding the work of a command that's refused or fails.
- They go by what's on record. It's only tested that the record has the calendar, crate sizes, priorities, stages, new sailings and crates left behind as you typed them, and that `start` records the right day for its stage to end.
- They take your word that all the stock is here from `today` on, that cargo came when `land` or `landed` says, and that a started stage ends when `finish` says.

Within those limits:
- **Nothing counts twice.** The projects' shares of any stock or cargo never add up to more than is recorded there.
- **No sailing exceeds its limits** of weight or space, by the sizes that its crates had when each was booked.
- **A load never removes, moves, renumbers or resizes a booked crate.** It only adds crates after those that a sailing has.
- **`limits` never removes, moves, renumbers or resizes a booked crate, or changes what a project holds.** If it's confirmed, the sailing has the limits that you typed and the date that it had, and the other sailings are as they were. It's only tested that `limits` is never refused needlessly, and that the sailing keeps its place in `sailings`.
- **No command makes material appear or vanish.** `stock` sets one count, `start` uses up exactly its stage's needs, `land` and `eta` move exactly the ship's cargo, and `cancel` removes it. `load` and `left` change amounts only aboard the ships that they name, and those amounts are checked at run time. Every other amount stays as it was.
- **The stages that are scheduled can be built.** Each has its materials by its first day, on top of what earlier stages use. It starts once the one before it has ended, and ends by freeze-up. No other timetable fits in more of a project's stages with the materials that it holds, or starts one sooner.
- **No stage is scheduled before the latest landing.** `land` records its day, only `landed` can put that earlier, and the calendar is never before it. Landings that an older version didn't record are left out.
- **`finish` takes a past date only if the stage had started by then,** where its start is on record. Even if you move the calendar back to end a stage before its start, it can't end before the latest landing. `start` records today as the start, and `finish` leaves that alone. It's only tested that other commands do too.
- **A building counts as closed in if its weathertight stage can end by freeze-up, and not otherwise.** The day that's given is the earliest possible. The weathertight stage is the one that's on record as such, or else the last. No earlier stage ends after that day, unless an older version saved the town with its started stages out of order.
- **Dropping a stage never lets another take the place of one that `weathertight` has named.** It's only tested that you're told when the last stage is dropped and none is named.
- **In a loss, no project goes short while another keeps more than it needs of that stock or cargo.** Working out how much each needs there is only tested.
- **Nothing is taken from a protected project,** and it stays protected until `unprotect`. It keeps all its material, and gets it no later, except when its own `start` uses some, or you report a loss or delay with `stock`, `left`, `eta` or `cancel`. How much it loses by those reports is only tested. `accept`, `load` and `allot` never delay it. It can still run out of time when its stages change or the calendar moves, as it does when you `land` a ship.
- **`load` and `allot` cost no project a stage.** They take only what none of its stages would use, and leave no unprotected project with more than all its stages need.
- **Accepting does what was proposed.** `recover` and `left` give no project anything. `accept` makes exactly the standing proposal's loans, and leaves each project with the timetable and closing-in day that were worked out for that proposal. Any other change withdraws the proposal, and no two proposals have the same number.

## What's checked at run time
- "Nothing counts twice" and "No sailing exceeds its limits" rest on checks that run whenever material is assigned or a ship is loaded, so a mistake in the planner would fail the command.
- A ship that's given new crates has to be within its limits at the present sizes too.
- Ships loaded together have to close in as much priority as they would one at a time, earliest first. Each such load works that out on a copy of the town, and starts its search from there.
- Before a change is saved, any cargo that's counted has to be exactly the crates aboard its sailing. This covers what `load` and `left` do to that cargo.

## What's only tested
- **That loads, allotments and proposals are the best ones,** by all four ranks in NOTES.md, and that a ship carries no needless crate. They're compared with a model that tries every owner for every unit, in 3,000 small towns, some with started stages, 600 with several ships, and 200 with late cargo to pass on. In those 200, and in long runs of random commands, a second `allot` has to gain nothing. A search that's cut short is compared with every choice, in small problems: it makes nothing worse, and gives up no stage that its closed-in buildings leave room for.
- **That crates are fitted aboard whenever they can be,** unless the reply warns, **and go as early as there's room.** Small loads are compared with every ship for every crate. A ship's lines in `sailings` are compared with the units aboard.
- **That replies tell the truth.** In long runs of random commands, `status`, the warnings, and each loan and building that an accepted proposal printed are compared with the model. Those runs also check that the right stage is on record as weathertight, that no other takes over unannounced, and that a standing proposal can be accepted.
- **That no date is refused needlessly,** and that a refusal names the right day. Those runs keep their own history of landings and starts. A town that was saved without those days is opened by a script.
- **That you're told of every ship that's overloaded or would bring less, and every stage that's too big,** and of no others. The tests weigh and count the crates one by one, and ask the model whether they'd come in time.
- **Who bears a loss, and who owns cargo after `eta` or `cancel`.** A ledger follows every unit through those runs.
- **That no lender is delayed while idle material would serve it, or its borrower, instead.** The model tries each idle unit in the borrower's hands, and all of them in the lender's. The order of lenders is tested by examples.
- **That refused commands change nothing, and confirmed ones survive** races, power failures and disk faults.

## The code
In src/, talk, protocol, commands, queries and reports are the console. town holds projects, sailings and supplies, which are made of lots, and state saves it. schedule decides what's possible. planner poses the problem with deadlines, search solves it over a balance, stowage fits the crates aboard several ships, and handout turns the answer into transfers.

The claims that cover every command are on `run` in commands.stet, so a new command has to keep them. Among the tests, model, ledger, history, scales and shown say what's right without using the code that they check. slow/together.py times eight ships in the largest town, and is run by hand.
