# Last Ship Before Freeze-Up
An Arctic town gets only a few cargo sailings each summer, and a house that's missing its roof screws may have to wait a year. This program helps the town's coordinator decide what to ship. You tell it what each building needs, what's in town and which ships are coming. It chooses the crates that get the most important buildings *closed in*, which means weathertight by freeze-up, within each ship's weight and space. If a crate is left behind, it proposes borrowing between projects, and shows which buildings can still be closed in.

## Starting it
    stet build
    tmp/main --port 7000 --data data

The server keeps its records in the data folder, and listens on 127.0.0.1 with no sign-in. Connect with any line client, as in `nc 127.0.0.1 7000`, and type `help` to list the commands. A command is one line. Its reply is any number of indented lines, and then one that begins with `ok` or `error`. Blank lines get no reply.

## Running a summer
You can type this example into a new server from top to bottom. Each command is followed by its reply, unless that's just `ok`.

**Set the season, and describe the materials.** The two dates are today and freeze-up. Each material comes in whole crates, and here a crate of tin holds 20 sheets, weighs 300 kg and takes 400 liters. `stock` says how many units are in town.

```
season 2027-07-01 2027-10-01
material tin 20 300 400
material screws 500 10 10
stock screws 500
```

**List the buildings.** Each is a project with a priority from 1 to 100, which is what closing it in is worth. Its stages are built in the order that you list them, and each takes some days and some materials. The last stage closes the building in, unless you name another with `weathertight`.

```
project clinic 9
stage clinic roof 10 tin=40 screws=400
stage clinic lining 5
weathertight clinic roof
project shed 2
stage shed roof 2 screws=500
```

**Share out the stock.** Material counts toward a project only once it's assigned to it, and until then it's spare. `allot` gives spare material to the stages that it completes, and `assign` lets you give it by hand.

```
allot
  shed: gains roof; closed in on 2027-07-03
ok 1 of 2 closed in by 2027-10-01
```

**Open a sailing, and load it.** Give its arrival date, and your allowance in kilograms and liters. `load` books the crates and assigns what's in them, and `plan` previews that. If you have several ships, name them all in one `load`, in any order, so that they get one choice between them.

```
sailing aivik 2027-07-20 1000 1000
load aivik
  aivik arrives 2027-07-20 with 610 of 1000 kg and 810 of 1000 L
    crates 1-2: 40 tin (40 for clinic)
    crate 3: 500 screws (400 for clinic, 100 spare)
  clinic: gains roof, lining; closed in on 2027-07-30
ok 2 of 2 closed in by 2027-10-01
```

**Recover from a crate that's left behind.** First `protect` any project that mustn't lend. Then report the crate with `left`, which proposes borrowing if that helps. Nothing is borrowed until you accept. Any other change withdraws the proposal, and `recover` asks for a new one at any time.

```
protect clinic
left aivik 3
  clinic can no longer be closed in
  proposal 1:
    clinic borrows 400 screws (in town) from shed
    clinic: gains roof, lining; closed in on 2027-07-30
    shed: loses roof; stays open
    can be closed in: clinic
    would stay open: shed
ok 1 of 2 closed in by 2027-10-01, if you type: accept 1
accept 1
  clinic: closed in on 2027-07-30, 2 of 2 stages, protected
  shed: stays open, 0 of 1 stages; roof lacks 400 screws
ok 1 of 2 closed in by 2027-10-01
```

**Ship what's now missing.** A ship that has left a crate behind has gone, so load a later one. No debt is kept, and what a lender lacks is shipped like any other need.

```
sailing nanuk 2027-09-10 100 100
load nanuk
  nanuk arrives 2027-09-10 with 10 of 100 kg and 10 of 100 L
    crate 1: 500 screws (400 for shed, 100 spare)
  shed: gains roof; closed in on 2027-09-12
ok 2 of 2 closed in by 2027-10-01
```

**Record what happens.** `land` takes a ship's cargo into stock, and moves the calendar up to its date. Otherwise the calendar moves only when you move it, with `today` or `season`. `start` begins a project's next stage today and uses up its materials, and `finish` corrects the day when that stage ends.

```
land aivik
start clinic
finish clinic 2027-08-02
status
  clinic: closed in on 2027-08-02, 2 of 2 stages, protected
  shed: closed in on 2027-09-12, 1 of 1 stages
ok 2 of 2 closed in by 2027-10-01
```

`show PROJECT`, `materials` and `sailings` give more detail. examples/village.txt sets up a larger town that you can paste into a new server, and NOTES.md has the finer rules.

## What may trip you up
- **`#` hides the rest of any line,** because it begins a comment. So `left s 1 #2` reports only crate 1.
- **A mistaken `left` can't be undone.** You can cancel the sailing, open it again and load it afresh, or else correct `stock` once it has landed.
- **Work that began before the latest landing, and wasn't typed then, is recorded by `start` and then `finish`,** since the calendar can't go back before that landing. `finish` refuses a date that's before both today and the day of that `start`. For other past work, move the calendar back first, with `today`.
- **After `error down` or no reply,** a change may or may not have been saved, so look before you repeat it.

## When things change
- **A ship is delayed or won't come.** Type `eta` or `cancel`, and then `recover` if a building can no longer be closed in.
- **Cargo came sooner than its ship's date.** `landed DATE` is your word that everything landed so far was here by then. You can then move the calendar back as far as DATE.
- **You need more on a booked ship.** Load it again. The reply marks its new crates `, added`, so that you know what to order.
- **The carrier revises your allowance.** Type the new one with `limits`, whether it's higher or lower. The sailing keeps its date and its crates, and nothing is added until you load it again. A cut below what's booked gets `error booked`, so to record one, cancel the sailing, open it again and load it.
- **A stage is too big for the ships.** Name more ships that would come in time, so that they can share it, or else split it into smaller stages. `drop` won't remove a roof that `weathertight` has named while other stages remain, so restate it as the first part, add the rest, and name the last of those.
- **A crate's size was wrong.** Correct it with `material`. Booked crates still count as they were booked. If a ship would now be overloaded, it takes no more, so raise its `limits` if the carrier agrees, report some crates as `left`, or cancel it, open it again and load it. If it would bring less, count what came when it lands, and correct that with `stock`.

## Size and speed
There's room for 300 materials, 100 projects of 12 stages, 25 materials in a stage, 8 sailings at a time and 1,000 crates left behind from each. At that size, loading eight ships together took one to three and a half seconds, and other commands up to about a second. The search does a fixed amount of work, so it may miss the best plan, or a tight way to fit crates aboard, and its reply then warns of that. In trials with 100 projects, one ship's load closed in up to 5% less priority than it could have.

## What's proved
The proofs cover what a command does to the town's records, and the days that are worked out from those. They go by what's on record, and take your word for stock, landings and the ends of stages.

- No material counts toward two projects, and no sailing exceeds its limits at the sizes that its crates were booked with.
- Amounts change only as `stock`, `start`, `land`, `eta` and `cancel` call for, or aboard the ships that `load` or `left` names.
- Neither `load` nor `limits` removes, moves, renumbers or resizes a booked crate. `limits` sets just the limits that you typed, and changes nothing that a project holds.
- A scheduled stage has its materials in time, follows the one before it, and ends by freeze-up. No other timetable gets more stages or earlier ones from what that project holds. A building counts as closed in just when its weathertight stage can end by freeze-up, and the day that's given is the earliest.
- No stage is scheduled before the latest landing on record, and `finish` takes no date that's before both today and the stage's recorded start.
- Dropping a stage never lets another replace one that `weathertight` has named.
- A project stays protected until `unprotect`. Until then it loses no material and gets none later, except by its own `start`, or when you report a loss or delay with `stock`, `left`, `eta` or `cancel`. It can still run out of time when its stages change or the calendar moves.
- `load` and `allot` cost no project a stage, and leave no unprotected project with more than its stages need.
- In a loss, no project goes short while another keeps more than it needs of that stock or cargo. Working out those needs is only tested.
- `recover` and `left` give no project anything. `accept` makes exactly the standing proposal's loans, and any other change withdraws that proposal.

## What's checked at run time
If one of these checks fails, so does the command.

- The first rule above rests on checks that run whenever material is assigned or a ship is loaded. A ship that's given new crates has to be within its limits at the present crate sizes too.
- Ships that are loaded together have to close in as much priority as they would one at a time.
- Before a change is saved, the cargo that's counted has to be exactly the crates aboard. This covers the amounts that `load` and `left` change.

## What's only tested
- Commands are read and recorded as you typed them, and no date or limit is refused needlessly.
- Replies and warnings tell the truth. Long runs of random commands compare them with a slow model.
- Loads, allotments and proposals are the best ones, and their crates are as few and as early as they can be, unless the reply warns. In small towns they're compared with every other choice.
- A loss falls on the right project, cargo keeps its owners through a delay, and lenders are asked in the right order and aren't delayed needlessly.
- A refused command changes nothing, and a confirmed one survives races, power failures and disk faults. A town that an older version saved still opens.

## The code
The modules are in src/.

| Part | Modules |
|-|-|
| The console | main starts the server, talk handles a connection, and protocol parses a line. commands and queries run it. reports, warnings, reply and refusal word the answer, and oversize finds the stages that are too big. |
| The records | town holds projects, sailings and supplies, which are made of lots. measures has the names and quantities, and state saves the town. |
| What's possible | schedule decides that, and deadlines works back from freeze-up to when materials are due. |
| Choosing a plan | planner runs `allot`, `load` and `recover`. survey poses the problem, search solves it over a balance, and stowage fits the crates aboard several ships. yardstick works out what those ships would do one at a time. |
| Carrying it out | plans books the crates, handout gives out what's spare, surplus takes back what a project doesn't need, and borrowing has the order of lenders. |

The claims that cover every command are on `run` in commands.stet, so a new command has to keep them. `for_command` in warnings.stet says which command warns of what.

src/tests/ has a file for each subject, such as landings, losses or borrowing. In its helpers/ folder, model, judge, ledger, history, closings, scales and shown say what's right without using the code that they check, so don't merge them with it. The tests beside a module are of that module by itself, and main.tests runs the whole server. The scripts in test/ run the built program, and one of them plays the example above. slow/together.py times eight ships in the largest town, and is run by hand.

Before a change lands, `stet prove --thorough` and `stet test --thorough --scripts` have to pass.
