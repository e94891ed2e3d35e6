# Notes

## Rules that must always hold
1. No material is counted toward two projects.
2. No sailing carries more than its weight limit or its space limit.
3. A stage counts as possible only when all its materials arrive in time, and every stage before it is possible too.
4. Borrowing never undoes a project that I have protected.
5. Nothing is borrowed until I accept it, and what I accept is what I was shown.
6. A change that the console confirmed is never lost, and one that it refused changes nothing.
7. A building counts as closed in only when its weathertight stage, and every stage before it, ends by freeze-up. The one exception is a town that the first version saved with its started stages out of order, which isn't repaired.
8. The amount of a material changes only when I count it, load it, report it lost or start a stage that uses it.
9. Whatever I type, cargo never counts toward work before the day that it landed, unless `landed` says that it came sooner.
10. I'm told whenever a ship's booked crates would break its limits at their present sizes.
11. Loading ships together never closes in less priority than loading the same ships one at a time, earliest first, even when a search is cut short.
12. Neither a load nor `limits` ever removes, moves, renumbers or resizes a booked crate, and `limits` never changes what a project holds.
13. `drop` never makes another stage close a building in without telling me.
14. Straight after a `load` or `allot` whose search gave no warning, another `allot` gains nothing.
15. A proposal never delays a lender's work while any lender's idle material would serve instead, by going straight to the borrower or to the lender that's delayed.

## Other rules
**Time**
- The calendar moves only when told to, in either direction, and warns when it goes back. It can't pass the date of a sailing that hasn't landed, and `land` moves it up to that sailing's date.
- `today` and `season` can't go back before the latest landing, even of an empty ship. `landed` can put that day earlier but not later, and leaves the calendar alone.
- Cargo can be used on the day that it arrives. A stage has to end by the freeze-up date, even one that's indoors, and may end on it.
- Each project has its own crew, which works every day, on one stage at a time.
- A stage that hasn't been started needs all its days from today on. `start` uses up its materials, which have to be in town, and is allowed even if the stage will end after freeze-up.
- `finish` corrects the latest stage that was started, to any day from the end of the stage before it that isn't before both today and the day on which it was started. A refusal names the earliest day that would do.
- A landing or a start whose day an older version didn't record sets no limit.

**Projects**
- A new stage goes after the others. Restating one keeps its place, and a started one can't be restated or dropped.
- A project's last stage closes it in, unless `weathertight` has named one. If none is named, dropping the last stage says which one now closes it in, if any is left.
- A named stage can't be dropped while its project has another, started or not. That's `error weathertight`, which comes after `error missing` and `error started`. Once a project's only stage is dropped, none is named.
- A protected project can't be dropped or released. It lends nothing, even what it can't use this year, though it may borrow.

**Loading**
- Plans are ranked by buildings closed in, then by stages that stay possible, then by stages toward a closing-in for which materials could still be in time, and then by all stages. Each counts as its project's priority.
- `plan` and `load` make one choice for all the ships that they name, given what's already booked. All of them are booked, or none.
- Ships are "earlier" by arrival, and on one day by the order of `sailings`. Replies list them that way, whatever order they were typed in.
- A stage's materials may be split between the named ships, in whole crates, so long as every part comes in time.
- A load adds the fewest crates that make the chosen stages possible, and none for a stage that it doesn't complete.
- No new crate goes on a later ship while an earlier named one still has room for it.
- A search that's cut short warns of it, and so does one that gave up on a way to fit crates aboard that might exist.
- After the gains, `plan` and `load` name each project's first stage that's still not possible, if it's too big for that ship even with nothing else aboard. Its size is the fewest crates that cover what it lacks after the load, less what's then spare in time. It's named only if it could end by freeze-up with those crates and what's spare.
- With several ships, that line goes by those which would each bring all those crates in time, taken as empty. It appears if the crates break their limits added together, or if they can't hold that many whole crates of one material.
- A crate holds one material, and projects may share it.
- Booked crates keep their recorded sizes, and rule 2 goes by those. If the crates that aren't left behind would break a limit at their present sizes, `sailings` says so after that sailing's crates, as do `plan` and `load` for the ships that they name. So does `material`, for each such sailing that still has a crate of that material aboard, and `limits`, for its own sailing.
- Booked crates count as holding what was recorded, even once they've landed. `sailings`, `plan` and `load` add a line for each material whose crates on a sailing, less those left behind, would together hold fewer units at the present size. Those follow its crates and any overload line, in the order of `materials`. `material` gives each sailing's line for that material, after its overload line, and `land` begins with its sailing's lines.
- `limits` replaces both limits, up or down, and loads nothing. The sailing keeps its date and its place in `sailings`. It counts as a change even if the numbers are the same.
- `limits` refuses a bad number, then an unknown sailing, then one with a crate left behind. Last, with `error booked`, it refuses a limit that's below the booked crates at their recorded sizes, even if they'd fit at the present ones. A limit that only the present sizes break is taken, with the warning.
- `load` and `allot` take back whatever an unprotected project holds beyond the needs of all its stages, which is its latest units. They take nothing else from any project.
- That includes late cargo which they replace. `plan`, `load` and `allot` make their choice counting on it, so it goes to others where it's in time, and the rest becomes spare.
- Loading a sailing that has crates adds to it. New crates take the next numbers and the present sizes, and get lines of their own, which end in `, added` in that reply only.
- A crate is added only if the ship stays within both limits at the recorded sizes, and also at the present ones. So an overloaded ship takes nothing more.
- Where one material has several lines on a ship, each unit is shown on just one, and what's spare comes last. `left` loses the units of the very crate that's named.
- `plan` and `load` refuse a name that's typed twice, then one that's unknown, and then a sailing with a crate left behind, which has already gone. Once a sailing has landed, it's forgotten.

**Losses and borrowing**
- `left` records all its crates or none, and refuses one that's typed twice.
- `stock` sets the whole count in town, including what's assigned, and leaving out what started stages have used.
- A lower count or a crate left behind comes out of what's spare in that stock or cargo, then out of what projects hold there beyond the needs of all their stages, and only then out of the rest. Within each step, unprotected projects go first, from the lowest priority up, and protected ones last.
- A project's latest units are the ones that it doesn't need. Stock is earlier than any cargo. Ships that come on one day are equally late, so it can do without units on whichever has the loss.
- A proposal costs a project a stage only if it closes in more priority, and the buildings that it closes in leave no room for that stage. It uses spare material before it borrows.
- After what's spare, it borrows what's idle: any lender's latest units, beyond the needs of the stages that the proposal leaves it. Next comes what a lender can do without by waiting for its own later cargo, and last what has to be made up to it. Each step goes from the lowest priority up, even where a higher one could lend without being delayed. A lender parts with its latest material first.
- What a lender parts with is replaced from what's spare, or else idle, if that comes by the day that its stage would have started. So it may borrow even where it could have waited for its own later cargo.
- Any confirmed change withdraws the standing proposal, including another `recover`.
- No debt is kept. What a lender now lacks is shipped like any other need.

**Connections**
- Names have 1 to 32 small letters, digits and hyphens.
- A connection is closed if it sends something that isn't a command before any request has been recognized, after a line of over 4,096 bytes, after `error down`, and after an hour of silence.
