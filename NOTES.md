# Notes

## Rules that must always hold
1. No material is counted toward two projects.
2. No sailing carries more than its weight limit or its space limit, by the sizes that its crates were booked with.
3. A stage counts as possible only when all its materials arrive in time, and every stage before it is possible too.
4. Borrowing never undoes a project that I have protected.
5. Nothing is borrowed until I accept it, and what I accept is what I was shown.
6. A change that the console confirmed is never lost, and one that it refused changes nothing.
7. A building counts as closed in only when its weathertight stage, and every stage before it, ends by freeze-up. The one exception is a town that the first version saved with its started stages out of order, which isn't repaired.
8. The amount of a material changes only when I count it, load it, report it lost or start a stage that uses it.
9. Whatever I type, cargo never counts toward work before the day that it landed, unless `landed` says that it came sooner.
10. I'm told whenever a ship's booked crates would break its limits at their present sizes.
11. Loading ships together never closes in less priority than loading the same ships one at a time, earliest first, even when a search is cut short.
12. Neither a load nor `limits` ever removes, moves, renumbers or resizes a booked crate, and `limits` never changes what a project holds.
13. `drop` never makes another stage close a building in without telling me.
14. Straight after a `load` or `allot` whose search gave no warning, another `allot` gains nothing.
15. A proposal never delays a lender's work while any lender's idle material would serve instead, by going straight to the borrower or to the lender that's delayed.

## Other rules
These are the ones that neither SPEC.md nor README.md gives.

**Time**
- The calendar warns when it goes back, and can't pass the date of a sailing that hasn't landed.
- Even an empty ship counts as the latest landing. `landed` can't make that day later, and doesn't move the calendar. Once a sailing has landed, it's otherwise forgotten.
- Cargo can be used on the day that it arrives. A stage has to end by the freeze-up date, even one that's indoors, and may end on it.
- Each project has its own crew, which works every day, on one stage at a time.
- A stage that hasn't been started needs all its days from today on. `start` needs its materials to be in town, and is allowed even if the stage will end after freeze-up.
- `finish` applies to the latest stage that was started, which can't end before the one before it. A refusal names the earliest day that would do.
- A landing or a start whose day an older version didn't record sets no limit.

**Projects**
- Restating a stage keeps its place. A started one can't be restated or dropped.
- If `weathertight` has named no stage, dropping the last says which one now closes the building in, if any is left.
- Dropping a named stage while its project has another, started or not, gets `error weathertight`, which comes after `error missing` and `error started`. Once a project's only stage is dropped, none is named.
- A protected project can't be dropped or released. It lends nothing, even what it can't use this year, though it may borrow.
- A project's latest units are the ones that it doesn't need. Stock is earlier than any cargo. Ships that come on one day are equally late, so it can do without units on whichever has a loss.

**Loading**
- Plans are ranked by buildings closed in, then by stages that stay possible, then by stages toward a closing-in for which materials could still be in time, and then by all stages. Each counts as its project's priority.
- `plan` and `load` refuse a name that's typed twice, then one that's unknown, and then a sailing with a crate left behind. All the named ships are booked, or none.
- Ships are "earlier" by arrival, and on one day by the order in which they were opened, as `sailings` lists them. `plan` and `load` list them earliest first.
- A load adds the fewest crates that make the chosen stages possible, and none for a stage that it doesn't complete. A crate holds one material, and projects may share it.
- A stage's crates may be split between the named ships, so long as every part comes in time. No new crate goes on a later ship while an earlier named one still has room for it.
- New crates take the next numbers and get lines of their own, which end in `, added` only in the reply that tops their ship up. Where one material has several lines on a ship, each unit is shown on just one, and what's spare comes last.
- `load` and `allot` take back just what an unprotected project holds beyond the needs of all its stages, including late cargo that they replace. They and `plan` count on that in their choice, so it goes to others where it's in time, and the rest becomes spare.
- After the gains, `plan` and `load` name each project's first stage that's still not possible, if it's too big for the named ships that would each bring all its crates in time, taken as empty. Its crates are the fewest that cover what it lacks after the load, less what's then spare in time, and it has to be able to end by freeze-up with those and what's spare. It's too big if they break those ships' limits added together, or if the ships can't hold that many whole crates of one material.
- `limits` refuses a bad number, then an unknown sailing, then one with a crate left behind. Last comes `error booked`, which goes by the booked sizes alone.

**Present crate sizes**
- A new crate takes the present size, and is added only if its ship stays within both limits at the booked sizes and at the present ones.
- A ship gets a warning if its crates, less those left behind, would break a limit at the present sizes. After that comes one for each material of which they'd hold fewer units in all, in the order of `materials`. These commands give them:

  | Command | Ships | Warnings |
  |-|-|-|
  | `sailings`, `plan`, `load` | each that it lists, after its crates | both kinds |
  | `material` | each that still has a crate of it aboard | the overload, and fewer units of that material |
  | `limits` | its own | the overload |
  | `land` | its own, first in the reply | fewer units |

**Losses and borrowing**
- `left` records all its crates or none, and refuses one that's typed twice. It loses the units of the very crate that's named.
- `stock` sets the whole count in town, including what's assigned, and leaving out what started stages have used.
- A lower count or a crate left behind comes out of what's spare in that stock or cargo, then out of what projects hold there beyond the needs of all their stages, and only then out of the rest. Within each step, unprotected projects go first, from the lowest priority up, and protected ones last.
- A proposal costs a project a stage only if it closes in more priority, and the buildings that it closes in leave no room for that stage.
- A proposal uses what's spare first. Then it borrows what's idle: any lender's latest units, beyond the needs of the stages that the proposal leaves it. Next comes what a lender can do without by waiting for its own later cargo, and last what has to be made up to it. Each step goes from the lowest priority up, even where a higher one could lend without being delayed. A lender parts with its latest material first.
- What a lender parts with is replaced from what's spare, or else idle, if that comes by the day that its stage would have started. So it may borrow even where it could have waited for its own later cargo.
- Any confirmed command that can change the town withdraws the standing proposal, even another `recover`, or `limits` with the same numbers. No two proposals have the same number.

**Connections**
- Names have 1 to 32 small letters, digits and hyphens.
- A connection is closed if it sends something that isn't a command before any request has been recognized, after a line of over 4,096 bytes, after `error down`, and after an hour of silence.
