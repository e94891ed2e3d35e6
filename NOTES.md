# Notes

## Open questions about the spec
- **What is "in time"?** We take it that a stage must be finished by the freeze-up date, even one that's indoors. It can't begin until its materials are in town and the stage before it is finished.
- **Which load is best?** The one that closes in the most buildings, each counted by its priority. Other complete stages only get the room that's left.
- **Should one sailing's load look ahead to the next?** It doesn't. Each is chosen by itself, given what is already booked, so the coordinator should load them in order of arrival.
- **May a protected project lend what it can't use this year?** No. It lends nothing, though it may borrow.
- **Who may connect?** The spec names one coordinator and no sign-in, so the server listens only on its own machine, and trusts whoever connects.

## Rules that must always hold
1. No material is counted toward two projects.
2. No sailing carries more than its weight limit or its space limit.
3. A stage counts as possible only when all its materials arrive in time, and every stage before it is possible too.
4. Borrowing never undoes a project that I have protected.
5. Nothing is borrowed until I accept it, and what I accept is what I was shown.
6. A change that the console confirmed is never lost, and one that it refused changes nothing.
