# Reviews

## 2027-01-09, a second review, of what the first left out
**One bug found.**

### Bug: a proposal takes material that a lender is about to use, while another lender's sits idle
In an empty town, type these. The screws are left behind, so neither the porch nor the barn can be built this year.

    season 2027-07-01 2027-10-01
    material tin 10 100 100
    material screws 20 1 1
    stock tin 20
    project house 2
    stage house roof 5 tin=10
    stage house porch 5 tin=10 screws=10
    weathertight house roof
    project barn 5
    stage barn roof 5 tin=10 screws=10
    assign house tin 10
    assign barn tin 10
    sailing s 2027-09-20 1000 1000
    load s
    left s 2
    project clinic 9
    stage clinic roof 30 tin=10
    recover

**The right answer** is for clinic to borrow barn's 10 tin, which are in town and which barn can't use. House is then still closed in on 2027-07-06. NOTES.md says that a proposal "borrows first what its lenders won't use", and house would use its tin in town today. The program does give this answer if you first type `protect house`, or `project barn 1`.

**What it did:**

      proposal 1:
        clinic borrows 10 tin (in town) from house
        house: now closed in on 2027-09-25
        clinic: gains roof; closed in on 2027-07-31
        can be closed in: house, clinic
        would stay open: barn
    ok 2 of 3 closed in by 2027-10-01, if you type: accept 1

House's roof is put off by 81 days for no gain, and now depends on the ship. The delay is shown, but not that it's needless. After `accept 1`, barn still holds its 10 idle tin in town, and neither `recover` nor `allot` gives them to house. If the ship is then a week late, `eta s 2027-09-27` says "house can no longer be closed in". It's rare: a check for such delays flagged 2 of 36,000 proposals in random towns.

### What was tried
All of it went through the built server, and nothing else was wrong.
- **All four ranks.** In 25,200 small towns, 287,000 loads, allotments and proposals were compared with a separate model that tries every choice. None was worse, added a needless crate, or put one on a later ship than it had to. No protected project was delayed, there or in 8,600 towns of up to 25 projects.
- **Ships loaded together.** In 16,400 towns, the ships were sized from a packing that closes in every building. With no room to spare, 3 loads in 10 missed one building, and each warned. With 1% to spare, 3 of 4,100 did, and with 5%, none. Another 4,100 towns full of late cargo never failed rule 11's check.
- **The largest numbers,** in 3,500 towns, and a ship that was topped up to 30,000 lines and then left 1,000 crates behind. Nothing panicked, and the slowest reply took 1.3 s.
- **Saved towns.** 600 were made by four earlier versions, which were stopped or killed. Each opened unchanged and could be worked on, and the standing proposals could be accepted.
- **Connections:** 900 at once, one that never reads, one that's half closed, commands after `quit`, the server's replies fed back to it, four callers accepting one proposal, and 24 plans or 12 loads at once in a town of the largest size. A stop during a load, and a write that the disk refused, lost nothing that was confirmed.

### For the owner to decide
The first review's five still stand. These three also do what NOTES.md or README.md says, but could hurt. Each begins with `season 2027-07-01 2027-10-01`, `material tin 10 100 100`, `project clinic 9`, `stage clinic roof 5 tin=20`, `sailing s 2027-07-20 1000 1000` and `load s`.

1. **Another building pays for a protected project's lost crate, even one that it doesn't need.** Type `protect clinic`, `stage clinic roof 5 tin=10`, `project house 5`, `stage house roof 5 tin=10` and `load s`, which lists crates 1-2 for clinic and crate 3 for house. `left s 2` says that house can no longer be closed in, and "found no borrowing that helps". Clinic keeps 20 tin and needs 10. `unprotect clinic` and `recover` close in both, but nothing suggests that. Should a loss come first out of what a project doesn't need?
2. **A mistaken `left` can't be taken back.** After `left s 2`, no command puts the crate aboard again, and `load s` and `limits s 900 900` get `error sailed`. You can cancel the sailing and load it afresh, or correct `stock` once it has landed.
3. **A `#` before a crate's number hides it.** `left s 1 #2` records only crate 1, since the rest is a comment, and its reply doesn't say which crates it recorded. Crate 2 still counts as aboard.

## 2027-01-09, after `limits` was added
**No bug found.**

### What was tried
All of it went through the built server.
- **Random commands,** 80 in each of 12,600 towns of up to 14 projects and 8 ships, with delays, losses, resized crates, new limits and kills. Nothing panicked, each `load` matched its `plan`, each accepted proposal closed in as many as it said, and refusals and restarts changed nothing. In the smaller towns, 127,000 loads, allotments and proposals were compared with a separate model that tries every choice, by the first two ranks. None was worse.
- **Searches that are cut short,** against exact answers for one material, one ship and 20 to 100 projects. One ship's load missed the best by under 0.1% at worst, and never without its warning.
- **Size:** the largest town with every stage shipped, then delayed, recovered and restarted. Its slowest reply took 1.1 s. The slowest load in any town took 4.2 s, on a busy machine, with 300 materials and 40 projects that all want the same one.
- **Odd input:** the years 0 and 9999, bad dates and numbers, tabs, CRLF, a comment that isn't UTF-8, a line cut off before its end, lines of 4,096 and 4,097 bytes, and HTTP.
- **Saved data:** a cut racing two loads, a second server on the same folder, a linked folder, a folder replaced while in use, and files cut short or removed. Damage is refused, with one exception. If the server was killed and its journal is then cut short, it opens with the changes that are left, and says so only in its log. That's the store's way of starting.

### For the owner to decide
Each of these does what NOTES.md or README.md says, but could hurt. The worst is first. Each begins with `season 2027-07-01 2027-10-01`, `material tin 10 100 100`, `project clinic 9` and `stage clinic roof 5 tin=20`. "The house" is `project house 5` and `stage house roof 5 tin=10`.

1. **Correcting the units in a crate gives no warning.** Type `sailing s 2027-07-20 200 200`, `load s`, and then `material tin 5 100 100`, which gets a bare `ok`. The two booked crates still count as 20 tin, `status` says that clinic is closed in, and `land s` puts 20 in stock. If they really hold 5 each, you find out after the ship has come. A corrected weight that overloads a ship does get a warning. Should this get one too?
2. **A cut below what's booked can't be recorded without losing the crates.** After `sailing s 2027-07-20 1000 1000` and `load s`, `limits s 150 1000` gets `error booked`. The old limit stays, so with the house, `load s` goes on to book 300 kg on a ship that the carrier cut to 150. The way out is to cancel the sailing, which is what the ticket wanted to avoid. The cut is refused even if the crates have since been corrected to a weight that fits. This is the open question in NOTES.md.
3. **Dropping the roof makes a building count as closed in.** Type `stage clinic lining 5`, `weathertight clinic roof` and `drop clinic roof`, as you might before splitting a roof that's too big. That gets a bare `ok`, and `status` goes from "stays open" to "closed in on 2027-07-06", since the lining is now its last stage. Should dropping the weathertight stage say which stage takes its place?
4. **A load doesn't pass on the late cargo that it replaces, or say that you could.** Type `stage clinic roof 60 tin=20`, `sailing late 2027-07-20 200 200`, `load late`, `eta late 2027-09-01`, the house, and `sailing a 2027-07-20 200 200`. `load a` closes in 1 of 2, and `status` says that house "lacks 10 tin", with none spare. Yet `allot` then closes in both. If a's limits are 300, the load orders a third crate for house, and 20 tin on late go unused.
5. **Landing a ship can put a protected project out of time.** Type `stock tin 20`, `allot`, `protect clinic`, `stage clinic roof 80 tin=20`, `sailing s 2027-07-20 1 1` and `land s`. Clinic "can no longer be closed in", since the calendar moved and its roof wasn't started. If the crew did begin on July 1, `start clinic` and `finish clinic 2027-09-19` put it right, but the reply doesn't say so, and README.md's advice to move the calendar back gets `error landed`.

Also tried: three 60 kg crates of different materials for two 100 kg ships load nothing, with no reason given. The ticket says to leave that as it is.
