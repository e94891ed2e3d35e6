# Reviews

## 2027-01-09, after `limits` was added
**No bug found.**

### What was tried
All of it went through the built server.
- **Random commands,** 80 in each of 12,600 towns of up to 14 projects and 8 ships, with delays, losses, resized crates, new limits and kills. Nothing panicked, each `load` matched its `plan`, each accepted proposal closed in as many as it said, and refusals and restarts changed nothing. In the smaller towns, 127,000 loads, allotments and proposals were compared with a separate model that tries every choice, by the first two ranks. None was worse.
- **Searches that are cut short,** against exact answers for one material, one ship and 20 to 100 projects. One ship's load missed the best by under 0.1% at worst, and never without its warning.
- **Size:** the largest town with every stage shipped, then delayed, recovered and restarted. Its slowest reply took 1.1 s. The slowest load in any town took 4.2 s, on a busy machine, with 300 materials and 40 projects that all want the same one.
- **Odd input:** the years 0 and 9999, bad dates and numbers, tabs, CRLF, a comment that isn't UTF-8, a line cut off before its end, lines of 4,096 and 4,097 bytes, and HTTP.
- **Saved data:** a cut racing two loads, a second server on the same folder, a linked folder, a folder replaced while in use, and files cut short or removed. Damage is refused, with one exception. If the server was killed and its journal is then cut short, it opens with the changes that are left, and says so only in its log. That's the store's way of starting.

### For the owner to decide
Each of these does what NOTES.md or README.md says, but could hurt. The worst is first. Each begins with `season 2027-07-01 2027-10-01`, `material tin 10 100 100`, `project clinic 9` and `stage clinic roof 5 tin=20`. "The house" is `project house 5` and `stage house roof 5 tin=10`.

1. **Correcting the units in a crate gives no warning.** Type `sailing s 2027-07-20 200 200`, `load s`, and then `material tin 5 100 100`, which gets a bare `ok`. The two booked crates still count as 20 tin, `status` says that clinic is closed in, and `land s` puts 20 in stock. If they really hold 5 each, you find out after the ship has come. A corrected weight that overloads a ship does get a warning. Should this get one too?
2. **A cut below what's booked can't be recorded without losing the crates.** After `sailing s 2027-07-20 1000 1000` and `load s`, `limits s 150 1000` gets `error booked`. The old limit stays, so with the house, `load s` goes on to book 300 kg on a ship that the carrier cut to 150. The way out is to cancel the sailing, which is what the ticket wanted to avoid. The cut is refused even if the crates have since been corrected to a weight that fits. This is the open question in NOTES.md.
3. **Dropping the roof makes a building count as closed in.** Type `stage clinic lining 5`, `weathertight clinic roof` and `drop clinic roof`, as you might before splitting a roof that's too big. That gets a bare `ok`, and `status` goes from "stays open" to "closed in on 2027-07-06", since the lining is now its last stage. Should dropping the weathertight stage say which stage takes its place?
4. **A load doesn't pass on the late cargo that it replaces, or say that you could.** Type `stage clinic roof 60 tin=20`, `sailing late 2027-07-20 200 200`, `load late`, `eta late 2027-09-01`, the house, and `sailing a 2027-07-20 200 200`. `load a` closes in 1 of 2, and `status` says that house "lacks 10 tin", with none spare. Yet `allot` then closes in both. If a's limits are 300, the load orders a third crate for house, and 20 tin on late go unused.
5. **Landing a ship can put a protected project out of time.** Type `stock tin 20`, `allot`, `protect clinic`, `stage clinic roof 80 tin=20`, `sailing s 2027-07-20 1 1` and `land s`. Clinic "can no longer be closed in", since the calendar moved and its roof wasn't started. If the crew did begin on July 1, `start clinic` and `finish clinic 2027-09-19` put it right, but the reply doesn't say so, and README.md's advice to move the calendar back gets `error landed`.

Also tried: three 60 kg crates of different materials for two 100 kg ships load nothing, with no reason given. The ticket says to leave that as it is.
