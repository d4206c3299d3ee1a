# Reviews

## 2027-01-08, of af2b0f5
Two bugs, both seen in the built server over UDP. Energy is in microjoules. Unless a case says
otherwise, the update has 30,000 bytes and reports are of kind `G`. A station has a buffer of 64, a
reserve of 400,000, a capacity of 600,000, a charge of 597,000 and a harvest of 400. A block costs
4,000, a save 20,000 and 500 for each block, and a report 3,000.

### Bug 1: with one spell of sun a day that fades, a small store never finishes
**Input.** A station follows every plan, loses nothing and never restarts. It begins with just its
reserve, and reports its true harvest at that moment, rounded down. If it can't afford a report, it
sleeps another 600 s. The sun is up once a day, for six hours, and each day is the same.
- (a) Reports cost 50,000, and the capacity is 474,500. The sun falls evenly from 18.5 µW to 0, which
  is 200,000 a day, or **four** reports. The station begins four hours after sunrise.
- (b) Reports cost 90,000, and the capacity is 520,000. The sun rises and sets as half a sine wave,
  with 180,000 a day, or two reports. The station begins at sunrise.

**Right answer.** Both finish. One spell of sun a day pays for at least two reports, and a full
store pays for a report, a block and its save. That's all that rule 7 in NOTES.md asks, and
README.md's "How much sun a station needs" only leaves out several spells a day. With the same
energy spread evenly over the six hours, (a) finishes in 63 days and (b) in 354.

**What it did.** After 1,000 days, (a) has had no block, and has spent all of its sun on 3,999
reports. Its row is `downloading,0,118,0,0,0,0,199950000,199950000`, and nothing is logged. Its last
day was this, with no burst in any plan:

| Hours after sunrise | Charge | Harvest | Sleep in the plan |
|-:|-:|-:|-:|
| 0.49 | 403,266 | 17 | 4,191 |
| 1.65 | 417,071 | 13 | 4,418 |
| 2.88 | 418,027 | 9 | 6,275 |
| 4.62 | 411,638 | 4 | 15,716 |

(b) saves 4 blocks, and then none for 1,000 days. Each day it reports a charge of 402,225 and a
harvest of 13, and gets a sleep of 9,060 s, and then 400,121 and 2, and gets 59,940 s.

Of 3,000 drawn stations that meet rule 7, 46 went 150 days without saving a block: 39 of 597 in
falling sun, 7 of 1,200 in a sine wave, and none in steady or rising sun. Their reports cost 20,000
to 200,000, and most had little more than the smallest store that rule 7 allows. One stalled with
90 mJ reports and a capacity of 699,853.

### Bug 2: a save is left out of the accounts, or priced too low, if its blocks aren't kept
**Input (a).** A station follows four plans: blocks 0 to 31, 32 to 63 and a save, 64 to 95, and 96
to 117 and a save. It checks the hash at once, finds it wrong, and reports that nothing is saved, as
step 9 of PROTOCOL.md allows: sequence 5, `followed` 4, this update, 0 saved and 0 unsaved.

**Right answer.** `downloading,0,118,0,0,571000,0,15000,586000`. It paid 472,000 for blocks, 52,000
for the first save and 47,000 for the second. README.md calls all of that waste, and NOTES.md only
allows estimates that overstate it. The waste is 571,000 if the station first hears "done".

**What it did.** `downloading,0,118,0,0,560000,0,15000,575000`. The last save counts as 36,000. With
a buffer of 32, the last save, of 31,000, isn't counted at all: the waste is 580,000, not 611,000.

**Input (b).** A station with a harvest of 0 gets blocks 0 to 31 and a save, which doesn't take. It
reports sequence 2, `followed` 1 and 32 unsaved, and a save now costs 10,000 for each block. It's
told to keep 17 blocks and save them.

**Right answer.** `downloading,0,118,0,0,96000,68000,6000,170000`. The report shows that all 32
arrived, so the failed save cost 36,000. It's priced so if the costs don't rise.

**What it did.** `downloading,0,118,0,0,88500,68000,6000,162500`.

### Known gaps, for the owner to decide
README.md or NOTES.md names each of these. Each was tried, and could hurt a user.
- **Several spells of sun.** With 90 mJ reports and two separate hours of 25 µW a day, a station
  that began during a spell had no block after 400 days and 799 reports. Nothing is logged.
- **A store that's too small for a block.** With a capacity of 420,000, a station reports every hour
  for good. Its row says `downloading`, and nothing is logged.
- **A bigger store can cost more.** With 50 mJ reports, a capacity of 524,500 spent 1.3 J, and one
  of 531,900 spent 3.6 J.
- **A reserve that rises for one report.** A station with 31 blocks past a gap reported a reserve of
  590,000 once. All 31 were sent again, though it never heard that plan and still held them.
- **A swap just after the last save.** A board that saved everything and got a new key before its
  next report has all 571,000 counted as waste, beside a `complete` row with nothing useful.
- **A key that's listed again** (the open question in NOTES.md). A new board in boot 1 gets no reply
  if that key once reached boot 40. That's logged.
- **A new board that's taken for the old one,** because it has the old key, or got its key in the
  same restart as the upgrade. If both are in boot 1, nothing is logged. It's ignored until its
  sequence passes the old board's, and then goes on in the old board's row.

Two more that no page names:
- A CSV file that's emptied while the server runs stays empty, even at shutdown, until one of its
  rows changes or the server starts again.
- If the server is killed and its journal is then cut in half, it starts from what's left, logs only
  a torn line, and answers the forgotten reports again. After a clean stop it exits with 4.

### What else was tried, and held
- About 90,000 reports from metered stations, with lost datagrams, failed saves, restarts, changing
  costs, `R` and `G`, swaps, replaced updates and a killed server. No plan touched the reserve or
  sent a block that it kept, and every download finished in good weather. Of the stations that were
  compared with their meters, which had no restart, swap or other update, one differed: bug 2 (b).
- A third of those runs began in data folders written by 9a96865, and some went through 9ddf0a9.
- 100,000 stations, the last block of a 64 MiB update, fields at their limits, a datagram that's too
  long, 200 copies of a report at once, and two servers on one data folder.
- Lists with CRLF, a byte-order mark, tabs, leading zeros, Latin-1 and a station twice. The reports
  folder in the data folder, and the reverse. Data files cut short or removed after a clean stop.
