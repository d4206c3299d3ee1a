# Reviews
Each says what the program did at the time. Bugs 2, 3 and 4 have since been mended. Bug 1's stall
remains, but it's logged and the promise to finish leaves it out. A slow disk is logged too.

## 2027-01-08, of af2b0f5
Two bugs, both seen in the built server over UDP. Energy is in microjoules. Unless a case says
otherwise, the update has 30,000 bytes and reports are of kind `G`. A station has a buffer of 64, a
reserve of 400,000, a capacity of 600,000, a charge of 597,000 and a harvest of 400. A block costs
4,000, a save 20,000 and 500 for each block, and a report 3,000.

### Bug 1: with one spell of sun a day that fades, a small store never finishes
**Input.** A station follows every plan, loses nothing and never restarts. It begins with just its
reserve, and reports its true harvest at that moment, rounded down. If it can't afford a report, it
sleeps another 600 s. The sun is up once a day, for six hours, and each day is the same.
- (a) Reports cost 50,000, and the capacity is 474,500. The sun falls evenly from 18.5 µW to 0, which
  is 200,000 a day, or **four** reports. The station begins four hours after sunrise.
- (b) Reports cost 90,000, and the capacity is 520,000. The sun rises and sets as half a sine wave,
  with 180,000 a day, or two reports. The station begins at sunrise.

**Right answer.** Both finish. One spell of sun a day pays for at least two reports, and a full
store pays for a report, a block and its save. That's all that rule 7 in NOTES.md asks, and
README.md's "How much sun a station needs" only leaves out several spells a day. With the same
energy spread evenly over the six hours, (a) finishes in 63 days and (b) in 354.

**What it did.** After 1,000 days, (a) has had no block, and has spent all of its sun on 3,999
reports. Its row is `downloading,0,118,0,0,0,0,199950000,199950000`, and nothing is logged. Its last
day was this, with no burst in any plan:

| Hours after sunrise | Charge | Harvest | Sleep in the plan |
|-:|-:|-:|-:|
| 0.49 | 403,266 | 17 | 4,191 |
| 1.65 | 417,071 | 13 | 4,418 |
| 2.88 | 418,027 | 9 | 6,275 |
| 4.62 | 411,638 | 4 | 15,716 |

(b) saves 4 blocks, and then none for 1,000 days. Each day it reports a charge of 402,225 and a
harvest of 13, and gets a sleep of 9,060 s, and then 400,121 and 2, and gets 59,940 s.

Of 3,000 drawn stations that meet rule 7, 46 went 150 days without saving a block: 39 of 597 in
falling sun, 7 of 1,200 in a sine wave, and none in steady or rising sun. Their reports cost 20,000
to 200,000, and most had little more than the smallest store that rule 7 allows. One stalled with
90 mJ reports and a capacity of 699,853.

### Bug 2: a save is left out of the accounts, or priced too low, if its blocks aren't kept
**Input (a).** A station follows four plans: blocks 0 to 31, 32 to 63 and a save, 64 to 95, and 96
to 117 and a save. It checks the hash at once, finds it wrong, and reports that nothing is saved, as
step 9 of PROTOCOL.md allows: sequence 5, `followed` 4, this update, 0 saved and 0 unsaved.

**Right answer.** `downloading,0,118,0,0,571000,0,15000,586000`. It paid 472,000 for blocks, 52,000
for the first save and 47,000 for the second. README.md calls all of that waste, and NOTES.md only
allows estimates that overstate it. The waste is 571,000 if the station first hears "done".

**What it did.** `downloading,0,118,0,0,560000,0,15000,575000`. The last save counts as 36,000. With
a buffer of 32, the last save, of 31,000, isn't counted at all: the waste is 580,000, not 611,000.

**Input (b).** A station with a harvest of 0 gets blocks 0 to 31 and a save, which doesn't take. It
reports sequence 2, `followed` 1 and 32 unsaved, and a save now costs 10,000 for each block. It's
told to keep 17 blocks and save them.

**Right answer.** `downloading,0,118,0,0,96000,68000,6000,170000`. The report shows that all 32
arrived, so the failed save cost 36,000. It's priced so if the costs don't rise.

**What it did.** `downloading,0,118,0,0,88500,68000,6000,162500`.

### Known gaps, for the owner to decide
README.md or NOTES.md names each of these. Each was tried, and could hurt a user.
- **Several spells of sun.** With 90 mJ reports and two separate hours of 25 µW a day, a station
  that began during a spell had no block after 400 days and 799 reports. Nothing is logged.
- **A store that's too small for a block.** With a capacity of 420,000, a station reports every hour
  for good. Its row says `downloading`, and nothing is logged.
- **A bigger store can cost more.** With 50 mJ reports, a capacity of 524,500 spent 1.3 J, and one
  of 531,900 spent 3.6 J.
- **A reserve that rises for one report.** A station with 31 blocks past a gap reported a reserve of
  590,000 once. All 31 were sent again, though it never heard that plan and still held them.
- **A swap just after the last save.** A board that saved everything and got a new key before its
  next report has all 571,000 counted as waste, beside a `complete` row with nothing useful.
- **A key that's listed again** (the open question in NOTES.md). A new board in boot 1 gets no reply
  if that key once reached boot 40. That's logged.
- **A new board that's taken for the old one,** because it has the old key, or got its key in the
  same restart as the upgrade. If both are in boot 1, nothing is logged. It's ignored until its
  sequence passes the old board's, and then goes on in the old board's row.

Two more that no page names:
- A CSV file that's emptied while the server runs stays empty, even at shutdown, until one of its
  rows changes or the server starts again.
- If the server is killed and its journal is then cut in half, it starts from what's left, logs only
  a torn line, and answers the forgotten reports again. After a clean stop it exits with 4.

### What else was tried, and held
- About 90,000 reports from metered stations, with lost datagrams, failed saves, restarts, changing
  costs, `R` and `G`, swaps, replaced updates and a killed server. No plan touched the reserve or
  sent a block that it kept, and every download finished in good weather. Of the stations that were
  compared with their meters, which had no restart, swap or other update, one differed: bug 2 (b).
- A third of those runs began in data folders written by 9a96865, and some went through 9ddf0a9.
- 100,000 stations, the last block of a 64 MiB update, fields at their limits, a datagram that's too
  long, 200 copies of a report at once, and two servers on one data folder.
- Lists with CRLF, a byte-order mark, tabs, leading zeros, Latin-1 and a station twice. The reports
  folder in the data folder, and the reverse. Data files cut short or removed after a clean stop.

## 2027-01-08, a second review, of 009ee4e
Two more bugs, both seen in the built server over UDP. They're numbered on from those above, which
are still open, and the cases use the same station unless they say otherwise.

### Bug 3: a station that takes its snow measurements can stall for good, even in strong sun
**Input.** A station follows every plan, loses nothing and never restarts. It takes its measurements
on its own schedule, as PROTOCOL.md says, and pays for them from its store. It begins with its
reserve and one report's worth, and if it can't afford a report, it sleeps another 600 s. The sun is
even from 06:00 to 18:00, and there's none at night.
- (a) The capacity is 450,000, and a measurement costs 5,000 on every hour. The station begins at
  09:30. The sun is 5 µW for two days, and then **400 µW every day**.
- (b) Reports cost 50,000, and a measurement costs 100,000 at 00:00, 06:00, 12:00 and 18:00. The
  station begins at 00:30, and the sun is 13 µW every day.

**Right answer.** Both finish, by rule 7 in NOTES.md. After the measurements, the dullest day's sun
pays for 32 reports in (a) and three in (b), and a full store pays for a report, a block and its
save. With no measurements, (a) finishes on its fourth day, and with no dull days, within an hour.
README.md says that a station may sleep through a day's sun, but not through every day's.

**What it did.** (a) saves 8 blocks in the dull days, and then none up to day 1,000, though its
store is full every day. Each day it reports once, at 21:30, with a charge of 427,000 and a harvest
of 0, and gets no burst and a sleep of 86,400 s. Its row is
`downloading,8,118,0,116000,0,0,3069000,3185000`, and nothing is logged. It's no better if the
station wakes 5 s late each time.

(b) saves 64 blocks, and then none for 992 days. Each day it reports at 18:26, with a charge of
450,000 and a harvest of 0, and gets the same plan. It spends 51 J on reports.

Of 24,000 drawn stations that take measurements and meet rule 7, 457 saved nothing in the last 150
of their 200 days. That includes 117 of the 18,029 that had 400 µW every day after two to five dull
ones. Most had 50 mJ reports, but 50 had 3 mJ ones. Unlike bug 1, this needs no fading sun.

### Bug 4: energy stays useful when none of the blocks that it paid for is saved
**Input.** A station's first report has 64 blocks of this update saved, as for a board that was
loaded beforehand or given a new key. It has a harvest of 0, and gets blocks 64 to 95 and a save.
It reports 96 saved, and its row is `downloading,96,118,0,164000,0,0,6000,170000`. Its saved
position then goes back, which NOTES.md allows: sequence 3, `followed` 2, 64 saved and 0 unsaved.

**Right answer.** `downloading,64,118,0,0,164000,0,9000,173000`. This download only paid for blocks
64 to 95, and they're all gone. Rule 6 only counts energy as useful while its blocks are saved, and
NOTES.md lists no estimate for saved blocks that are lost.

**What it did.** `downloading,64,118,0,109333,54667,0,9000,173000`.

### Gaps, for the owner to decide
- **A slow disk loses plans, and nothing is logged.** When a sync took 4.5 s, a report went on
  record and into its row, but got no reply. At 2.5 s, so did three of five reports that were sent
  0.3 s apart. At 3 s, a lone report got its plan. No page names this limit.
- **Failures are forgotten after three days** (NOTES.md), which is sooner than a station in weak sun
  can recover from one. Take README.md's station with 50 mJ reports and six hours of 5 µW, and let
  any burst of more than one block cause a brownout that empties its store. After 1,000 days it had
  64 blocks, and had restarted 68 times and spent 74 J.

### What else was tried, and held
- The accounts across restarts, swaps and replaced updates, which the first review didn't compare
  with meters. That was about 110,000 reports from 1,200 stations, with lost datagrams and a killed
  server. In all 4,140 rows the sum was right and no less than the meter, every complete row's
  useful energy was exact, and every station finished.
- A full disk, syncs that fail, and errors in sending and receiving. No report got a plan while it
  couldn't be saved, and the server went on by itself afterward.
- The data folder moved, removed, replaced or emptied while the server ran. Each was logged, and
  plans stopped. After a move, or an emptied journal, two more were sent first.
- The update and the list through pipes, and emptied while in use. Links for the update, both
  folders and a CSV file, an empty list and one cut short, IPv6, and updates of 1 to 16,385 bytes
  at the edges of a block, a burst and the buffer.
