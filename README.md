# Updates Between Brownouts
A UDP server that sends an update to solar-powered snow stations. A station reports its charge, its
costs and its saved position, and is told how many blocks to receive, whether to save them, and how
long to sleep. One whose power has been failing saves more often, and one that reports which blocks
it holds past a gap is only sent those that it lost. [PROTOCOL.md](PROTOCOL.md) has the datagrams
and what a station has to do, and [NOTES.md](NOTES.md) has the rules.

## Running it
Build it with `stet build`. This gives station 7 a key, and sends a file to a pretend station:

    mkdir -p run && cd run
    KEY=$(python3 -c 'import secrets; print(secrets.token_hex(32))')
    echo "7 $KEY" > stations
    head -c 30000 /dev/urandom > firmware
    ../tmp/main --listen 127.0.0.1:7400 --stations stations --update firmware \
      --data data --reports reports &
    sleep 1
    python3 ../demo/station.py 127.0.0.1:7400 7 "$KEY" --loss 10
    kill $! && wait
    cat reports/*.csv

That station's radio loses 10% of all datagrams. With `--no-maps` it sends the older `R` reports,
and so pays again for every block after a lost one.

Only stations on the list may report, each with its own key. The server has one update at a time,
and they all get it. A station that's done reports once a day.

`stations` has a line for each station, and `#` begins a comment. An update may have up to 64 MiB.
Both files are read at startup, so restart the server to add a station or to publish an update.
Datagrams are signed, but not encrypted. The data folder has an 8-byte hash of each key, and never
the key. A new release opens an older one's data, but going back takes a copy of the folder from
before.

## How much sun a station needs
After a day of sleeps with no full burst, a station is in a *dark spell*. It then reports every 25
hours, so that it tries each time of day in turn, or sooner if the sun that it reports will pay for
a full burst or fill its store.
- Each day's sun should pay for two reports, and a full store has to pay for a report, a block and
  its save above the reserve. With less sun a download is very slow, and if it pays for no more than
  one report a day, it may never end. For 50 mJ reports, two is about six hours of 5 µW, in which
  30,000 bytes take up to 20 days.
- The promise to finish is for one spell of *even* sun a day, and a store that no measurement draws
  on. **Fading sun or measurements can stall a download in weak sun,** and so can sun that comes in
  several short, bright spells. A station that reports sun that doesn't last is woken too soon, and
  can spend all that it gathers on reports. A stall is logged, as below.
- After a dark spell, a station may sleep through a whole day's sun, and loses what its store can't
  hold.
- A store with little room beyond its spare report can cost more than a smaller one, since most of
  its reports only get a block or two. With 50 mJ reports, a 400 mJ reserve and 400 µW, 30,000 bytes
  cost 1.3 J with a capacity of 524,500 µJ, and 3.6 J with 531,900.

## Stalled downloads
If an unfinished download's saved position hasn't risen for seven days by the server's clock, the
station's next report is logged:

    station 6 has saved nothing for 7 days

That's said once, until the position rises or another download begins. Restarting the server neither
resets the count nor repeats the line. A station that stops reporting isn't logged.

## A slow disk
A report is saved before it's answered, and **its plan has to go out within 4 seconds** of the
report's arrival. That includes waiting for the save before it, so a disk that takes over 2 s for
each can lose plans when stations report close together. A report that's saved too late still goes
into its row, and is logged:

    station 6 got no plan: saving took too long

A copy of it gets no plan either. The station sleeps and sends a new report, as after any lost plan.
If the server is stopped during such a save, it may not wait to see how that ends. Every report that
was still waiting, even a copy, then gets this line after one that says `can't save station 6`.

## Swapping a station's board
A new board keeps its station's number, and gets a new key:
1. Make a key as above, and load it and the number onto the board. Its count of starts can be
   anything.
2. Put that key in place of the old one on the station's line in `stations`.
3. Restart the server. The old key gets no reply from then on.
4. When the board gets its first plan, the log says `station 6 has a new board`.

No row changes until step 4. The old board's download then ends, and is `abandoned` and all waste
unless it's `complete`. The new board gets a row of its own, and goes on from whatever it has saved.

**A new key for a board that stays counts as a swap too.** That board keeps its saved blocks, but
its working memory is sent again, and the energy of its unfinished download counts as waste.

**After upgrading from a release without swaps,** start the server once with the list as it was,
before you change any key. An old record belongs to the first key that's listed for it.

**Don't give a new board a key that its station has used.** If the count of starts under a key goes
back, its reports look like replays. They get no reply and change no record. The first one with a
right tag is logged, once for each station in each run of the server:

    ignoring station 6: its count of starts is 1, but 40 is on record

Give that board a new key. A late or replayed report from before a station's last restart is logged
in the same way, so if that station still gets plans, there's nothing to do.

## Energy reports
Each update has a file in `reports`, named by the first 16 hex digits of its SHA-256. It's brought
up to date every ten seconds and at shutdown, when a missing file or folder is also made again. It
has a row for each download, in order of station and then of time:

    station,status,saved_blocks,blocks,restarts,useful_uj,wasted_uj,unsaved_uj,reports_uj,spent_uj
    7,complete,118,118,2,671000,68000,0,39000,778000
    total,,118,118,2,671000,68000,0,39000,778000

The status is `downloading`, `complete` or `abandoned`. Energy is in microjoules, at the costs that
the station reported. It's *useful* if it went into receiving and saving blocks that are saved,
*wasted* if the blocks were lost or the save didn't take, and *unsaved* while they're in working
memory. With the cost of the station's *reports*, those add up to what was *spent*.

The server only knows what reports show. One with the same saved position as before and nothing
unsaved looks as if no block of the burst arrived, so no save of the burst is charged. The waste is
then too low if the station did save those blocks, or tried to, and then lost them. That happens
when a download's only save is followed at once by a wrong hash.

## What's proved
**Plans.** These hold for every plan, going by the numbers in the report:
- It doesn't spend the measurement's reserve, even with the longest save that its burst could make
  by closing gaps. A station that's already below that is told to spend nothing.
- A burst leaves enough, above the reserve, to save every unsaved block, on both sides of any gap.
  Unless it's saved at once, it leaves enough to report first.
- A burst is the lowest blocks that the station neither has saved nor keeps. They're all in the
  update, and within its buffer's length of the saved position.
- A burst is as long as the charge allows, up to 32 blocks, the station's window (NOTES.md) and 63
  past its first block. The window's size is only tested.
- It only says to save if there's a burst, or a block before the first gap.
- After a restart, it begins at the saved position and keeps no block, until the station says that
  it has followed a plan. For a station that has part of another update, that's the beginning.
- It only skips an unsaved block if the station says that it holds it, and the block *counts*: it's
  on record as sent to this board in this boot, and isn't from a last plan that the station didn't
  follow. If any block that the report names doesn't count, the plan skips none.
- If they all count, a block past a gap is kept, and so isn't sent again, exactly when a full store
  or the reported charge pays for the first missing block and a save of all up to that one.
- It says "done" exactly when the whole update is saved.

**Work and rest.** These are about one plan at a time, and take the reported sun to last through the
sleep. They don't prove that a download ends.
- A report that's the first under its key, or newer than the last, can always be planned for, unless
  a field is out of range or its saved position is past the update's end. That the server then sends
  the plan is only tested.
- A station that isn't done is told to receive or to save if it can afford one more block, a report
  and a save of all that it then holds. With a full store, it needn't afford the report.
- One that can afford to save the blocks before its first gap isn't left idle either.
- If it could afford a block but for those that it keeps, a full store would get it going again, by
  saving those before the gap, or by paying for the first missing block and a save of them all.
- A store may be too small for the first block of a gap, a save of everything and a spare report.
  Its station is then told to save as soon as its charge pays for the block and the save.
- A station isn't made to drop the blocks before its first gap, if all that it names count and a
  full store could save them.
- One with nothing to do sleeps. If it has any sun, it sleeps at least until it can go on, or the
  sun has paid for two reports, or a day has passed.
- Until it's done, a sleep only goes on past an hour while the sun has yet to pay for two reports,
  or in a dark spell, while it has yet to fill the store or to pay for a full burst, its save and a
  report before and after.
- In a dark spell, one with nothing to do sleeps for 25 hours, unless its reported sun lets it go on
  or fills its store sooner. The sleeps that make a dark spell are added up as NOTES.md says.
- No sleep is over 25 hours, or over a day outside a dark spell. A station that's done sleeps for a
  day, and no other that reports no sun is told to sleep exactly that long.

**One plan for each report.**
- Once a report has had a plan, neither it nor an older one under the same key gets another, even if
  that key is replaced and then listed again. No change to the server's records can take a key's
  latest report back, which is also checked as each is saved.
- A plan is only sent after the store says that it's on record.
- A stale or refused report changes nothing, and no report changes another station's record or
  accounts.

**New boards.**
- A new board's first plan begins at its saved position and keeps no block. It has no failures on
  record, and no earlier sleeps count toward a dark spell.
- That plan begins another download. The old board's stays as it is if its last report showed it
  finished. Otherwise it's left with nothing useful or unsaved, and gains no restart and no report.
- Only a change of key or of update begins another download.

**Accounts.**
- Useful, wasted, unsaved and reporting energy add up to what was spent.
- A plan is charged once, to its own download, when the station's next report is answered. It's
  charged for all of its listening, unless that report shows that it wasn't followed.
- A plan is charged for one save at most. If it was followed, its save is charged for at least the
  blocks that the next report shows it had to write, whichever of them the server gives up, and for
  all that were planned if the saved position has gone back.
- A download begins with the cost of one report, and nothing else.
- No energy is useful while nothing is saved, or once the saved position has gone back to the lowest
  block that's on record as paid for. That the right block is on record is only tested.
- A station's earlier downloads are whole, or have nothing useful or unsaved, and they never change
  again.
- Planning and accounting can't panic or overflow on any report, short of a count reaching 2^63.

**Datagrams.** A report is read only if it has the tag of a listed station's key. Its fields, and
those of each reply, are where PROTOCOL.md says, and each block has the update's own bytes. The key
goes into no part of a reply but its tag.

**Where the proofs stop.**
- They trust the data folder to keep what's saved in it. One that's restored from a copy, or cut
  short after a crash, forgets the later reports, and those can then get a second plan.
- They don't show that HMAC is hard to forge.
- They know a key by its 8-byte hash, and take it that a new key has a new hash, and that an older
  release's record was given the right one.
- Most of those about accounts need the stations' records and their downloads to fit together.
  That's proved of an empty data folder and after every change, but isn't checked of a folder that
  was edited by hand or written by an earlier version.

## What's only tested
- That a download ends, with the right bytes. Two model stations, which switch between `R` and `G`
  reports, go through generated weather, brownouts, lost, late and repeated datagrams, changing
  costs and reserves, a clock that jumps, damaged downloads, and replaced updates, boards and keys.
  They're then given good weather to finish in, and others finish in weak but steady sun, or with
  one spell of even sun a day that pays for two reports. Those that pay for their measurements are
  tried in strong sun after dull days, and one of them in weak sun.
- Each download's exact amounts, which match those stations' own meters after every report, apart
  from the estimates above and in NOTES.md. That includes the exact price of saves, of reports and
  of an old board's last plan, and how energy is split between useful, wasted and unsaved.
- What a lossy radio costs. With `G` reports and 400 µW, a 256 KiB update that needs 5 J takes under
  6.2 J when 10% of all datagrams are lost, and under 7 J at 20%.
- That a report isn't answered twice across the server's own crashes and disk faults, or when copies
  arrive at once.
- How failures narrow the window and what that costs, when a save can wait, and the exact length of
  a rest.
- Receiving and sending on the socket, reading the list of stations, reading and hashing the update,
  and the log's lines for a new board, a stalled download, a slow disk and a count of starts that
  went back.
- That keys stay out of the log, the data folder and the CSV files.
- That an older release's records get the first keys that are listed for them.
- The CSV files, and the built server with a hundred stations at once, with replaced updates,
  with lossy radios, with new boards and with the largest update.

Nothing here can check that a station's numbers are true, or that it follows its plan.
