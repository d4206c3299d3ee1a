# Updates Between Brownouts
This is a UDP server that sends an update, such as new firmware, to solar-powered snow stations.
A station has very little energy, must keep a *reserve* for its next snow measurement, and loses
whatever it hasn't saved when its power fails. Saving costs energy too, so the server decides when
it's worth it.

A station sends a *report* of its charge, its costs and how much it has saved. The server answers
with a *plan*, which says to receive a *burst* of 256-byte blocks, whether to save them, and how
long to sleep before the next report. A station whose power has been failing saves more often, and
one that lost some blocks on the way is only sent those again. The server also writes a CSV file
that says how much of each station's energy was useful, and how much was wasted.

[PROTOCOL.md](PROTOCOL.md) has the datagrams and what a station has to do. [NOTES.md](NOTES.md) has
the detailed rules, and [AGENTS.md](AGENTS.md) says where the code is.

## Trying it
Run `stet build` in the project's folder, which writes the server to tmp/main. These commands then
give station 7 a key, start the server, and send 30,000 bytes to a pretend station whose radio loses
10% of all datagrams:

    mkdir run && cd run
    KEY=$(python3 -c 'import secrets; print(secrets.token_hex(32))')
    echo "7 $KEY" > stations
    seq 10000 | head -c 30000 > firmware
    BACKUP_SENT=none ../tmp/main --listen 127.0.0.1:7400 --stations stations --update firmware \
      --data data --reports reports 2> log &
    sleep 1
    python3 ../demo/station.py 127.0.0.1:7400 7 "$KEY" --loss 10
    kill $! && wait
    cat reports/*.csv

The first line that this prints is the server's, and the last three are the CSV file. The rest are
the station's, which shows its charge and each plan, and only pretends to sleep:

    listening on 127.0.0.1:7400 with update 15e856e4302a8458
    597 mJ: receive 32 from block 0, sleep 293 s
    466 mJ: receive 7 from block 4, keep 22 past the gap, save, sleep 3600 s
    597 mJ: receive 32 from block 33, sleep 293 s
    597 mJ: receive 32 from block 36, keep 26 past the gap, sleep 2 s
      the power fails, and 60 unsaved blocks are lost
    470 mJ: receive 8 from block 33, save, sleep 54 s
    435 mJ: receive 2 from block 33, keep 5 past the gap, save, sleep 3600 s
    597 mJ: receive 8 from block 37, keep 3 past the gap, save, sleep 0 s
    536 mJ: receive 16 from block 48, save, sleep 3600 s
    594 mJ: receive 21 from block 64, save, sleep 3600 s
    597 mJ: receive 3 from block 65, keep 18 past the gap, save, sleep 0 s
    551 mJ: receive 26 from block 86, save, sleep 385 s
    416 mJ: receive 0 from block 96, keep 14 past the gap, sleep 3600 s
    597 mJ: receive 8 from block 96, keep 14 past the gap, save, sleep 0 s
    534 mJ: receive 1 from block 112, keep 5 past the gap, save, sleep 0 s
    done: 30000 bytes for 1076 mJ, and the hash is right
    station,status,saved_blocks,blocks,restarts,useful_uj,wasted_uj,unsaved_uj,reports_uj,spent_uj
    7,complete,118,118,1,711000,312000,0,57000,1080000
    total,,118,118,1,711000,312000,0,57000,1080000

The file has 4 mJ more than the station counted, because the server can't know how far a plan got
before the power failed. With `--no-maps`, the station doesn't say which blocks it holds past a lost
one, and so pays for them again. Remove the folder `run` before you try this a second time.

## Running the server
All five options are required.

| Option | What it gives |
|-|-|
| `--listen HOST:PORT` | The address that stations send their reports to |
| `--stations FILE` | The list of stations. Each line has a number and a key of 64 hex digits, and `#` begins a comment |
| `--update FILE` | The file to send, which may have from 1 byte to 64 MiB |
| `--data FOLDER` | Where the server keeps its own records |
| `--reports FOLDER` | Where it writes each update's CSV file |

Only stations on the list may report, each with its own key. The server has one update at a time,
and they all get it. A station that's done reports once a day. Both files are read at startup, so
restart the server to add a station or to publish an update.

Datagrams are signed, but not encrypted. The data folder has an 8-byte hash of each key, and never
the key. A new release opens an older one's data, but to be able to go back, copy the folder first.

The log goes to standard error. At startup it warns about two environment variables:
- **`DATA_THERE`.** If the data folder is missing or empty, the server warns and starts with no
  records, so a mistyped path would make it forget every station. After the first run, set
  `DATA_THERE=1`, and it refuses to start without its data.
- **`BACKUP_SENT`.** The server warns that it knows of no backup on another machine. If you send
  backups with the tool that `stet deploy backup` writes, set this to the folder for that tool's
  receipts. If the data needs no backup, set `BACKUP_SENT=none`.

SIGTERM or Ctrl-C stops the server.

| Exit code | What it means |
|-:|-|
| 0 | It was told to stop, and did. |
| 1 | Something else failed, such as the socket, or a CSV file that couldn't be written at shutdown. |
| 2 | An option, the list or the update is wrong or missing, or `DATA_THERE=1` is set and there's no data. |
| 3 | Another server has the data folder open, or the folder is older than its last backup. |
| 4 | The data is damaged. |

Stet's runtime adds 101 for a crash, 102 for running out of memory, and 143 for a shutdown that
interrupted a write.

## The CSV files
Each update has a file in the `--reports` folder, named by the first 16 hex digits of its SHA-256.
It has a row for each download, in order of station and then of time, and then their total. It's
brought up to date every ten seconds and at shutdown, when a missing file or folder is also made
again. **A file that's emptied stays empty** until one of its rows changes or the server restarts.

The status is `downloading`, `complete` or `abandoned`. Energy is in microjoules, at the costs that
the station reported. It's *useful* if it went into receiving and saving blocks that are saved,
*wasted* if the blocks were lost or the save didn't take, and *unsaved* while they're in working
memory. With the cost of the station's *reports*, those add up to what was *spent*.

The server only knows what reports show. One with the same saved position as before and nothing
unsaved looks as if no block of the burst arrived, so no save of the burst is charged. The waste is
then too low if the station did save those blocks, or tried to, and then lost them. That happens
when a download's only save is followed at once by a wrong hash.

## How much sun a station needs
A station that has been too short of charge for a full burst through a day of sleeps is in a *dark
spell*. It then reports every 25 hours, so that it tries each time of day in turn, or sooner if the
sun that it reports will pay for a full burst or fill its energy store.
- Each day's sun should pay for two reports, and a full store has to pay for a report, a block and
  its save above the reserve. With less sun a download is very slow, and if it pays for no more than
  one report a day, it may never end. For 50 mJ reports, two is about six hours of 5 µW, in which
  30,000 bytes take up to 20 days.
- The promise to finish is for one spell of *even* sun a day, and a store that no measurement draws
  on. **Fading sun or measurements can stall a download in weak sun,** and so can sun that comes in
  several short, bright spells. A station that reports sun that doesn't last is woken too soon, and
  can spend all that it gathers on reports. A stall is logged, as below.
- **Repeated brownouts in weak sun can keep a download from finishing.** The server forgets a power
  failure after three days, which can be before the station has recharged, and then tries the longer
  bursts that made it fail.
- After a dark spell, a station may sleep through a whole day's sun, and loses what its store can't
  hold.
- A store with just enough room to keep a report in hand can cost more than a smaller one, since
  most of its reports only get a block or two. With 50 mJ reports, a 400 mJ reserve and 400 µW,
  30,000 bytes cost 1.3 J with a capacity of 524,500 µJ, and 3.6 J with 531,900.

## Stalled downloads
If an unfinished download's saved position hasn't risen for seven days by the server's clock, the
station's next report is logged:

    station 6 has saved nothing for 7 days

That's said once, until the position rises or another download begins. Restarting the server neither
resets the count nor repeats the line. A station that stops reporting isn't logged.

## A slow disk
A report is saved before it's answered, and **its plan has to go out within 4 seconds** of the
report's arrival. That includes waiting for the save before it, so a disk that takes over 2 s for
each can lose plans when stations report close together. A report that's saved too late still goes
into its row, and is logged:

    station 6 got no plan: saving took too long

A copy of it gets no plan either. The station sleeps and sends a new report, as after any lost plan.
If the server is stopped during such a save, it may not wait to see how that ends. Every report that
was still waiting, even a copy, then gets this line after one that says `can't save station 6`.

## Swapping a station's board
A new board keeps its station's number, and gets a new key:
1. Make a key as above, and load it and the number onto the board. Its count of starts can be
   anything.
2. Put that key in place of the old one on the station's line in `stations`.
3. Restart the server. The old key gets no reply from then on.
4. When the board gets its first plan, the log says `station 6 has a new board`.

No row changes until step 4. The old board's download then ends, and is `abandoned` and all waste
unless it's `complete`. The new board gets a row of its own, and goes on from whatever it has saved.

**A new key for a board that stays counts as a swap too.** That board keeps its saved blocks, but
its working memory is sent again, and the energy of its unfinished download counts as waste.

**After upgrading from a release without swaps,** start the server once with the list as it was,
before you change any key. An old record belongs to the first key that's listed for it.

**Don't give a new board a key that its station has used.** If the count of starts under a key goes
back, its reports look like replays. They get no reply and change no record. The first one with a
right tag is logged, once for each station in each run of the server:

    ignoring station 6: its count of starts is 1, but 40 is on record

Give that board a new key. A late or replayed report from before a station's last restart is logged
in the same way, so if that station still gets plans, there's nothing to do.

If a new board has the old key and the *same* count of starts, **it's ignored without a line in the
log** until its reports' sequence number passes the old board's. It's then taken for the old board.

## What's proved
`stet prove` shows that the following hold for every report, going by the numbers that the station
gives. First come the three promises of [SPEC.md](SPEC.md):

1. **No plan spends the reserve** for the next snow measurement. A station that's already below its
   reserve is told to spend nothing.
2. **Every burst leaves enough charge to save it,** along with all of the station's other unsaved
   blocks, without touching the reserve.
3. **After a restart, sending resumes from the saved position,** whatever the station had in working
   memory. For a station that has part of another update, that's the beginning.

These are proved too, and `stet prove --list-claims` has their exact terms:
- **No block is missed.** A plan only skips a block that the station has saved, or that it says it
  holds and was sent since it last started. It says "done" exactly when the whole update is saved.
- **No station is left idle.** One that isn't done is told to receive or to save, if it can afford
  another block, a save of all that it then holds, and a report. This is about one plan, and doesn't
  prove that a download ends.
- **Sleeps have limits.** A station with nothing to do is told to sleep. No sleep is over 25 hours,
  or over a day outside a dark spell.
- **A report gets one plan at most,** and none once a newer one under the same key has had one. A
  plan is only sent once it's on record.
- **Stations are kept apart.** An old or refused report changes no record, and no report changes
  another station's. A new board begins another download, and inherits neither the old one's working
  memory nor its power failures.
- **The accounts add up.** Useful, wasted, unsaved and reporting energy together are what was spent.
  A plan is charged once, to its own download, and no energy is useful while nothing is saved.
- **The datagrams are right.** A report is only read if a listed station's key signed it. Its fields
  and each reply's are where PROTOCOL.md says, and each block has the update's own bytes.
- **No report can crash the planning or the accounts,** short of a count reaching 2^63.

The proofs take some things on trust:
- The data folder keeps what's saved in it. One that's restored from a copy, or cut short after a
  crash, forgets the later reports, and those can then get a second plan.
- The stations' records and their accounts fit together. That's proved of an empty folder and after
  every change, but isn't checked of one that was edited by hand or written by an earlier version.
- Signatures (HMAC) are hard to forge, a new key has a new 8-byte hash, and an older release's
  record was given the right key.

## What's only tested
`stet test --scripts` runs the tests, which cover the rest:
- Downloads end, with the right bytes. Model stations go through generated weather, brownouts, lost
  and repeated datagrams, changing costs, and replaced updates, boards and keys, and then finish in
  good weather. Others finish in weak sun, or while they pay for their measurements.
- The amounts in each row match those stations' own meters, apart from the estimates that this page
  and NOTES.md describe. That includes how energy is split between useful, wasted and unsaved.
- A lossy radio costs little. A 256 KiB update that needs 5 J takes under 6.2 J when 10% of all
  datagrams are lost, and under 7 J at 20%, for a station in 400 µW of sun that says which blocks it
  holds.
- Power failures shorten a station's bursts, and saves and rests come as NOTES.md says.
- A report isn't answered twice when copies arrive at once, or across the server's own crashes and
  disk faults.
- The socket, the options and their files, exit codes 0 to 4, the log's lines and the CSV files work
  as described here, and no key gets into the log or into any file that the server writes.
- An older release's data opens, and its records get the first keys that are listed for them.
- The built server copes with a hundred stations at once, and with the largest update.

Nothing here can check that a station's numbers are true, or that it follows its plan.
