# Updates Between Brownouts
A UDP server that sends an update to solar-powered snow stations. A station reports its charge, its
costs and its saved position, and is told how many blocks to receive, whether to save them, and how
long to sleep. One whose power has been failing saves more often. [PROTOCOL.md](PROTOCOL.md) has the
datagrams and what a station has to do, and [NOTES.md](NOTES.md) has the rules.

## Running it
Build it with `stet build`. This gives station 7 a key, and sends a file to a pretend station:

    mkdir -p run && cd run
    KEY=$(python3 -c 'import secrets; print(secrets.token_hex(32))')
    echo "7 $KEY" > stations
    head -c 30000 /dev/urandom > firmware
    ../tmp/main --listen 127.0.0.1:7400 --stations stations --update firmware \
      --data data --reports reports &
    sleep 1
    python3 ../demo/station.py 127.0.0.1:7400 7 "$KEY"
    kill $! && wait
    cat reports/*.csv

`stations` has a line for each station, and `#` begins a comment. An update may have up to 64 MiB.
Both files are read at startup, so restart the server to add a station or to publish an update.
Datagrams are signed, but not encrypted.

## Energy reports
Each update has a file in `reports`, named by the first 16 hex digits of its SHA-256. It's brought
up to date every ten seconds and at shutdown, and has a row for each download:

    station,status,saved_blocks,blocks,restarts,useful_uj,wasted_uj,unsaved_uj,reports_uj,spent_uj
    7,complete,118,118,2,671000,68000,0,39000,778000
    total,,118,118,2,671000,68000,0,39000,778000

The status is `downloading`, `complete` or `abandoned`. Energy is in microjoules, at the costs that
the station reported. It's *useful* if it went into receiving and saving blocks that are saved,
*wasted* if the blocks were lost or the save didn't take, and *unsaved* while they're in working
memory. With the cost of the station's *reports*, those add up to what was *spent*.

## What's proved
These hold for every plan that the server works out, going by the numbers in the report:
- It doesn't spend the measurement's reserve. A station that's already below that is told to spend
  nothing.
- A burst leaves enough, above the reserve, to report again and to save every unsaved block. It
  fits in the station's buffer and in the update.
- After a restart, it begins at the saved position, until the station says that it has followed a
  plan. For a station that has part of another update, that's the beginning.
- It says "done" exactly when the whole update is saved.
- It answers a report that's newer than the last one that the server has on record for that station.
  No such report is refused by the planning code, unless its saved position is past the update's end.

The planner is also proved not to stall. A station that can afford one more block, its save and a
report is told to receive or to save, unless it's done. One that can afford to save its blocks is
never told just to sleep on them.

In the accounts, useful, wasted, unsaved and reporting energy add up to what was spent, and none is
useful while nothing is saved. Each download's amounts are only tested.

## What's only tested
- Reading, checking and writing datagrams, and so that the plan on the wire is the one worked out.
- That a report isn't answered twice across the server's own crashes and disk faults.
- How failures shorten bursts, and the exact length of a rest.
- That a download ends with the right bytes, and that the accounts match a model station's own
  meter, through generated weather, lost datagrams and brownouts. After a brownout the accounts may
  overstate waste and miss some reports.
- The CSV files, and the built server with a hundred stations at once and with the largest update.

Nothing here can check that a station's numbers are true, or that it follows its plan.
