# Notes

## Open questions
None.

## Rules that must always hold
1. **Reserve.** No plan spends the energy reserved for the station's next snow measurement, whatever
   is lost, and even when one block closes a gap and makes a long save.
2. **Saving.** Every planned burst leaves enough reported charge to save it, along with any other
   blocks that aren't saved yet, on both sides of any gap.
3. **Restarts.** After a restart, sending resumes from the saved position, whatever was acknowledged
   in working memory.
4. **One plan.** A report gets at most one plan, and none once a newer report has had one, so the
   same charge is never spent twice. Reports are compared with the others that the same key signed,
   however often the list has changed since.
5. **Work.** A station that can afford a block is never left with nothing to do, gaps never leave it
   stuck, and no plan says to save when there could be nothing to write. It *can afford* a block if
   its charge above the reserve pays for the block, a save of all that it then holds, and one more
   report. The report is left out if its store is too small ever to have that much.
6. **No repeats.** A block that a station holds, and that counts (see below), is never sent again,
   unless the station had to give it up. An `R` report gives up all that's past a gap.
7. **Finishing.** A download ends with exactly the update's bytes in permanent memory. A station
   that follows its plans gets there if one spell of even sun each day pays for two reports, and a
   store that no measurement draws on pays, when full, for a report, a block and its save above the
   reserve.
8. **Sleeps.** A sleep only goes past an hour in weak sun, in a dark spell, or when the station is
   done. In a dark spell with no sun reported, one that isn't done never sleeps exactly a day.
9. **Energy.** Energy that was spent on an update is counted once. It's only useful while its blocks
   are saved, so none is once every block that the download paid for is gone. Blocks that the server
   gives up never make a save cheaper.
10. **Boards.** A new board is never taken to have the old one's working memory. A station is only
    taken to have a new board if its own key has changed, and a swap changes no other station's
    answers or rows.
11. **Keys.** No key is written to the data folder, the log or a CSV file.

## Other rules

### Bursts and saves
- A station's *window* is how many blocks it may hold unsaved. With no recent failures, that's its
  whole buffer. After one it's at most 8, and after five with no save between them it's 1. It grows
  again as blocks are saved, and faster where saves or reports are dear.
- A restart is taken for a power *failure*. Several between two reports are one failure, and one
  between downloads is none. A failure stops being recent after 1,024 saved blocks, three days or
  eight newer failures.
- A burst is the lowest blocks that a station is missing: at most 32, all inside its window, counted
  from the saved position, and none more than 63 past the first. Blocks that it already holds beyond
  a window that has shrunk are kept, and don't shorten the burst.
- A burst is saved if it leaves nothing missing in the window or the update, or if the sun won't pay
  for filling the next burst within an hour. Otherwise the station rests with it unsaved. That's
  decided for a burst that keeps a spare report, and one that's left unsaved does keep it. One
  that's saved at once is then as long as the charge above the reserve can receive and save. Saves
  and sleeps are planned as if the burst will arrive whole.
- If a store is too small for a spare report, every burst is saved at once, and its rests aim for a
  full store. That's also so while a station has blocks past a gap, if a full store couldn't pay for
  the first missing block, a save of all that it would then hold and a spare report.

### Working memory
- Blocks in working memory only *count* if the server sent them in this boot, in plans that the
  station followed, and hasn't given them up since, even in a plan that was lost. If any that a
  report names doesn't count, none does, and sending resumes from the saved position, even if that
  has gone back. A gap that opens because the saved position went back is like any other.
- Blocks are *given up*, and sent again, if costs or the reserve rise until neither a full store nor
  the reported charge could get them saved, even if that's only for one report. The highest of those
  past a gap go at once, without a save of those before it, until the first missing block and a save
  of the rest can be paid for, or none is left. If those before the gap are too many, the station
  saves as many as its charge allows, as soon as that's one or more, and the rest go.

### Rests
- A rest lasts until a full burst is affordable or the station's store is full, up to a limit. That
  is an hour, or in weak sun the time that pays for two reports, up to a day. In a dark spell it's
  25 hours, and if a full store wouldn't pay for another block, the rest is no shorter than it would
  be outside one.
- A plan with no full burst is in a *dark spell* if the download's earlier sleeps add up to a day.
  They're added up afresh from each plan with a full burst, whose own sleep counts, as does that of
  a plan that's lost or says "done". No restart resets the sum, and it starts at zero in data from
  before it was kept. A burst is *full* if the charge didn't shorten it, or if the charge plus one
  report is at least the capacity.

### Boards
- A station's record belongs to the key of its last report that had a plan. A *swap* is a plan under
  any other key, even if the station was off the list in between. So putting a key back before the
  new board has had a plan is no swap. Putting it back later is one, but only for a report that's
  newer than the last one answered under that key.
- A new board's first report is answered like a station's first. It inherits no failures and no dark
  spell, and the swap isn't a restart.
- A record from before keys were noted gets the first key that's listed for it at a start, whether
  or not it reports. If that can't be saved, the server exits with 1 before it listens.

### The log
- A stall is counted from the download's last report that showed more saved than the one before it,
  or else from its first. In data from before stalls were noted, it's counted from the station's
  next report. A saved position that goes back doesn't begin the count again, even in a download
  that was finished.
- The line for a swap or a stall is written once its report is on record, even if that's too late
  for the plan to be sent. It's lost if the server fails just then.

### Accounts
- A plan is priced as if all of it was carried out when no report can show how far it got, so waste
  may be overstated. That's a plan that a restart interrupted, an old board's last plan, and a plan
  that was followed just before the update was replaced or the saved position went back.
- Any other save that didn't take costs what it had to write. That's the blocks up to the first gap
  in the station's report, whether or not they count or are kept, but no fewer than it would write
  if none of the burst had arrived, and no more than if all had.
- Blocks in working memory, on both sides of a gap, become useful when they're saved, and waste when
  they're given up or lost. Either way, those from the latest burst go at their own price, and
  earlier ones at their average. Listening for a block that doesn't arrive is waste.
- Useful energy is spread evenly from the lowest saved block that the download paid for, up to the
  saved position, and when that goes back, the lost blocks' part is waste. It's spread from block 0
  in data from before that block was noted.
- A download ends when its station is given another update or has a new board, and is then all waste
  unless it's finished. The station's report at that point decides that for an update, and the old
  board's last report for a swap, even if its last plan would have finished it. Putting an update
  back begins another row, though a station that never heard of the one in between keeps its blocks.
- A download's first answered report counts as one, whatever its sequence. Later ones count even if
  they were lost, except just before a restart, up to the first that shows the whole update saved. A
  lost report is priced like the next one that's answered.
- A CSV file that can't be written is tried again every ten seconds, and holds up neither the
  stations nor the other files. If it still can't be written at shutdown, the exit code is 1.
