# Notes

## Open questions
None.

## Rules that must always hold
1. No plan spends the energy reserved for the station's next snow measurement, whatever is lost, and
   even when one block closes a gap and makes a long save.
2. Every planned burst leaves enough reported charge to save it, along with any other blocks that
   aren't saved yet, on both sides of any gap.
3. After a restart, sending resumes from the saved position, whatever was acknowledged in working
   memory.
4. A report gets at most one plan, and none once a newer report has had one, so the same charge is
   never spent twice. Reports are compared with the others that the same key signed, however often
   the list has changed since.
5. A station that can afford a block and its save is never left with nothing to do, and a download
   ends with exactly the update's bytes in permanent memory. It *can afford* them if its charge
   above the reserve pays for the block, a save of it and of any others that are unsaved, and one
   more report. The report is left out if its store is too small ever to have that much.
6. Energy that was spent on an update is counted once, and only counts as useful while its blocks
   are saved.
7. If one spell of even sun each day pays for at least two reports, and a store that no measurement
   draws on pays, when full, for a report, a block and its save above the reserve, a station that
   follows its plans finishes.
8. A sleep only goes past an hour in weak sun, in a dark spell, or when the station is done, as
   below.
9. A block that a station holds, and that counts, is never sent again, unless the station had to
   give it up. An `R` report gives up all that's past a gap.
10. Gaps never leave a station stuck, and no plan says to save when there could be nothing to write.
11. A new board is never taken to have the old one's working memory.
12. A station whose key has never changed is never taken to have a new board, and another's swap
    changes none of its answers or rows.
13. No key is written to the data folder, the log or a CSV file.
14. In a dark spell with no sun reported, a station that isn't done is never told to sleep exactly a
    day.
15. Blocks that the server gives up never make a save cheaper.
16. A download has no useful energy once every block that it paid for is gone.

## Other rules
- Only stations on the list may report, each with its own key. The server has one update at a time,
  and they all get it.
- A station's record belongs to the key of its last report that had a plan. Any other key that's
  listed for it is a new board's, even if the station was off the list in between. If the record's
  own key is put back before the new board has had a plan, there was no swap.
- A key that's listed again, after another has had a plan, counts as a swap, but only for a report
  that's newer than the last one answered under that key.
- A record from before keys were noted belongs to the first key that's listed for it at a start,
  whether or not it reports. If that can't be saved, the server exits with 1 before it listens.
- A new board's first report is answered like a station's first, and its saved position is believed.
  It inherits no failures and no dark spell, and the swap isn't a restart.
- A swap is logged once, when the new board gets its first plan, and no row changes until then. The
  line is lost if the server fails between saving that report and answering it.
- The old board's download ends then. A finished one stays as it is. Any other is all waste, with
  its last plan priced in full, even if that plan would have finished it. The new board's row
  follows it.
- A stall is counted from the download's last report that showed more saved than the one before it,
  or else from its first, or in older data from the station's first report to this release. A saved
  position that goes back doesn't begin the count again, even in a download that was finished.
- A stall's line, like a swap's, is written once its report is on record, even if that's too late
  for the plan to be sent. It's lost if the server fails just then.
- Every restart that a station's count of starts shows is taken for a power failure.
- A station's window is how many blocks it may hold unsaved. With no recent failures, that's its
  whole buffer. After one it's at most 8, and after five with no save between them it's 1. It grows
  again as blocks are saved, and faster where saves or reports are dear.
- A failure stops being recent after 1,024 saved blocks, three days or eight newer failures.
  Several restarts between two reports are one failure, and one between downloads is none.
- A burst is the lowest blocks that a station is missing: at most 32, all inside its window, counted
  from the saved position, and none more than 63 past the first. It fills the window, or ends the
  update, if it leaves nothing missing there. Blocks that it already holds beyond a window that has
  shrunk are kept, and don't shorten the burst.
- Saves and sleeps are planned as if the burst will arrive whole. A save only writes the blocks up
  to the first gap.
- A burst is saved if it fills the window or ends the update, or if the sun won't pay for filling
  the next burst within an hour. Otherwise the station rests with it unsaved. That's decided for a
  burst that keeps a spare report, and one that's left unsaved does keep it. One that's saved at
  once is then as long as the charge above the reserve can receive and save.
- If a store is too small for a spare report, every burst is saved at once, and its rests aim for a
  full store. That's also so while a station has blocks past a gap, if a full store couldn't pay for
  the first missing block, a save of all that it would then hold and a spare report.
- If it couldn't even pay for that block and that save, and nor can the reported charge, the station
  gives up its highest blocks past the gap at once, as few as it must, without first saving those
  before the gap. If giving them all up isn't enough they all go, even if the reserve or the costs
  only rose for one report.
- A rest lasts until a full burst is affordable or the station's store is full, and an hour at most.
  If there's sun, but an hour of it wouldn't pay for two reports, the limit is the time that would,
  up to a day. A station that's done reports once a day.
- A burst is *full* if the charge didn't shorten it, or if the charge plus one report is at least
  the capacity. The sleeps in a download's plans are added up, afresh from each plan with a full
  burst, whose own sleep counts. So does that of a plan that's lost or says "done". No restart
  resets the sum, and a download in data from before it was kept starts at zero.
- Once the earlier plans' sum is a day, a plan with no full burst is in a *dark spell*, and its
  longest rest is 25 hours. It still ends when the reported sun has paid for a full burst or filled
  the store. If a full store wouldn't pay for another block, it's no shorter than outside a dark
  spell.
- Blocks in working memory only count if the server sent them in this boot, in plans that the
  station followed, and hasn't given them up since, even in a plan that was lost. If any that a
  report names doesn't count, none does, and sending resumes from the saved position, even if that
  has gone back. A gap that opens because the saved position went back is like any other.
- If costs or the reserve rise until even a full store couldn't save a station's unsaved blocks, it
  saves as many as its charge allows, as soon as that's one or more. The rest are sent again.
  They're waste, at their own price if they're from the latest burst, and otherwise at the average.
- Blocks past a gap are unsaved energy. They become useful when they're saved, and waste when
  they're dropped or lost in a restart. Either way, those from the latest burst go at their own
  price, and earlier ones at their average. Listening for a lost block is waste.
- A plan that a restart interrupted is priced as if all of it was carried out, so waste may be
  overstated. So is the last plan of a download that another update replaced, and a followed plan
  after which the saved position has gone back.
- Any other save that didn't take costs what it had to write. That's the blocks up to the first gap
  in the station's report, whether or not they count or are kept, but no fewer than it would write
  if none of the burst had arrived, and no more than if all had.
- Useful energy is spread evenly from the lowest saved block that the download paid for, up to the
  saved position. When that goes back, the lost blocks' part is waste. For useful energy in data
  from before that block was noted, it's block 0.
- An unfinished download is all waste once its station is given another update. A finished one stays
  useful, unless the station's report at that point shows that it no longer has it all.
- Putting an update back doesn't resume its account. If a station never heard of the update in
  between, it keeps its blocks, but the energy that saved them stays waste, and it gets a second
  row.
- Reports are counted apart from useful and wasted energy. A download's first answered report counts
  as one, whatever its sequence. Later ones count even if they were lost, except just before a
  restart, up to the first that shows the whole update saved. A lost report is priced like the next
  one that's answered.
- A CSV file that can't be written is tried again every ten seconds, and holds up neither the
  stations nor the other files. If it still can't be written at shutdown, the exit code is 1.
