# The protocol
A station sends a **report**. The server answers with a **plan**, and then the **blocks** of its
burst, one to a datagram. A block is 256 bytes of the update, except that the last may be shorter.

Numbers are unsigned and big-endian. Energy is in microjoules, and a position is a count of blocks.

## Every datagram
| Bytes | Field | |
|-:|-|-|
| 1 | kind | `R` or `G` for a report, `P` or `Q` a plan, `B` a block, and `X` a refusal |
| 4 | station | Its number on the server's list |
| 4 | boot | How many times it has started |
| 4 | sequence | 1 for the first report of a boot, 2 for the next, and so on |
| | body | As below |
| 16 | tag | The start of the HMAC-SHA-256 of all the bytes above, under the station's key |

A reply repeats its report's station, boot and sequence. The server says nothing to a datagram with
a wrong size or tag, or to a report that's no newer than one under the same key that has had a
plan. A station with a new key is taken to have a new board, whose `boot` may start again.

A `G` report is an `R` with a map of the blocks that the station holds past a gap. It's answered by
a `Q` plan, which is a `P` with a map. A station may send either kind at any time, and both share
one sequence. An `R`, and the `P` that answers it, are read as if their maps were empty.

## A report's body
| Bytes | Field | |
|-:|-|-|
| 4 | followed | The sequence of the latest plan that it followed in this boot, or 0 |
| 8 | update | The update that it has all or part of, or 0 |
| 4 | saved | How many of that update's blocks are in permanent memory |
| 2 | unsaved | How many more are in working memory, with no gap |
| 2 | buffer | How many blocks its working memory can hold, at least 1 |
| 4 | charge | What will be left once this report is paid for |
| 4 | reserve | What it needs to sleep until its next snow measurement, and to take it |
| 4 | capacity | The most charge that it can store |
| 4 | harvest | How fast its charge is rising while it sleeps, in microwatts, or 0 |
| 4 | block cost | To listen for one block, at least 1 |
| 4 | save cost | For each save, whatever its size |
| 4 | save cost per block | For each block that a save writes |
| 4 | report cost | To send a report and listen for its plan |
| 8 | map | Only in a `G`. Bit i, worth 2^i, says that block `saved + unsaved + i` is in working memory. Bit 0 is the gap itself, and is out of range |

Unsaved blocks only count if they were sent in this boot, in plans that the station followed, and no
plan has given them up since. If any that a report names doesn't count, none does.

## A plan's body
| Bytes | Field | |
|-:|-|-|
| 8 | update | The first 8 bytes of the update's SHA-256 |
| 4 | size | The update's size in bytes |
| 4 | first | The first block that the station is missing, where the burst begins |
| 1 | count | How many blocks follow, from 0 to 32 |
| 1 | ending | 0 to rest without saving, 1 to save, and 2 if the whole update is already saved |
| 4 | sleep | Seconds until the next report |
| 8 | map | Only in a `Q`. Bit i says that the station keeps block `first + i` |

The burst is the lowest `count` blocks from `first` on that aren't in the map, in order. They're all
less than `buffer` past the saved position, and no more than 63 past `first`.

A block's body is its position in 4 bytes, and then its data.

A refusal's body is one byte. It's 1 if a field is out of range, and 2 if the position is past the
end of the update.

## What a station has to do
1. At each start, add one to `boot` in permanent memory before the first report.
2. Only report when the charge covers both the reserve and the report. Otherwise sleep on.
3. Never send a report twice. If no plan comes, sleep, and then send a new one.
4. Follow only the plan for the latest report, and only once. Ignore any datagram whose tag is
   wrong.
5. If the plan names another update, start that one with nothing saved. Drop any blocks from `first`
   on that are in working memory, except those in the plan's map, even if there's no burst.
6. Listen for no longer than `count` blocks take. Keep every block of the burst that arrives, but
   drop those past a gap before sending an `R`, which gives them up even if its plan is lost.
7. To save, write the blocks up to the first gap, and then the update and the position together. If
   there are none, skip the save. Those past the gap stay in working memory.
8. In each report, count `unsaved` up to the first gap as it is now, and the map from that gap.
   After a restart there are no blocks on either side of it. If working memory has shrunk too far
   for the blocks that it holds and a burst, drop the highest and leave them out of the map.
9. Go on reporting until a plan says that it's done. Check the update's hash before using it, and
   if that's wrong, report that nothing is saved.

A station wakes for its measurements on its own schedule, whatever a plan's `sleep` is. Plans don't
budget for starting up or for checking the hash.
