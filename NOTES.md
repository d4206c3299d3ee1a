# Notes

## Open questions
SPEC.md is a brief, so these were decided here. The owner may want them otherwise.

- **Who may report?** Only stations on a list, each with its own key. Otherwise one forged datagram
  could drain a station, or aim a burst at a stranger.
- **How is a restart seen?** A station counts its starts in permanent memory, and every report has
  that count. Every restart is taken for a power failure.
- **Which update does a station get?** The server has one at a time, and all its stations get it.
- **What is useful energy?** What went into receiving and saving blocks that are now in permanent
  memory. It's worked out from the costs that the station reported, and isn't measured.

## Rules that must always hold
1. No plan spends the energy reserved for the station's next snow measurement.
2. Every planned burst leaves enough reported charge to save it, along with any earlier blocks that
   aren't saved yet.
3. After a restart, sending resumes from the saved position, whatever was acknowledged in working
   memory.
4. A report gets at most one plan, and none once a newer report has had one, so the same charge is
   never spent twice.
5. A station that can afford a block and its save is never left with nothing to do, and a download
   ends with exactly the update's bytes in permanent memory.
6. Energy that was spent on an update is counted once, and only counts as useful while its blocks
   are saved.
