// What the server keeps on disk.
import server/saved_state
import server/store
import ./reports { Report, Stamp }
import ./roster { StationId }

// Only stations on the roster get a row.
pub type State { stations: store.Table<StationId, Stamp> = store.Table() }

pub State is store.Tables

pub State is saved_state.Stored {
  fn rules(_before: State, _after: State, edit _tx: saved_state.Tx) {}
}

pub const database = saved_state.Database<State>.new()

// The report is a copy of one that was answered, or a newer one has overtaken it.
pub data Stale {}

// Returns the seconds that the station should sleep.
pub fn State.answer(edit self, report: Report) -> u32 fails Stale {
  if @stations.get(report.stamp.station) is some(last) and not report.stamp.is_after(last) {
    fail Stale {}
  }

  @stations.put(report.stamp.station, report.stamp)
  3600
}
