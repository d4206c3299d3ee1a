// What the server keeps on disk.
import server/saved_state
import server/store
import ./planner { Plan }
import ./reports { Report }
import ./roster { StationId }
import ./stations { Station }
import ./updates { Manifest }

// Only stations on the roster get a row.
pub type State { stations: store.Table<StationId, Station> = store.Table() }

pub State is store.Tables

pub State is saved_state.Stored {
  fn rules(_before: State, _after: State, edit _tx: saved_state.Tx) {}
}

pub const database = saved_state.Database<State>.new()

fn State.station(self, id: StationId) -> Station { @stations.get(id) else Station() }

pub fn State.answer(edit self, report: Report, update: Manifest, now: Moment) -> Plan {
  spec before = (old self).station(report.stamp.station)
  claim if succeeds { stations.is_safe(result, before, report, update) }
  claim if succeeds {
    stations.is_new(before, report) and not stations.is_new(@station(report.stamp.station), report)
  }

  var station = @station(report.stamp.station)
  plan = station.answer(report, update, now)
  @stations.put(report.stamp.station, station)
  plan
}
