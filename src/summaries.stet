// Keeps a CSV file for each update, which says where its energy went.
import io
import tasks
import ./downloads { Download, Total }
import ./state { State, database }
import ./updates { UpdateId }

const interval = 10s

const header =
  "station,status,saved_blocks,blocks,restarts,useful_uj,wasted_uj,unsaved_uj,reports_uj,spent_uj"

fn numbers(download: Download) -> [Total; 8] {
  [
    download.progress.saved,
    download.progress.total,
    download.restarts,
    download.useful,
    download.wasted,
    download.unsaved,
    download.reporting,
    download.spent,
  ]
}

fn line(station: Str, status: Str, cells: [Total]) -> Text {
  "{station},{status},{cells.map(cell => "{cell}").join(",")}\n"
}

// A row for each download, and then their total.
fn summary(state: State, update: UpdateId) -> Text {
  var text = "{header}\n", totals: [Total; 8] = [0; 8]
  for entry in state.downloads_of(update) {
    cells = numbers(entry.download)
    text.add(line("{entry.station}", entry.status.name, cells))
    for i, cell in cells { totals[i] += cell }
  }

  text + line("total", "", totals)
}

// `written` has the revision of each update that was last written to its file.
pub type Writer { folder: Path, written: Map<UpdateId, Int> = Map() }

pub fn Writer.new(folder: Path) -> Writer {
  io.make_folders(folder)
  Writer { folder }
}

fn Writer.refresh(edit self, state: State, update: UpdateId, revision: Int) {
  file: Path = "{@folder}/{update.hex(16)}.csv"
  if @written.get(update) == revision and io.exists(file) { return }
  io.save(file, summary(state, update))
  @written[update] = revision
}

// Writes the files that are missing or out of date. At first that's all of them, which makes up for
// a crash. If one can't be written, it fails once it has tried the rest.
pub fn Writer.catch_up(edit self) {
  if not io.exists(@folder) { io.make_folders(@folder) }
  snapshot = database.state()
  var failure: io.Error? = none
  for (update, revision) in snapshot.revisions.all().to_list() {
    @refresh(snapshot, update, revision) catch e { failure = failure else e }
  }

  if failure is some(first) { fail first }
}

// Runs until it's canceled. Stations are still served while the files can't be written.
pub fn Writer.keep_up(edit self) {
  while not tasks.is_canceled() {
    @catch_up() catch e {
      if not tasks.is_canceled() { Log.line("can't write an energy report: {e}") }
    }

    _ = tasks.sleep(interval)
  }
}
