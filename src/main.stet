// A UDP server that plans solar-powered stations' downloads around the energy that they have.
import cli
import io
import net
import serving
import settings
import system
import tasks
import server/config
import server/rules
import server/saved_state
import ./roster { Roster }
import ./state { database }
import ./summaries
import ./talk { Service }
import ./updates { Update }
import ./wire

// There's no way to send a plan that skips the claims on talk.answer.
claim never uses wire.Signed.plan_datagrams except [talk.answer]
claim never uses Udp.reply except [talk.handle_datagram]

data Options is cli.Cli {
  listen: net.Address,  // where stations send their reports
  stations: cli.File,   // a file with each station's number and key
  update: cli.File,     // the file to send
  data: cli.File,       // the folder for the server's own records
  reports: cli.File,    // the folder for each update's energy report
}

fn read_roster(file: cli.File) -> Roster {
  roster.parse(io.read_text(file.path())) catch e { fail settings.invalid("--stations", "{e}") }
}

fn read_update(file: cli.File) -> Update {
  bytes = io.read(file.path(), updates.max_size) catch e {
    fail settings.invalid("--update", "{e}")
  }

  updates.of(bytes) else fail settings.invalid("--update", "the file is empty")
}

// An older release's records are given the keys that are listed now, so that a later change of key
// shows even if the station hasn't reported. It takes batches, since a change's size is limited.
fn adopt_keys(listed: Roster) {
  keys = database.state().stations_without_keys().filter_map(id => (id, try listed.key(id)?.id()))
  for batch in keys.chunks(1000) {
    database.change(rules.no_caller(), (state, _) => state.adopt_keys(batch))
  }
}

fn serve_until_stopped(options: Options, service: Service) {
  _serving = serving.begin()
  adopt_keys(service.roster)
  var writer = summaries.Writer(options.reports.path())
  socket = net.listen_udp(options.listen.host, options.listen.port)
  Console.line("listening on {options.listen} with update {service.update.id.hex(16)}")
  was_told_to_stop = tasks.cancel_when(
    () => tasks.cancel_when_with(
      edit writer,
      () => talk.serve(socket, service),
      lent => lent.keep_up(),
    ),
    () => { _ = Signal.wait_for_term() },
  )
  writer.catch_up()
  if not was_told_to_stop { fail config.exit_error(1, "the socket failed") }
}

// The exit code is 2 for a bad setting, 3 if the data is in use, 4 if it's damaged, and 1 for any
// other failure.
fn main() {
  system.private_file_modes()
  options = cli.read<Options>("brownouts")
  service = Service { roster: read_roster(options.stations), update: read_update(options.update) }
  with saved_state.Store = database.open_in(options.data.path()) {
    database.upkeep().run(() => serve_until_stopped(options, service))
  }
}
