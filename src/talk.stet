// Receives reports and sends their answers. Nothing is ever sent twice: a station that hears no
// answer sends a new report, with the charge that it has by then.
import error
import net
import tasks
import server/rules
import server/saved_state
import ./plans { Plan }
import ./reports { Refusal, Report, Stamp }
import ./roster { Roster, StationId }
import ./state { State, database }
import ./stations { Stale, stall_days }
import ./updates { Manifest, Update }
import ./wire

// A plan that's any later may find that its station has stopped listening.
const answer_timeout = 4s

// What the server was started with.
pub data Service { roster: Roster, update: Update }

// ## Receiving

data Datagram { sender: net.Peer, bytes: List<u8> }

fn next_datagram(socket: net.Socket) -> tasks.Next<Datagram> {
  var bytes = List<u8>()
  match Udp.receive(socket, edit bytes, wire.max_report_size) {
    :ok(_, sender) => :ok(Datagram { sender, bytes })
    :refused | :timed_out => :not_yet
    :closed | :canceled | :malformed => :done
  }
}

// ## Deciding

type Answer =
  | planned(List<List<u8>>)  // the plan's datagram and then its blocks'
  | refused(Refusal)
  | stale
  | not_saved(error.Error)

// Puts a report on record, and returns its plan once that's on disk. What the report caused is
// logged then, and not if it's refused or can't be saved.
fn record(report: Report, update: Manifest) -> Plan {
  station = report.stamp.station
  database.change(rules.no_caller(), (state, tx) => {
    outcome = state.answer(report, update, tx.now)
    if outcome.link is :new_board(_) { tx.log_after_commit("station {station} has a new board") }
    if outcome.has_just_stalled {
      tx.log_after_commit("station {station} has saved nothing for {stall_days} days")
    }

    outcome.plan
  })
}

// A report is on disk before it's answered, so that a copy of it gets no second plan even after a
// crash.
fn answer(signed: wire.Signed, update: Update) -> Answer {
  claim before wire.Signed.plan_datagrams(_, sent, _) {
    any saved_state.Database<State>.change<Plan>(_, _) returned saved { saved == sent }
  }

  claim before wire.Signed.plan_datagrams(to, sent, of) {
    to == signed
      and of == update
      and any State.answer(_, heard, planned_for, _) returned outcome {
        outcome.plan == sent
          and wire.Signed.report(signed) returned heard
          and planned_for == update.manifest()
      }
  }

  claim wire.Signed.plan_datagrams.calls.size <= 1

  // Anyone can replay an old report, so it gets no refusal and no turn at the store. Copies that
  // arrive together are told apart inside the change.
  if database.state().has_answered(signed.key_id(), signed.stamp) { return :stale }

  plan = record(signed.report(), update.manifest()) catch e {
    return match e {
      Refusal(refusal) => :refused(refusal)
      Stale(_) => :stale
      error.Error(failure) => :not_saved(failure)
    }
  }

  :planned(signed.plan_datagrams(plan, update))
}

// ## Replying

// The stations whose count of starts has been logged in this run. They're all on the roster.
type Logged { stations: Set<StationId> = Set() }

fn Logged.is_first(edit self, station: StationId) -> Bool { @stations.add(station) }

shared port Warnings = Logged { is_first }

// A new board counts its starts from 1 again, so under the old one's key its reports look like
// replays. Anyone can send those, so a station only gets one line.
fn log_if_boot_went_back(signed: wire.Signed) {
  Stamp { station, boot, .. } = signed.stamp
  known = database.state().boot_on_record(station, signed.key_id()) else return
  if boot < known and Warnings.is_first(station) {
    Log.line("ignoring station {station}: its count of starts is {boot}, but {known} is on record")
  }
}

// Whether a slow save has cost a report its plan.
type Timing = in_time | too_slow

// To the station, a datagram that couldn't be sent is one that was lost.
fn send_plan(socket: net.Socket, to: net.Peer, datagrams: [List<u8>]) -> Timing {
  match Udp.reply(socket, to, datagrams[0]) {
    :sent => for block in datagrams[1..] {
      if Udp.reply(socket, to, block) is not :sent { break }
    }
    :refused | :closed | :malformed => {}
    :canceled | :timed_out => return :too_slow  // The save outlasted the time limit.
  }

  :in_time
}

fn reply(socket: net.Socket, to: net.Peer, signed: wire.Signed, update: Update) -> Timing {
  match answer(signed, update) {
    :planned(datagrams) => return send_plan(socket, to, datagrams)
    :refused(refusal) => _ = Udp.reply(socket, to, signed.refusal_datagram(refusal))
    :stale => log_if_boot_went_back(signed)
    :not_saved(failure) => {
      Log.line("can't save station {signed.stamp.station}: {failure}")

      // A shutdown stops waiting for a slow save, which may still end up on record.
      if tasks.is_canceled() and not failure.had_no_effect() { return :too_slow }
    }
  }

  :in_time
}

fn handle_datagram(socket: net.Socket, service: Service, datagram: Datagram) {
  // A stranger gets no reply, since the sender's address may be forged.
  signed = wire.verify(service.roster, datagram.bytes) else return

  // The station paid for this report, so a shutdown waits for its answer.
  tasks.uncanceled(answer_timeout, () => {
    if reply(socket, datagram.sender, signed, service.update) is :too_slow {
      Log.line("station {signed.stamp.station} got no plan: saving took too long")
    }
  })
}

// Returns true if it was canceled, and false if the socket failed.
pub fn serve(socket: net.Socket, service: Service) -> Bool {
  with Warnings = Logged {} {
    tasks.workers<Datagram>(
      limits: tasks.request_limits,
      () => next_datagram(socket),
      datagram => handle_datagram(socket, service, datagram),
    )
  }

  tasks.is_canceled()
}
