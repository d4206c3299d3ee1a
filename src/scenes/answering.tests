// Which reports get an answer.
import tasks
import server/scenarios { checkpoint, kill, power_loss, start, wait }
import ../main { csv_lines, firmware_id, is_answered, went_back, with_server }
import ../radio { Fields, Heard, send, send_bytes }

with scenarios

// ## Who gets an answer

test "a stranger gets no reply, and nor does a report with any byte changed" {
  map: u64? = each(none, some(0))
  with_server(() => {
    expect send(Fields { station: 9, map }) == Heard {}
    whole = Fields { map }.datagram()
    for at in 0..whole.size {
      var changed = copy whole
      changed[at] ^= 2
      expect send_bytes("radio", changed).is_empty()
    }

    expect send_bytes("radio", whole[1..]).is_empty()
    expect send_bytes("radio", whole + [0]).is_empty()
    expect is_answered(Fields {})
  })
}

test "a report of one kind with the other's size gets no reply" {
  with_server(() => {
    for (report, kind) in [(Fields {}, 'G'), (Fields { map: 0 }, 'R')] {
      var message = report.datagram()
      message.truncate(message.size - 16)
      message[0] = u8(Int(kind))
      expect send_bytes("radio", report.signed(message)).is_empty()
    }
  })
}

test "a copy of a report gets no reply, and nor does one that was overtaken" {
  with_server(() => {
    expect is_answered(Fields { boot: 2, sequence: 5 })
    for (boot, sequence) in [(2, 5), (2, 4), (1, 9)] {
      expect send(Fields { boot, sequence }) == Heard {}
    }

    expect is_answered(Fields { station: 2 })
    expect is_answered(Fields { boot: 3, sequence: 1 })
  })
}

test "of several copies that arrive at once, exactly one is answered" {
  with_server(() => {
    answered = simulate(only: [], () => tasks.map_index(3, i => is_answered(Fields {}, "r{i}")))
    expect answered.count(it => it) == 1
  })
}

test "reports that overtake each other are each counted once, beside another station's" {
  with_server(() => {
    expect is_answered(Fields {})
    reports = List.filled_by(3, i => Fields { sequence: i + 2 }) + [Fields { station: 2 }]
    answered = simulate(only: [], () => tasks.map_index(4, i => is_answered(reports[i], "r{i}")))
    expect answered[2] and answered[3]
    for report in reports { expect not is_answered(report) }
    wait(10s)
    expect csv_lines(firmware_id)[..2]
      == ["1,downloading,0,21,0,0,0,0,20,20", "2,downloading,0,21,0,0,0,0,5,5"]
  })
}

test "whatever fails on the server, a report isn't answered twice" {
  with_server(() => {
    // The network may repeat this reply later, so it goes to an address of its own.
    was_answered = simulate(() => is_answered(Fields {}, "first"))
    expect not (is_answered(Fields {}) and was_answered)
    expect is_answered(Fields { sequence: 2 })
    power_loss()
    start([])
    expect not is_answered(Fields { sequence: 2 })
  })
}

test "a report that makes no sense is refused, and doesn't use up its number" {
  with_server(() => {
    for report in [
      Fields { buffer: 0 },
      Fields { block_cost: 0 },
      Fields { sequence: 0 },
      Fields { saved: 0xffff_ffff },
      Fields { map: 1 },
    ] {
      expect send(report) == Heard { refusal: 1 }
    }

    expect send(Fields { update: firmware_id, saved: 22 }) == Heard { refusal: 2 }
    expect is_answered(Fields {})
  })
}

test "a refused report isn't refused again once a newer one has had a plan" {
  with_server(() => {
    expect send(Fields { buffer: 0 }) == Heard { refusal: 1 }
    expect is_answered(Fields { sequence: 2 })
    expect send(Fields { buffer: 0 }) == Heard {}
  })
}

test "an old report gets no reply, whatever it says" {
  (boot, sequence) = each((2, 5), (2, 4), (2, 0), (1, 9))
  body = each(
    Fields {},
    Fields { buffer: 0 },
    Fields { block_cost: 0 },
    Fields { saved: 0xffff_ffff },
    Fields { map: 0 },
    Fields { map: 1 },
    Fields { update: firmware_id, saved: 22 },
  )
  with_server(() => {
    expect is_answered(Fields { boot: 2, sequence: 5 })
    expect send(Fields { ..body, boot, sequence }) == Heard {}
  })
}

// ## A count of starts that goes back

fn with_wrong_tag(report: Fields) -> List<u8> {
  var datagram = report.datagram()
  datagram[datagram.size - 1] ^= 1
  datagram
}

test "a new board with the old one's key gets no reply, but one line in the log" {
  with_server(() => {
    expect is_answered(Fields { station: 6, boot: 40 }) and is_answered(Fields { boot: 9 })
    (since, rows) = (checkpoint(), scenarios.stored_rows())
    expect send(Fields { station: 6, boot: 40 }) == Heard {}
    expect send_bytes("radio", with_wrong_tag(Fields {})).is_empty()
    expect since.log_lines().is_empty()

    for sequence in 1..=3 { expect send(Fields { station: 6, sequence }) == Heard {} }
    expect since.log_lines() == [went_back(6, 1, 40)]
    expect scenarios.stored_rows() == rows
    expect is_answered(Fields { station: 6, boot: 41 })
  })
}

type Small = Int where 1 <= it <= 3
type Flaw = flawless | wrong_tag | bad_field
data Arrival { station: Small, boot: Small, sequence: Small, flaw: Flaw }

test "each run logs the first true report of each station whose count went back, and no other" (
  runs: [[Arrival; 8]; 2],
) {
  with_server(() => {
    var on_record = Map<Int, Int>()
    for arrivals in runs {
      wait(1s)  // The server logs other things as it starts.
      since = checkpoint()
      var lines = Map<Int, Text>()
      for arrival in arrivals {
        Arrival { station, boot, sequence, flaw } = arrival
        report = Fields { station, boot, sequence, buffer: if flaw is :bad_field { 0 } else { 1 } }
        datagram = if flaw is :wrong_tag { with_wrong_tag(report) } else { report.datagram() }
        heard = radio.hear(report, send_bytes("radio", datagram))
        if heard.plan is not none { on_record[station] = boot }
        if flaw is not :wrong_tag and on_record.get(station) is some(count) and boot < count {
          expect heard == Heard {}
          _ = lines.get_or_insert(station, went_back(station, boot, count))
        }
      }

      expect since.log_lines() == lines.values()
      kill()
      start([])
    }
  })
}

test "a report that loses a race to a higher count is logged, and several at once add no line" {
  with_server(() => {
    expect is_answered(Fields {})
    since = checkpoint()
    simulate(only: [], () => {
      racers = [Fields { boot: 2 }, Fields { sequence: 2 }]
      answered = tasks.map_index(2, i => is_answered(racers[i], "r{i}"))
      expect since.log_lines().is_empty() == answered[1]
      _ = tasks.map_index(3, i => is_answered(Fields { sequence: i + 3 }, "r{i}"))
    })

    expect since.log_lines() == [went_back(1, 1, 2)]
  })
}
