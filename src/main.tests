// These tests run the real main on a simulated network, disk and clock.
import tasks
import server/scenarios {
  checkpoint, power_loss, run_command, send_sigterm, set_disk_fault, start, wait,
}
import ./radio { Fields, Heard, send, send_bytes }

with scenarios

const arguments = "--listen 127.0.0.1:8090 --stations stations --data data"

fn with_server(scenario: fn()) {
  scenarios.run(
    main,
    settings: arguments.words().list(),
    files: [("stations", radio.roster_text())],
    scenario,
  )
}

fn is_answered(report: Fields, radio_name: Str = "radio") -> Bool {
  send(report, radio_name).plan is not none
}

// ## Who gets an answer

test "a stranger gets no reply, and nor does a report with any byte changed" {
  with_server(() => {
    expect send(Fields { station: 5 }) == Heard {}
    whole = Fields {}.datagram()
    for at in 0..whole.size {
      var changed = copy whole
      changed[at] ^= 2
      expect send_bytes("radio", changed).is_empty()
    }

    expect send_bytes("radio", whole[1..]).is_empty()
    expect send_bytes("radio", whole + [0]).is_empty()
    expect is_answered(Fields {})
  })
}

test "a copy of a report gets no reply, and nor does one that was overtaken" {
  with_server(() => {
    expect is_answered(Fields { boot: 2, sequence: 5 })
    for (boot, sequence) in [(2, 5), (2, 4), (1, 9)] {
      expect send(Fields { boot, sequence }) == Heard {}
    }

    expect is_answered(Fields { station: 2 })
    expect is_answered(Fields { boot: 3, sequence: 1 })
  })
}

test "of several copies that arrive at once, exactly one is answered" {
  with_server(() => {
    answered = simulate(only: [], () => tasks.map_index(3, i => is_answered(Fields {}, "r{i}")))
    expect answered.count(it => it) == 1
  })
}

test "whatever fails on the server, a report isn't answered twice" {
  with_server(() => {
    // The network may repeat this reply later, so it goes to an address of its own.
    was_answered = simulate(() => is_answered(Fields {}, "first"))
    expect not (is_answered(Fields {}) and was_answered)
    expect is_answered(Fields { sequence: 2 })
    power_loss()
    start([])
    expect not is_answered(Fields { sequence: 2 })
  })
}

// ## Starting and stopping

test "a shutdown answers the report that's being saved" {
  with_server(() => {
    since = checkpoint()
    set_disk_fault(:slow(1s))
    (was_answered, _) = tasks.all(
      () => is_answered(Fields {}),
      () => {
        wait(100ms)
        send_sigterm()
      },
    )
    expect was_answered and since.exit_codes() == [0]
  })
}

test "the server doesn't start with a bad roster" {
  scenarios.run(main, autostart: false, files: [("stations", "1 abc")], () => {
    since = checkpoint()
    expect run_command(arguments).exit_code == 2
    expect since.was_logged("line 1 isn't a station's number")
  })
}
