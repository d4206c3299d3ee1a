// The plans and the blocks that a station gets.
import server/scenarios { kill, move_clock, power_loss, start }
import ../main {
  firmware_id, first_burst, is_answered, long_firmware, long_id, plan_for, rows, swap_board,
  with_server,
}
import ../radio { Fields, Heard, full_station, send, snow_station }

with scenarios

// ## Sending the update

test "an update arrives in bursts, until it's all saved" {
  with_server(() => {
    expect plan_for(Fields {}).outline() == "get 0-7, save"
    expect plan_for(Fields {}.later(2, saved: 8)).outline() == "get 8-15, save"
    expect plan_for(Fields {}.later(3, saved: 16)).outline() == "get 16-20, save"
    expect plan_for(Fields {}.later(4, saved: 21)).outline() == "get none from 21, done"
  })
}

test "a weak station gets a short burst and a rest, and goes on from its working memory" {
  with_server(() => {
    expect plan_for(Fields { charge: 1091 }).outline_and_sleep() == "get 0-2, rest, sleep 22"

    // The third block was lost on the way, and the server restarts too.
    power_loss()
    start([])
    expect plan_for(Fields {}.later(2, unsaved: 2)).outline() == "get 2-7, save"
  })
}

test "after a restart, sending resumes from the saved position" {
  with_server(() => {
    expect plan_for(Fields { update: firmware_id, saved: 8, charge: 1091 }).outline()
      == "get 8-10, rest"
    expect plan_for(Fields { charge: 1073 }.later(2, saved: 8, unsaved: 3)).outline()
      == "get 11, rest"

    // Even if the station still claims those blocks, and even if the first plan is lost.
    expect plan_for(Fields { boot: 2 }.later(3, saved: 8, unsaved: 4)).first == 8
    expect plan_for(Fields {
      ..Fields {}.later(4, saved: 8, unsaved: 4),
      boot: 2,
      followed: 0,
    }).first == 8
  })
}

test "blocks that were never sent can't be acknowledged" {
  with_server(() => {
    expect plan_for(Fields { charge: 1091 }).outline() == "get 0-2, rest"
    expect plan_for(Fields {}.later(2, unsaved: 4)).outline() == "get 0-7, save"
    expect plan_for(Fields {}.later(3, saved: 8, unsaved: 0xffff)).outline() == "get 8-15, save"
  })
}

test "a station that has part of another update starts this one from the beginning" {
  with_server(() => {
    expect plan_for(Fields { update: 77, saved: 500, unsaved: 3 }).outline() == "get 0-7, save"
  })
}

// ## Short of energy

test "a burst only keeps a spare report if it's left unsaved" {
  with_server(long_firmware, () => {
    sunny = Fields { ..snow_station, harvest: 400 }
    dear_reports = Fields { ..sunny, report_cost: 50_000, capacity: 524_500, charge: 474_500 }
    expect plan_for(Fields { ..dear_reports, station: 3 }).outline_and_sleep()
      == "get 0-11, save, sleep 310"
    expect plan_for(Fields { ..sunny, station: 4, charge: 451_500 }).outline_and_sleep()
      == "get 0-5, rest, sleep 364"
  })
}

test "after a day with no full burst, a station rests for up to 25 hours, until it has had one" {
  is_restarted = each(false, true)
  with_server(long_firmware, () => {
    for sequence in 1..=24 {
      expect plan_for(snow_station.later(sequence)).outline_and_sleep()
        == "get none from 0, rest, sleep 3600"
      if sequence == 12 and is_restarted {
        power_loss()
        start([])
      }
    }

    expect plan_for(snow_station.later(25)).outline_and_sleep()
      == "get none from 0, rest, sleep 90000"
    expect plan_for(Fields { ..snow_station.later(26), harvest: 4 }).outline_and_sleep()
      == "get none from 0, rest, sleep 40000"
    expect plan_for(Fields { ..snow_station.later(27), charge: 451_500 }).outline_and_sleep()
      == "get 0-6, save, sleep 90000"
    expect plan_for(Fields { ..snow_station.later(28, saved: 7), charge: 580_000 })
        .outline_and_sleep()
      == "get 7-38, save, sleep 3600"
    expect plan_for(snow_station.later(29, saved: 39)).outline_and_sleep()
      == "get none from 39, rest, sleep 3600"
  })
}

test "25 hours limit a rest in a dark spell, but a station that's done still reports daily" {
  with_server(long_firmware, () => {
    drained = Fields { ..snow_station, charge: 400_000, map: 0 }
    for sequence in 1..=24 {
      expect plan_for(Fields { ..drained, sequence }).outline_and_sleep()
        == "get none from 0, rest, sleep 3600"
    }

    for (sequence, harvest, charge, sleep) in [
      (25, 0, 400_000, 90_000),
      (26, 1, 400_000, 90_000),
      (27, 2, 400_000, 85_000),
      (28, 2, 394_000, 88_000),
    ] {
      expect plan_for(Fields { ..drained, sequence, harvest, charge }).outline_and_sleep()
        == "get none from 0, rest, sleep {sleep}"
    }

    finished = Fields { ..drained, sequence: 29, update: long_id, saved: 118 }
    expect plan_for(finished).outline_and_sleep() == "get none from 118, done, sleep 86400"
  })
}

// ## Power failures

test "a station that keeps failing gets shorter bursts, until it has been steady for a while" {
  with_server(() => {
    counts = List.filled_by(6, i => plan_for(Fields { boot: i + 1, buffer: 20 }).count)
    expect counts == [20, 8, 4, 2, 2, 1]
    expect plan_for(Fields { station: 2, buffer: 20 }).outline() == "get 0-19, save"

    kill()
    start([])
    expect plan_for(Fields { boot: 6, buffer: 20 }.later(2, saved: 1)).outline() == "get 1, save"
    expect plan_for(Fields { boot: 6, buffer: 20 }.later(3, saved: 2)).outline() == "get 2-3, save"
    move_clock(72h)
    expect plan_for(Fields { boot: 6, buffer: 20 }.later(4, saved: 4)).outline() == "get 4-20, save"
  })
}

test "a restart between downloads isn't held against a station" {
  with_server(() => {
    expect plan_for(Fields { update: firmware_id, saved: 21 }).outline() == "get none from 21, done"
    expect plan_for(Fields { boot: 2, buffer: 20 }).outline() == "get 0-19, save"
  })
}

// ## Gaps

// The station gets its first burst. Returns the report that it sends next.
fn after_first_burst(station: Int, unsaved: Int, map: u64, buffer: Int = 64) -> Fields {
  first = Fields { ..full_station, station, buffer }
  expect plan_for(first).outline() == "get 0-31, rest"
  first.later(2, unsaved: unsaved, past_gap: map)
}

const without_3_and_10: u64 = 0x1fff_ff7e
const without_0: u64 = 0xffff_fffe

test "a G report with an empty map gets the numbers that an R would" {
  with_server(long_firmware, () => {
    expect plan_for(full_station).outline_and_sleep() == "get 0-31, rest, sleep 293"
    expect plan_for(Fields { ..full_station, station: 2, map: none }).outline_and_sleep()
      == "get 0-31, rest, sleep 293"
  })
}

test "only the blocks that were lost are sent again, even if the server restarts" {
  with_server(long_firmware, () => {
    second = after_first_burst(1, 3, without_3_and_10)
    expect plan_for(second).outline() == "get 3 10 32-61, keep 4-9 11-31, rest"
    power_loss()
    start([])
    third = second.later(3, unsaved: 40, past_gap: 0x3f_fffe)
    expect plan_for(third).outline() == "get 40 62-63, keep 41-61, save"
    expect plan_for(third.later(4, saved: 62, past_gap: 0x2)).outline()
      == "get 62 64-94, keep 63, rest"
    expect rows() == ["1,downloading,62,118,0,299000,16000,4000,12000,331000"]
  })
}

test "a block that closes a gap waits until the long save is paid for" {
  with_server(long_firmware, () => {
    short = Fields { ..after_first_burst(2, 0, without_0), charge: 442_999, harvest: 0 }
    expect plan_for(short).outline_and_sleep() == "get none from 0, keep 1-31, rest, sleep 3600"
    expect plan_for(Fields { ..short.later(3, past_gap: without_0), charge: 443_000 }).outline()
      == "get 0, keep 1-31, save"
  })
}

test "no block counts if one was never sent, or after a restart, and the gap can't be named" {
  with_server(long_firmware, () => {
    boastful = after_first_burst(3, 3, 0x3fff_fffe)
    expect plan_for(boastful).outline() == "get 0-31, rest"
    expect send(boastful.later(3, unsaved: 3, past_gap: 0x1)) == Heard { refusal: 1 }
    expect plan_for(Fields { ..after_first_burst(4, 3, without_3_and_10), boot: 2 }).outline()
      == "get 0-7, save"
  })
}

test "if the reserve rises too far to close a gap, as few blocks are given up as must be" {
  with_server(long_firmware, () => {
    cold = Fields { ..after_first_burst(5, 0, without_0), reserve: 563_000 }
    expect plan_for(cold).outline() == "get 0, keep 1-19, save"
    expect rows() == ["5,downloading,0,118,0,0,52000,76000,6000,134000"]

    // They're written off even if that plan is lost, so naming them makes the others not count.
    expect plan_for(Fields { ..cold, sequence: 3 }).outline() == "get 0-1, rest"
  })
}

test "a small store keeps its blocks past a gap, and saves at once with no spare report" {
  with_server(long_firmware, () => {
    small = Fields {
      ..full_station,
      station: 6,
      report_cost: 50_000,
      capacity: 524_500,
      charge: 474_500,
    }

    expect plan_for(small).outline() == "get 0-11, save"
    expect plan_for(small.later(2, past_gap: 0xffe)).outline() == "get 0 12-20, keep 1-11, save"
    expect rows() == ["6,downloading,0,118,0,0,4000,44000,100000,148000"]
  })
}

test "while one block keeps being lost, bursts stop 63 past it" {
  with_server(long_firmware, () => {
    second = after_first_burst(7, 0, without_0, buffer: 200)
    expect plan_for(second).outline() == "get 0 32-62, keep 1-31, rest"
    (up_to_62, up_to_63) = (u64.max_value() / 2 - 1, u64.max_value() - 1)
    third = second.later(3, past_gap: up_to_62)
    expect plan_for(third).outline() == "get 0 63, keep 1-62, rest"
    expect plan_for(third.later(4, past_gap: up_to_63)).outline() == "get 0, keep 1-63, rest"
  })
}

test "an R report gives up what's past the gap, and shares its sequence with G reports" {
  with_server(long_firmware, () => {
    second = after_first_burst(8, 3, without_3_and_10)
    expect is_answered(second)
    expect plan_for(Fields { ..second, map: none }.later(3, unsaved: 10)).outline()
      == "get 10-41, rest"
    expect send(second.later(3, unsaved: 10, past_gap: 0x2)) == Heard {}
    expect rows() == ["8,downloading,0,118,0,0,216000,40000,9000,265000"]
  })
}

test "a new board doesn't have the old one's working memory, even if it names just those blocks" {
  with_server(long_firmware, () => {
    (up_to_62, up_to_63) = (u64.max_value() / 2 - 1, u64.max_value() - 1)
    second = after_first_burst(4, 0, without_0, buffer: 200)
    third = second.later(3, past_gap: up_to_62)
    fourth = third.later(4, past_gap: up_to_63)
    expect is_answered(second) and is_answered(third)
    expect plan_for(fourth).outline() == "get 0, keep 1-63, rest"
    expect rows() == ["4,downloading,0,118,0,0,12000,252000,12000,276000"]
    expect plan_for(Fields { ..fourth.later(5, past_gap: up_to_63), key: swap_board(4).key })
        .outline()
      == first_burst
    expect rows() == [
      "4,abandoned,0,118,0,0,268000,0,12000,280000",
      "4,downloading,0,118,0,0,0,0,3000,3000",
    ]
  })
}
