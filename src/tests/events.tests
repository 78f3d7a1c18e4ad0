// Tests how the whole server takes, refuses and keeps exposures and orders.
import tasks
import server/scenarios { power_loss, set_disk_fault, start, write_bytes }
import ./harness {
  exposure, has_usual_verdict, order, result_lines, send, send_all, send_group, sign_in_everyone,
  sign_in_on, usual_events, with_experiment, with_plan, with_server,
}

with scenarios

test "each event gets its own reply, in order, and a bad one doesn't stop the stream" {
  with_experiment(() => {
    now = Clock.now()
    events = [
      exposure("s-1", "A", now),
      exposure("s-2", "C", now),
      order("s-1", now + 1h),
      "ORDER delivery s-1 {now}",
      order("s-1", now),
    ]
    expect send("norte", events.join("\n"))
      == "OK\nERR bad_design\nERR future_time\nERR no_such_experiment\nOK"
  })
}

test "a stream that's longer than one batch is all counted" {
  with_experiment(() => {
    send_group("A", 1_200, 900)
    expect result_lines("shoppers") == ["A=1200 B=0"]
    expect result_lines("converted") == ["900"]
  })
}

test "an order past a shopper's quota is refused, and the rest of its batch is kept" {
  with_experiment(() => {
    now = Clock.now()
    for hundred in 0..10 {
      placed = List.filled_by(100, i => order("s-1", now - (1 + 100 * hundred + i) * 1s))
      expect send("norte", placed.join("\n")) == List.filled(100, "OK").join("\n")
    }

    events = [
      exposure("s-1", "A", now),
      order("s-1", now),
      order("s-1", now - 1s),
      order("s-2", now),
    ]
    expect send("norte", events.join("\n")) == "OK\nERR too_many_orders\nOK\nOK"
    expect result_lines("shoppers") == ["A=1 B=0"]
    expect result_lines("converted") == ["0"]
    expect result_lines("ordered_without_exposure") == ["1"]
  })
}

test "an order that's a nanosecond outside the window doesn't count" {
  (ordered_at, converted) = each(
    ("12:00:00.000000499Z", "0"),
    ("12:00:00.000000500Z", "1"),
    ("13:00:00.000000500Z", "1"),
    ("13:00:00.000000501Z", "0"),
  )
  with_experiment(() => {
    expect send("norte", "EXPOSURE pickup s-1 A 2026-11-02T12:00:00.000000500Z") == "OK"
    expect send("norte", "ORDER pickup s-1 2026-11-02T{ordered_at}") == "OK"
    expect result_lines("converted") == [converted]
  })
}

test "a leap second is read as the second after it, and digits past the nanosecond are dropped" {
  with_plan("window=1h grace=0s", () => {
    send_all("norte", [
      "EXPOSURE pickup a1 A 2026-06-30T23:59:60Z",
      "ORDER pickup a1 2026-06-30T23:59:59.999999999Z",
      "ORDER pickup a1 2026-07-01T01:00:00.000000001Z",
    ])
    expect result_lines("converted") == ["0"]

    send_all("norte", ["ORDER pickup a1 2026-07-01T01:00:00.0000000009Z"])
    expect result_lines("converted") == ["1"]
  })
}

test "the oldest times and the longest windows are scored like any others" {
  with_server(() => {
    sign_in_everyone()
    expect send("ana", "PLAN pickup split=1/1 sample=1 window=100000d grace=100000d") == "OK"
    events = [
      "EXPOSURE pickup old A 2020-01-01T00:00:00Z",
      "EXPOSURE pickup old B 9999-12-31T23:59:59Z",
      "ORDER pickup old 2026-01-01T00:00:00Z",
    ]
    expect send("norte", events.join("\n")) == "OK\nERR future_time\nOK"
    expect result_lines("converted") == ["1"]
    expect result_lines("reason")
      == ["windows_open: orders may still arrive for 1 of the sample's shoppers"]
  })
}

test "exposures from a clock that was never set are refused, and don't reverse the winner" {
  with_plan("window=1h grace=0s", () => {
    send_all("norte", usual_events())
    before = send("ana", "RESULT pickup")
    events = List.filled_by(40, i => "EXPOSURE pickup B-{i} B 0001-01-01T00:00:00Z")
    replies = send("norte", events.join("\n"))
    expect has_usual_verdict() and send("ana", "RESULT pickup") == before
    expect replies.lines() == List.filled(40, "ERR old_time")
  })
}

test "an event is too old if it's from before 2020 in UTC" {
  (event, reply) = each(
    ("EXPOSURE pickup s-1 A 1970-01-01T00:00:00Z", "ERR old_time"),
    ("ORDER pickup s-1 2019-12-31T23:59:59.999999999Z", "ERR old_time"),
    ("ORDER pickup s-1 2020-01-01T00:30:00+01:00", "ERR old_time"),
    ("ORDER pickup s-1 2019-12-31T18:00:00-06:00", "OK"),
  )
  with_experiment(() => { expect send("norte", event) == reply })
}

test "an event is confirmed even if half a line, or one that's too long, comes after it" {
  with_experiment(() => {
    event = order("s-1", Clock.now())
    expect write_bytes("norte", "{event}\r\n{event[..9]}", 1s).bytes() == "OK\n"
    expect send("norte", "{event[9..]}\n{"x".repeat(1_025)}") == "OK\nERR too_long"
  })
}

test "each event that can't be saved is told to try again, and isn't counted" {
  with_experiment(() => {
    events = "{exposure("s-1", "A", Clock.now())}\n{exposure("s-2", "B", Clock.now())}"
    set_disk_fault(:full)
    expect send("norte", events) == "ERR try_again\nERR try_again"
    expect result_lines("shoppers") == ["A=0 B=0"]

    set_disk_fault(:ok)
    expect send("norte", events) == "OK\nOK"
    expect result_lines("shoppers") == ["A=1 B=1"]
  })
}

test "shops that send events for the same shoppers at once don't overwrite each other" {
  with_experiment(() => {
    now = Clock.now()
    streams: [(Str, List<Text>)] = [
      ("norte", [exposure("s-1", "A", now), exposure("s-2", "A", now), order("s-2", now)]),
      ("sur", [exposure("s-1", "B", now), order("s-2", now + 1s)]),
    ]
    _ = simulate(
      only: [],
      () => tasks.map(streams, ((shop, events)) => send(shop, events.join("\n"))),
    )

    expect result_lines("shoppers") == ["A=1 B=0"]
    expect result_lines("converted") == ["1"]
    expect result_lines("excluded_saw_both") == ["1"]
  })
}

// This runs many times, each with a different fault inside `simulate`: a crash, a power loss, a
// full disk or a failed sync.
test "whatever fails, a confirmed event is kept, and sending it again counts it once" {
  with_experiment(() => {
    now = Clock.now()
    events = "{exposure("s-1", "A", now)}\n{order("s-1", now)}"
    replies = simulate(() => send("norte", events))

    sign_in_on("reader", "ana")
    if replies.starts_with("OK") {
      expect result_lines("shoppers", connection: "reader") == ["A=1 B=0"]
    }

    if replies == "OK\nOK" {
      expect result_lines("converted", connection: "reader") == ["1"]
    }

    sign_in_on("retry", "norte")
    expect send("retry", events) == "OK\nOK"
    power_loss()
    start([])
    sign_in_on("last", "ana")
    expect result_lines("shoppers", connection: "last") == ["A=1 B=0"]
    expect result_lines("converted", connection: "last") == ["1"]
  })
}
