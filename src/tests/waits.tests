// Tests the waits that go by the server's clock: after an outage, and after an exposure's arrival.
import time
import server/scenarios { move_clock, set_disk_fault, start, wait, write_bytes }
import ./harness {
  exposure, group_events, has_usual_verdict, order, reach_usual_verdict, reasons,
  reconnect_everyone, restart, result_lines, send, send_all, shops, sign_in_on, usual_events,
  usual_time, with_experiment, with_plan,
}

with scenarios

// ## Outages

test "after an outage, the verdict waits for the orders that a shop was holding" {
  with_plan("window=2s grace=3s", () => {
    at = Clock.now()
    send_all("norte", group_events("A", 100, 10, at) + group_events("B", 100, 30, at))
    scenarios.kill()
    wait(6s)
    start([])
    started = Clock.now()
    reconnect_everyone()
    expect reasons() == ["catching_up"]
    expect send("ana", "CLOSE pickup") == "ERR withheld"

    send_all("norte", List.filled_by(50, i => order("A-{10 + i}", at + 1s)))
    wait(started + 3s - Clock.now())
    expect result_lines("verdict") == ["winner A"]
    expect result_lines("difference") == ["B-A=-30.00 points, 95% range -42.16 to -16.29"]
  })
}

test "after any event is told to try again, each experiment waits for its own grace period" {
  with_plan("window=1h grace=3s", () => {
    for name in ["delivery", "instant"] {
      expect send("ana", "PLAN {name} split=50/50 sample=200 window=1h grace=0s") == "OK"
    }

    send_all("norte", usual_events().map(event => event.replace("pickup", "instant")))
    reach_usual_verdict()
    set_disk_fault(:full)
    failed_at = Clock.now()
    expect send("norte", "ORDER delivery s-1 {usual_time}") == "ERR try_again"
    while Clock.now() < failed_at + 2.9s {
      expect reasons() == ["catching_up"]
      expect has_usual_verdict("instant")
    }

    wait(100ms)
    expect has_usual_verdict() and has_usual_verdict("instant")
  })
}

test "the wait is a whole grace period from the last failed save, and says when it ends" {
  with_plan("window=1h grace=3s", () => {
    reach_usual_verdict()
    expect send("norte", order("early")) == "OK"
    move_clock(each(0s, -30s))  // After a step back, the store's clock stays at that last save.
    set_disk_fault(:full)
    expect send("norte", order("stray")) == "ERR try_again"
    wait(2s)
    failed_at = Clock.now()
    expect send("norte", order("stray")) == "ERR try_again"
    set_disk_fault(:ok)

    end = time.parse(result_lines("reason")[0].cut_last(' ').1 else "") else panic("it's a time")
    expect failed_at + 3s <= end < failed_at + 3.01s
    wait(end - 10ms - Clock.now())
    expect send("ana", "CLOSE pickup") == "ERR withheld"
  })
}

test "with no grace period there's no wait, even after the clock is set back" {
  with_plan("window=1h grace=0s", () => {
    send_all("norte", usual_events())
    restart()
    expect send("norte", order("A-0", usual_time + 1s)) == "OK"
    move_clock(-30s)
    expect has_usual_verdict()
  })
}

test "a refused event, or a command that can't be saved, begins no wait" {
  with_plan("window=1h grace=3s", () => {
    reach_usual_verdict()
    expect send("norte", exposure("s-1", "C")) == "ERR bad_design"
    set_disk_fault(:full)
    expect send("ana", "CLOSE pickup") == "ERR try_again"
    expect has_usual_verdict()
  })
}

test "no verdict is given or fixed just behind an order whose save then fails" {
  request = each("RESULT pickup", "CLOSE pickup", "CLOSE pickup force")
  with_plan("window=1h grace=1m", () => {
    send_all("norte", usual_events())
    move_clock(1m)
    expect has_usual_verdict()

    set_disk_fault(:slow(2s))
    expect write_bytes("norte", "{order("A-99")}\n", 200ms).bytes().is_empty()
    expect write_bytes("ana", "{request}\n", 200ms).bytes().is_empty()
    set_disk_fault(:error)
    for connection in ["norte", "ana"] {
      expect write_bytes(connection, "", 5s).bytes() == "ERR try_again\n"
    }

    set_disk_fault(:ok)
    wait(5s)
    expect reasons() == ["catching_up"]
    expect result_lines("closed").is_empty()
  })
}

test "an experiment that's closed by force during the wait stays withheld" {
  with_plan("window=1h grace=3s", () => {
    reach_usual_verdict()
    restart()
    expect send("ana", "CLOSE pickup force") == "OK"
    expect result_lines("reason")
      == ["catching_up: it was closed during the wait for shops to catch up after an outage"]

    final = send("ana", "RESULT pickup")
    wait(1m)
    expect send("ana", "RESULT pickup") == final
    restart()
    expect send("ana", "RESULT pickup") == final
  })
}

// ## The grace period after an exposure's arrival

const year = 365 * 24h

// Sends them while the server's clock is this far ahead, and then puts it right.
fn send_by_fast_clock(events: [Text], ahead: Duration) {
  move_clock(ahead)
  send_all("norte", events)
  move_clock(-ahead)
}

const one_awaited = "windows_open: orders may still arrive for 1 of the sample's shoppers"

test "a clock that was briefly a year fast doesn't hold up the verdict, or cut a later wait short" {
  restarts = each(false, true)
  with_experiment(() => {
    last = exposure("A-99", "A")
    send_all("norte", usual_events().filter(event => event != last))
    send_by_fast_clock([last], year)
    if restarts { restart() }
    wait(11m, jumps: 5)
    reconnect_everyone()
    expect has_usual_verdict()

    send_all("norte", [exposure("A-100", "A")])
    for delay in [0s, 5m, 4m + 58s] {
      move_clock(delay)
      expect result_lines("reason") == [one_awaited]
    }

    wait(2s)
    expect send("ana", "CLOSE pickup") == "OK"
    expect result_lines("verdict") == ["winner B"]
  })
}

// The disk stalls for minutes, and the exposure arrives while the request is still waiting for it.
test "a late exposure gets its whole grace period, however long a request was held up before it" {
  (request, refusal) = each(("RESULT pickup", one_awaited), ("CLOSE pickup", "ERR withheld"))
  with_experiment(() => {
    send_all("norte", usual_events())
    move_clock(11m)
    expect has_usual_verdict()

    sign_in_on("other", "norte")
    set_disk_fault(:slow(2s))
    expect write_bytes("other", "{order("stray")}\n", 200ms).bytes().is_empty()
    expect write_bytes("ana", "{request}\n", 200ms).bytes().is_empty()
    move_clock(6m)
    expect write_bytes("norte", "{exposure("A-100", "A")}\n", 200ms).bytes().is_empty()
    expect write_bytes("ana", "", 10s).bytes().contains(refusal)
  })
}

test "with no grace period, an exposure that arrived by a slightly fast clock isn't waited for" {
  with_plan("window=1h grace=0s", () => {
    send_by_fast_clock(usual_events(), each(2m, 5m, 6m))
    expect has_usual_verdict()
    expect send("ana", "CLOSE pickup") == "OK"
    expect has_usual_verdict()
  })
}
