// Tests CLOSE on the whole server.
import tasks
import server/scenarios { move_clock, power_loss, start, wait }
import ./harness {
  exposure, has_usual_verdict, order, plan_line, reach_usual_verdict, reasons, restart,
  result_lines, send, send_group, sign_in_on, wait_until_settled, with_experiment, with_plan,
}

with scenarios

test "closing fixes the result, so rolling out the winner doesn't exclude the other group" {
  with_experiment(() => {
    send_group("A", 100, 40)
    send_group("B", 100, 60)
    wait_until_settled()
    expect send("ana", "CLOSE pickup") == "OK"
    final = send("ana", "RESULT pickup")
    expect final.contains("\nverdict winner B\n") and final.contains("\nclosed 20")
    expect send("norte", exposure("A-0", "B", Clock.now())) == "ERR closed"

    power_loss()
    start([])
    sign_in_on("after", "ana")
    expect send("after", "CLOSE pickup") == "OK"
    expect send("after", plan_line) == "OK"
    expect send("after", "RESULT pickup") == final
  })
}

test "closing is refused while a late exposure has taken the verdict away" {
  with_plan("window=1h grace=2s", () => {
    reach_usual_verdict()
    expect send("norte", exposure("late", "A")) == "OK"
    expect send("ana", "CLOSE pickup") == "ERR withheld"
    expect reasons() == ["windows_open"]
    expect result_lines("closed").is_empty()

    wait(2s)
    expect send("ana", "CLOSE pickup") == "OK"
    expect result_lines("verdict") == ["winner B"]
    expect result_lines("conversion") == ["A=39.60% (40/101) B=60.00% (60/100)"]

    final = send("ana", "RESULT pickup")
    restart()
    expect send("ana", "RESULT pickup") == final
  })
}

test "closing keeps a verdict that was read in the millisecond in which it appeared" {
  early = each(0..4) * 1ms  // A request takes about a millisecond to arrive.
  with_experiment(() => {
    send_group("A", 100, 40)
    send_group("B", 99, 60)
    filled_at = Moment.from_ms(Clock.now().ms())
    expect send("norte", exposure("last", "B", filled_at)) == "OK"

    move_clock(filled_at + 70m - early - Moment.from_ms(Clock.now().ms()))
    replies = send("ana", "RESULT pickup\nCLOSE pickup").lines()
    is_refused = replies[1] == "verdict withheld"
    expect replies.last() == if is_refused { "ERR withheld" } else { "OK" }
    expect result_lines("closed").is_empty() == is_refused
    if not is_refused { expect "verdict {result_lines("verdict")[0]}" == replies[1] }
  })
}

// The clock may have been fast, so the earlier verdict can't be trusted.
test "closing after the clock was set back waits for the windows that have reopened" {
  with_experiment(() => {
    send_group("A", 100, 40)
    send_group("B", 100, 60)
    move_clock(70m + 5s)
    expect result_lines("verdict") == ["winner B"]

    move_clock(-30s)
    expect send("ana", "CLOSE pickup") == "ERR withheld"
    expect result_lines("verdict") == ["withheld"]

    wait(30s)
    expect send("ana", "CLOSE pickup") == "OK"
    expect result_lines("verdict") == ["winner B"]
  })
}

test "an experiment with no verdict is only closed by force" {
  with_plan("window=1h grace=0s", () => {
    expect send("norte", exposure("s-1", "A")) == "OK"
    expect send("ana", "CLOSE pickup") == "ERR withheld"
    expect send("norte", exposure("s-2", "A")) == "OK"
    expect send("ana", "CLOSE pickup now") == "ERR bad_arguments"
    expect send("ana", "CLOSE pickup force") == "OK"
    expect send("norte", exposure("s-3", "A")) == "ERR closed"
    expect reasons() == ["sample_incomplete"]
    expect result_lines("closed").size == 1

    final = send("ana", "RESULT pickup")
    for request in ["CLOSE pickup", "CLOSE pickup force"] {
      expect send("ana", request) == "OK"
      expect send("ana", "RESULT pickup") == final
    }
  })
}

test "a late exposure that races with closing never leaves it closed with no verdict" {
  with_plan("window=1h grace=2s", () => {
    reach_usual_verdict()
    (exposed, closed) = simulate(
      only: [],
      () => tasks.all(
        () => send("norte", exposure("late", "A")),
        () => send("ana", "CLOSE pickup"),
      ),
    )
    expect (exposed[..], closed[..], has_usual_verdict()) is ("OK", "ERR withheld", false)
      | ("ERR closed", "OK", true)
  })
}

test "an experiment that's closed early never gets a verdict" {
  with_experiment(() => {
    send_group("A", 100, 40)
    send_group("B", 100, 60)
    expect send("ana", "CLOSE pickup force") == "OK"
    wait_until_settled()
    expect result_lines("verdict") == ["withheld"]
    expect result_lines("reason") == [
      "windows_open: it was closed while orders could still arrive for 200 of the sample's shoppers",
    ]
  })
}

test "whatever fails, a confirmed closing is kept, and the result is as it was" {
  with_experiment(() => {
    expect send("norte", exposure("s-1", "A", Clock.now())) == "OK"
    reply = simulate(() => send("ana", "CLOSE pickup force"))

    power_loss()
    start([])
    sign_in_on("after", "ana")
    sign_in_on("late", "norte")
    is_closed = not result_lines("closed", connection: "after").is_empty()
    if reply == "OK" { expect is_closed }
    expect result_lines("shoppers", connection: "after") == ["A=1 B=0"]
    expect send("late", order("s-1", Clock.now())) == if is_closed { "ERR closed" } else { "OK" }
  })
}

test "whatever fails, a plain closing keeps the verdict" {
  with_plan("window=1h grace=2s", () => {
    reach_usual_verdict()
    reply = simulate(() => send("ana", "CLOSE pickup"))

    restart()
    is_closed = not result_lines("closed").is_empty()
    if reply == "OK" { expect is_closed }
    if is_closed { expect has_usual_verdict() }
  })
}

test "an event that races with closing is counted exactly if it was confirmed" {
  with_experiment(() => {
    (reply, _) = simulate(
      only: [],
      () => tasks.all(
        () => send("norte", exposure("s-1", "A", Clock.now())),
        () => send("ana", "CLOSE pickup force"),
      ),
    )
    expect (reply, result_lines("shoppers")[0][..]) is ("OK", "A=1 B=0") | ("ERR closed", "A=0 B=0")
  })
}
