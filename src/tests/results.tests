// Tests the reply to RESULT on the whole server.
import server/scenarios { move_clock, set_disk_fault, wait, write_bytes }
import ./harness {
  exposure, group_events, has_usual_verdict, order, plan_line, restart, result_lines, send,
  send_all, send_group, sign_in_everyone, usual_events, usual_time, wait_until_settled,
  with_experiment, with_plan, with_server,
}

with scenarios

test "a winner is named once the last window has closed, and later shoppers don't change it" {
  with_experiment(() => {
    send_group("A", 100, 40)
    send_group("B", 100, 60)
    now = Clock.now()
    others = [
      exposure("both", "A", now),
      exposure("both", "B", now),
      order("both", now),
      order("stray", now),
    ]
    expect send("norte", others.join("\n")) == "OK\nOK\nOK\nOK"
    expect send("ana", "RESULT pickup") == """
      OK 8
      verdict withheld
      reason windows_open: orders may still arrive for 200 of the sample's shoppers
      plan split=50/50 sample=200 window=1h0m0s grace=10m0s
      shoppers A=100 B=100
      converted 100
      excluded_saw_both 1
      ordered_without_exposure 1
      exposed_after_sample 0
      """

    wait_until_settled()
    send_group("A", 150, 150)
    expect send("ana", "RESULT pickup") == """
      OK 9
      verdict winner B
      difference B-A=20.00 points, 95% range 6.14 to 32.81
      conversion A=40.00% (40/100) B=60.00% (60/100)
      plan split=50/50 sample=200 window=1h0m0s grace=10m0s
      shoppers A=100 B=100
      converted 100
      excluded_saw_both 1
      ordered_without_exposure 1
      exposed_after_sample 50
      """
  })
}

test "the verdict follows the orders" {
  (orders_a, orders_b, expected) = each((60, 40, "winner A"), (48, 52, "inconclusive"))
  with_experiment(() => {
    send_group("A", 100, orders_a)
    send_group("B", 100, orders_b)
    wait_until_settled()
    expect result_lines("verdict") == [expected]
  })
}

// Runs `scenario` once two groups of this size fill the sample. `buyers` is how many of each
// ordered.
fn with_equal_groups(size: Size, buyers: (Size, Size), scenario: fn()) {
  with_server(() => {
    sign_in_everyone()
    expect send("ana", "PLAN pickup split=50/50 sample={2 * size} window=1h grace=0s") == "OK"
    send_all("norte", group_events("A", size, buyers.0) + group_events("B", size, buyers.1))
    scenario()
  })
}

// That end is about 0.001 points from zero before it's rounded.
test "a range that's shown as reaching 0.00 is inconclusive" {
  (a, b, difference) = each(
    (34, 50, "8.00 points, 95% range 0.00 to 15.89"),
    (50, 34, "-8.00 points, 95% range -15.89 to 0.00"),
  )
  with_equal_groups(200, (a, b), () => {
    expect result_lines("verdict") == ["inconclusive"]
    expect result_lines("difference") == ["B-A={difference}"]
  })
}

test "half a hundredth is rounded away from zero, whichever design leads" {
  (a, b, winner, difference, conversion) = each(
    (5, 20, "B", "9.38 points, 95% range 3.54 to 15.65", "A=3.13% (5/160) B=12.50% (20/160)"),
    (20, 5, "A", "-9.38 points, 95% range -15.65 to -3.54", "A=12.50% (20/160) B=3.13% (5/160)"),
  )
  with_equal_groups(160, (a, b), () => {
    expect result_lines("verdict") == ["winner {winner}"]
    expect result_lines("difference") == ["B-A={difference}"]
    expect result_lines("conversion") == [conversion]
  })
}

test "an analyst is told each reason that the result can't be trusted" {
  with_experiment(() => {
    send_group("A", 130, 0)
    send_group("B", 69, 0)
    unbalanced = "unbalanced: groups of 130 and 69 don't fit the planned 50/50 split (p < 0.001)"
    expect result_lines("reason") == [
      unbalanced,
      "sample_incomplete: it has 199 of the 200 planned shoppers",
      "windows_open: orders may still arrive for 199 of the sample's shoppers",
    ]

    send_group("B", 70, 0)
    wait_until_settled()
    expect result_lines("reason") == [
      unbalanced.replace("69", "70"),
      "too_few_outcomes: at this conversion rate, a group expects fewer than 5 shoppers who order,"
        + " or who don't",
    ]
  })
}

fn show_both_designs(first: Int, count: Size) {
  for design in ["A", "B"] {
    send_all("norte", List.filled_by(count, i => exposure("both-{first + i}", design)))
  }
}

test "the verdict is withheld while more than a tenth of the exposed saw both designs" {
  with_plan("window=1h grace=0s", () => {
    send_all("norte", usual_events())
    show_both_designs(0, 22)
    expect has_usual_verdict()

    show_both_designs(22, 1)
    expect result_lines("reason")
      == ["too_many_excluded: 23 of the 223 exposed shoppers saw both designs"]
    expect send("ana", "CLOSE pickup") == "ERR withheld"

    send_all("norte", List.filled_by(6, i => exposure("later-{i}", "A", usual_time + 1s)))
    expect send("norte", order("never-exposed")) == "OK"
    expect result_lines("reason")
      == ["too_many_excluded: 23 of the 229 exposed shoppers saw both designs"]

    expect send("norte", exposure("later-6", "A", usual_time + 1s)) == "OK"
    expect result_lines("reason") == [excluded_while_filling(23, 223)]
    expect result_lines("exposed_after_sample") == ["7"]
  })
}

test "later traffic doesn't clear the exclusions from while the sample was filling" {
  with_plan("window=1h grace=0s", () => {
    send_all("norte", usual_events())
    show_both_designs(0, 100)
    send_all("norte", List.filled_by(699, i => exposure("later-{i}", "B", usual_time + 24h)))
    expect result_lines("reason")
      == ["too_many_excluded: 100 of the 999 exposed shoppers saw both designs"]

    expect send("norte", exposure("later-699", "B", usual_time + 24h)) == "OK"
    expect send("ana", "CLOSE pickup") == "ERR withheld"
    expect result_lines("reason") == [excluded_while_filling(100, 300)]
  })
}

fn excluded_while_filling(excluded: Int, exposed: Int) -> Text {
  "too_many_excluded: {excluded} of the {exposed} shoppers exposed while the sample was filling"
    + " saw both designs"
}

fn both_designs(shopper: Str, at: Moment) -> List<Text> {
  [exposure(shopper, "A", at), exposure(shopper, "B", at)]
}

// There's room for no more exclusions while the sample was filling, and "last" was excluded later.
fn events_at_limit() -> List<Text> {
  usual_events()
    + List.filled_by(22, i => both_designs("both-{i}", usual_time)).flat_map(pair => pair)
    + List.filled_by(100, i => exposure("later-{i}", "B", usual_time + 1s))
    + both_designs("last", usual_time + 1s)
}

test "an excluded shopper goes by their earliest exposure, whenever that arrives" {
  is_reversed = each(false, true)
  earlier = exposure("last", each("A", "B"), usual_time - 1h)
  with_plan("window=1h grace=0s", () => {
    if is_reversed {
      send_all("norte", [earlier] + events_at_limit().reversed())
    } else {
      send_all("norte", events_at_limit())
      expect has_usual_verdict() and result_lines("excluded_saw_both") == ["23"]
      send_all("norte", [earlier])
    }

    expect result_lines("reason") == [excluded_while_filling(23, 223)]
    restart()
    expect result_lines("reason") == [excluded_while_filling(23, 223)]
  })
}

test "the sample was filling until the end of its last exposure's microsecond" {
  with_plan("window=1h grace=0s", () => {
    send_all("norte", events_at_limit() + ["EXPOSURE pickup last A 2026-11-02T18:00:00.000001Z"])
    expect has_usual_verdict()
    send_all("norte", ["EXPOSURE pickup last A 2026-11-02T18:00:00.000000999Z"])
    expect result_lines("reason") == [excluded_while_filling(23, 223)]
  })
}

test "a verdict counts an order that arrived in time and is still being saved" {
  with_experiment(() => {
    send_group("A", 100, 40)
    send_group("B", 100, 54)
    last_order = order("A-99", Clock.now())
    move_clock(70m - 2s)
    set_disk_fault(:slow(5s))
    _ = write_bytes("norte", "{last_order}\n", 3s)
    expect result_lines("verdict") == ["inconclusive"]
  })
}

test "a result is told to try again while it's unknown which events were saved" {
  with_experiment(() => {
    set_disk_fault(:error)
    expect send("norte", exposure("s-1", "A", Clock.now())) == "ERR try_again"
    expect send("ana", "RESULT pickup") == "ERR try_again"

    set_disk_fault(:ok)
    wait(5s)
    expect result_lines("shoppers") == ["A=0 B=0"]
  })
}

test "a result counts only its own experiment's shoppers" {
  with_experiment(() => {
    expect send("ana", plan_line.replace("pickup", "pickup-2")) == "OK"
    expect send("norte", "EXPOSURE pickup-2 s-1 B {Clock.now()}") == "OK"
    expect send("norte", exposure("s-1", "A", Clock.now())) == "OK"
    expect result_lines("shoppers") == ["A=1 B=0"]
    expect send("ana", "RESULT pick") == "ERR no_such_experiment"
  })
}
