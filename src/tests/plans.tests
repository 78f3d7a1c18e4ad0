// Tests PLAN on the whole server.
import tasks
import server/scenarios { power_loss, set_disk_fault, start }
import ./harness {
  order, plan_line, reach_usual_verdict, result_lines, send, sign_in_on, with_plan, with_server,
}

with scenarios

test "a plan can be repeated but not changed, even after a power failure" {
  with_server(() => {
    sign_in_on("before", "ana")
    expect send("before", plan_line) == "OK"

    power_loss()
    start([])
    sign_in_on("after", "ana")
    expect send("after", plan_line.replace("200", "100")) == "ERR plan_is_fixed"
    expect send("after", plan_line) == "OK"
  })
}

test "when two analysts plan the same experiment at once, only one plan is taken" {
  with_server(() => {
    for sample in ["300", "400"] { sign_in_on(sample, "ana") }
    replies = simulate(only: [], () => {
      tasks.map(["300", "400"], sample => send(sample, plan_line.replace("200", sample)))
    })

    expect replies.sorted() == ["ERR plan_is_fixed", "OK"]
  })
}

test "a plan or a closing that can't be saved is told to try again, and doesn't take effect" {
  with_plan("window=1h grace=2s", () => {
    reach_usual_verdict()
    set_disk_fault(:full)
    expect send("ana", plan_line.replace("pickup", "delivery")) == "ERR try_again"
    expect send("ana", "CLOSE pickup") == "ERR try_again"
    expect send("ana", "CLOSE pickup force") == "ERR try_again"

    set_disk_fault(:ok)
    expect send("ana", "RESULT delivery") == "ERR no_such_experiment"
    expect send("norte", order("s-1", Clock.now())) == "OK"
  })
}

test "a repeated plan may spell its window differently, but not its split" {
  with_plan("window=1d grace=0s", () => {
    expect send("ana", "PLAN pickup split=50/50 sample=200 window=1440m grace=0s") == "OK"
    expect result_lines("plan") == ["split=50/50 sample=200 window=24h0m0s grace=0s"]
    expect send("ana", "PLAN pickup split=1/1 sample=200 window=1d grace=0s") == "ERR plan_is_fixed"
  })
}
