// Tells each story to the real server and to the model of it, and expects the same replies.
import time
import server/scenarios { move_clock, set_disk_fault }
import /src/tests/harness { reconnect, restart, send, sign_in_everyone, with_server }
import /src/verdict { Concern }
import ./server_model { Reference, Report }
import ./stories { Step }

with scenarios

fn report_line(report: Report, began: Moment) -> Text {
  at = began + report.minute * 1m
  design = report.saw else return "ORDER {report.trial} s-{report.shopper} {at}"
  "EXPOSURE {report.trial} s-{report.shopper} {design} {at}"
}

fn send_reports(shop: Str, reports: [Report], began: Moment) -> Text {
  send(shop, reports.map(report => report_line(report, began)).join("\n"))
}

fn result_in_minutes(name: Str, began: Moment) -> Text {
  send("ana", "RESULT {name}")
    .lines()
    .map(line => line.split(' ').map(word => in_minutes(word, began)).join(" "))
    .join("\n")
}

fn in_minutes(word: Str, began: Moment) -> Text {
  if word.strip_prefix("sent=") is some(mark) { return "sent={in_minutes(mark, began)}" }
  at = time.parse(word) else return word
  "{(at - began) / 1m}"
}

// Expects the model's reply to each step, and its result for each experiment after each step.
// Returns all of the results.
fn follow(steps: [Step]) -> Text {
  var results = ""
  with_server(() => {
    began = Clock.now()
    sign_in_everyone()
    var model = Reference()
    for step in steps {
      match step {
        :plan(trial) =>
          expect send("ana", "PLAN {trial.name} {trial.settings()}") == model.plan(trial)
        :close(name) => expect send("ana", "CLOSE {name}") == model.close(name, is_forced: false)
        :force_close(name) =>
          expect send("ana", "CLOSE {name} force") == model.close(name, is_forced: true)
        :report(shop, reports) => if not reports.is_empty() {
          replies = send_reports(shop, reports, began)
          expect replies == reports.map(report => model.report(shop, report)).join("\n")
        }
        :report_to_full_disk(shop, reports) => {
          set_disk_fault(:full, optional: true)  // Nothing is written if they're all refused.
          expect send_reports(shop, reports, began)
            == model.report_to_full_disk(shop, reports).join("\n")
          set_disk_fault(:ok)
        }
        :report_to_fast_clock(shop, reports, minutes) => {
          move_clock(minutes * 1m)
          model.wait(minutes)
          replies = send_reports(shop, reports, began)
          expect replies == reports.map(report => model.report(shop, report)).join("\n")
          move_clock(-minutes * 1m)
          model.wait(-minutes)
        }
        :sent(progress) => {
          request = "SENT {progress.trial} {began + progress.minute * 1m}"
          expect send(progress.shop, request) == model.sent(progress)
        }
        :reconnect(shop) => {
          reconnect(shop)
          model.reconnect(shop)
        }
        :wait(minutes) => {
          move_clock(minutes * 1m)
          model.wait(minutes)
        }
        :restart => {
          restart()
          model.restart()
        }
      }

      for name in stories.trial_names {
        reply = result_in_minutes(name, began)
        expect reply == model.result(name)
        results.add("{reply}\n")
      }
    }
  })

  results
}

test "every reply matches the model's" (seed: u64) {
  set_time_limit(120s)
  _ = follow(stories.story(seed))
}

test "the model agrees when a new store's disk is already full" {
  stray = Report { trial: "pickup", shopper: 1, saw: none, minute: 0 }
  _ = follow([:report_to_full_disk("norte", [stray])])
}

// This would fail if the stories became too tame to tell anything.
test "the stories reach each verdict and each reason" {
  set_time_limit(120s)
  results = List.filled_by(24, seed => follow(stories.story(u64(seed)))).join("")
  for outcome in ["winner A", "winner B", "inconclusive"] {
    expect results.contains("verdict {outcome}")
  }

  expect results.lines().any(line => line.starts_with("shop ") and line.ends_with(" unbalanced"))
  expect results.split_text("OK ")
    .any(reply => reply.contains("winner") and reply.contains("shops="))
  expect results.contains("exposed while the sample was filling")
  for concern in Concern.all { expect results.contains("reason {concern.name}") }
}
