// Tells each story to the real server and to the model of it, and expects the same replies.
import time
import server/scenarios { move_clock, set_disk_fault }
import /src/tests/harness { reconnect, restart, send, sign_in_everyone, with_server }
import ./server_model { Event, Model }
import ./stories { Step }

with scenarios

fn event_line(event: Event, began: Moment) -> Text {
  at = began + event.minute * 1m
  design = event.saw else return "ORDER {event.trial} s-{event.shopper} {at}"
  "EXPOSURE {event.trial} s-{event.shopper} {design} {at}"
}

fn send_batch(shop: Str, events: [Event], began: Moment) -> Text {
  send(shop, events.map(event => event_line(event, began)).join("\n"))
}

fn result_in_minutes(name: Str, began: Moment) -> Text {
  send("ana", "RESULT {name}")
    .lines()
    .map(line => line.split(' ').map(word => in_minutes(word, began)).join(" "))
    .join("\n")
}

fn in_minutes(word: Str, began: Moment) -> Text {
  if word.strip_prefix("sent=") is some(mark) { return "sent={in_minutes(mark, began)}" }
  at = time.parse(word) else return word
  "{(at - began) / 1m}"
}

// Expects the model's reply to each step, and its result for each experiment after each step.
// Returns all of the results.
fn follow(steps: [Step]) -> Text {
  var results = ""
  with_server(() => {
    began = Clock.now()
    sign_in_everyone()
    var model = Model()
    for step in steps {
      match step {
        :plan(trial) =>
          expect send("ana", "PLAN {trial.name} {trial.settings()}") == model.plan(trial)
        :close(name) => expect send("ana", "CLOSE {name}") == model.close(name, is_forced: false)
        :force_close(name) =>
          expect send("ana", "CLOSE {name} force") == model.close(name, is_forced: true)
        :events(shop, events) => if not events.is_empty() {
          replies = send_batch(shop, events, began)
          expect replies == events.map(event => model.record(shop, event)).join("\n")
        }
        :events_to_full_disk(shop, events) => {
          set_disk_fault(:full, optional: true)  // Nothing is written if they're all refused.
          expect send_batch(shop, events, began)
            == model.record_to_full_disk(shop, events).join("\n")
          set_disk_fault(:ok)
        }
        :events_to_fast_clock(shop, events, minutes) => {
          move_clock(minutes * 1m)
          model.wait(minutes)
          replies = send_batch(shop, events, began)
          expect replies == events.map(event => model.record(shop, event)).join("\n")
          move_clock(-minutes * 1m)
          model.wait(-minutes)
        }
        :report(report) => {
          request = "SENT {report.trial} {began + report.minute * 1m}"
          expect send(report.shop, request) == model.record_report(report)
        }
        :reconnect(shop) => {
          reconnect(shop)
          model.reconnect(shop)
        }
        :wait(minutes) => {
          move_clock(minutes * 1m)
          model.wait(minutes)
        }
        :restart => {
          restart()
          model.restart()
        }
      }

      for name in stories.trial_names {
        reply = result_in_minutes(name, began)
        expect reply == model.result(name)
        results.add("{reply}\n")
      }
    }
  })

  results
}

test "every reply matches the model's" (seed: u64) {
  set_time_limit(120s)
  _ = follow(stories.story(seed))
}

test "the model agrees when a new store's disk is already full" {
  stray = Event { trial: "pickup", shopper: 1, saw: none, minute: 0 }
  _ = follow([:events_to_full_disk("norte", [stray])])
}

const all_reasons: List<Text> = [
  "unbalanced",
  "shops_unbalanced",
  "too_many_excluded",
  "sample_incomplete",
  "windows_open",
  "shops_behind",
  "catching_up",
  "too_few_outcomes",
]

// This would fail if the stories became too tame to tell anything.
test "the stories reach each verdict and each reason" {
  set_time_limit(120s)
  results = List.filled_by(24, seed => follow(stories.story(u64(seed)))).join("")
  for outcome in ["winner A", "winner B", "inconclusive"] {
    expect results.contains("verdict {outcome}")
  }

  expect results.lines().any(line => line.starts_with("shop ") and line.ends_with(" unbalanced"))
  expect results.split_text("OK ")
    .any(reply => reply.contains("winner") and reply.contains("shops="))
  expect results.contains("exposed while the sample was filling")
  for reason in all_reasons { expect results.contains("reason {reason}: ") }
}
