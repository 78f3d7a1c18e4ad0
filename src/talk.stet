// Handles one connection. A write gets its reply only once it's safely on disk, and a read sees
// only what's on disk.
import cores
import error
import net
import tasks
import server/listener
import server/rules
import server/saved_state
import ./access { Access }
import ./outage { Outage, Outages }
import ./plan { Name }
import ./protocol
import ./rejection { Rejection }
import ./result_reply
import ./shopper
import ./state { database, State }

const max_line_size = 1_024
const max_plan_size = max_line_size + plan.max_shops * 65  // Each shop takes a name and a comma.
const max_batch_size = 1_000

pub const options: listener.Options = listener.Options {
  idle_timeout: 10m,
  request_read_timeout: 30s,
  shutdown_timeout: 4s,
  memory_per_connection: 256 << 10,  // This allows for a batch of events.
}

pub fn handle_connection(edit connection: listener.Connection, access: Access) {
  // Only a shop sends events and reports, and only in its own name.
  claim before State.record(_, _, shop, _) {
    any Access.sign_in(_, _, _) returned role { role is :shop(name) and name == shop }
  }

  claim before State.record_report(_, _, shop, _, _) {
    any Access.sign_in(_, _, _) returned role { role is :shop(name) and name == shop }
  }

  // Only an analyst plans, closes or reads an experiment.
  claim before State.add_experiment(_, _, _, _) { Access.sign_in returned :analyst }
  claim before State.close(_, _, _, _, _) { Access.sign_in returned :analyst }
  claim before State.score(_, _, _, _) { Access.sign_in returned :analyst }

  connection.mark_idle()
  line = connection.read_line(max_line_size)

  // The client may be speaking another protocol or guessing at tokens, so it gets only one try.
  role = access.sign_in(connection.socket, protocol.parse_sign_in(line)) catch reason {
    return connection.send("{reason.reply()}\n")
  }

  match role {
    :shop(name) => {
      connection.send("OK shop\n")
      serve_shop(edit connection, name)
    }
    :analyst => {
      connection.send("OK analyst\n")
      serve_analyst(edit connection, access.shop_names())
    }
  }
}

// Events and reports that have arrived together are saved in one change, so a stream doesn't wait
// for the disk once for each of them.
fn serve_shop(edit connection: listener.Connection, shop: Str) {
  // A shop is only told what its latest batch's save returned.
  claim before listener.Connection.send(_, sent) {
    last save_events(_, _, _) returned replies and sent == "{replies.join("\n")}\n"
  }

  // Once anything has been told to try again, no later report is taken.
  claim before save_events(_, _, has_gap) {
    has_gap == any save_events(_, _, _) returned replies { replies.has("ERR try_again") }
  }

  var has_gap = false
  loop {
    connection.mark_idle()
    var lines: List<List<u8>> = [connection.read_line(max_line_size)]
    while lines.size < max_batch_size and has_whole_line(connection.buffered()) {
      lines.push(connection.read_line(max_line_size))
    }

    replies = save_events(lines, shop, has_gap)
    if replies.has(Rejection.try_again.reply()) { has_gap = true }
    connection.send("{replies.join("\n")}\n")
    connection.flush()
  }
}

// A line that's too long ends the batch, so that the events before it still get their replies.
fn has_whole_line(buffered: [u8]) -> Bool { buffered.first_items(max_line_size).has('\n') }

// Returns a reply for each line.
fn save_events(lines: [List<u8>], shop: Str, has_gap: Bool) -> List<Text> {
  // No event is confirmed unless the store has said that the change is on disk.
  claim if result.has("OK") {
    any saved_state.Database<State>.change<List<Text>>(_, _) returned saved { saved == result }
  }

  // That change recorded these very lines.
  claim if result.has("OK") {
    any record_all(_, given, _, _, _) returned replies { given == lines and replies == result }
  }

  claim before State.record_report(_, _, sender, _, is_after_gap) {
    sender == shop and is_after_gap == has_gap
  }

  // A save that fails begins a wait for shops to catch up, and no other does.
  claim Outages.note called == saved_state.Database.change failed

  database.change(
    rules.no_caller(),
    (state, tx) => record_all(edit state, lines, shop, tx.now, has_gap),
  ) catch e {
    Outages.note()
    List.filled(lines.size, reply_to_failed_save(e))
  }
}

fn record_all(
  edit state: State,
  lines: [List<u8>],
  shop: Str,
  now: Moment,
  has_gap: Bool,
) -> List<Text> {
  claim state.grew_from(old state)

  // Each line gets its own reply, and one that gets OK is still recorded when the batch ends.
  claim result.size == lines.size
  claim every i, reply in result {
    if reply == "OK" { is_recorded(state, lines[i], shop) }
  }

  var replies = List<Text>()
  for at, line in lines {
    invariant state.grew_from(old state) and replies.size == at
    invariant every i, reply in replies {
      if reply == "OK" { is_recorded(state, lines[i], shop) }
    }

    replies.push(record(edit state, line, shop, now, has_gap))
  }

  replies
}

fn record(edit state: State, line: [u8], shop: Str, now: Moment, has_gap: Bool) -> Text {
  claim state.grew_from(old state)

  // The reply is OK exactly if the line is a valid event or report.
  claim (result == "OK") == is_valid(old state, line, shop, now, has_gap)
  claim if result == "OK" { is_recorded(state, line, shop) } else { state.has_same_rows(old state) }
  claim if result != "OK" and result != "ERR reconnect" { identical(state, old state) }

  {
    match protocol.parse_message(line) {
      :event(event) => state.record(event, shop, now)
      :report(sent) => state.record_report(sent, shop, now, has_gap)
    }
  } catch reason {
    return reason.reply()
  }

  "OK"
}

spec fn is_valid(state: State, line: [u8], shop: Str, now: Moment, has_gap: Bool) -> Bool {
  protocol.parse_message(line) returns message and match message {
    :event(event) => state.refusal(event, shop, now) is none
    :report(sent) => state.report_refusal(sent, shop, now, has_gap) is none
  }
}

spec fn is_recorded(state: State, line: [u8], shop: Str) -> Bool {
  protocol.parse_message(line) returns message and match message {
    :event(event) => state.has_recorded(event, shop)
    :report(sent) => state.has_marked(sent, shop)
  }
}

fn serve_analyst(edit connection: listener.Connection, known_shops: [Text]) {
  loop {
    connection.mark_idle()  // A shutdown doesn't wait for a connection that is between requests.
    line = read_command(edit connection)
    reply = run_command(line, known_shops) catch e {
      match e {
        Rejection(reason) => reason.reply()
        error.Error(failure) => reply_to_failed_save(failure)
      }
    }

    connection.send("{reply}\n")
    connection.flush()
  }
}

// Only a plan's list of shops may run past the usual limit on a line.
fn read_command(edit connection: listener.Connection) -> List<u8> {
  connection.read_line(max_line_size) catch :too_long {
    start = connection.buffered().first_items(max_line_size)
    if not protocol.names_shops(start) { fail listener.EndReason.too_long }
    connection.read_line(max_plan_size)
  }
}

fn run_command(line: [u8], known_shops: [Text]) -> Text {
  match protocol.parse_command(line) {
    :plan(name, plan) => {
      database.change(
        rules.no_caller(),
        (state, _) => state.add_experiment(name, plan, known_shops),
      )
      "OK"
    }
    :close(name) => {
      close_with_verdict(name)
      "OK"
    }
    :force_close(name) => {
      close(name, is_forced: true)
      "OK"
    }
    :result(name) => result_of(name)
  }
}

fn result_of(name: Name) -> Text {
  claim before State.score(_, _, now, _) {
    any saved_state.Database<State>.change<saved_state.ChangeTime>(_, _) returned time {
      time == now
    }
  }

  examine((state, now, outage) => {
    result_reply.text_of(state.experiment(name), state.score(name, now, outage), outage)
  })
}

// The change scores the experiment itself, so that no event can slip in before it's closed. Every
// other change waits meanwhile, so this first looks for a refusal without holding them up.
fn close_with_verdict(name: Name) {
  examine((state, now, outage) => state.check_closing(name, now, outage))
  tasks.isolated(() => close(name, is_forced: false)) catch tasks.StopReport(stop) {
    match stop.reason {
      :memory | :canceled | :shutdown => fail Rejection.try_again  // It may have been saved.
      :panic | :cpu => panic("closing should finish")
    }
  }
}

fn close(name: Name, is_forced: Bool) {
  outage = Outages.latest()
  database.change(rules.no_caller(), (state, tx) => state.close(name, tx, outage, is_forced))
}

// Runs `read`, which may score an experiment, on the state as of now.
fn examine<T: Copy + Owned>(read: pure fn(State, Moment, Outage) -> T fails Rejection) -> T {
  (now, state) = time_and_state()
  outage = Outages.latest()

  // A large experiment takes a while to count, so events go on being served meanwhile.
  tasks.isolated(() => {
    cores.compute(() => read(state, now, outage)) else fail Rejection.try_again
  }) catch tasks.StopReport(stop) {
    match stop.reason {
      :memory => fail Rejection.low_memory
      :canceled | :shutdown => fail Rejection.try_again
      :panic | :cpu => panic("scoring should finish")
    }
  }
}

// The state may have exposures that arrived after that time. If the request was held up for long,
// they would look as if a fast clock had dated them, and lose their grace period. So it starts
// over.
fn time_and_state() -> (Moment, Frozen<State>) {
  loop {
    // An empty change waits for the events that are being saved, and gives the time by the clock
    // that CLOSE uses.
    now = database.change(rules.no_caller(), (_, tx) => tx.now)
    state = database.state()
    if Clock.now() - now <= shopper.max_arrival_lead { return (now, state) }
  }
}

fn reply_to_failed_save(failure: error.Error) -> Text {
  Log.line("can't save a change: {failure}")
  Rejection.try_again.reply()
}

// The listener calls this when a connection ends, unless handle_connection returned normally.
pub fn send_goodbye(socket: net.Conn, reason: listener.EndReason) {
  match reason {
    :full | :draining => _ = Net.write(socket, "ERR try_again\n")
    :too_long => _ = Net.write(socket, "ERR too_long\n")
    :idle | :stopped(_) | :closed | :aborted => {}
  }
}
