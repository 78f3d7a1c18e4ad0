// Helpers for the tests that run the real main on a simulated network, disk and clock.
import server/scenarios { power_loss, start, wait, write_bytes }
import /src/main

// ## Starting the server

// The one analyst is called ana.
pub const shops: List<Text> = ["centro", "norte", "sur"]

// 2026-11-02T18:00:00Z, which is months before a scene begins on 2027-03-01.
pub const usual_time = Moment.from_seconds(1_793_642_400)

pub const plan_line = "PLAN pickup split=50/50 sample=200 window=1h grace=10m"

pub fn token(client: Str) -> Text { "{client}-0123456789abcdef" }

// The client called spare has norte's second token.
pub fn shop_tokens(names: [Text]) -> Text {
  pairs = names.map(name => "{name}:{token(name)}")
  "SHOP_TOKENS={pairs.join(",")},norte:{token("spare")}"
}

pub fn server_settings() -> List<Text> {
  ["--listen", "127.0.0.1:8090", shop_tokens(shops), "ANALYST_TOKENS=ana:{token("ana")}"]
}

// Runs `scenario` on a new server, with nobody signed in.
pub fn with_server(scenario: fn()) {
  scenarios.run(main.main, settings: server_settings(), scenario)
}

// Runs `scenario` once pickup is planned, with everyone signed in. `ending` is the plan's window,
// its grace period and any shops.
pub fn with_plan(ending: Str, scenario: fn()) {
  with_server(() => {
    sign_in_everyone()
    expect send("ana", "PLAN pickup split=50/50 sample=200 {ending}") == "OK"
    scenario()
  })
}

// The same, with the plan in `plan_line`.
pub fn with_experiment(scenario: fn()) { with_plan("window=1h grace=10m", scenario) }

// Cuts the power, and signs everyone in again once the server is back.
pub fn restart() {
  power_loss()
  start([])
  reconnect_everyone()
}

// ## Connections

// Sends a request on the named connection, which stays open. Returns the reply without the newline
// that has to end it, or nothing if there wasn't one.
pub fn send(connection: Str, request: Str) -> Text {
  reply = write_bytes(connection, "{request}\n", 10s).bytes().utf8_lossy()
  reply.strip_suffix("\n") else if reply.is_empty() { "" } else { "unfinished: {reply}" }
}

// Expects each of them to be confirmed.
pub fn send_all(shop: Str, requests: [Text]) {
  confirmations = "OK\n".repeat(requests.size)
  reply = scenarios.write_bytes_until(
    shop,
    "{requests.join("\n")}\n",
    10s,
    arrived => arrived.bytes().size >= confirmations.size,
  )
  expect reply.bytes() == confirmations
}

// Opens a connection, which has the client's name.
pub fn sign_in(client: Str) { sign_in_on(client, client) }

pub fn sign_in_on(connection: Str, client: Str) {
  expect send(connection, "AUTH {token(client)}")
    == if client == "ana" { "OK analyst" } else { "OK shop" }
}

pub fn sign_in_everyone() {
  for client in shops + ["ana"] { sign_in(client) }
}

pub fn reconnect(client: Str) {
  scenarios.close(client)
  sign_in(client)
}

pub fn reconnect_everyone() {
  for client in shops + ["ana"] { reconnect(client) }
}

// ## Events

pub fn exposure(shopper: Str, design: Str, at: Moment = usual_time) -> Text {
  "EXPOSURE pickup {shopper} {design} {at}"
}

pub fn order(shopper: Str, at: Moment = usual_time) -> Text { "ORDER pickup {shopper} {at}" }

// The shoppers are named for their design, and numbered from `first`.
pub fn exposures(design: Str, count: Size, first: Int = 0, at: Moment = usual_time) -> List<Text> {
  List.filled_by(count, i => exposure("{design}-{first + i}", design, at))
}

pub fn orders(design: Str, count: Size, first: Int = 0, at: Moment = usual_time) -> List<Text> {
  List.filled_by(count, i => order("{design}-{first + i}", at))
}

// Exposes a group of shoppers to a design, and has the first `buyers` of them order.
pub fn group_events(
  design: Str,
  shoppers: Size,
  buyers: Size,
  at: Moment = usual_time,
) -> List<Text> {
  exposures(design, shoppers, at: at) + orders(design, buyers, at: at)
}

// These fill the sample, and B wins.
pub fn usual_events() -> List<Text> { group_events("A", 100, 40) + group_events("B", 100, 60) }

// Sends the events of a group that's exposed just now.
pub fn send_group(design: Str, shoppers: Size, buyers: Size) {
  send_all("norte", group_events(design, shoppers, buyers, Clock.now()))
}

// Waits until the shoppers who were just exposed have settled, and then signs in again, since idle
// connections are closed meanwhile.
pub fn wait_until_settled() {
  wait(71m, jumps: 5)
  reconnect_everyone()
}

pub fn reach_usual_verdict() {
  send_all("norte", usual_events())
  expect scenarios.becomes_true(10s, () => has_usual_verdict())
}

// ## Results

// Returns the rest of each line of the experiment's result that begins with this word.
pub fn result_lines(word: Str, name: Str = "pickup", connection: Str = "ana") -> List<Text> {
  send(connection, "RESULT {name}")
    .lines()
    .filter_map(line => line.strip_prefix("{word} ").map(rest => Text(rest)))
}

// Returns the reasons that the verdict is withheld, without their explanations.
pub fn reasons() -> List<Text> { result_lines("reason").map(line => Text(line.cut(':').0)) }

pub fn has_usual_verdict(name: Str = "pickup") -> Bool {
  send("ana", "RESULT {name}")
    .contains("\nverdict winner B\ndifference B-A=20.00 points, 95% range 6.14 to 32.81\n")
}
