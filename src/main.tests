// Tests how the whole server starts, stops and treats its connections. Its other tests are in
// tests/.
import server/scenarios { checkpoint, send_sigterm, set_disk_fault, start, wait, write_bytes }
import ./tests/harness {
  exposure, order, plan_line, result_lines, send, sign_in, token, with_experiment, with_plan,
  with_server,
}

with scenarios

test "a shop can't plan, read or close an experiment, and an analyst can't send events" {
  with_experiment(() => {
    expect send("norte", plan_line) == "ERR unknown_command"
    expect send("norte", "RESULT pickup") == "ERR unknown_command"
    expect send("norte", "CLOSE pickup") == "ERR unknown_command"
    expect send("ana", order("s-1", Clock.now())) == "ERR unknown_command"
  })
}

test "the server won't start if one token has both roles" {
  with_server(() => {
    send_sigterm()
    since = checkpoint()
    start(["SHOP_TOKENS=norte:{token("ana")}"])
    expect since.exit_codes() == [2]
  })
}

test "a client that doesn't sign in is disconnected, and its later lines aren't run" {
  (first_line, refusal) = each(
    (plan_line, "ERR sign_in_first\n"),
    ("AUTH wrong-0123456789abcdef", "ERR bad_token\n"),
    ("AUTH ", "ERR bad_token\n"),
  )
  with_server(() => {
    reply = write_bytes("stranger", "{first_line}\nAUTH {token("ana")}\n{plan_line}\n", 1s)
    expect reply.bytes() == refusal
    expect reply.is_closed()

    sign_in("ana")
    expect send("ana", plan_line.replace("200", "100")) == "OK"
  })
}

test "an analyst's reply doesn't wait for their next request to finish" {
  with_experiment(() => {
    set_disk_fault(:slow(5s))
    reply = write_bytes("ana", "RESULT delivery\nCLOSE pickup force\n", 1s)
    expect reply.bytes() == "ERR no_such_experiment\n"
  })
}

test "a line that's too long closes the connection" {
  with_server(() => {
    sign_in("ana")
    reply = write_bytes("ana", "{"x".repeat(1_025)}\n{plan_line}\n", 1s)
    expect reply.bytes() == "ERR too_long\n"
    expect reply.is_closed()
  })
}

test "a line of 1,024 bytes is read" {
  with_experiment(() => {
    event = order("s-1", Clock.now()).pad_end(1_024)
    expect send("norte", "{event}\n{event}") == "OK\nOK"
  })
}

test "a line that's left unfinished for 30 seconds closes its connection, and isn't run" {
  with_plan("window=1h grace=0s", () => {
    expect write_bytes("norte", "{exposure("a1", "A")}\n{exposure("a2", "A")}", 1s).bytes()
      == "OK\n"
    early = write_bytes("norte", "", 29s)
    expect early.bytes().is_empty() and not early.is_closed()
    late = write_bytes("norte", "", 2s)
    expect late.bytes().is_empty() and late.is_closed()
    expect result_lines("shoppers") == ["A=1 B=0"]
  })
}

test "a connection is closed after 10 minutes of silence, and not before" {
  connection = each("norte", "ana")
  with_experiment(() => {
    wait(9m + 50s)
    expect not write_bytes(connection, "", 1s).is_closed()
    wait(20s)
    expect write_bytes(connection, "", 1s).is_closed()
  })
}

test "a shutdown doesn't wait for an idle client" {
  with_server(() => {
    sign_in("ana")
    since = checkpoint()
    send_sigterm()
    expect since.exit_codes() == [0]
    expect checkpoint().at - since.at < 1000
  })
}
