#!/bin/bash
# Runs the built server on real sockets and a real disk. The test runner sets PROGRAM and PORT.
set -e
trap 'kill "$pid" 2> /dev/null || true' EXIT

export SHOP_TOKENS=norte:shop-0123456789abcdef
export ANALYST_TOKENS=ana:analyst-0123456789abcdef

# Opens a connection as file descriptor 3.
connect() { exec 3<> "/dev/tcp/127.0.0.1/$PORT"; }

start_server() {
  "$PROGRAM" --listen "127.0.0.1:$PORT" --data data &
  pid=$!
  for _ in $(seq 100); do
    (connect) 2> /dev/null && break
    sleep 0.1
  done
}

# Sends the request $1, and exits with an error unless the reply is $2.
expect_reply() {
  printf '%s\n' "$1" >&3
  read -r -t 10 reply <&3 || reply='no reply'
  [ "$reply" = "$2" ] || { echo "$1 gave $reply"; exit 1; }
}

sign_in_as() {
  connect
  expect_reply "AUTH $1-0123456789abcdef" "OK $1"
}

start_server
sign_in_as analyst
expect_reply 'PLAN pickup split=50/50 sample=40 window=1h grace=0s' OK
sign_in_as shop
expect_reply 'EXPOSURE pickup s-1 A 2020-01-07T12:00:00-06:00' OK

kill -9 "$pid"
wait "$pid" 2> /dev/null || true
start_server
sign_in_as analyst
expect_reply 'PLAN pickup split=50/50 sample=20 window=1h grace=0s' 'ERR plan_is_fixed'

kill "$pid"
wait "$pid" || { echo "the server didn't exit cleanly on SIGTERM"; exit 1; }
