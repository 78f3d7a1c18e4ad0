# Helpers for the scripts that run the built server. They need PROGRAM and PORT, and an empty folder.
export SHOP_TOKENS=norte:shop-0123456789abcdef
export ANALYST_TOKENS=ana:analyst-0123456789abcdef
trap 'kill "$pid" 2> /dev/null || true' EXIT

# Opens a connection as file descriptor 3.
connect() { exec 3<> "/dev/tcp/127.0.0.1/$PORT"; }

start_server() {
  "$PROGRAM" --listen "127.0.0.1:$PORT" --data data &
  pid=$!
  for _ in $(seq 600); do
    (connect) 2> /dev/null && break
    sleep 0.1
  done
}

kill_and_restart_server() {
  kill -9 "$pid"
  wait "$pid" 2> /dev/null || true
  start_server
}

stop_server() {
  kill "$pid"
  wait "$pid" || { echo "the server didn't exit cleanly on SIGTERM"; exit 1; }
}

# Exits with an error unless the next lines from the server are the arguments.
expect_lines() {
  for expected in "$@"; do
    read -r -t 30 line <&3 || line='no reply'
    [ "$line" = "$expected" ] || { echo "expected '$expected', but got '$line'"; exit 1; }
  done
}

# Sends the request $1, and expects the other arguments as the lines of its reply.
expect_reply() {
  printf '%s\n' "$1" >&3
  expect_lines "${@:2}"
}

# Takes a role, and a number if the shop is one of several.
sign_in_as() {
  connect
  expect_reply "AUTH $1$2-0123456789abcdef" "OK $1"
}

# Streams the events of shoppers $1 up to $2 on a connection of its own, and expects an OK for each.
# The shoppers have IDs of the longest size, and are exposed a microsecond apart, to A and B in
# turn. One in ten of A's orders, and one in five of B's. $3 is the shop's number, if it has one.
stream_shoppers() (
  awk -v first="$1" -v end="$2" 'BEGIN {
    for (i = first; i < end; i++) {
      time = sprintf("2020-01-07T12:00:%02d.%06d-06:00", i / 1000000, i % 1000000)
      printf "EXPOSURE pickup %064d %s %s\n", i, i % 2 ? "B" : "A", time
      if (i % 20 == 0 || i % 10 == 1) printf "ORDER pickup %064d %s\n", i, time
    }
  }' > "events-$1"
  count=$(wc -l < "events-$1")

  sign_in_as shop "$3"
  cat "events-$1" >&3 &
  confirmed=$(head -n "$count" <&3 | grep -c '^OK$')
  [ "$confirmed" -eq "$count" ] || { echo "only $confirmed of $count events were confirmed"; exit 1; }
)
