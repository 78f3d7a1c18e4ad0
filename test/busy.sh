#!/bin/bash
# Reads and closes experiments while three connections stream old exposures into their samples. With
# no grace period, there has to be a verdict throughout.
set -e
source "$(dirname "$0")/helpers.bash"

at=2026-11-02T18:00:00Z

# Sends the file $1 on a connection of its own, and writes the replies to $1.replies.
stream() (
  sign_in_as shop
  cat "$1" >&3 &
  head -n "$(wc -l < "$1")" <&3 > "$1.replies"
)

is_streaming() {
  for shop in "${shops[@]}"; do kill -0 "$shop" 2> /dev/null && return; done
  false
}

expect_verdict() {
  expect_reply "RESULT $1" 'OK 9'
  lines=$(head -n 9 <&3)
  [[ $lines =~ ^verdict\ (winner|inconclusive) ]] || { echo "$lines"; exit 1; }
}

start_server
sign_in_as analyst
for round in {1..10}; do
  name=pickup-$round
  expect_reply "PLAN $name split=50/50 sample=200 window=1h grace=0s" OK
  {
    printf "EXPOSURE $name %s A $at\n" a{1..100}
    printf "EXPOSURE $name %s B $at\n" b{1..100}
    printf "ORDER $name %s $at\n" a{1..40} b{1..60}
  } > usual
  stream usual

  shops=()
  for n in 1 2 3; do
    seq 3000 | sed "s/.*/EXPOSURE $name a$n-& A $at\nEXPOSURE $name b$n-& B $at/" > "more-$n"
  done
  for n in 1 2 3; do
    stream "more-$n" &
    shops+=($!)
  done

  # Every other experiment is closed partway through.
  if ((round % 2)); then
    while is_streaming; do expect_verdict "$name"; done
  else
    for _ in $(seq "$round"); do expect_verdict "$name"; done
  fi

  expect_reply "CLOSE $name" OK
  for shop in "${shops[@]}"; do wait "$shop"; done
  if grep -m 1 -v -x -e OK -e 'ERR closed' ./*.replies; then exit 1; fi
done

stop_server
