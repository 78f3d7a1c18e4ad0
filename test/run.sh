#!/bin/bash
# Runs the built server on real sockets and a real disk. Four shops stream at once, and their events
# have to survive a kill. The test runner sets PROGRAM and PORT.
set -e
source "$(dirname "$0")/helpers.bash"

start_server
sign_in_as analyst
expect_reply 'PLAN pickup split=50/50 sample=80000 window=1h grace=0s' OK

shops=()
for first in 0 25000 50000 75000; do
  stream_shoppers "$first" $((first + 25000)) &
  shops+=($!)
done
for shop in "${shops[@]}"; do wait "$shop"; done

kill_and_restart_server
sign_in_as analyst
expect_reply 'PLAN pickup split=50/50 sample=20 window=1h grace=0s' 'ERR plan_is_fixed'
expect_reply 'RESULT pickup' \
  'OK 9' \
  'verdict winner B' \
  'difference B-A=10.00 points, 95% range 9.51 to 10.49' \
  'conversion A=10.00% (4000/40000) B=20.00% (8000/40000)' \
  'plan split=50/50 sample=80000 window=1h0m0s grace=0s' \
  'shoppers A=40000 B=40000' \
  'converted 12000' \
  'excluded_saw_both 0' \
  'ordered_without_exposure 0' \
  'exposed_after_sample 20000'

stop_server
