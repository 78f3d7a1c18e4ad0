#!/bin/bash
# Runs the largest experiment that the quotas allow, which takes about a minute. Start it in an
# empty folder, with the built server's path in PROGRAM and a free port in PORT.
set -e
source "$(dirname "$0")/../test/helpers.bash"

start_server
sign_in_as analyst
expect_reply 'PLAN pickup split=50/50 sample=1000000 window=1h grace=0s' OK
stream_shoppers 0 3000000

# There's no room for a new shopper, but a known one's events are still taken.
sign_in_as shop
expect_reply 'ORDER pickup one-more 2020-01-07T12:00:00Z' 'ERR full'
expect_reply "ORDER pickup $(printf %064d 0) 2020-01-07T12:00:00Z" OK

kill_and_restart_server
sign_in_as analyst
expect_reply 'CLOSE pickup' OK
expect_reply 'RESULT pickup' \
  'OK 10' \
  'verdict winner B' \
  'difference B-A=10.00 points, 95% range 9.86 to 10.14' \
  'conversion A=10.00% (50000/500000) B=20.00% (100000/500000)' \
  'plan split=50/50 sample=1000000 window=1h0m0s grace=0s' \
  'shoppers A=500000 B=500000' \
  'converted 150000' \
  'excluded_saw_both 0' \
  'ordered_without_exposure 0' \
  'exposed_after_sample 2000000'

stop_server
