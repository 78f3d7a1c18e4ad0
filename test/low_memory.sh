#!/bin/bash
# Runs the built server with room for an experiment's shoppers, but not for scoring them.
set -e
source "$(dirname "$0")/helpers.bash"

STET_MEMORY=26M start_server
sign_in_as analyst
expect_reply 'PLAN pickup split=50/50 sample=80000 window=1h grace=0s' OK
stream_shoppers 0 320000

expect_reply 'RESULT pickup' 'ERR low_memory'
expect_reply 'CLOSE pickup' 'ERR low_memory'

# That left it open, and closing it by force doesn't score it.
sign_in_as shop
expect_reply 'ORDER pickup stray 2020-01-07T12:00:00Z' OK
sign_in_as analyst
expect_reply 'CLOSE pickup force' OK
expect_reply 'CLOSE pickup' OK

# Nothing was lost, so more memory is all that it takes.
kill_and_restart_server
sign_in_as analyst
expect_reply 'RESULT pickup' 'OK 10' 'verdict winner B'

stop_server
