#!/bin/bash
# Runs the largest experiment with 50 shops, which have the longest names and all stream at once.
# It takes about three minutes, and is started like largest.sh.
set -e
source "$(dirname "$0")/../test/helpers.bash"

names=($(seq -f %064g 0 49))
for n in "${!names[@]}"; do SHOP_TOKENS+=",${names[n]}:shop$n-0123456789abcdef"; done
list=$(IFS=,; echo "${names[*]}")

start_server
sign_in_as analyst
expect_reply "PLAN pickup split=50/50 sample=1000000 window=1h grace=0s shops=$list" OK

# Each shop has 20,000 shoppers in the sample, and 40,000 after it.
shops=()
for n in "${!names[@]}"; do
  (
    stream_shoppers $((20000 * n)) $((20000 * (n + 1))) "$n"
    stream_shoppers $((1000000 + 40000 * n)) $((1000000 + 40000 * (n + 1))) "$n"
  ) &
  shops+=($!)
done
for shop in "${shops[@]}"; do wait "$shop"; done

end=2020-01-07T19:00:00.999999Z
shop_lines=()
for n in "${!names[@]}"; do
  if [ "$n" = 49 ]; then
    sign_in_as analyst
    expect_reply 'RESULT pickup' 'OK 58' 'verdict withheld' \
      "reason shops_behind: waiting for ${names[n]} to report through $end"
  fi

  sign_in_as shop "$n"
  expect_reply "SENT pickup $end" OK
  shop_lines+=("shop ${names[n]} A=10000 B=10000 converted=3000 sent=$end")
done

kill_and_restart_server
sign_in_as analyst
expect_reply 'CLOSE pickup' OK
expect_reply 'RESULT pickup' \
  'OK 60' \
  'verdict winner B' \
  'difference B-A=10.00 points, 95% range 9.86 to 10.14' \
  'conversion A=10.00% (50000/500000) B=20.00% (100000/500000)' \
  "plan split=50/50 sample=1000000 window=1h0m0s grace=0s shops=$list" \
  'shoppers A=500000 B=500000' \
  'converted 150000' \
  'excluded_saw_both 0' \
  'ordered_without_exposure 0' \
  'exposed_after_sample 2000000' \
  "${shop_lines[@]}"

stop_server
