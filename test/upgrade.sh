#!/bin/bash
# Checks that drops, promises, a route and a correction are all still there after a kill, whether
# this server saved them or an earlier one did. The test runner sets PROGRAM and PORT.
#
# test/earlier-data is what the server of commit 562884b saved when `fill_queue` ran on it and it was
# killed. Don't make it again with a later server.
set -e
tests=$(dirname "$(realpath "$0")")
trap 'kill "$pid" 2> /dev/null || true' EXIT
export TOKENS=shelter/north:secret-token-of-north,shelter/south:secret-token-of-south
TOKENS+=,kitchen/depot:secret-token-of-depot,driver/ann:secret-token-of-ann
lunch=2027-01-07/lunch

start_server() {
  DATA=$PWD/$1 "$PROGRAM" --listen "127.0.0.1:$PORT" &
  pid=$!
  for _ in $(seq 200); do
    (exec 3<> "/dev/tcp/127.0.0.1/$PORT") 2> /dev/null && break
    sleep 0.1
  done
}

kill_server() {
  kill -9 "$pid"
  wait "$pid" 2> /dev/null || true
}

# Sends the request $2 as $1, and exits with an error unless the other arguments are its reply.
expect_reply() {
  exec 3<> "/dev/tcp/127.0.0.1/$PORT"
  printf 'HELLO secret-token-of-%s\n%s\n' "$1" "$2" >&3
  read -r -t 10 _ <&3
  for expected in "${@:3}"; do
    read -r -t 10 line <&3 || line='no reply'
    [ "$line" = "$expected" ] || { echo "$2 gave $line"; exit 1; }
  done
}

details="kitchen=depot driver=ann mealtime=$lunch diet=vegan"
drop_1="drop=1 order=1 batch=1 shelter=north $details portions=20"
drop_2="drop=2 order=2 batch=1 shelter=south $details portions=10"

fill_queue() {
  expect_reply north "ORDER a $lunch vegetarian 100" 'OK order=1'
  expect_reply south "ORDER a $lunch vegetarian 100" 'OK order=2'
  expect_reply depot "READY a $lunch vegan 100" 'OK batch=1'
  expect_reply ann "LOAD a depot $lunch 20" 'OK 1' "$drop_1"
  expect_reply ann "ROUTE b depot $lunch 10 1 south" 'OK 1' "$drop_2"
  expect_reply north 'DIET 1 vegan' \
    'OK order=1 ref=a diet=vegan requested=100 waiting=80 traveling=20 delivered=0 canceled=0'
}

check_queue() {
  expect_reply north DROPS 'OK 1' "$drop_1"
  expect_reply south DROPS 'OK 1' "$drop_2"
  expect_reply depot DROPS 'OK 2' "$drop_1" "$drop_2"
  expect_reply ann DROPS 'OK 2' "$drop_1" "$drop_2"
  expect_reply ann "ROUTE b depot $lunch 10 1 south" 'OK 1' "$drop_2"
  expect_reply north 'DIET 1 regular' 'ERR conflict'

  # Of the 70 that are left, 40 are still promised to South.
  expect_reply ann "ROUTE c depot $lunch 100 1 north" \
    'OK 1' "drop=3 order=1 batch=1 shelter=north $details portions=30"
}

start_server own-data
fill_queue
kill_server

cp -r "$tests/earlier-data" .
export DATA_THERE=1
for folder in own-data earlier-data; do
  start_server $folder
  check_queue
  kill_server
done
