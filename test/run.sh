#!/bin/bash
# Checks the built server, with the settings that README.md gives: bad tokens stop it from starting,
# a confirmed write survives a kill and a restart from another folder, and SIGTERM stops it. The
# test runner sets PROGRAM and PORT.
set -e
trap 'kill "$pid" 2> /dev/null || true' EXIT
export TOKENS=shelter/north:token-for-the-north-shelter
export DATA=$PWD/data

connect() { exec 3<> "/dev/tcp/127.0.0.1/$PORT"; }

# Sends the request $1, and exits with an error unless the reply is $2.
expect_reply() {
  printf '%s\n' "$1" >&3
  read -r -t 10 reply <&3 || reply='no reply'
  [ "$reply" = "$2" ] || { echo "$1 gave $reply"; exit 1; }
}

start_server() {
  "$PROGRAM" --listen "127.0.0.1:$PORT" &
  pid=$!
  for _ in $(seq 200); do
    (connect) 2> /dev/null && break
    sleep 0.1
  done
  connect
  expect_reply 'HELLO token-for-the-north-shelter' 'OK shelter/north'
}

# Exits with an error unless the setting $1 stops the server from starting.
expect_refusal() {
  local code=0
  env "$1" timeout 20 "$PROGRAM" --listen "127.0.0.1:$PORT" || code=$?
  [ $code = 2 ] || { echo "$1 gave exit code $code"; exit 1; }
}

expect_refusal TOKENS=cook/north:token-for-an-unknown-role

start_server
expect_reply 'ORDER a 2027-01-07/lunch halal 300' 'OK order=1'

kill -9 "$pid"
wait "$pid" 2> /dev/null || true
export DATA_THERE=1
mkdir elsewhere
cd elsewhere

# However it comes to look in the wrong place, it never starts again with an empty queue.
mkdir empty
for folder in data "$PWD/mistyped" "$PWD/empty"; do expect_refusal "DATA=$folder"; done

start_server
expect_reply 'ORDER b 2027-01-07/lunch halal 300' 'OK order=2'
expect_reply 'ORDER a 2027-01-07/lunch halal 300' 'OK order=1'

kill "$pid"
wait "$pid" || { echo "it didn't exit cleanly on SIGTERM"; exit 1; }
