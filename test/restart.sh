#!/bin/bash
# Checks that the built server keeps its records through a kill and through a clean stop.
# The test runner sets PROGRAM and PORT.
set -e
trap 'kill "$pid" 2> /dev/null || true' EXIT

# Starts the server, and connects to it as file descriptor 3.
start_server() {
  exec 4< <(exec "$PROGRAM" --listen "127.0.0.1:$PORT" --data records)
  pid=$!
  read -r -t 30 _ <&4
  exec 3<> "/dev/tcp/127.0.0.1/$PORT"
}

# Sends the request $1. The other arguments are the lines of the reply that it has to get.
check() {
  printf '%s\n' "$1" >&3
  for expected in "${@:2}"; do
    read -r -t 30 reply <&3 || reply='no reply'
    [ "$reply" = "$expected" ] || { echo "$1: got '$reply', and not '$expected'"; exit 1; }
  done
}

start_server
check 'STATION TS-1 500' 'OK added'
check 'FILE TS-1 2020-01-01 ANN CSE -700' 'OK stored -700 fail deficient 0/2'

kill -9 "$pid"
wait "$pid" 2> /dev/null || true
start_server
check 'STATION TS-1 500' 'OK unchanged'
check 'FILE TS-1 2020-02-01 ANN SCE -800' 'OK stored -870 pass deficient 1/2 SCE'

kill "$pid"
wait "$pid"
start_server
check 'STATION TS-1 500' 'OK unchanged'
check 'FILE TS-1 2020-02-01 ANN SCE -800' 'OK duplicate -870 pass deficient 1/2 SCE'
check 'FILE TS-1 2020-03-01 ANN SCE -800' 'OK stored -870 pass compliant'

kill "$pid"
wait "$pid"
