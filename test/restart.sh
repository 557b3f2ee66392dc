#!/bin/bash
# Checks the built server on a real socket and disk: what it confirmed survives a kill, and SIGTERM
# stops it cleanly. The test runner sets PROGRAM and PORT.
set -e
trap 'kill "$server" 2> /dev/null || true' EXIT

start() {
  exec 4< <(exec "$PROGRAM" --listen "127.0.0.1:$PORT" --data bank)
  server=$!
  read -r -t 30 _ <&4
  exec 3<> "/dev/tcp/127.0.0.1/$PORT"
}

# Sends the request $1, and fails unless the reply begins with $2.
check() {
  echo "$1" >&3
  read -r -t 30 reply <&3
  [[ "$reply" == "$2"* ]] || { echo "$1 gave: $reply"; exit 1; }
}

start
check 'ARRIVE A options=sunroof' 'OK lane=1'

kill -9 "$server"
wait "$server" 2> /dev/null || true
start
check 'ARRIVE A' 'ERR duplicate'

kill "$server"
wait "$server"
