#!/bin/bash
# Checks the built server on a real socket and disk: what it confirmed survives a kill, SIGTERM stops
# it cleanly, and an older build's folder opens. The test runner sets PROGRAM and PORT.
set -e
trap 'kill "$server" 2> /dev/null || true' EXIT

start() {
  exec 4< <(exec "$PROGRAM" --listen "127.0.0.1:$PORT" --data bank)
  server=$!
  read -r -t 30 _ <&4
  exec 3<> "/dev/tcp/127.0.0.1/$PORT"
}

# Sends SIGTERM, and fails unless the server exits with 0.
stop() {
  kill "$server"
  wait "$server"
}

crash_and_restart() {
  kill -9 "$server"
  wait "$server" 2> /dev/null || true
  start
}

# Starts on the folder in data/$1.tar.gz, in place of the one that was in use.
start_on_old_folder() {
  rm -r bank
  tar -xzf "$(dirname "$0")/data/$1.tar.gz"
  start
}

# Sends the request $1, and fails unless the reply begins with $2.
check() {
  echo "$1" >&3
  read -r -t 30 reply <&3
  [[ "$reply" == "$2"* ]] || { echo "$1 gave: $reply"; exit 1; }
}

# Sends the poll $1, and fails unless it lists just the line $2.
check_listing() {
  check "$1" 'OK 1'
  read -r -t 30 line <&3
  [[ "$reply" == 'OK 1' && "$line" == "$2" ]] || { echo "$1 gave: $reply, $line"; exit 1; }
}

# This leaves one front on hold, the other over a limit, and C on the return lane until cycle 4.
start
check 'LAYOUT 2 2 1 2' 'OK'
check 'LIMIT sunroof 1/2' 'OK'
check 'ARRIVE A options=sunroof' 'OK lane=1'
check 'DEPART' 'OK cycle=1 sent=A'
check 'ARRIVE B held' 'OK lane=1'
check 'ARRIVE C' 'OK lane=2'
check 'ARRIVE D options=sunroof' 'OK lane=2'
check 'FORCE D ann urgent' 'OK cycle=2 stall=blocked dug=C'

# These two only end the order, which would otherwise let D break the limit.
check 'HOLD D' 'OK'
check 'RELEASE D' 'OK'

crash_and_restart
for id in A B C D; do check "ARRIVE $id" 'ERR duplicate'; done
check 'DEPART' 'OK cycle=3 stall=blocked'
check 'DEPART' 'OK cycle=4 stall=blocked dug=D'

stop
start
check 'DEPART' 'OK cycle=5 sent=C'
check 'DEPART' 'OK cycle=6 sent=D'
check 'DEPART' 'OK cycle=7 stall=held'
stop

# The last build that didn't record changes wrote this folder, when it was sent LIMIT sunroof 1/3.
start_on_old_folder before-changes
check_listing 'LIMITS' 'option=sunroof limit=1/3'
check 'CHANGES' 'OK 0'
check 'LIMIT sunroof 1/2' 'OK'

crash_and_restart
check_listing 'CHANGES' 'change=1 cycle=0 cars=0 option=sunroof from=1/3 to=1/2'
stop

# The last build without a repair bay wrote this folder, when it was sent ARRIVE A held.
start_on_old_folder before-bay
check 'BAY' 'OK 0'
check 'SCRAPS' 'OK 0'
check 'STATUS' 'OK cycle=0 entered=1 waiting=1 sent=0 held=1 '
[[ "$reply" == *' bay=0 scrapped=0 bay_places=8' ]] || { echo "STATUS gave: $reply"; exit 1; }
check 'PULL A' 'OK'
check 'DEPART' 'OK cycle=1 stall=held dug=A'
check 'TICK 8' 'OK cycle=9'
check 'WHERE A' 'OK place=bay body=A options= due=240 held=yes'
check 'SCRAP A ann dented roof' 'OK'

crash_and_restart
check 'REJOIN A' 'ERR scrapped'
check_listing 'SCRAPS' 'scrap=1 cycle=9 body=A options= due=240 by=ann reason=dented roof'
stop

# The last build whose orders didn't stand wrote this folder, when it was sent LAYOUT 1 2 1 1,
# LIMIT x 1/2, ARRIVE Z options=x, DEPART, ARRIVE A, ARRIVE B options=x and FORCE B ann now.
start_on_old_folder before-standing-orders
check 'DEPART' 'OK cycle=3 stall=blocked dug=B'
check 'FORCE B bob again' 'OK cycle=4 stall=blocked dug=A'

crash_and_restart
check 'DEPART' 'OK cycle=5 sent=B broke=x:1/2'
check_listing 'ORDERS' 'car=2 cycle=5 body=B options=x due=5 broke=x:1/2 by=bob reason=again'
stop

# The last build that saved a scrapping's name and reason as an Order wrote this folder, when it was
# sent ARRIVE A, PULL A, DEPART, TICK 8 and SCRAP A ann dented roof.
start_on_old_folder before-scrap-notes
check_listing 'SCRAPS' 'scrap=1 cycle=9 body=A options= due=240 by=ann reason=dented roof'
check 'REJOIN A' 'ERR scrapped'
stop
