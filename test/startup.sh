#!/bin/bash
# Starts the built server as an operator would: with DATA_THERE, and with a device file that's
# missing or is a pipe. This starts in an empty folder, with PROGRAM and PORT set.
set -euo pipefail

client=$(dirname "$0")/../examples/client.py
token=sue-0123456789abcdef
old_token=old-0123456789abcdef
server=
trap '[ -z "$server" ] || kill "$server"' EXIT

fail() { echo "$1" >&2; exit 1; }

expect() { grep -qF -- "$1" <<< "$2" || fail "expected $1 in $2"; }

# Returns once the server listens.
start() {
  exec {output}< <(exec "$PROGRAM" --listen "127.0.0.1:$PORT" "$@")
  server=$!
  read -r -t 60 -u "$output" || fail "the server didn't start"
}

# Returns once the server has ended, which closes its output.
stop() {
  kill "$server"
  server=
  cat <&"$output"
}

# The first argument is what the server has to say as it exits with 2.
refused() {
  local code=0 log
  log=$(timeout 60 "$PROGRAM" --listen "127.0.0.1:$PORT" "${@:2}" 2>&1) || code=$?
  [ "$code" = 2 ] || fail "the server exited with $code: $log"
  expect "$1" "$log"
}

# Signs in with that token, and sends each line of standard input.
ask() { TOKEN=$1 "$client" 127.0.0.1 "$PORT"; }

echo "sue 2 $token" > devices.txt
start --devices devices.txt --data census
expect '"listed"' "$(ask $token <<'END'
{"type":"push","seq":1,"change":{"type":"roster","household":"t/1","people":["vic"]}}
END
)"
stop

DATA_THERE=1 refused DATA_THERE --devices devices.txt --data mistyped
[ ! -e mistyped ] || fail "the missing folder was created"

DATA_THERE=1 start --devices devices.txt --data census
expect '"households":1,"vacant":0,"people":1}' "$(ask $token <<< '{"type":"totals","prefix":"t/"}')"
stop

refused "can't be read" --devices missing.txt --data census

# A pipe can only be read once. This one has a byte order mark, and a token that's commented out.
start --data census --devices <(printf '\xef\xbb\xbf#sue 0 %s\nsue 2 %s\n' $old_token $token)
expect '"device":"sue","role":"supervisor"' "$(ask $token < /dev/null)"
expect '"bad_token"' "$(ask $old_token < /dev/null)"
stop
