#!/bin/sh
# Starts the built server on data from before charges were kept, and reads them as its old accounts.
# src/old_charges.tests says what the data has.
set -eu
mkdir -m 700 data
cp "$(dirname "$0")"/before_charges/* data
timeout 120 "$PROGRAM" > server.out 2>&1 &
server=$!
trap 'kill $server; wait $server' EXIT
curl -sf -o /dev/null --retry 60 --retry-delay 1 --retry-connrefused "$URL/healthz"

# Takes an account, a path, and a pattern that the reply has to match.
expect() {
  token=$(curl -sf "$URL/login" -d "name=$1&password=$1+password" | sed 's/.*"token":"\([^"]*\)".*/\1/')
  reply=$(curl -sf "$URL$2" -H "Authorization: Bearer $token")
  echo "$reply" | grep -q "$3" || { echo "$1 got $reply from $2"; exit 1; }
}

expect ann /offers '"status":"won","charge":{"status":"canceled","owed":0.00}'
expect bo /offers '"status":"won","charge":{"status":"due","owed":80.00}'
expect manager '/desk/charges?first_departure=2035-06-01&last_departure=2035-06-07' \
  '"B2".*"due","owed":80.00.*"A1".*"canceled","owed":0.00}],"total_owed":80.00'
