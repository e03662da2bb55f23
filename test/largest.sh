#!/bin/sh
# Has the built server price the largest request, with the widest bends, on a hundred presses,
# unbound and then in one of a hundred bindings.
set -eu
ADMIN_EMAIL=admin@example.com ADMIN_PASSWORD=a-long-password timeout 60 "$PROGRAM" 2>server.log &
server=$!
trap 'kill "$server"; wait "$server" || true' EXIT

call() {
  curl --silent --show-error --fail --max-time 20 --cookie jar --cookie-jar jar \
    --header "origin: $URL" --header "content-type: application/json" --data "$2" "$URL/_calls/$1"
}

curl --silent --fail --retry 20 --retry-delay 1 --retry-connrefused "$URL/healthz" >/dev/null
call account/sign_in '{"email": "admin@example.com", "password": "a-long-password"}' >/dev/null
for setup in $(seq 100); do
  call presses/add '{"press": {"name": "Press '"$setup"'", "rates": {"setup_cost": '"$setup"',
    "sheet_cost": 999.999, "pages_per_sheet": 1, "batch_size": 1}}}' >/dev/null
done

call quotes/preview '{"request": {"booklet": {"pages": 1000, "copies": 100000},
  "fewer_pages": 100000, "more_pages": 100000, "fewer_copies": 100000, "more_copies": 100000}}' >reply

# The first is 1 + 1,000 × 100,000 × 999.999, and the second is 1 + 999.999, rounded up.
grep -qF '"asked":{"booklet":{"pages":1000,"copies":100000},"price":99999900001.00' reply
grep -qF '"lowest_price","offer":{"booklet":{"pages":1,"copies":1},"price":1001.00' reply

for number in $(seq 100); do
  binding_id=$(call bindings/add '{"binding": {"name": "Binding '"$number"'", "terms": {
    "sizes": {"step": 8, "fewest": 8, "most": 1000}, "setup_cost": 100000, "copy_cost": 1000}}}')
done

call quotes/preview '{"request": {"booklet": {"pages": 999, "copies": 100000},
  "fewer_pages": 100000, "more_pages": 100000, "fewer_copies": 100000, "more_copies": 100000,
  "binding_id": '"$binding_id"'}}' >reply

# Binding adds 100,000, and 1,000 a copy. The lowest is 1 + 8 × 999.999, rounded up, plus 101,000.
grep -qF '"asked":{"booklet":{"pages":999,"copies":100000},"price":100100000001.00' reply
grep -qF '"lowest_price","offer":{"booklet":{"pages":8,"copies":1},"price":109001.00' reply
grep -qF '"name":"Binding 99","price":100100000001.00' reply
