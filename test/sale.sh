#!/bin/sh
# Counts three real stand-in servers during their sale, through a crash and a theft.
set -eu

trap 'kill $(cat ./*.pid) 2> /dev/null || true' EXIT

start() {
  timeout 120 "$BIN/region" fleet.json "$1" --listen "127.0.0.1:$2" --data "$1" \
    --stock tea=100000 --tick 1ms 2> "$1.log" &
  echo $! > "$1.pid"
}

stop() {
  kill "$(cat "$1.pid")"
  wait "$(cat "$1.pid")" 2> /dev/null || true
  rm "$1.pid"
}

# Takes a count into the files out and err, and checks its exit code.
count() {
  expected=$1
  shift
  code=0
  "$PROGRAM" fleet.json "$@" > out 2> err || code=$?
  [ "$code" = "$expected" ] || { echo "expected exit code $expected, but got $code"; cat out err; exit 1; }
}

expect_line() {
  grep -qE -- "$2" "$1" || { echo "expected '$2' in $1, but got:"; cat "$1"; exit 1; }
}

west_port=$((PORT + 1))
north_port=$((PORT + 2))
cat > fleet.json <<END
{"east": "127.0.0.1:$PORT", "west": "127.0.0.1:$west_port", "north": "127.0.0.1:$north_port"}
END
start east "$PORT"
start west "$west_port"
start north "$north_port"

for _ in $(seq 20); do
  count 0
  expect_line out '^tea .* 300000 +300000$'
done

stop west
count 3 --rounds 1 --timeout 2s
expect_line err 'west is missing'
test ! -s out

# West is still the only one named when it's taken out of the fleet file.
cp fleet.json whole.json
echo "{\"east\": \"127.0.0.1:$PORT\", \"north\": \"127.0.0.1:$north_port\"}" > fleet.json
count 3 --rounds 1 --timeout 2s
diff - err <<END
stockcount: round 1: west is missing: it has links to the fleet, but isn't in the fleet file
stockcount: no count was taken
END
test ! -s out
mv whole.json fleet.json

# Seven units go missing while west is down. It comes back after the count has begun.
python3 - <<'END'
import json
with open("west/books.json") as file:
    books = json.load(file)
books["held"]["tea"] -= 7
with open("west/books.json", "w") as file:
    json.dump(books, file)
END
: > err
count 1 &
counting=$!
while [ ! -s err ] && kill -0 "$counting"; do sleep 0.1; done
start west "$west_port"
wait "$counting"
expect_line out '^tea .* 299993 +300000$'
expect_line out '^tea +7 +vanished at west$'
