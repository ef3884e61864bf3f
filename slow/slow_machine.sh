#!/bin/sh
# Runs the largest request of each kind as a machine three times slower would, to show that none
# is near its limit on CPU time. Valgrind does the slowing. Run `stet build` first.
set -e
project=$(cd "$(dirname "$0")/.." && pwd)
folder=$(mktemp -d)
trap 'rm -r "$folder"' EXIT
cd "$folder"

printf '#!/bin/sh\nexec valgrind --quiet --tool=none "%s"\n' "$project/tmp/main" > slowed
chmod +x slowed
export PORT="${PORT:-8097}"
for script in run sequences urgent; do
  rm -rf data server.log
  PROGRAM=./slowed URL="http://127.0.0.1:$PORT" python3 "$project/test/$script.py"
done
