#!/bin/sh
# Times builds of patchmig on the loads of bench/make_load.py, and prints each one's best time.
#
#     bench/run.sh FOLDER PROGRAM...
#
# The banks are made in FOLDER, unless they're there already. It needs 5 GB.
set -eu

top=$(realpath "$(dirname "$0")/..")
folder=$1
shift
programs=$(realpath "$@")
mkdir -p "$folder"
cd "$folder"

if [ ! -e kestrel.syx ]; then
  cp "$top"/examples/*.layout .
  python3 "$top/bench/make_load.py" kestrel.layout 16384
  python3 "$top/test/make_bank.py" condor.layout condor.presets 2000000 > condor.syx
  python3 "$top/test/make_bank.py" kestrel.layout kestrel.presets 2097151 > kestrel.syx
fi

# Takes the number of runs, the two models and any flag.
time_load() {
  for program in $programs; do
    printf '%-8s %-3s %-10s' "$2" "${4-}" "$(basename "$program")"
    for _ in $(seq "$1"); do
      rm -f new.syx report.txt
      sync
      start=$(date +%s%N)
      /usr/bin/time -o usage -f 'user %U s, system %S s, %M KB' "$program" migrate "$2.syx" \
        --from "$2.layout" --to "$3.layout" -o new.syx ${4-} > report.txt
      echo "$((($(date +%s%N) - start) / 1000000)) ms, $(cat usage)"
    done | sort -n | head -n 1 | tr '\n' ' '
    echo "(checksum $(cat new.syx report.txt | cksum | cut -d ' ' -f 1))"
  done
}

time_load 5 condor finch
time_load 5 condor finch -q
time_load 20 kestrel wren
time_load 20 kestrel wren -q
