#!/bin/sh
# Times batches from 64 days up, with each kind of vectors that has a promised time.
set -eu

if ! grep -qsw avx2 /proc/cpuinfo; then
  echo "it needs a processor with AVX2" > "${SKIP_FILE:-/dev/stderr}"
  exit 0
fi

work=$(mktemp -d)
trap 'rm -r "$work"' EXIT

status=0
stet build checks/batch_sizes.stet --no-avx512 -o "$work/avx2"
"$work/avx2" avx2 || status=1
if grep -qw avx512bw /proc/cpuinfo; then
  stet build checks/batch_sizes.stet -o "$work/avx512"
  "$work/avx512" avx512 || status=1
fi

exit $status
