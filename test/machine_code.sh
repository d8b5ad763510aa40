#!/bin/sh
# Checks the machine code of a conversion: it has no division, it calls only what's listed here, and
# its loops are in vector registers. Timing it would say the same, but not reliably on a busy machine.
set -eu

if [ "$(uname -m)" != x86_64 ]; then
  echo "it reads x86-64 code" > "${SKIP_FILE:-/dev/stderr}"
  exit 0
fi

work=$(mktemp -d)
trap 'rm -r "$work"' EXIT
stet build checks/machine_code.stet -o "$work/caller"

fail() {
  echo "$1" >&2
  exit 1
}

# Each function's code includes all that's inlined into it.
converting="Calendar.to_date Calendar.to_day Calendar.checked_day Calendar.find_out_of_range
  Calendar.date_piece Shortcut.dates Staged.dates Staged.simd_date"
for name in $converting; do
  stet asm "$name" "$work/caller" -v > "$work/$name"
  if grep -E '^ *(L[0-9]+: )?(i?div|v?div[sp][sd]) ' "$work/$name"; then fail "$name divides"; fi

  # A division could hide in any other function.
  for callee in $(sed -n 's/^ *- calls \([^(]*\).*/\1/p' "$work/$name" | tr -d ,); do
    case " $(echo $converting) fill_bytes stop_for_depth " in
      *" ${callee#*.} "*) ;;
      *) fail "$name calls $callee, which isn't checked" ;;
    esac
  done
done

# Whether a function's copy for a processor multiplies in the given registers.
is_vectorized() {
  awk -v copy=", $2 copy" -v multiply="vpmuludq $3" '
    / copy$/ { is_wanted = index($0, copy) }
    is_wanted && index($0, multiply) { found = 1 }
    END { exit !found }' "$work/$1"
}

for name in Calendar.to_date Calendar.to_day Shortcut.dates Staged.dates; do
  is_vectorized "$name" AVX-512 zmm || fail "$name isn't vectorized for AVX-512"
  is_vectorized "$name" AVX2 ymm || fail "$name isn't vectorized for AVX2"
done

# Either of these, once inlined, makes a caller's loop five times slower.
grep -q 'calls .*simd_date' "$work/Calendar.to_date" || fail "simd_date was inlined"
grep -q 'calls .*checked_day' "$work/Calendar.to_day" || fail "checked_day was inlined"
