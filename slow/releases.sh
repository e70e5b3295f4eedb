#!/bin/sh
# Releases programs with each kind of key that README.md lists. It takes a few minutes, so the gate
# only tries one. Run it from the project's top after any change to the package's code or claims.
status=0
for kind in int text pair text-pair record text-record variant; do
  for calls in example all; do
    if output=$(test/release.sh $kind $calls 2>&1); then
      echo "released: $kind, $calls"
    else
      printf '%s\n' "$output" "FAILED: $kind, $calls"
      status=1
    fi
  done
done

exit $status
