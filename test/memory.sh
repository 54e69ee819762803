#!/bin/sh
# Builds the C routine with the address and undefined-behavior sanitizers, and runs memory.c on it.
set -eu

tests=$(dirname "$0")
sanitized() {
  "${CC:-cc}" -O1 -g -fsanitize=address,undefined,float-cast-overflow -fno-sanitize-recover=all "$@"
}

echo 'int main(void) { return 0; }' > probe.c
if ! { sanitized probe.c -o probe && ./probe; } > probe.log 2>&1; then
  echo "the C compiler's sanitizers don't work on this machine" > "$SKIP_FILE"
  exit 0
fi

sanitized -I"$tests/../legacy" "$tests/memory.c" "$tests"/../legacy/*.c -lm -o memory
./memory
