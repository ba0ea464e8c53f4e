#!/bin/sh
# Pastes notes after NOTE= with no quotes, and expects bash and dash to leave them as they are.
# Its helper is in tests/, since stet would take a program in this folder for another script.
set -euf

notes=$(stet run tests/shell_notes.stet)
[ "$(echo "$notes" | wc -l)" -eq 256 ]
for shell in bash dash; do
  for note in $notes; do
    pasted=$("$shell" -c "NOTE=$note; printf %s \"\$NOTE\"")
    if [ "$pasted" != "$note" ]; then
      echo "$shell changed $note to $pasted" >&2
      exit 1
    fi
  done
done
