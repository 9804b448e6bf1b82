# What the shell scripts share. It has no #! line, so it isn't run as a test.

# Tries a command until it succeeds, and fails if it hasn't after half a minute.
eventually() {
  for _ in $(seq 600); do
    if "$@" 2> /dev/null; then return; fi
    sleep 0.05
  done
  echo "timed out waiting for: $*"
  return 1
}

# Notes the watcher that has just been started in the background, and stops it when the script ends.
adopt_watcher() {
  watcher=$!
  trap 'kill $watcher 2> /dev/null || true' EXIT
}
