#!/bin/sh
# --help ends the program without a return from main, so src/main.tests can't see its exit code.
fail() { echo "$1" >&2; exit 1; }

help=$("$PROGRAM" --help) || fail "it didn't exit with 0"
case $help in
  *"$(printf '\033')"*) fail "it opened the game" ;;
  "usage: "*"--seed N"*) ;;
  *) fail "it said: $help" ;;
esac
