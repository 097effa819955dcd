#!/bin/sh
# Times a build on the collection that make_load.py made, with each reel named ten times:
#     sh bench/time.sh PROGRAM FOLDER > /dev/null
set -eu

program=$(realpath "$1")
table=$(realpath "$(dirname "$0")/../samples/ita2.txt")
cd "$2"
set -- reels/*
exec /usr/bin/time -f '%e s, with %U s of user time and %S s of system time, in %M KB' \
  "$program" --code "$table" --words words.txt "$@" "$@" "$@" "$@" "$@" "$@" "$@" "$@" "$@" "$@"
