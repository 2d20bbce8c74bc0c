#!/bin/sh
# Runs one of this folder's programs, as in `full_size/run.sh receiver`. They check full-size
# codebooks, which takes minutes without optimizing, so they're built and aren't `stet test`'s tests.
# Each has its own script in test/, so that they run side by side and none takes over a minute.
set -e
folder=$(mktemp -d)
trap 'rm -r "$folder"' EXIT
stet build "full_size/$1.stet" -o "$folder/$1"
"$folder/$1"
