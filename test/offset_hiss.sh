#!/bin/sh
# Checks full-size codebooks on hiss that has an offset, built with optimizing.
set -e
folder=$(mktemp -d)
trap 'rm -r "$folder"' EXIT
stet build bench/offset_hiss.stet -o "$folder/offset_hiss"
"$folder/offset_hiss"
