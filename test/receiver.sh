#!/bin/sh
# Checks full-size receivers. That takes minutes unless it's built with optimizing.
set -e
folder=$(mktemp -d)
trap 'rm -r "$folder"' EXIT
stet build bench/receiver.stet -o "$folder/receiver"
"$folder/receiver"
