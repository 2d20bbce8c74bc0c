#!/bin/sh
# Checks full-size codebooks on a quiet channel. That takes minutes unless it's built with optimizing.
set -e
folder=$(mktemp -d)
trap 'rm -r "$folder"' EXIT
stet build bench/quiet_channel.stet -o "$folder/quiet_channel"
"$folder/quiet_channel"
