#!/bin/sh
# Checks full-size codebooks on an idle line. That takes minutes unless it's built with optimizing.
set -e
folder=$(mktemp -d)
trap 'rm -r "$folder"' EXIT
stet build bench/idle_line.stet -o "$folder/idle_line"
"$folder/idle_line"
