#!/bin/sh
# Checks full-size training on awkward audio. That takes minutes unless it's built with optimizing.
set -e
folder=$(mktemp -d)
trap 'rm -r "$folder"' EXIT
stet build bench/training.stet -o "$folder/training"
"$folder/training"
