#!/bin/sh
exec full_size/run.sh relabeling
