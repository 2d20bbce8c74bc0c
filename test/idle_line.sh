#!/bin/sh
exec full_size/run.sh idle_line
