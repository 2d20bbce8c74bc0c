#!/bin/sh
exec full_size/run.sh quiet_channel
