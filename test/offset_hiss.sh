#!/bin/sh
exec full_size/run.sh offset_hiss
