#!/bin/sh
# Stands in for a program that takes the transmitter off the air.
set -e
echo "$(date -u +%T.%3N) off" >> radio.log
