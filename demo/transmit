#!/bin/sh
# Stands in for a program that keys the transmitter and plays a message.
set -e
echo "$(date -u +%T.%3N) on   $TX_NAME, $TX_WATTS W: $TX_MESSAGE" >> radio.log
sleep "$TX_SECONDS"
