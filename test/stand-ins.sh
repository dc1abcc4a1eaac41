#!/bin/sh
# A development build would take many minutes over this, so the script makes an optimized one.
set -e

stet build checks/stand-ins.stet -o tmp/stand-ins
tmp/stand-ins
