#!/bin/sh
# Opens 99 gates again in the longest system, which takes 15 minutes. Its arguments are the built
# server's path, and a free port.
set -e
PROGRAM=$(realpath "$1")
PORT=$2
export PROGRAM PORT
script=$(realpath "$(dirname "$0")/../test/largest.py")
folder=$(mktemp -d)
trap 'rm -r "$folder"' EXIT
cd "$folder"
"$script" late
