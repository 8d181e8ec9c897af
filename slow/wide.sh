#!/bin/sh
# Fills a broad system with 5,000 orders, which takes half an hour. Its arguments are the built
# server's path, and a free port.
set -e
PROGRAM=$(realpath "$1")
PORT=$2
export PROGRAM PORT
script=$(realpath "$(dirname "$0")/../test/largest.py")
folder=$(mktemp -d)
trap 'rm -r "$folder"' EXIT
cd "$folder"
"$script" wide
