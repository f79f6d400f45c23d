#!/bin/sh
# Runs test/library.py on 200,000 pictures and the largest file. Set PROGRAM to the built server's
# whole path, and PORT to a free port.
set -e
script="$(cd "$(dirname "$0")/../test" && pwd)/library.py"
folder="$(mktemp -d)"
trap 'rm -rf "$folder"' EXIT
cd "$folder"
"$script" 200000 2048
