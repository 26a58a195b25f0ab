#!/bin/sh
# Calls the library from C, as test/host.c describes.

set -e
if ! command -v cc > /dev/null; then
  echo "there's no C compiler" > "$SKIP_FILE"
  exit 0
fi

trap 'rm -rf tmp/host' EXIT
stet build --lib c bundles.stet -o tmp/host
cc -I tmp/host test/host.c tmp/host/libbundles.a -lm -o tmp/host/host
tmp/host/host
