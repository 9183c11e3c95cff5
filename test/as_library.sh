#!/bin/sh
# Adds the library to another project, as its users would, and runs the demo there.
set -e
set -u

library=$(cd "$(dirname "$0")/.." && pwd)
scratch=$(mktemp -d)
trap 'rm -rf "$scratch"' EXIT
cd "$scratch"

stet new caller tool empty
cd caller
stet add "$library" festival/noise_limits
sed 's|^import noise_limits|import festival/noise_limits|' "$library/example/demo.stet" > src/main.stet
stet run src/main.stet > out
diff - out <<'END'
extension: 0 s above 55.0 dB, within
night: 3600 s above 45.0 dB, too little data
day: 0 s above 55.0 dB, too little data
END
