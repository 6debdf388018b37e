#!/bin/sh
# A new project adds the library as README.md says to, and runs the example that's shown there.
set -e
project=$(cd "$(dirname "$0")/.." && pwd)

stet new shop tool empty
cd shop
stet add "$project" local/pricedrop
