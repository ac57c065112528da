#!/bin/sh
# Builds the app for deployment, in the empty folder that a script starts in. That proves the page's
# share of the code again, without the claims' prover, so it can fail where `stet prove` passes.
set -e
project=$(dirname "$0")/..
cp -R "$project/package.stet" "$project/proofs" "$project/saved" "$project/share" "$project/site" "$project/src" .
rm -rf site/tmp
exec stet release --no-tests --target x86_64-linux-gnu
