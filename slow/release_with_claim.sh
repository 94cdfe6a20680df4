#!/bin/sh
# Run this from the project's top after changing a claim or a proof. It takes about five minutes.
exec test/release.sh --with-claim
