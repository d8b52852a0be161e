#!/bin/sh
# Runs the tests that read screenshots. They need --scripts to start their reader, so they're marked
# browser_only, which lets a plain `stet test` or `stet release` pass without them.
exec stet test site/src/pictures.tests --browser --scripts --thorough
