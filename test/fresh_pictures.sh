#!/bin/sh
# Checks in screenshots that fresh salt sparkles, and hides neither the ring nor a sign.
exec stet test site/src/fresh_pictures.tests --browser --scripts --thorough
