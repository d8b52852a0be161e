#!/bin/sh
# Starts Chromium with a setting that a page test can't change: FONT_SIZE, in pixels. A script in
# test/ names this file in CHROME.
for argument in "$@"; do
  case $argument in --user-data-dir=*) profile="${argument#*=}/Default" ;; esac
done

if [ -n "$profile" ] && [ -n "$FONT_SIZE" ]; then
  mkdir -p "$profile"
  echo "{\"webkit\": {\"webprefs\": {\"default_font_size\": $FONT_SIZE}}}" > "$profile/Preferences"
fi

exec "$(command -v chromium || command -v chromium-browser || command -v google-chrome)" "$@"
