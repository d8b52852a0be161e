#!/bin/sh
# Starts Chromium with the settings that a page test can't change: FONT_SIZE, in pixels, and
# HIGH_CONTRAST, which is light or dark. A script in test/ names this file in CHROME.
for argument in "$@"; do
  case $argument in --user-data-dir=*) profile="${argument#*=}/Default" ;; esac
done

if [ -n "$profile" ] && [ -n "$FONT_SIZE" ]; then
  mkdir -p "$profile"
  echo "{\"webkit\": {\"webprefs\": {\"default_font_size\": $FONT_SIZE}}}" > "$profile/Preferences"
fi

case $HIGH_CONTRAST in
  light) set -- --force-high-contrast "$@" ;;
  dark) set -- --force-high-contrast --force-dark-mode "$@" ;;
esac

exec "$(command -v chromium || command -v chromium-browser || command -v google-chrome)" "$@"
