#!/bin/sh
# Starts the built server, opens its first screen in Chromium, and saves a picture in tmp/frames.png.
# It fails on a 500, or if the page is blank, or logs or throws an error.
# It's skipped if Chromium doesn't start. To have it fail instead, as in CI, remove --skip-without-chromium.
cd "$(dirname "$0")/.." || exit

# Chromium's network service is normally a process of its own, which outlives the browser and saves
# a file in the profile. On a busy machine it does that while screenshots.mjs is deleting the
# profile, which then fails with ENOTEMPTY. Inside the browser's process, it stops with the browser.
chromium=${CHROME:-$(command -v chromium || command -v chromium-browser || command -v google-chrome)}
if [ -n "$chromium" ]; then
  mkdir -p tmp && CHROME=$(mktemp "$PWD/tmp/chromium.XXXXXX") || exit
  trap 'rm -f "$CHROME"' EXIT
  printf '#!/bin/sh\nexec "%s" --enable-features=NetworkServiceInProcess2 "$@"\n' "$chromium" > "$CHROME"
  chmod +x "$CHROME"
  export CHROME
fi

node "$STET_ROOT/web/browser/screenshots.mjs" --skip-without-chromium "$PROGRAM" tmp/frames.png
