#!/bin/sh
# Starts the built server, opens its first screen in Chromium, and saves a picture in tmp/frames.png.
# It fails on a 500, or if the page is blank, or logs or throws an error.
# It's skipped if Chromium doesn't start. To have it fail instead, as in CI, remove --skip-without-chromium.
cd "$(dirname "$0")/.." || exit

# screenshots.mjs removes its profile folder while Chromium's helpers may still be writing there, and
# then fails with ENOTEMPTY. So a wrapper gives Chromium another folder for its profile.
BROWSER_DIR=$(mktemp -d) || exit
trap 'rm -rf "$BROWSER_DIR" 2>/dev/null' EXIT
REAL_CHROMIUM=${CHROME:-${CHROME_PATH:-$(command -v chromium || command -v google-chrome)}}
if [ -n "$REAL_CHROMIUM" ]; then
  cat >"$BROWSER_DIR/chromium" <<'END'
#!/bin/sh
for flag; do
  shift
  case $flag in --user-data-dir=*) flag=--user-data-dir=$BROWSER_DIR/profile ;; esac
  set -- "$@" "$flag"
done
exec "$REAL_CHROMIUM" "$@"
END
  chmod +x "$BROWSER_DIR/chromium"
  export BROWSER_DIR REAL_CHROMIUM CHROME="$BROWSER_DIR/chromium" CHROME_PATH="$BROWSER_DIR/chromium"
fi

node "$STET_ROOT/web/browser/screenshots.mjs" --skip-without-chromium "$PROGRAM" tmp/frames.png
