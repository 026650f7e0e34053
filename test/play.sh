#!/bin/sh
# Starts the built server, opens its first screen in Chromium, and saves a picture in tmp/frames.png.
# It fails on a 500, or if the page is blank, or logs or throws an error.
# It's skipped if Chromium doesn't start. To have it fail instead, as in CI, remove --skip-without-chromium.
cd "$(dirname "$0")/.." || exit

# The script below kills Chromium and at once deletes its profile, which fails if one of Chromium's
# helpers is still writing there. So Chromium gets another profile, which stays until the next run.
on_path=$(command -v chromium || command -v chromium-browser || command -v google-chrome || command -v chrome-headless-shell)
export PLAY_CHROMIUM="${CHROME:-${CHROME_PATH:-$on_path}}" PLAY_PROFILE="$PWD/tmp/play/profile"
if [ -n "$PLAY_CHROMIUM" ]; then
  export CHROME="$PWD/tmp/play/chromium"
  rm -rf tmp/play && mkdir -p tmp/play || exit
  cat > "$CHROME" <<'END'
#!/bin/sh
for flag; do
  shift
  case $flag in --user-data-dir=*) flag=--user-data-dir=$PLAY_PROFILE ;; esac
  set -- "$@" "$flag"
done
exec "$PLAY_CHROMIUM" "$@"
END
  chmod +x "$CHROME" || exit
fi

exec node "$STET_ROOT/web/browser/screenshots.mjs" --skip-without-chromium "$PROGRAM" tmp/frames.png
