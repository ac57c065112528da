#!/bin/sh
# Starts the built server, opens its first screen in Chromium, and saves a picture in tmp/frames.png.
# It fails on a 500, or if the page is blank, or logs or throws an error.
# It's skipped if Chromium doesn't start. To have it fail instead, as in CI, remove --skip-without-chromium.
cd "$(dirname "$0")/.." || exit

# screenshots.mjs deletes the profile that it made while Chromium's helper processes may still be writing
# there, which fails with ENOTEMPTY on a busy machine. So Chromium is started with a profile in tmp/play
# instead, which stays until the next run.
if PLAY_CHROME=$(command -v "${CHROME:-chromium}"); then
  export PLAY_CHROME CHROME="$PWD/tmp/play/chromium"
  rm -rf tmp/play && mkdir -p tmp/play || exit
  cat >"$CHROME" <<'END'
#!/bin/sh
for argument; do
  shift
  case $argument in --user-data-dir=*) argument=--user-data-dir=$(dirname "$0")/profile ;; esac
  set -- "$@" "$argument"
done
exec "$PLAY_CHROME" "$@"
END
  chmod +x "$CHROME"
fi

exec node "$STET_ROOT/web/browser/screenshots.mjs" --skip-without-chromium "$PROGRAM" tmp/frames.png
