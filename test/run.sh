#!/bin/sh
# Tests the output and exit codes of the built program, $PROGRAM. It runs in an empty folder.
set -eu

# Runs a command, saves what it prints in the files out and err, and checks its exit code.
expect_exit() {
  expected_code=$1
  shift
  code=0
  "$@" > out 2> err || code=$?
  if [ "$code" != "$expected_code" ]; then
    echo "$*: expected exit code $expected_code, but got $code: $(cat err)"
    exit 1
  fi
}

expect_text() {
  grep -qF -- "$2" "$1" || { echo "expected '$2' in $1, but got: $(cat "$1")"; exit 1; }
}

cat > stools.vsm <<'END'
customer Shop & <Sons>
  demand 10 per day
process Glue
  work 10 min
  feeds Shop & <Sons>
stock Legs
  count 450
  feeds Glue: 3
END

expect_exit 0 "$PROGRAM" stools.vsm -o stools.svg
expect_text err 'nobody tells "Glue" what to make'
expect_text stools.svg '>15 days<'
expect_text stools.svg 'Shop &amp; &lt;Sons&gt;'

expect_exit 0 "$PROGRAM" < stools.vsm
diff stools.svg out

# Each way that a description can arrive. The arguments are passed on.
by_name() { "$PROGRAM" stools.vsm "$@"; }
by_link() { "$PROGRAM" link.vsm "$@"; }
by_redirect() { "$PROGRAM" "$@" < stools.vsm; }
by_dash() { "$PROGRAM" - "$@" < stools.vsm; }
by_pipe() { cat stools.vsm | "$PROGRAM" "$@"; }
by_redirect_as_file() { "$PROGRAM" /dev/stdin "$@" < stools.vsm; }
by_pipe_as_file() { cat stools.vsm | "$PROGRAM" /dev/stdin "$@"; }
by_descriptor() { cat stools.vsm | "$PROGRAM" /dev/fd/3 "$@" 3<&0 < /dev/null; }
by_named_pipe() { timeout 20 cp stools.vsm fifo & "$PROGRAM" fifo "$@"; }

# However it arrives, the map replaces an old map, and never a description under any name.
cp stools.vsm original.vsm
ln -s stools.vsm link.vsm
ln stools.vsm hard.vsm
sed s/450/900/ original.vsm > other.vsm
ln -s other.vsm other_link.svg
ln other.vsm other_hard.svg
mkfifo fifo
for way in name link redirect dash pipe redirect_as_file pipe_as_file descriptor named_pipe; do
  for map in stools.vsm link.vsm hard.vsm; do
    expect_exit 2 "by_$way" -o "$map"
    expect_text err 'would overwrite its description'
    diff original.vsm "$map"
  done

  for map in other.vsm other_link.svg other_hard.svg; do
    expect_exit 2 "by_$way" -o "$map"
    expect_text err "\"$map\" isn't a map"
    diff /dev/null out
    sed s/450/900/ original.vsm | diff - "$map"
  done

  echo '<svg old' > map.svg
  expect_exit 0 "by_$way" -o map.svg
  diff stools.svg map.svg
done

expect_exit 0 "$PROGRAM" -o stools.svg < stools.vsm
cat stools.vsm | expect_exit 0 "$PROGRAM"
diff stools.svg out

# A link goes by its file, which may be a map, an empty file or one that isn't there yet.
echo '<svg old' > old.svg
: > empty.svg
for map in old.svg empty.svg new.svg; do
  ln -s "$map" "link_$map"
  expect_exit 0 by_name -o "link_$map"
  diff stools.svg "$map"
done

# Devices and pipes are written without being read.
expect_exit 0 by_name -o /dev/null
for map in - /dev/stdout; do
  expect_exit 0 by_name -o "$map"
  diff stools.svg out
  by_name -o "$map" 2> err | diff stools.svg -
done

timeout 20 cat fifo > piped.svg &
expect_exit 0 by_name -o fifo
wait
diff stools.svg piped.svg

# The table follows the map, and isn't printed if the map can't be saved.
expect_exit 0 by_name --loads
expect_text out 'Glue,10,10,2880,1,,'
cat stools.svg out > both
by_name --loads -o /dev/stdout 2> err | diff both -
expect_exit 3 by_name --loads -o /dev/full
diff /dev/null out

# A table that's lost is reported, and by then the map has been saved.
to_full_disk() { by_name "$@" > /dev/full; }
expect_exit 3 to_full_disk --loads -o saved.svg
expect_text err "couldn't write the table"
diff stools.svg saved.svg

# A path that can't even be looked at is a map that can't be written.
ln -s loop.svg loop.svg
expect_exit 3 "$PROGRAM" stools.vsm -o loop.svg
expect_exit 3 "$PROGRAM" -o loop.svg < stools.vsm

echo 'stock Legs' > bad.vsm
expect_exit 1 "$PROGRAM" bad.vsm
expect_text err "there's no customer"

expect_exit 2 "$PROGRAM" missing
expect_text err 'no such file or folder'

expect_exit 0 "$PROGRAM" --help
expect_text out usage
