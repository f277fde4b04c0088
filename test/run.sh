#!/bin/sh
# Tests the output and exit codes of the built program, $PROGRAM. It runs in an empty folder.
set -eu

# Runs a command, saves what it prints in the files out and err, and checks its exit code.
expect_exit() {
  expected_code=$1
  shift
  code=0
  "$@" > out 2> err || code=$?
  if [ "$code" != "$expected_code" ]; then
    echo "$*: expected exit code $expected_code, but got $code: $(cat err)"
    exit 1
  fi
}

expect_text() {
  grep -qF -- "$2" "$1" || { echo "expected '$2' in $1, but got: $(cat "$1")"; exit 1; }
}

cat > in <<'END'
headway 3m
station 0 Ash
station 30 Birch
train A
  23:59 Ash
  00:09 Birch
train B
  00:01:59 Ash
  00:12 Birch
END

expect_exit 1 "$PROGRAM" check in
expect_text out 'B leaves 2m59s behind A, 1s short of the headway'

sed 's/00:01:59/00:02/' in > mended
expect_exit 0 "$PROGRAM" check - < mended
expect_text out 'no conflicts'

# However the timetable is read, and by whatever name, a chart is never saved over it.
cp in kept
ln -s in link
ln in twin
for name in in ./in link twin; do
  for command in '"$0" chart in' '"$0" chart link' '"$0" chart kept' '"$0" chart - < in' \
      '"$0" chart - <> in' '"$0" chart /dev/stdin < in' 'cat in | "$0" chart -' \
      'sed s/3m/2m/ in | "$0" chart -'; do
    expect_exit 2 sh -c "$command --out $name" "$PROGRAM"
    expect_text err 'would overwrite'
    cmp "$name" kept
  done
done

# Nor over a draft, even one that's also standard output.
sed 's/00:09/00:9/' in > draft
cp draft kept
ln -s draft draft-link
for out in draft draft-link 'draft >> draft'; do
  expect_exit 2 sh -c "\"\$0\" chart in --out $out" "$PROGRAM"
  expect_text err 'would overwrite'
  cmp draft kept
done

# An empty file and the last chart are replaced, and a pipe isn't read from.
"$PROGRAM" chart in > expected
: > picture
for _ in 1 2; do
  expect_exit 0 "$PROGRAM" chart - --out picture < in
  cmp picture expected
done
expect_exit 0 "$PROGRAM" chart in --out /dev/stdout
cmp out expected
"$PROGRAM" chart in --out /dev/stdout | cmp - expected
expect_exit 0 "$PROGRAM" chart in --out /dev/null
mkfifo pipe
timeout 60 cat pipe > piped &
expect_exit 0 "$PROGRAM" chart in --out pipe
wait
cmp piped expected

# A standard stream is added to, even if it leads to a file. But not if that's a timetable.
for stream in /dev/stdout /dev/stderr /dev/fd/1 /dev/fd/2 /proc/self/fd/1 /proc/self/fd/2; do
  [ -e "$stream" ] || continue
  { echo '<body>'; "$PROGRAM" chart in --out "$stream"; } > page 2>&1
  { echo '<body>'; cat expected; } | cmp - page
done
cp in kept
expect_exit 2 sh -c '"$0" chart in --out /dev/stdout >> in' "$PROGRAM"
cmp in kept

# A name's control characters reach a file, so that it can be pasted, but never a terminal.
printf 'extra X\033[2J\n12:00 Ash\n12:10 Birch\n' | cat in - > odd
expect_exit 0 "$PROGRAM" path odd
expect_text out "$(printf 'train X\033[2J')"
expect_exit 0 python3 -c 'import pty, sys; pty.spawn(sys.argv[1:])' "$PROGRAM" path odd < /dev/null
expect_text out "$(printf 'train X\357\277\275[2J')"

for command in check chart path; do
  expect_exit 3 sh -c '"$0" "$1" odd > /dev/full' "$PROGRAM" "$command"
done

expect_exit 2 "$PROGRAM" check missing
expect_text err 'no such file or folder'

printf '\377' > binary
expect_exit 2 "$PROGRAM" check binary
expect_text err "isn't UTF-8"

expect_exit 0 "$PROGRAM" --help
expect_text out usage
