#!/bin/sh
# Runs the built program, $PROGRAM, on the example. It starts in an empty folder.
set -eu

cp -R "$(dirname "$0")/../example" backups

# Runs a drill, saves its report in the file out, and checks its exit code.
expect_exit() {
  expected_code=$1
  shift
  code=0
  "$PROGRAM" backups --scratch scratch --space 1M "$@" > out || code=$?
  [ "$code" = "$expected_code" ] || { echo "expected $expected_code, but got $code"; exit 1; }
}

expect_text() {
  grep -qF -- "$1" out || { echo "expected '$1', but got: $(cat out)"; exit 1; }
}

expect_exit 3
expect_text 'shop: PASSED at 2027-01-06T02:00:00Z'
[ -z "$(ls -A scratch)" ]

# A file that's gone counts even after the target, but what an unread one holds doesn't.
expect_exit 3 --target 2027-01-06T01:00:00Z
printf '%57s' '' > backups/billing/log-42-44
expect_exit 0 --target 2027-01-06T01:00:00Z
rm backups/billing/log-42-44

# An unread piece is opened as a restore would open it.
printf '%57s' '' > backups/billing/spare
for make in mkfifo mkdir 'ln -s spare'; do
  $make backups/billing/log-42-44
  expect_exit 3 --target 2027-01-06T01:00:00Z
  expect_text "DAMAGED billing/log-42-44 (no substitute): it can't be read"
  rm -r backups/billing/log-42-44
done

# A pipe in a piece's place mustn't hang the drill, and a link mustn't be followed.
rm backups/billing/full-42
mkfifo backups/billing/full-42
mv backups/billing/full-40 elsewhere
ln -s ../../elsewhere backups/billing/full-40
expect_exit 1
expect_text "DAMAGED billing/full-42 (no substitute): it can't be read"
expect_text "DAMAGED billing/full-40 (no substitute): it can't be read"

# Nor is a link to a folder followed.
rm -r backups
cp -R "$(dirname "$0")/../example" backups
mv backups/billing backups/moved
ln -s moved backups/billing
expect_exit 1
expect_text "DAMAGED billing/full-42 (no substitute): it can't be read: it's a symbolic link"
rm backups/billing
mv backups/moved backups/billing

# A hard link counts as a mirror.
ln backups/orders/full-100 backups/orders/same-100
sed '/orders\/full-100/{p;s/full-100/same-100/;}' backups/catalog.json > mirrored.json
mv mirrored.json backups/catalog.json
expect_exit 3
grep -qx '    used orders/full-100' out
