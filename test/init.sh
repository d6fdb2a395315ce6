#!/bin/sh
# Makes runs in folders that are already there, with the built program, $PROGRAM, and a real shell.
set -eu
. "$(dirname "$0")/helpers.sh"

top=$PWD
ln -s here link
names=". ./ ../here ../here/ ../here/. $top/here $top/link"

# Usage: init_here FOLDER COPY [COMMAND]. The shell is in here/ before init, and stays for COMMAND.
init_here() (cd here && "$PROGRAM" init "$1" "$2" --rounds 1 && shift 2 && "$@")

for name in $names; do
  echo "a shell that's in an empty folder makes a run there as $name, and plays it"
  mkdir here
  expect_exit 0 init_here "$name" a "$PROGRAM" run . a -- echo 1
  expect_output 'round 1: 1 of 1 agreed on 4355a46b19d3; a voted 4355a46b19d3'
  expect_exit 2 init_here "$name" b
  expect_text err 'it already exists'
  rm -r here
done

echo "of several inits that race for one folder, exactly one succeeds, with its own plan and state"
for name in $(seq 8); do echo "$name" > "seed.$name"; done
for folder in $(seq -f new.%g 10) $(seq -f empty.%g 10); do
  case $folder in empty.*) mkdir "$folder";; esac
  for name in $(seq 8); do
    "$PROGRAM" init "$folder" "$name" --rounds 1 --state "seed.$name" 2> /dev/null && echo "$name" &
  done > winners
  wait
  expect_exit 3 "$PROGRAM" state "$folder"
  expect_output "$(cat winners)"
  expect_exit 3 "$PROGRAM" record "$folder"
  expect_text out "roster: $(cat winners) "
done
