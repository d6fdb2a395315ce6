#!/bin/sh
# Makes runs in folders that are already there, with the built program, $PROGRAM, and a real shell.
set -eu
. "$(dirname "$0")/helpers.sh"

top=$PWD
ln -s here link
names=". ./ ../here ../here/ ../here/. $top/here $top/link"

# Usage: init_here FOLDER COPY [COMMAND]. The shell is in here/ before init, and stays for COMMAND.
init_here() (cd here && "$PROGRAM" init "$1" "$2" --rounds 1 && shift 2 && "$@")

for name in $names; do
  echo "a shell that's in an empty folder makes a run there as $name, and plays it"
  mkdir here
  expect_exit 0 init_here "$name" a "$PROGRAM" run . a -- echo 1
  expect_output 'round 1: 1 of 1 agreed on 4355a46b19d3; a voted 4355a46b19d3'
  expect_exit 2 init_here "$name" b
  expect_text err 'it already exists'
  rm -r here
done
