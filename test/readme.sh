#!/bin/sh
# Sets up a project as README.md says, runs each of its programs there, and compares what that
# prints with the text below the program.
set -e
package=$PWD
folder=$(mktemp -d)
trap 'rm -rf "$folder"' EXIT
cd "$folder"
awk '
  /^```sh$/ { file = "setup.sh"; next }
  /^```stet$/ { count += 1; file = count ".stet"; next }
  /^```text$/ { if (closed == count ".stet") file = count ".expected"; next }
  /^```$/ { closed = file; file = ""; next }
  file { sub("PATH/TO/THIS/FOLDER", "\"$package\""); print > file }
' "$package/README.md"

. ./setup.sh
for program in "$folder"/*.stet; do
  cp "$program" src/main.stet
  stet run src/main.stet > "$folder/printed"
  diff "${program%.stet}.expected" "$folder/printed"
done
