#!/bin/sh
# Runs each example in README.md, which has to print what the comments on its prints say.
set -eu
mkdir -p tmp
folder=$(mktemp -d tmp/readme.XXXXXX)
trap 'rm -rf "$folder"' EXIT

# From inside the package, it's imported without its scope.
awk -v folder="$folder" '
  /^```stet/ { file = folder "/example" ++count ".stet"; next }
  /^```/ { file = "" }
  file { sub("local/hashindex", "hashindex"); print > file }
' README.md

for example in "$folder"/example*.stet; do
  sed -n 's|.*Console\.print.*  // ||p' "$example" > "$folder/expected"
  stet run "$example" > "$folder/printed"
  diff "$folder/expected" "$folder/printed"
done
