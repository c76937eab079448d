#!/bin/sh
set -e
# Runs README.md's example in a module of its own that vendors the library, once the library's folder
# is gone. It builds its own copy, since hosts.sh is building go/engine/lib meanwhile.

work=$(mktemp -d)
trap 'rm -rf "$work"' EXIT
mkdir "$work/library" "$work/service"
tar -c -C go --exclude engine/lib . | tar -x -C "$work/library"
stet build --lib c batcher.stet -o "$work/library/engine/lib"
sed -n '/^package main$/,/^```$/p' README.md | sed '$d' > "$work/service/main.go"

cd "$work/service"
go mod init service
go mod edit -require batcher@v0.0.0 -replace batcher="$work/library"
go mod vendor
rm -r "$work/library"
go build -mod=vendor

printed=$(./service)
echo "$printed"
test "$printed" = "call: [tea jam]
450 <nil>
320 <nil>"
