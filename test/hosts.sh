#!/bin/sh
set -e
# Builds the library for Go, and runs the Go tests.

stet build --lib c batcher.stet -o go/engine/lib
cd go
go vet ./...
go test -race -count=1 ./...
