#!/bin/sh
set -e
# Builds the library for Go, and runs the Go tests and the demo.

stet build --lib c batcher.stet -o go/engine/lib
cd go
go vet ./...
go test -race -count=1 ./...

# The demo's last line counts its calls, which depend on real timing.
page=$(go run ./cmd/productpage)
echo "$page"
test "$(echo "$page" | sed '$d')" = "Search results: 107 priced, 12 sold out, 1 failed
Best sellers: 72 priced, 8 sold out, 0 failed
Basket: a kettle at your price of \$18, with 4 left"
