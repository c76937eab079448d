package main

import (
	"context"
	"errors"
	"slices"
	"strings"
	"sync/atomic"
	"time"

	"batcher/lookup"
)

const latency = 10 * time.Millisecond

// database stands in for the shop's real backends.
type database struct{ calls, reservedKettles atomic.Int64 }

func (db *database) reserveKettle() { db.reservedKettles.Add(1) }

// fetchPrices fails any call that has sku-13, without saying which key is at fault.
func (db *database) fetchPrices(_ context.Context, customer string, skus []string) ([]lookup.Row[int], error) {
	rows := db.read(skus, func(string) int {
		if customer == "ann" {
			return 18
		}
		return 20
	})
	if slices.Contains(skus, "sku-13") {
		return nil, errors.New("corrupt price record")
	}
	return rows, nil
}

func (db *database) fetchStock(_ context.Context, _ string, skus []string) ([]lookup.Row[int], error) {
	return db.read(skus, func(sku string) int {
		switch {
		case sku == "kettle":
			return 5 - int(db.reservedKettles.Load())
		case strings.HasSuffix(sku, "0"):
			return 0
		default:
			return 5
		}
	}), nil
}

func (db *database) read(skus []string, valueOf func(sku string) int) []lookup.Row[int] {
	db.calls.Add(1)
	rows := make([]lookup.Row[int], len(skus))
	for i, sku := range skus {
		rows[i] = lookup.Row[int]{Key: sku, Value: valueOf(sku)}
	}
	time.Sleep(latency)
	return rows
}
