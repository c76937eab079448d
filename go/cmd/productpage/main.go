// Command productpage builds one page of a shop from unrelated widgets, and shows how few calls
// their lookups take.
package main

import (
	"context"
	"fmt"
	"log"
	"time"

	"batcher/lookup"
)

type shop struct{ prices, stock *lookup.Backend[int] }

func main() {
	batcher, err := lookup.New()
	if err != nil {
		log.Fatal(err)
	}
	defer batcher.Close()

	var s shop
	var db database
	settings := lookup.Settings{MaxKeys: 64, MaxWait: 5 * time.Millisecond, LatencyGuess: latency}
	if s.prices, err = lookup.NewBackend(batcher, settings, db.fetchPrices); err != nil {
		log.Fatal(err)
	}
	if s.stock, err = lookup.NewBackend(batcher, settings, db.fetchStock); err != nil {
		log.Fatal(err)
	}

	// A service does the rest for each request.
	ctx, cancel := context.WithTimeout(context.Background(), 30*time.Second)
	defer cancel()
	page := batcher.Start(ctx, "ann")
	defer page.Done()

	var parts [3]string
	page.Parallel(
		func(w *lookup.Worker) { parts[0] = s.shelf(w, "Search results", 0, 120) },
		func(w *lookup.Worker) { parts[1] = s.shelf(w, "Best sellers", 80, 160) },
		func(w *lookup.Worker) { parts[2] = s.basket(w, &db) },
	)
	for _, part := range parts {
		fmt.Println(part)
	}
	fmt.Printf("That took %d calls.\n", db.calls.Load())
}

// shelf shows a range of products. Each tile checks its stock, and only then asks for its price.
func (s shop) shelf(w *lookup.Worker, title string, from, to int) string {
	labels := make([]string, to-from)
	tiles := make([]func(*lookup.Worker), len(labels))
	for i := range tiles {
		tiles[i] = func(w *lookup.Worker) { labels[i] = s.tile(w, fmt.Sprint("sku-", from+i)) }
	}
	w.Parallel(tiles...)

	counts := map[string]int{}
	for _, label := range labels {
		counts[label]++
	}
	return fmt.Sprintf("%s: %d priced, %d sold out, %d failed",
		title, counts["priced"], counts["sold out"], counts["failed"])
}

func (s shop) tile(w *lookup.Worker, sku string) string {
	left, err := s.stock.Ask(w, sku).Wait()
	if err != nil {
		return "failed"
	}
	if left == 0 {
		return "sold out"
	}
	if _, err := s.prices.Ask(w, sku).Wait(); err != nil {
		return "failed"
	}
	return "priced"
}

// basket reserves a kettle, and has to show a stock count that includes that write.
func (s shop) basket(w *lookup.Worker, db *database) string {
	price := s.prices.AskPrivate(w, "kettle")
	db.reserveKettle()
	s.stock.NoteWrite()

	left, err := s.stock.Ask(w, "kettle").Wait()
	if err != nil {
		return fmt.Sprint("Basket: ", err)
	}
	dollars, err := price.Wait()
	if err != nil {
		return fmt.Sprint("Basket: ", err)
	}
	return fmt.Sprintf("Basket: a kettle at your price of $%d, with %d left", dollars, left)
}
