module batcher

go 1.25
