# Backend lookup batcher

A Stet library that gathers a Go service's scattered lookups into bulk calls. See SPEC.md and NOTES.md.
