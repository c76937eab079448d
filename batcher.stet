// Gathers scattered lookups into bulk calls.
