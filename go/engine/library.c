// Has cgo compile the C that comes with the library.
#include "lib/batcher_rt.c"
#include "lib/batcher_try.c"
