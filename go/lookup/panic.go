package lookup

import (
	"fmt"
	"runtime/debug"
)

// PartPanic is what the caller of Parallel recovers when a part has panicked.
type PartPanic struct {
	Value any    // What the part panicked with.
	Stack []byte // The part's stack at that moment.
}

// partPanicOf has to be called while the part is still panicking, to see its stack. A panic from a
// nested Parallel already has the right one.
func partPanicOf(reason any) *PartPanic {
	if inner, ok := reason.(*PartPanic); ok {
		return inner
	}
	return &PartPanic{Value: reason, Stack: debug.Stack()}
}

// Error has the stack too, so that a server which only logs what it recovers shows the part.
func (p *PartPanic) Error() string {
	return fmt.Sprintf("batcher: a part panicked: %v\n%s", p.Value, p.Stack)
}

// Unwrap returns Value if that's an error.
func (p *PartPanic) Unwrap() error {
	err, _ := p.Value.(error)
	return err
}
