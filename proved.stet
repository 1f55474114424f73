// Gathers the laws about several calls, so that they're proved with the package. Each law is a
// function that makes the calls, so what's proved is about the real code. None of these files has a
// "pub module" line, so the package's users can't import them.
// A claim says nothing about a call that panics, so the laws that do arithmetic also rule that out.
import ./laws/counter_laws
import ./laws/counter_reachability
import ./laws/counter_save_laws
import ./laws/scaler_laws
