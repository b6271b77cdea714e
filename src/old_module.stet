// The calls into the center's old Python module. old_module.py answers the port.
import glue
import ./clock { Span }

pub port OldModule {
  // How many agents a queue needs for a quarter hour that has this many calls.
  agents_needed(calls: F64, handle_seconds: F64) readonly -> u32 fails glue.LibraryError

  // A shift's breaks at their fixed offsets, in order, with the pinned ones among them.
  fixed_breaks(shift: Span, pinned: [Span]) readonly -> List<Span> fails glue.LibraryError
}
