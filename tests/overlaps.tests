// Bodies that overlap, so that more than one outer loop may be around a hole.

import slicer { slice_at }
import ./shapes { Shape, revolve, together }

fn tube(inside: F64, outside: F64) -> Shape {
  revolve([(inside, 0.0), (outside, 0.0), (outside, 1.0), (inside, 1.0)], 8)
}

test "a housing keeps its bore when a bushing is pressed into it" {
  loops = slice_at(together([tube(3.0, 5.0), tube(2.0, 3.01)]).mesh(), 0.5).loops
  expect loops.map(outline => (outline.kind, outline.parent))
    == [(:outer, none), (:outer, none), (:hole, 0), (:hole, 1)]
}
