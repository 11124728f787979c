// Makes each drag one step for Undo, and tells the stage when its drags have to end.

// A slide of the speed counts as a drag, whichever pointer or key makes it.
pub type Drag = pointer(id: Int) | speed

// The drag whose first change is the newest step in the history. The rest of its changes join that
// step, so that one Undo takes back the whole drag.
var recorded: Drag? = none

// Notes a change, and the drag that it's part of. Returns false if it joins the newest step.
pub fn begins_step(drag: Drag?) -> Bool {
  is_joining = drag is not none and drag == @recorded
  @recorded = drag
  not is_joining
}

// The next change is a step of its own, even if the same pointer makes it.
pub fn close_step() { @recorded = none }

// The melody and the knobs watch this, and let go of their pointers whenever it changes.
pub var times_ended = 0

pub fn end_on_stage() { @times_ended += 1 }
