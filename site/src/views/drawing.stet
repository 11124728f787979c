// Follows the pointer that's drawing the melody.
import ../drags
import ../music/stroke { Spot, Stroke }
import ../session
import ./aiming
import ./sheet { Placing }
import ./spacing { spot_at }

// `placing` is where the sheet was when the drag began.
data Grasp { pointer: Int, placing: Placing, stroke: Stroke }

// This goes by where the sheet was, so only the pointer's own movement can reach another chord.
fn spot_under(event: PointerEvent, placing: Placing) -> Spot {
  spot_at(session.song.rhythms, placing.columns_to(event.client_x), aiming.note_under(event))
}

// `grab`, `follow` and `drop` take the sheet's own events.
pub helper melody_drawing(on.begin) {
  var grasp: Grasp? = none
  pub live is_on = @grasp is not none

  // A grip notes its pointer here, and the press then bubbles up to the sheet, which can tell what
  // note it's on.
  var gripping_pointer: Int? = none

  pub fn grip(pointer: Int) { @gripping_pointer = pointer }

  pub fn grab(event: PointerEvent) {
    if @gripping_pointer.take() != event.id or event.button != 0 { return }
    placing = sheet.measure(session.song.rhythms) else panic("the sheet has just been pressed")
    on.begin()
    stroke = session.start_stroke(spot_under(event, placing), event.id)
    @grasp = Grasp { pointer: event.id, placing, stroke }
  }

  pub fn follow(event: PointerEvent) {
    if not aiming.is_held(event) { drop(event) }
    if @grasp is some(grasp) and grasp.pointer == event.id {
      stroke = session.continue_stroke(grasp.stroke, spot_under(event, grasp.placing), event.id)
      @grasp = Grasp { ..grasp, stroke }
    }
  }

  pub fn drop(event: PointerEvent) {
    if @grasp?.pointer == event.id { end() }
  }

  pub fn end() { @grasp = none }

  task drop_when_ended {
    restart on drags.times_ended

    end()
  }
}
