// The part of the stage that scrolls, and on which the melody is drawn.
import browser
import icons { Icon }
import page
import ../drags
import ../music/rhythm { Rhythm }
import ../music/step { Step }
import ../music/stroke { Spot, Stroke }
import ../session
import ../sound/choir
import ../tapping
import ./aiming
import ./column { Column }
import ./pads
import ./ribbons { Ribbons, Sketch, Tails }
import ./shapes { percent_down }
import ./spacing { full_width, head_width, in_columns, spot_at, width_of }

// Where the sheet was when a drag began, in pixels. `left` is from the window's edge.
data Placing { left: F64, column_width: F64, scrolled: F64 }

data Drag { pointer: Int, placing: Placing, stroke: Stroke }

// This goes by where the sheet was, so only the pointer's own movement can reach another chord.
fn spot_under(event: PointerEvent, placing: Placing) -> Spot {
  x = (event.client_x - placing.left) / placing.column_width
  spot_at(session.song.rhythms, x, aiming.note_under(event))
}

// Stops any scrolling that's under way, and keeps the sheet where the drag found it.
fn hold_still(placing: Placing) {
  document.element("div#scroller").scroll_to(left: placing.scrolled, behavior: :instant)
}

pub view Score(latest: Step) {
  live steps = session.song.steps
  live rhythms = session.song.rhythms
  live columns = in_columns(width_of(@rhythms))
  var drag: Drag? = none

  // A grip notes its pointer here, and the press then bubbles up to the sheet, which can measure
  // it.
  var gripping_pointer: Int? = none

  fn grab(event: PointerEvent) {
    if @gripping_pointer.take() != event.id or event.button != 0 { return }
    placing = Placing {
      left: event.client_x - event.x,
      column_width: event.width / @columns,
      scrolled: document.element("div#scroller").scroll_left,
    }

    hold_still(placing)
    stroke = session.start_stroke(spot_under(event, placing), event.id)
    @drag = Drag { pointer: event.id, placing, stroke }
  }

  fn follow(event: PointerEvent) {
    if not aiming.is_held(event) { drop(event) }
    if @drag is some(drag) and drag.pointer == event.id {
      spot = spot_under(event, drag.placing)
      stroke = session.continue_stroke(drag.stroke, spot, event.id)
      @drag = Drag { ..drag, stroke }
    }
  }

  fn drop(event: PointerEvent) {
    if @drag?.pointer == event.id { @drag = none }
  }

  task drop_when_ended {
    restart on drags.times_ended

    @drag = none
  }

  // Scrolling during a drag would pull the song along under the pointer.
  task keep_up {
    run while @drag is none
    restart on @steps.size, choir.sounding

    await next_draw()

    // An open menu would move along with its chord.
    if page.rect(".chord[aria-expanded=true]") is not none { return }
    if choir.sounding is some(at) { scroll_to(at, @rhythms) }
  }

  task go_to_first_tap {
    run while tapping.phase == :listening and tapping.next == 0

    scroll_to(0, @rhythms)
  }

  // Whether the latest chord is in view, or is sliding into it. It's too late to measure that once
  // the window has changed size.
  var is_at_latest = true
  var scrolled = 0.0

  fn note_scroll(event: ScrollEvent) {
    if @drag is some(drag) { hold_still(drag.placing) }
    if event.left < @scrolled or not @is_at_latest { @is_at_latest = latest_shown(@rhythms) > 0.0 }

    @scrolled = event.left
  }

  task note_length {
    restart on @rhythms

    await next_draw()
    @is_at_latest = choir.sounding == @steps.size - 1 or latest_shown(@rhythms) > 0.0
  }

  task keep_place {
    loop {
      await Window.wait_for(["resize"])

      // The columns are no longer where a drag found them.
      @drag = none
      if @is_at_latest and latest_shown(@rhythms) < 1.0 {
        scroll_to(@steps.size - 1, @rhythms, behavior: :instant)
      }

      @is_at_latest = latest_shown(@rhythms) > 0.0
    }
  }

  <div id="scroller" on.mount={scroll_to(@steps.size - 1, @rhythms)} on.scroll={note_scroll(event)}>
    <div class="score" class.sketching={pads.hovered_step is not none} style.--count={@columns}>
      <Tails latest={latest} has_rest={@rhythms.last() is some(last) and last.rest > 0}/>
      if pads.hovered_step is some(next) { <Sketch from={latest.voicing} to={next.voicing}/> }
      <Ribbons steps={@steps} rhythms={@rhythms}/>
      <div
        id="sheet"
        class.dragging={@drag is not none}
        on.pointerdown={grab(event)}
        on.pointermove={follow(event)}
        on.pointerup={drop(event)}
        on.pointercancel={drop(event)}
      >
        <ol aria-label="Chords played">
          for at, step in @steps key at {
            <Column
              at={at}
              step={step}
              rhythm={@rhythms[at]}
              from={@steps[max(at - 1, 0)].voicing}
              on.grip={@gripping_pointer = value}
            />
          }
        </ol>
        <button
          class="plain draw-on voice-soprano"
          aria-label="Draw more melody"
          style.top="{percent_down(latest.voicing.soprano)}%"
          on.pointerdown={@gripping_pointer = event.id}
          on.pointermove={}
          on.click={
            if event.click_count == 0 { session.extend_melody(:near(latest.voicing.soprano)) }
          }
          on.keydown={
            aim = aiming.by_arrow(event, latest.voicing.soprano) else return
            if not event.repeat { session.extend_melody(aim) }
          }
        >
          <Icon name={icons.pencil}/>
        </button>
      </div>
    </div>
  </div>
}

// How far the view reaches past the start of the latest chord. At 1.0, its first beat all shows.
fn latest_shown(rhythms: [Rhythm]) -> F64 {
  frame = page.rect("#scroller") else return 0.0
  sheet = page.rect("#sheet") else return 0.0
  latest = rhythms.last() else return 0.0
  edge = (frame.x + frame.width - sheet.x) / sheet.width * F64(width_of(rhythms))
  (edge - F64(width_of(rhythms[..rhythms.size - 1]))) / F64(head_width(latest))
}

// Scrolls just far enough to show one chord, and after the last one, some room for the next. If
// that doesn't all fit, the chord's start is what shows.
fn scroll_to(at: Int, rhythms: [Rhythm], behavior: ScrollBehavior = :auto) {
  frame = page.rect("#scroller") else return
  sheet = page.rect("#sheet") else return
  rhythm = rhythms.get(at) else return
  column = sheet.width / in_columns(width_of(rhythms))
  start = in_columns(width_of(rhythms[..at])) * column
  end = start
    + column * (in_columns(full_width(rhythm)) + (if at == rhythms.size - 1 { 1.5 } else { 0.0 }))
  left = min(max(frame.x - sheet.x, end - frame.width), start)
  document.element("div#scroller").scroll_to(left: left, behavior: behavior)
}
