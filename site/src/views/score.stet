// The part of the stage that scrolls, and on which the melody is drawn.
import icons { Icon }
import ../music/step { Step }
import ../session
import ./aiming
import ./column { Column }
import ./drawing { melody_drawing }
import ./pads
import ./ribbons { Ribbons, Sketch, Tails }
import ./scrolling { stage_scrolling }
import ./shapes { percent_down }
import ./spacing { in_columns, width_of }

pub view Score(latest: Step) {
  live steps = session.song.steps
  live rhythms = session.song.rhythms
  live columns = in_columns(width_of(@rhythms))
  live drawing = melody_drawing(on.begin: @scrolling.hold())
  live scrolling = stage_scrolling(@drawing.is_on)

  task follow_window {
    loop {
      await Window.wait_for(["resize"])

      // The columns are no longer where a drag found them.
      @drawing.end()
      @scrolling.note_resize()
    }
  }

  <div id="scroller" on.mount={@scrolling.show_latest()} on.scroll={@scrolling.note_scroll(event)}>
    <div class="score" class.sketching={pads.hovered_step is not none} style.--count={@columns}>
      <Tails latest={latest} has_rest={@rhythms.last() is some(last) and last.rest > 0}/>
      if pads.hovered_step is some(next) { <Sketch from={latest.voicing} to={next.voicing}/> }
      <Ribbons steps={@steps} rhythms={@rhythms}/>
      <div
        id="sheet"
        class.dragging={@drawing.is_on}
        on.pointerdown={@drawing.grab(event)}
        on.pointermove={@drawing.follow(event)}
        on.pointerup={@drawing.drop(event)}
        on.pointercancel={@drawing.drop(event)}
      >
        <ol aria-label="Chords played">
          for at, step in @steps key at {
            <Column
              at={at}
              step={step}
              rhythm={@rhythms[at]}
              from={@steps[max(at - 1, 0)].voicing}
              on.grip={@drawing.grip(value)}
            />
          }
        </ol>
        <button
          class="plain draw-on voice-soprano"
          aria-label="Draw more melody"
          style.top="{percent_down(latest.voicing.soprano)}%"
          on.pointerdown={@drawing.grip(event.id)}
          // With this handler the pencil follows the pointer, so the sheet hears the whole drag.
          on.pointermove={}
          on.click={
            if event.click_count == 0 { session.extend_melody(:near(latest.voicing.soprano)) }
          }
          on.keydown={
            aim = aiming.by_arrow(event, latest.voicing.soprano) else return
            if not event.repeat { session.extend_melody(aim) }
          }
        >
          <Icon name={icons.pencil}/>
        </button>
      </div>
    </div>
  </div>
}
