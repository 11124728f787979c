// Scrolls the stage to keep the right chord in view.
import browser
import page
import ../music/rhythm { Rhythm }
import ../session
import ../sound/choir
import ../tapping
import ./sheet
import ./spacing { full_width, head_width, in_columns, width_of }

// Scrolling during a drag would pull the song along under the pointer. So for as long as `is_held`,
// the stage stays where `hold` found it.
pub helper stage_scrolling(is_held: Bool) {
  live rhythms = session.song.rhythms
  live latest = @rhythms.size - 1

  // How far the stage was scrolled when the drag began, and at the last scroll event, in pixels.
  var held_left = 0.0
  var last_left = 0.0

  // Whether the latest chord is in view, or is sliding into it. It's too late to measure that once
  // the window has changed size.
  var is_at_latest = true

  pub fn show_latest() { scroll_to(@latest, @rhythms) }

  // This also stops any scrolling that's under way.
  pub fn hold() {
    @held_left = document.element("div#scroller").scroll_left
    set_left(@held_left, :instant)
  }

  pub fn note_scroll(event: ScrollEvent) {
    if is_held { set_left(@held_left, :instant) }
    if event.left < @last_left or not @is_at_latest { @is_at_latest = latest_shown(@rhythms) > 0.0 }

    @last_left = event.left
  }

  pub fn note_resize() {
    if @is_at_latest and latest_shown(@rhythms) < 1.0 {
      scroll_to(@latest, @rhythms, behavior: :instant)
    }

    @is_at_latest = latest_shown(@rhythms) > 0.0
  }

  task follow_sounding_chord {
    run while not is_held
    restart on @latest, choir.sounding

    await next_draw()

    // An open menu would move along with its chord.
    if page.rect(".chord[aria-expanded=true]") is not none { return }
    if choir.sounding is some(at) { scroll_to(at, @rhythms) }
  }

  task go_to_first_tap {
    run while tapping.phase == :listening and tapping.next == 0

    scroll_to(0, @rhythms)
  }

  task note_length {
    restart on @rhythms

    await next_draw()
    @is_at_latest = choir.sounding == @latest or latest_shown(@rhythms) > 0.0
  }
}

// How far the view reaches past the start of the latest chord. At 1.0, its first beat all shows.
fn latest_shown(rhythms: [Rhythm]) -> F64 {
  frame = page.rect("#scroller") else return 0.0
  placing = sheet.measure(rhythms) else return 0.0
  latest = rhythms.last() else return 0.0
  start = in_columns(width_of(rhythms[..rhythms.size - 1]))
  (placing.columns_to(frame.x + frame.width) - start) / in_columns(head_width(latest))
}

// Scrolls just far enough to show one chord, and after the last one, some room for the next. If
// that doesn't all fit, the chord's start is what shows.
fn scroll_to(at: Int, rhythms: [Rhythm], behavior: ScrollBehavior = :auto) {
  frame = page.rect("#scroller") else return
  placing = sheet.measure(rhythms) else return
  rhythm = rhythms.get(at) else return
  room = if at == rhythms.size - 1 { 1.5 } else { 0.0 }
  start = in_columns(width_of(rhythms[..at])) * placing.pixels_per_column
  end = start + (in_columns(full_width(rhythm)) + room) * placing.pixels_per_column
  set_left(min(max(frame.x - placing.left, end - frame.width), start), behavior)
}

fn set_left(left: F64, behavior: ScrollBehavior) {
  document.element("div#scroller").scroll_to(left: left, behavior: behavior)
}
