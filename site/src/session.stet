// The song that's open, and everything that the player can do to it.
import extra/undo
import ./address
import ./drags { Drag }
import ./messages
import ./music/board { Place, pad_count }
import ./music/examples { Example }
import ./music/keys { MusicKey }
import ./music/rhythm { Rhythm, Tempo }
import ./music/song { Song, max_steps }
import ./music/stroke { Spot, Stroke }
import ./music/transpose { Direction, voice_at_limit }
import ./music/version { Shared, Version }
import ./music/voices { Aim, Voice }
import ./playback
import ./saving
import ./sound/choir { Holder }
import ./tapping

live storage = saving.saved_songs(on.outside_change: catch_up())
pub live is_storage_unreadable = @storage.is_unreadable

var version = @storage.songs()
pub var history = undo.History<Version>.new(max_steps: 200)

pub live song = @version.shown()
pub live has_previous = @version.previous is not none

// What became of this tab's latest changes. They're set aside if another tab saved before this one
// could, and that's remembered until this one next saves.
pub type SaveState = saved | failed | set_aside(Version)

pub var save_state = SaveState.saved

// What each pad would add if it were pressed now.
pub live previews = List.filled_by(pad_count, place => @song.preview(place))

pub live sounding_step = if choir.sounding is some(at) { @song.steps.get(at) } else { none }

// Edits the song that's showing. `drag` is the one that the edit is part of, if any. Clear, an
// example and bringing back a song put another in its place, so they call `revise` themselves.
fn change<R>(make_change: fn(edit Song) -> R, drag: Drag? = none) -> R {
  var changed = copy @song
  outcome = make_change(edit changed)
  if changed == @song { return outcome }

  if not changed.has_same_music(@song) { warn_if_replacing_own() }
  revise(it => it.change(changed), drag)
  outcome
}

// Makes a step that Undo can take back, and saves it unless the song is still borrowed.
fn revise(make_change: fn(edit Version), drag: Drag? = none) {
  tapping.abandon()
  if drags.begins_step(drag) { @history.record(@version) }
  make_change(edit @version)
  if @version.borrowed is none { save() } else { address.update(@version) }
}

fn save() {
  address.update(@version)

  // Another tab's save stands, even one that this tab hasn't been told of.
  if @storage.take_news() is some(newest) {
    set_changes_aside()
    follow_other_tab(newest)
  } else if @storage.write(@version) {
    @save_state = :saved
  } else {
    // The hint reports the failure, once no message is in its way.
    messages.dismiss()
    @save_state = :failed
  }
}

// Every tab has the same two songs, or a stale one would be saved over the newest.
fn catch_up() {
  newest = @storage.take_news() else return
  if @save_state == :failed { set_changes_aside() }
  follow_other_tab(newest)
}

fn set_changes_aside() {
  messages.dismiss()
  @save_state = :set_aside(@version.without_link())
}

fn follow_other_tab(take newest: Version) {
  if @version.borrowed is none {
    // Clearing the history here could lose a song that only Undo still has.
    @history.record(@version)
    interrupt()
  } else {
    // The change can't be seen, so Undo mustn't take it back. It leads to the newest song instead.
    @history.clear()
    if @save_state is :set_aside(unsaved) { @history.record(unsaved) }
    @history.record(newest)
  }

  newest.borrowed = @version.borrowed
  @version = newest
}

fn warn_if_replacing_own() {
  if not @version.own.has_same_music(@song) and @version.is_worth_keeping() {
    messages.show(
      "This song has replaced your own. For yours, press “Bring back my previous song”.",
      kind: :warning,
    )
  }
}

pub fn go_back() {
  if @history.undo(edit @version) { settle() }
}

pub fn go_forward() {
  if @history.redo(edit @version) { settle() }
}

fn settle() {
  messages.dismiss()
  save()
  interrupt()
}

// Shows a shared song, or with none, the player's own again.
pub fn borrow(shared: Shared?) {
  if shared == @version.borrowed { return }
  messages.dismiss()
  @history.record(@version)
  @version.borrowed = shared
  interrupt()
}

// The chord that was sounding or being dragged may have gone.
fn interrupt() {
  drags.close_step()
  drags.end_on_stage()
  playback.stop()
}

pub fn sound(at: Int, holder: Holder = :nothing) {
  step = @song.steps.get(at) else return
  playback.give_way()
  choir.sing(at, step.voicing, holder)
}

fn sound_latest(holder: Holder = :nothing) { sound(@song.steps.size - 1, holder) }

pub fn choose_key(music_key: MusicKey) {
  change(it => { it.music_key = music_key })
}

pub fn transpose(direction: Direction) {
  var moved = copy @song
  moved.transpose(direction) catch stuck {
    messages.show("Can't go {direction.name}: {obstacle(stuck.at, direction)}.")
    return
  }

  change(it => { it = copy moved })

  // A drag would go on to put its note back at the old pitch.
  drags.end_on_stage()
  if not playback.is_playing { sound_latest() }
}

// Says why this chord can't be moved.
fn obstacle(at: Int, direction: Direction) -> Text {
  step = @song.steps[at]
  reason = match voice_at_limit(step, direction) {
    some(:soprano) => "the soprano is at its limit"
    some(voice) => "the pinned {voice.name} is at its limit"
    none => "the voices have no room"
  }

  "{reason} in chord {at + 1} ({step.request.pad.chord().name()})"
}

pub fn slide_tempo(tempo: Tempo) {
  change(it => { it.tempo = tempo }, Drag.speed)
}

pub fn press(place: Place, holder: Holder = :nothing) {
  was_full = @song.steps.size == max_steps
  if not change(it => it.press(place)) { return }

  // The oldest chord has gone, so the others have shifted under any drag.
  if was_full { drags.end_on_stage() }
  sound_latest(holder)
}

pub fn play_example(example: Example) {
  revise(it => it.open_example(example))
  playback.start()
}

pub fn remove(at: Int) {
  change(it => it.remove(at))
  interrupt()
}

pub fn set_rhythm(at: Int, rhythm: Rhythm) { retime(it => it.set_rhythm(at, rhythm)) }

pub fn set_first_rhythms(rhythms: [Rhythm]) { retime(it => it.set_first_rhythms(rhythms)) }

fn retime(make_change: fn(edit Song)) {
  change(it => make_change(edit it))

  // The chords have shifted under any drag, which would go on to draw on the wrong one.
  drags.end_on_stage()
}

pub fn clear() {
  warn_if_replacing_own()
  revise(it => it.clear())
  interrupt()
}

pub fn bring_back() {
  messages.dismiss()
  revise(it => it.bring_back())
  interrupt()
}

pub fn toggle_pin(voice: Voice) {
  voicing = @song.voicing() else return
  if @song.pins().get(voice) is none {
    _ = change(it => it.pin(voice, voicing.get(voice)))
  } else {
    unpin(@song.steps.size - 1, voice)
  }
}

pub fn unpin(at: Int, voice: Voice) { change(it => it.unpin(at, voice)) }

pub fn step_pin(voice: Voice, aim: Aim) {
  if pin_toward(voice, aim) { sound_latest() }
}

pub fn slide_pin(voice: Voice, note: Int, pointer: Int) {
  if pin_toward(voice, :near(note), Drag.pointer(pointer)) { sound_latest(:pointer(pointer)) }
}

// Returns whether the pin has moved.
fn pin_toward(voice: Voice, aim: Aim, drag: Drag? = none) -> Bool {
  pins_before = @song.pins()
  change(it => it.pin_toward(voice, aim), drag)
  @song.pins() != pins_before
}

pub fn bend_melody(at: Int, aim: Aim) {
  change(it => it.bend_melody(at, aim))
  sound(at)
}

pub fn erase_melody(at: Int) {
  if change(it => it.set_melody(at, none)) { sound(at) }
}

pub fn extend_melody(aim: Aim) {
  if change(it => it.extend_melody(aim)) { sound_latest() }
}

pub fn start_stroke(spot: Spot, pointer: Int) -> Stroke {
  drags.close_step()
  stroke = change(it => Stroke.start(edit it, spot), Drag.pointer(pointer))
  sound(stroke.at, :pointer(pointer))
  stroke
}

pub fn continue_stroke(take stroke: Stroke, spot: Spot, pointer: Int) -> Stroke {
  before = (stroke.at, @song.steps.get(stroke.at)?.voicing)
  change(it => stroke.move_to(edit it, spot), Drag.pointer(pointer))
  after = (stroke.at, @song.steps.get(stroke.at)?.voicing)
  if after != before { sound(stroke.at, :pointer(pointer)) }
  stroke
}
