// The song that's open, and everything that the player can do to it.
import ./music/board { Place, pad_count }
import ./music/keys { MusicKey }
import ./music/song { Song }
import ./music/stroke { Spot, Stroke }
import ./music/voices { Aim, Voice }
import ./sound/choir { Holder }

pub var song = Song {}

// What each pad would add if it were pressed now.
pub live previews = List.filled_by(pad_count, place => @song.preview(place))

pub live sounding_step = if choir.sounding is some(at) { @song.steps.get(at) } else { none }

pub fn choose_key(music_key: MusicKey) { @song.music_key = music_key }

pub fn press(place: Place, holder: Holder) {
  if @song.press(place) { sound(@song.steps.size - 1, holder) }
}

pub fn sound(at: Int, holder: Holder) {
  if @song.steps.get(at) is some(step) { choir.sing(at, step.voicing, holder) }
}

pub fn toggle_pin(voice: Voice) {
  voicing = @song.voicing() else return
  if @song.pins().get(voice) is none {
    _ = @song.pin(voice, voicing.get(voice))
  } else {
    @song.unpin(@song.steps.size - 1, voice)
  }
}

pub fn pin_toward(voice: Voice, aim: Aim, holder: Holder) {
  pins_before = @song.pins()
  @song.pin_toward(voice, aim)
  if @song.pins() != pins_before { sound(@song.steps.size - 1, holder) }
}

pub fn bend_melody(at: Int, aim: Aim) {
  @song.bend_melody(at, aim)
  sound(at, :tap)
}

pub fn repeat_melody_note() {
  voicing = @song.voicing() else return
  if @song.extend_melody(:near(voicing.soprano)) { sound(@song.steps.size - 1, :tap) }
}

pub fn start_stroke(spot: Spot, holder: Holder) -> Stroke {
  stroke = Stroke.start(edit @song, spot)
  sound(stroke.at, holder)
  stroke
}

pub fn continue_stroke(take stroke: Stroke, spot: Spot, holder: Holder) -> Stroke {
  before = (stroke.at, @song.steps.get(stroke.at)?.voicing)
  stroke.move_to(edit @song, spot)
  if (stroke.at, @song.steps.get(stroke.at)?.voicing) != before { sound(stroke.at, holder) }
  stroke
}
