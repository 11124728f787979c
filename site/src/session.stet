// The song that's open, and everything that the player can do to it.
import ./music/board { Place, pad_count }
import ./music/keys { MusicKey }
import ./music/song { Song }
import ./music/voices { Aim, Voice }
import ./sound/choir { Holder }

pub var song = Song {}

// What each pad would add if it were pressed now.
pub live previews = List.filled_by(pad_count, place => @song.preview(place))

pub live sounding_step = if choir.sounding is some(at) { @song.steps.get(at) } else { none }

pub fn choose_key(music_key: MusicKey) { @song.music_key = music_key }

pub fn press(place: Place, holder: Holder) {
  if @song.press(place) { sound(@song.steps.size - 1, holder) }
}

pub fn sound(at: Int, holder: Holder) { choir.sing(at, @song.steps[at].voicing, holder) }

pub fn toggle_pin(voice: Voice) {
  voicing = @song.voicing() else return
  if @song.pins().get(voice) is none {
    _ = @song.pin(voice, voicing.get(voice))
  } else {
    @song.unpin(@song.steps.size - 1, voice)
  }
}

pub fn pin_toward(voice: Voice, aim: Aim, holder: Holder) {
  pins_before = @song.pins()
  @song.pin_toward(voice, aim)
  if @song.pins() != pins_before { sound(@song.steps.size - 1, holder) }
}
