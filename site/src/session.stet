// The song that's open, and everything that the player can do to it.
import ./music/board { Place, pad_count }
import ./music/keys { MusicKey }
import ./music/song { Song }
import ./sound/choir { Holder }

pub var song = Song {}

// What each pad would add if it were pressed now.
pub live previews = List.filled_by(pad_count, place => @song.preview(place))

pub live sounding_step = if choir.sounding is some(at) { @song.steps.get(at) } else { none }

pub fn choose_key(music_key: MusicKey) { @song.music_key = music_key }

pub fn press(place: Place, holder: Holder) {
  if @song.press(place) { sound(@song.steps.size - 1, holder) }
}

pub fn sound(at: Int, holder: Holder) { choir.sing(at, @song.steps[at].voicing, holder) }
