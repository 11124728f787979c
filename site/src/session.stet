// The song that's open, and everything that the player can do to it.
import ./music/board { Place, pad_count }
import ./music/keys { MusicKey }
import ./music/song { Song }

pub var song = Song {}

// What each pad would add if it were pressed now.
pub live previews = List.filled_by(pad_count, place => @song.preview(place))

pub fn choose_key(music_key: MusicKey) { @song.music_key = music_key }

pub fn press(place: Place) { _ = @song.press(place) }
