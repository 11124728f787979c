// The songs that the player has at one moment, which Undo puts back together.
import ./song { Song }
import ./song_code

// `own` is the song that's saved, and only the moves in this file can replace it. One from a link
// is shown in its place, and is only borrowed until the player changes its chords.
pub type Version { pub readonly own: Song, pub borrowed: Song? = none }

pub fn Version.new() -> Version { Version { own: Song() } }

pub fn Version.shown(self) -> Song { @borrowed else @own }

// `changed` is the shown song, after an edit.
pub fn Version.change(edit self, take changed: Song) {
  if @borrowed?.steps == changed.steps {
    @borrowed = changed
  } else {
    self = Version { own: changed }
  }
}

pub fn Version.clear(edit self) { @change(Song(@shown().music_key)) }

// The text that's kept in the browser.
pub fn Version.encode(self) -> Text { song_code.encode(@own) }

pub fn Version.decode(code: Str) -> Version? { Version { own: try song_code.decode(code) } }
