// The songs that the player has at one moment, which Undo puts back together.
import ./song { Song }
import ./song_code

// `own` and `previous` are saved, and only the moves in this file can replace them. A song from a
// link is shown in place of `own`, and is only borrowed until the player changes its chords.
pub type Version {
  pub readonly own: Song,
  pub readonly previous: Song? = none,
  pub borrowed: Song? = none,
}
  claim if @previous is some(song) { not song.steps.is_empty() }

pub fn Version.new() -> Version { Version { own: Song() } }

pub fn Version.shown(self) -> Song { @borrowed else @own }

// The player's song has become the previous one, unless it had no chords.
spec fn sets_aside(before: Version, after: Version) -> Bool {
  after.previous == if before.own.steps.is_empty() { before.previous } else { some(before.own) }
}

// `changed` is the shown song, after an edit.
pub fn Version.change(edit self, take changed: Song) {
  claim @shown() == changed
  claim if old @borrowed is some(shared) and shared.steps != changed.steps {
    sets_aside(old self, self)
  } else {
    @previous == old @previous
  }

  // Another key isn't an edit of a shared song. Any other change is the player's own.
  claim if (old @borrowed)?.steps == changed.steps { @own == old @own } else { @borrowed is none }

  if @borrowed?.steps == changed.steps {
    @borrowed = changed
  } else {
    self = Version { own: changed }
  }
}

pub fn Version.clear(edit self) {
  claim sets_aside(old self, self)
  claim @borrowed is none and @own == Song((old self).shown().music_key)

  @change(Song(@shown().music_key))
}

// A reload brings back both of the player's songs, exactly.
pub proof fn reads_back(version: Version) {
  claim Version.decode(version.encode()) == Version { ..version, borrowed: none }
}

// The text that's kept in the browser.
pub fn Version.encode(self) -> Text { song_code.encode(@own) }

pub fn Version.decode(code: Str) -> Version? { Version { own: try song_code.decode(code) } }
