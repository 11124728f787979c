// The songs that the player has at one moment, which Undo puts back together.
import ./examples { Example, is_example }
import ./song { Song }
import ./song_code

// A song from a link, and that link's code. Only its key and its speed can differ from the link's.
pub type Shared { pub readonly code: Text, pub readonly song: Song }
  claim song_code.decode(@code) is some(linked) and linked.has_same_music(@song)

pub fn Shared.open(code: Str) -> Shared? { Shared { code, song: try song_code.decode(code) } }

// `own` and `previous` are saved, and only the moves in this file can replace them. A song from a
// link is shown in place of `own`, and is only borrowed until the player changes its music.
pub type Version {
  pub readonly own: Song,
  pub readonly previous: Song? = none,
  pub borrowed: Shared? = none,
}
  claim if @previous is some(song) { not song.steps.is_empty() }

pub fn Version.new() -> Version { Version { own: Song() } }

pub fn Version.shown(self) -> Song { @borrowed?.song else @own }

pub fn Version.without_link(self) -> Version { Version { ..self, borrowed: none } }

// What belongs after the address's `#`.
pub fn Version.fragment(self) -> Text { @borrowed?.code else "" }

// Whether the player would miss their own song. An example can be had again at any time.
pub fn Version.is_worth_keeping(self) -> Bool { not @own.steps.is_empty() and not is_example(@own) }

// The player's song has become the previous one, unless it had no chords or was only an example.
spec fn keeps_as_previous(before: Version, after: Version) -> Bool {
  is_nothing_to_lose = before.own.steps.is_empty() or is_example(before.own)
  after.previous == if is_nothing_to_lose { before.previous } else { some(before.own) }
}

// `changed` is the shown song, after an edit.
pub fn Version.change(edit self, take changed: Song) {
  claim @shown() == changed
  spec only_browses = old @borrowed is some(shared)
    and shared.song.steps == (old changed).steps
    and shared.song.rhythms == (old changed).rhythms
  claim if old @borrowed is not none and not only_browses {
    keeps_as_previous(old self, self)
  } else {
    @previous == old @previous
  }

  // Another key or speed isn't an edit of a shared song. Any other change is the player's own.
  claim if only_browses { @own == old @own } else { @borrowed is none }

  shared = @borrowed else {
    @own = changed
    return
  }

  if shared.song.has_same_music(changed) {
    @borrowed = Shared { ..shared, song: changed }
  } else {
    @replace_own(changed)
  }
}

// The example takes an empty song's place. If that was borrowed from a link, so is the example.
pub fn Version.open_example(edit self, example: Example) {
  require @shown().steps.is_empty()
  claim @previous == old @previous and (old @own.steps.is_empty() or @own == old @own)

  song = example.song(@shown().music_key, tempo: @shown().tempo)
  if @borrowed is none { @own = song } else { @borrowed = Shared.open(song_code.encode(song)) }
}

pub fn Version.clear(edit self) {
  claim keeps_as_previous(old self, self)
  claim @borrowed is none and @own.steps.is_empty()
  claim @own.music_key == (old self).shown().music_key and @own.tempo == (old self).shown().tempo

  @replace_own(Song(@shown().music_key, tempo: @shown().tempo))
}

fn Version.replace_own(edit self, take own: Song) {
  self = Version { own, previous: if @is_worth_keeping() { some(@own) } else { @previous } }
}

fn if_played(song: Song) -> Song? {
  if song.steps.is_empty() { none } else { song }
}

pub fn Version.bring_back(edit self) {
  claim if old @previous is some(song) {
    @own == song and @borrowed is none
  } else {
    self == old self
  }

  claim if old @previous is not none {
    @previous == if old @own.steps.is_empty() { none } else { some(old @own) }
  }

  self = Version { own: @previous else return, previous: if_played(@own) }
}

// A reload brings back both of the player's songs, exactly.
pub proof fn reads_back(version: Version) {
  claim Version.decode(version.encode()) == Version { ..version, borrowed: none }
}

// With the fragment in the address, it also shows the same chords, in the same rhythm.
pub proof fn reopens(version: Version) {
  claim Version.decode(version.encode()) is some(saved)
    and Version { ..saved, borrowed: Shared.open(version.fragment()) }.shown()
      .has_same_music(version.shown())

  reads_back(version)
}

// Both songs are kept in one text, so that no failed save and no other tab can have half of a swap.
// It's the own song's code, and then a dot and the previous song's, if there is one.
pub fn Version.encode(self) -> Text {
  own = song_code.encode(@own)
  if @previous is some(previous) { "{own}.{song_code.encode(previous)}" } else { own }
}

pub fn Version.decode(code: Str) -> Version? {
  claim never panics

  // One song's code is all that the page saved before it kept two.
  claim if song_code.decode(code) is some(own) { result == Version { own } }

  (first, second) = code.cut('.')
  own = try song_code.decode(first)
  previous = try song_code.decode(second else return Version { own })
  Version { own, previous: if_played(previous) }
}
