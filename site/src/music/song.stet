// The chords that have been played, and the ways in which the player can change them.
import ./arrange { arrange, can_be_voiced }
import ./board { Pad, Place }
import ./keys { MusicKey }
import ./step { Request, Step }
import ./voices { Voicing }

// Past this many, each new chord pushes out the oldest, so the pads never stop working.
pub const max_steps = 128

// The key decides only what the board offers next. Each step remembers the key that it was played
// in, so a song can move from one to another.
pub data Song { music_key: MusicKey = MusicKey {}, steps: List<Step> = [] }

pub fn Song.voicing(self) -> Voicing? { @steps.last()?.voicing }

fn Song.request_for(self, place: Place) -> Request {
  Request { pad: Pad { music_key: @music_key, place } }
}

// What pressing this pad would add.
pub fn Song.preview(self, place: Place) -> Step? {
  claim (result is not none) == can_be_voiced(@request_for(place))

  arrange(@request_for(place), @voicing())
}

pub fn Song.press(edit self, place: Place) -> Bool {
  claim result == ((old self).preview(place) is not none)
  claim if result { @steps.last() == (old self).preview(place) } else { identical(self, old self) }

  @add(@preview(place) else return false)
  true
}

fn Song.add(edit self, step: Step) {
  if @steps.size >= max_steps { _ = @steps.remove(0) }
  @steps.push(step)
}
