// The chords that have been played, and the ways in which the player can change them.
import ./arrange { arrange, can_be_voiced, is_best }
import ./board { Pad, Place }
import ./keys { MusicKey }
import ./melody
import ./pitch { Note }
import ./rhythm { Rhythm, Tempo, one_beat, usual_tempo }
import ./step { Request, Step, suits }
import ./transpose {
  Direction, can_move, count_astray, has_room, is_closest, is_moved, is_moved_key, moved_key,
  moved_step, rise_of,
}
import ./voices { Aim, Pins, Voice, Voicing, no_pins }

// Past this many, each new chord pushes out the oldest, so the pads never stop working.
pub const max_steps = 128

// The key decides only what the board offers next. Each step remembers the key that it was played
// in, so a song can move from one to another. Only the moves in this file can change the steps, or
// the rhythms, of which each step has the one in the same place.
pub type Song {
  pub music_key: MusicKey,
  pub tempo: Tempo,
  pub readonly steps: List<Step>,
  pub readonly rhythms: List<Rhythm>,
}
  claim @rhythms.size == @steps.size
  // A longer song would be saved, and then refused when it's read back.
  claim @steps.size <= 128

pub fn Song.new(music_key: MusicKey = MusicKey {}, tempo: Tempo = usual_tempo) -> Song {
  Song { music_key, tempo, steps: [], rhythms: [] }
}

pub fn Song.checked(
  music_key: MusicKey,
  tempo: Tempo,
  take steps: List<Step>,
  take rhythms: List<Rhythm>,
) -> Song? {
  if steps.size > max_steps or rhythms.size != steps.size { return none }
  Song { music_key, tempo, steps, rhythms }
}

pub fn Song.voicing(self) -> Voicing? { @steps.last()?.voicing }

// The two are the same song, apart from the board's key and the speed.
pub fn Song.has_same_music(self, other: Song) -> Bool {
  @steps == other.steps and @rhythms == other.rhythms
}

pub fn Song.set_rhythm(edit self, at: Int, rhythm: Rhythm) {
  claim @steps == old @steps and @music_key == old @music_key and @tempo == old @tempo
  claim @rhythms == (old @rhythms).with_item_at(at, rhythm)

  @rhythms[at] = rhythm
}

// Gives these rhythms to the first chords. The later ones keep theirs.
pub fn Song.set_first_rhythms(edit self, rhythms: [Rhythm]) {
  require rhythms.size <= @rhythms.size
  claim @steps == old @steps and @music_key == old @music_key and @tempo == old @tempo
  claim @rhythms == rhythms + (old @rhythms)[rhythms.size..]

  @rhythms = rhythms + @rhythms[rhythms.size..]
}

// The speed is as it was, so is each chord's rhythm, and any new chord has one beat and no rest.
pub spec fn keeps_time(before: Song, after: Song) -> Bool {
  after.tempo == before.tempo
    and after.rhythms.size >= before.rhythms.size
    and every i, rhythm in after.rhythms {
      rhythm
        == if i < before.rhythms.size { before.rhythms[i] } else { Rhythm { length: 2, rest: 0 } }
    }
}

// The next chord takes over the pins of the latest one.
pub fn Song.pins(self) -> Pins { @steps.last()?.request.pins else no_pins }

fn Song.request_for(self, place: Place) -> Request {
  Request { pad: Pad { music_key: @music_key, place }, pins: @pins() }
}

// What pressing this pad would add. If that's nothing, the pad is dimmed.
pub fn Song.preview(self, place: Place) -> Step? {
  spec request = Request { pad: Pad { music_key: @music_key, place }, pins: @pins() }
  claim never panics
  claim (result is not none) == can_be_voiced(request)
  claim if result is some(step) {
    step.request == request and is_best(step, @steps.last()?.voicing)
  }

  arrange(@request_for(place), @voicing())
}

pub fn Song.press(edit self, place: Place) -> Bool {
  claim result == ((old self).preview(place) is not none)
  claim if result { @steps.last() == (old self).preview(place) } else { identical(self, old self) }

  // No press ever moves a pinned voice, or loses its pin.
  claim @pins() == (old self).pins()
  claim every voice: Voice {
    if (old self).pins().get(voice) is some(note) { @voicing()?.get(voice) == note }
  }

  // The earlier chords stay just as they were, except that a full song loses its oldest.
  spec dropped = if old @steps.size < 128 { 0 } else { 1 }
  claim if result { @steps[..@steps.size - 1] == (old @steps)[dropped..] }
  claim if result {
    @rhythms == (old @rhythms)[dropped..] + [Rhythm { length: 2, rest: 0 }]
  }

  claim @music_key == old @music_key and @tempo == old @tempo

  @add(@preview(place) else return false)
  true
}

fn Song.add(edit self, step: Step) {
  if @steps.size >= max_steps { _ = (@steps.remove(0), @rhythms.remove(0)) }
  @steps.push(step)
  @rhythms.push(one_beat)
}

pub fn Song.remove(edit self, at: Int) {
  claim @music_key == old @music_key and @steps.size == old @steps.size - 1
  claim @steps[..at] == (old @steps)[..at]
  claim every i, step in @steps {
    step.request == (old @steps)[if i < at { i } else { i + 1 }].request
  }

  claim @rhythms == (old @rhythms).without(at) and @tempo == old @tempo

  _ = (@steps.remove(at), @rhythms.remove(at))
  @lead_on_from(at)
}

// The chord in this place is the first that can't be moved.
pub data Stuck { at: Int }

// Moves the whole song and the board by a semitone, or else none of it.
pub fn Song.transpose(edit self, direction: Direction) {
  spec rise = rise_of(direction)
  claim succeeds == every step in old @steps { can_move(step, rise) }
  claim if fails {
    identical(self, old self)
  } else {
    is_moved_key(old @music_key, @music_key, rise) and every i, was in old @steps {
      is_moved(was, @steps[i], rise) and is_closest(was, @steps[i], rise)
    }
  }

  // Only the end of a range can hold a song back, or keep any voice from going with it.
  claim if every step in old @steps { has_room(step, rise) } { succeeds }
  claim if succeeds {
    every i, was in old @steps {
      if has_room(was, rise) { count_astray(was, @steps[i].voicing, rise) == 0 }
    }
  }

  // It's still the player's song, with the same kinds of chord, each on the next root.
  claim @steps.size == old @steps.size and @rhythms == old @rhythms and @tempo == old @tempo
  claim if succeeds {
    every i, was in old @steps {
      (before, after) = (was.request.pad.chord(), @steps[i].request.pad.chord())
      after.quality == before.quality and after.root.class == (before.root.class + 12 + rise) % 12
    }
  }

  var steps = List<Step>()
  for at, step in @steps {
    steps.push(moved_step(step, direction, steps.last()?.voicing) else fail Stuck { at })
  }

  @steps = steps
  @music_key = moved_key(@music_key, direction)
}

// Pins a voice of the latest chord to a note. If it has to move there, the others make room.
pub fn Song.pin(edit self, voice: Voice, note: Note) -> Bool {
  claim if result { @pins().get(voice) == note } else { identical(self, old self) }
  claim every other: Voice {
    other == voice or @pins().get(other) == (old self).pins().get(other)
  }

  claim result == (old self).can_pin(voice, note)
  claim only_repins(old self, self, voice)

  // Pinning a voice where it stands always works, and moves nobody.
  claim if (old self).voicing()?.get(voice) == note {
    result and @voicing() == (old self).voicing()
  }

  latest = @steps.last() else return false
  at = @steps.size - 1
  request = latest.request.with_pin(voice, note)
  @steps[at] = Step.checked(request, latest.voicing)
    else arrange(request, @voicing_before(at))
    else return false
  true
}

spec fn Song.can_pin(self, voice: Voice, note: Note) -> Bool {
  claim if result { voice.reaches(note) }

  @steps.last() is some(latest) and can_be_voiced(latest.request.with_pin(voice, note))
}

// All that may differ is the latest chord's arrangement, and this voice's pin in it. A melody note
// goes only if the soprano itself has been pinned to another note.
spec fn only_repins(before: Song, after: Song, voice: Voice) -> Bool {
  if after.music_key != before.music_key or after.steps.size != before.steps.size { return false }
  if not keeps_time(before, after) { return false }
  if before.steps.is_empty() { return true }

  at = before.steps.size - 1
  (was, now) = (before.steps[at].request, after.steps[at].request)
  is_pinned_away =
    voice == :soprano and now.pins.soprano is not none and now.pins.soprano != was.melody
  after.steps[..at] == before.steps[..at]
    and now.pad == was.pad
    and now.melody == (if is_pinned_away { none } else { was.melody })
    and every other: Voice { other == voice or now.pins.get(other) == was.pins.get(other) }
}

pub fn Song.pin_toward(edit self, voice: Voice, aim: Aim) {
  claim only_repins(old self, self, voice)

  // The pin goes the way that it's aimed, and nothing happens only if no note that way will do.
  claim aim.accepts(@pins().get(voice)) or identical(self, old self)
  claim every note: Note {
    if aim.accepts(note) and (old self).can_pin(voice, note) { aim.accepts(@pins().get(voice)) }
  }

  notes = voice.notes_toward(aim)
  for note in notes {
    invariant identical(self, old self)

    if @pin(voice, note) { return }
  }
}

// The voice stays on its note until something else moves it.
pub fn Song.unpin(edit self, at: Int, voice: Voice) {
  require 0 <= at < @steps.size
  claim never panics

  // That one pin goes, and nothing else in the song changes.
  claim @music_key == old @music_key and @steps.size == old @steps.size
  claim every i, step in old @steps { i == at or @steps[i] == step }
  claim keeps_time(old self, self)
  spec was = (old @steps)[at]
  claim @steps[at].voicing == was.voicing
  claim @steps[at].request == Request { ..was.request, pins: @steps[at].request.pins }
  claim every other: Voice {
    @steps[at].request.pins.get(other)
      == if other == voice { none } else { was.request.pins.get(other) }
  }

  var request = copy @steps[at].request
  request.pins.set(voice, none)
  @steps[at] = Step.checked(request, @steps[at].voicing) else panic("fewer pins allow more")
}

// Gives the soprano a note to sing in one chord, or with none, lets it choose again.
pub fn Song.set_melody(edit self, at: Int, note: Note?) -> Bool {
  claim if result { @steps[at].request.melody == note } else { identical(self, old self) }
  claim result == can_be_voiced(Request { ..(old @steps)[at].request, melody: note })

  // Drawing never costs the player a chord, a pin, a rhythm or another note that they drew.
  claim keeps_time(old self, self)
  claim @music_key == old @music_key and @steps.size == old @steps.size
  claim every i, step in old @steps {
    @steps[i].request.pad == step.request.pad
      and @steps[i].request.pins == step.request.pins
      and (i == at or @steps[i].request.melody == step.request.melody)
  }

  request = Request { ..@steps[at].request, melody: note }
  @steps[at] = arrange(request, @voicing_before(at)) else return false
  @lead_on_from(at + 1)
  true
}

// Goes back to the notes of an earlier copy of this song, and keeps everything else.
pub fn Song.take_notes_from(edit self, earlier: Song) {
  require earlier.steps.size == @steps.size

  @steps = earlier.steps
}

// The key, the timing and every pin are as they were, no chord has gone, and the first `count` have
// their pads.
pub spec fn keeps_chords(before: Song, after: Song, count: Int) -> Bool {
  after.music_key == before.music_key
    and keeps_time(before, after)
    and after.pins() == before.pins()
    and after.steps.size >= before.steps.size
    and every i, step in before.steps {
      after.steps[i].request.pins == step.request.pins
        and (i >= count or after.steps[i].request.pad == step.request.pad)
    }
}

// No melody note is erased, and only the chords from `first` to `last` may get a new one.
pub spec fn draws_within(before: Song, after: Song, first: Int, last: Int) -> Bool {
  after.steps.size >= before.steps.size and every i, step in before.steps {
    after.steps[i].request.melody == step.request.melody
      or (first <= i <= last and after.steps[i].request.melody is not none)
  }
}

// Moves one chord's soprano to the note that best meets the aim, among those that suit the chord.
pub fn Song.bend_melody(edit self, at: Int, aim: Aim) {
  claim @steps.size == old @steps.size and keeps_chords(old self, self, @steps.size)
  claim draws_within(old self, self, at, at)

  // The note goes the way that it's aimed. A pointer always finds one, if only the one it's on.
  claim aim.accepts(@steps[at].request.melody) or identical(self, old self)
  claim if aim is :near(_) { @steps[at].request.melody is not none }

  pad = @steps[at].request.pad
  notes = Voice.soprano.notes_toward(aim)
  for tried, note in notes {
    // The note that it's already on would do, so the search can't have passed that.
    invariant identical(self, old self) and not notes[..tried].has(@steps[at].voicing.soprano)

    if suits(pad, note) and @set_melody(at, note) { return }
  }
}

// Adds a note of the key to the melody, with a chord that's chosen to go under it.
pub fn Song.extend_melody(edit self, aim: Aim) -> Bool {
  claim @music_key == old @music_key and @pins() == (old self).pins()
  claim if result { @steps[..@steps.size - 1] == old @steps } else { identical(self, old self) }
  claim if result { @steps.last()?.request.melody is not none }
  claim keeps_time(old self, self)

  // Dropping the oldest chord would slide the whole song along under the player's finger.
  if @steps.size >= max_steps { return false }

  latest = @steps.last() else return false
  @add(@harmonize_toward(aim, latest) else return false)
  true
}

// Chooses again for a note that `extend_melody` added. If no chord fits, the old one stays.
pub fn Song.reharmonize_latest(edit self, aim: Aim) {
  claim @steps.size == old @steps.size and keeps_chords(old self, self, @steps.size - 1)
  claim draws_within(old self, self, @steps.size - 1, @steps.size - 1)

  if @steps.size < 2 { return }

  at = @steps.size - 1
  @steps[at] = @harmonize_toward(aim, @steps[at - 1]) else return
}

fn Song.harmonize_toward(self, aim: Aim, previous: Step) -> Step? {
  claim if result is some(step) {
    step.request.pins == @pins() and step.request.melody is not none
  }

  for note in Voice.soprano.notes_toward(aim) {
    if not @music_key.has(note) { continue }
    if melody.harmonize(note, @music_key, @pins(), previous) is some(step) { return step }
  }

  none
}

// After a change, the chords from `start` on find new paths, until one ends up where it was.
fn Song.lead_on_from(edit self, start: Int) {
  require start >= 0
  claim never panics
  claim @music_key == old @music_key and @steps.size == old @steps.size
  claim @rhythms == old @rhythms and @tempo == old @tempo
  claim every i, step in old @steps { @steps[i].request == step.request }
  claim every i, step in old @steps { i >= start or @steps[i] == step }

  for at in start..@steps.size {
    step = arrange(@steps[at].request, @voicing_before(at)) else panic("it was voiced before")
    if step == @steps[at] { return }
    @steps[at] = step
  }
}

fn Song.voicing_before(self, at: Int) -> Voicing? { @steps[..at].last()?.voicing }
