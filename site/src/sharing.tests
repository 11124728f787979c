// Passing a song on, as a link or a MIDI file.
import test_tabs { BrowserTab, css, open_tab }
import ./helpers {
  SilentSpeaker, address_in_rhythm, chords_shown, depth_of, link_from, open_device, play, ribbon,
  set_beats, song_saved, song_shown, speed_shown,
}
import ./music/helpers as music_helpers { in_rhythm, rhythm_of, song_of, spelled }
import ./music/midi
import ./music/song_code
import ./music/voices { Voice }
import ./sound/speaker { Speaker }

with test_tabs, Speaker = SilentSpeaker {}

fn midi_from(tab: BrowserTab) -> List<u8> {
  for button in ["Share", "Download as MIDI"] { tab.click(button) }
  tab.downloads().last()?.body else panic("nothing was downloaded")
}

test "the MIDI file has the song, at the chosen speed" {
  tab = open_tab("/")
  play(tab, "C F")
  tab.type("Speed", "120")
  tab.click("Share")
  tab.click("Download as MIDI")
  [file] = tab.downloads() else panic("there should be one download")
  var song = song_of("C F")
  song.tempo = 120
  expect file.name == "chord-pads.mid" and file.body == midi.file_of(song)
}

test "a rhythm and a speed last through a reload, a link, MIDI, and edits of the notes" {
  set_time_limit(240s)
  tab = open_tab("/")
  tab.set_reduced_motion(true)
  play(tab, "C F G7")
  for at, beats in ["2", "½", "1½"] { set_beats(tab, at, "Length", beats) }
  set_beats(tab, 2, "Rest", "2")
  tab.type("Speed", "120")
  song = song_shown(tab)
  expect rhythm_of(song) == "2 0.5 1.5+2" and song.tempo == 120
  expect song.steps.map(step => spelled(step.voicing))
    == ["C3 G3 E4 C5", "F2 A3 F4 C5", "G2 G3 F4 B4"]
  expect midi_from(tab) == midi.file_of(song)
  tab.reload()
  link = link_from(tab)
  expect song_shown(tab) == song and song_shown(open_tab(link, browser: "friend")) == song
  for size in 3..link.size { expect song_code.decode(link[2..size]) is none }

  column = css(".column:nth-child(2)")
  tab.point_at(column, 40.0, depth_of(tab, "C5"))
  tab.pointer_down()
  tab.point_at(column, 40.0, depth_of(tab, "A4"))
  tab.pointer_up()
  tab.click("Pin the bass")
  expect ribbon(tab, :soprano).starts_with("C5 A4") and song_saved(tab).rhythms == song.rhythms
  for button in ["Chord 2: F", "Remove this chord", "Play C"] { tab.click(button) }
  expect chords_shown(tab) == "C G7 C" and rhythm_of(song_saved(tab)) == "2 1.5+2 1"
}

test "a moved song is the same after a reload, in its link and in its MIDI file" {
  set_time_limit(120s)
  tab = open_tab(address_in_rhythm("C F G7", "2 0.5 1.5+2"))
  tab.type("Speed", "120")

  // Going lower takes the bass of F out of its range.
  (button, times, chords, bass) =
    each(("Higher", 1, "D♭ G♭ A♭7", "C#3 F#2 G#2"), ("Lower", 2, "B♭ E♭ F7", "Bb2 Eb3 F2"))
  for _ in 0..times { tab.click(button) }
  (song, ribbons) = (song_saved(tab), Voice.all.map(voice => ribbon(tab, voice)))
  expect rhythm_of(song) == "2 0.5 1.5+2" and ribbons[0] == bass
  expect midi_from(tab) == midi.file_of(song)
  friend = open_tab(link_from(tab), browser: "friend")
  tab.reload()
  for opened in [tab, friend] {
    expect chords_shown(opened) == chords and speed_shown(opened) == "120"
    expect Voice.all.map(voice => ribbon(opened, voice)) == ribbons
    expect link_from(opened) == "/#{song_code.encode(song)}"
  }
}

test "the longest song comes back from its link, and keeps its rhythms as it drops a chord" {
  set_time_limit(240s)
  song = in_rhythm("C ".repeat(128).trim(), "8+8 ".repeat(128).trim())
  tab = open_device("/#{song_code.encode(song)}", is_still: true)
  expect song_shown(tab) == song and midi_from(tab) == midi.file_of(song)
  set_beats(tab, 1, "Length", "3")
  play(tab, "G")
  expect rhythm_of(song_saved(tab)) == "3+8 {"8+8 ".repeat(126)}1"
}
