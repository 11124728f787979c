// Passes the song that's showing on, as a link or a MIDI file.
import browser
import ./messages
import ./music/midi
import ./music/song_code
import ./session

pub action copy_link() {
  skip if running

  link = "{window.location.origin}{window.location.pathname}#{song_code.encode(session.song)}"
  if await Clipboard.write(link) {
    messages.show("The link to your song is copied.")
  } else {
    messages.show("This browser wouldn't copy the link.", kind: :warning)
  }
}

pub fn download_midi() {
  bytes = midi.file_of(session.song)
  Files.download(File([Uint8Array(bytes)], "chord-pads.mid"))
}
