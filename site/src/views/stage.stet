// The picture of the song, in which time runs to the right and pitch goes up.
import ../music/keys { MusicKey }
import ../music/pitch { class_of }
import ../session
import ../sound/choir
import ./lanes { Lanes }
import ./score { Score }
import ./shapes { percent_down }
import ./welcome { Welcome }

pub view Stage() {
  <section class="stage" class.singing={choir.sounding is not none} aria-label="The four voices">
    <Guides music_key={session.song.music_key}/>
    if session.song.steps.last() is some(latest) { <Score latest={latest}/> } else { <Welcome/> }
    <Lanes/>
  </section>
}

// A faint line for each note of the key, and a stronger one for each home note.
view Guides(music_key: MusicKey) {
  <div class="guides" aria-hidden="true">
    for note in shapes.bottom_note + 2..shapes.top_note - 1 {
      if class_of(note) == music_key.tonic {
        <div class="home" style.top="{percent_down(note)}%">
          <span>{music_key.home().name()}</span>
        </div>
      } else if music_key.has(note) {
        <div style.top="{percent_down(note)}%"></div>
      }
    }
  </div>
}
