import icons { Icon }
import ../music/examples { Example }
import ../music/keys { MusicKey }
import ../music/rhythm { one_beat }
import ../session
import ./ribbons { Ribbons }

const backdrop = Example.canon.song(MusicKey { tonic: 7 }).steps

// What the stage shows until there's a chord on it.
pub view Welcome() {
  <div class="welcome">
    <div class="backdrop"><Ribbons steps={backdrop} rhythms={[one_beat; 8]}/></div>
    <div class="words">
      <h2>"Press any pad."</h2>
      <p>"Four voices will each find a short way to their next note."</p>
    </div>
    <div class="examples" role="group" aria-label="Examples">
      <span>"Or listen to"</span>
      for example in Example.all {
        <button class="small" on.click={session.play_example(example)}>
          <Icon name={icons.play}/>
          {example.title}
        </button>
      }
    </div>
  </div>
}
