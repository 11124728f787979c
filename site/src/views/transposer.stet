import icons { Icon }
import ../music/transpose { Direction }
import ../session

pub view Transposer() {
  <div class="transposer" role="group" aria-label="Move the whole song">
    for direction in Direction.all {
      <button disabled={session.song.steps.is_empty()} on.click={session.transpose(direction)}>
        <Icon name={if direction == :higher { icons.arrow_up } else { icons.arrow_down }}/>
        {direction.label}
      </button>
    }
  </div>
}
