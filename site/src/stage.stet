import ./pictures/room { Room }
import ./pictures/sleeper { Sleeper }

pub view Stage() {
  <svg viewBox="-360 -270 720 680" role="img" aria-label="A man asleep in an armchair">
    <Room/>
    <Sleeper mood={:peaceful}/>
  </svg>
}
