// The main picture, layer by layer from the back.
import ../outing
import ./cutaway { Earth, Murk, MurkGradient }
import ./frame
import ./landscape { Landscape }

pub view Scene() {
  <svg class="scene" viewBox="0 0 {frame.width} {frame.height}" role="img" aria-label="The river">
    <defs><MurkGradient/></defs>
    <Landscape river={outing.river}/>
    <Earth river={outing.river}/>
    <Murk river={outing.river} rise={outing.gauging.rise()}/>
  </svg>
}
