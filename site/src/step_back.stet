import icons { Icon }
import ./mode

// The button in a side panel's header that closes it, and goes back to the tunnels.
pub view StepBack() {
  <button class="ghost icon end" aria-label="Step back" on.click={mode.enter(:exploring)}>
    <Icon name={icons.x}/>
  </button>
}
