// The state that all connections share.
import shared_state { SharedState }
import ./cableway { Cableway }
import ./river { River }
import ./units { Level, Seconds }

pub shared port Shared = SharedState<State>

pub type State {
  pub readonly cableway: Cableway,
  pub readonly time: Int = 0,  // simulated seconds since the server started
}

pub fn new(take river: River) -> SharedState<State> {
  shared_state.new(State { cableway: Cableway(river) })
}

// Lets one second pass.
pub fn State.tick(edit self) {
  @time += 1
  @cableway.tick(:lift)
}

pub fn State.change_river(edit self, level: Level, duration: Seconds) {
  @cableway.change_river(level, duration)
}
