// The state that all connections share.
import shared_state { SharedState }
import ./river { River }

pub shared port Shared = SharedState<State>

pub type State { pub readonly river: River }

pub fn new(take river: River) -> SharedState<State> { shared_state.new(State { river }) }
