// The state that all connections share, and what each command does to it. A command runs on a
// draft, so if it's refused or panics, the state stays as it was.
import shared_state { SharedState }
import ./catalog { Catalog }
import ./replies
import ./requests { Command }

pub shared port Shared = SharedState<State>

pub type State { catalog: Frozen<Catalog> = Frozen.of(Catalog.empty()) }

pub fn new() -> SharedState<State> { shared_state.new(State {}) }

// Returns the reply.
pub fn State.run(edit self, command: Command) -> Text {
  match command {
    :load_catalog(linens) => {
      @catalog = Frozen.of(linens)
      "OK"
    }
    :list_linens => replies.linens(@catalog)
  }
}
