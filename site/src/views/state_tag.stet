import ../rules/state { State }
import ./words

pub view StateTag(state: State) {
  <span class="tag {words.tone(state)}">{words.status(state)}</span>
}
