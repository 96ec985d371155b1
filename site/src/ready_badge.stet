// The mark of a scene whose wall has all that stands, and nothing else.
import icons { Icon }

pub view ReadyBadge() {
  <span class="badge success ready"><Icon name={icons.circle_check}/>"Ready"</span>
}
