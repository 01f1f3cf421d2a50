// How a license's terms are shown, wherever they appear.
import icons { Icon }

pub view ExclusivityBadge(is_exclusive: Bool) {
  if is_exclusive {
    <span class="badge exclusive"><Icon name={icons.lock}/>"Exclusive"</span>
  } else {
    <span class="badge">"Non-exclusive"</span>
  }
}
