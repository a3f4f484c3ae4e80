import icons { Icon }
import ../rules/status { Status }

// An entered fact's mark is solid, and a deduced one's is pale.
pub view Mark(status: Status) {
  <span class="mark {status.tone}" class.solid={status.is_entered} aria-hidden="true">
    match status.answer() {
      some(true) => <Icon name={icons.check}/>
      some(false) => <Icon name={icons.x}/>
      none => "?"
    }
  </span>
}

pub view Legend() {
  <ul class="legend" aria-label="What the marks mean">
    for status in Status.all { <li><Mark status={status}/>{status.label}</li> }
  </ul>
}
