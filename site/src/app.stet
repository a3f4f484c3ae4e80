import calls { CallError }
import ./frame { Frame }
import ./screens/overview

view NotFound(error: CallError) at else in Frame {
  <title>"Not found"</title>
  <h1>"There's no such page"</h1>
  <p><a href="/">"Go to the table"</a></p>
}
