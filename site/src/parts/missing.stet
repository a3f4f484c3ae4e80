pub view Missing(kind: Str) {
  <title>"Not found"</title>
  <h1>"There's no such {kind}"</h1>
  <p>"It may have been deleted. " <a href="/">"Go to the table"</a></p>
}
