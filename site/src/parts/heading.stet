import icons { Icon }

// The top of the page for one object, property or theorem.
pub view Heading(title: Str, detail: Str, on.edit, on.delete) {
  <title>{title}</title>
  <header>
    <hgroup><h1>{title}</h1><p>{detail}</p></hgroup>
    <div class="row">
      <button class="ghost" on.click={on.edit()}><Icon name={icons.pencil}/>"Edit"</button>
      <button class="ghost" on.click={on.delete()}><Icon name={icons.trash_2}/>"Delete"</button>
    </div>
  </header>
}
