import icons { Icon }

// It stays in view beside a chart or a list. A narrow screen has no room for that, so there it goes
// underneath, and rises over the page while `is_raised`.
pub view Panel(label: Str, is_raised: Bool, on.close, children: view()) {
  <aside class="sheet panel" class.raised={is_raised} aria-label={label}>
    <button class="ghost icon lower" aria-label="Lower the panel" on.click={on.close()}>
      <Icon name={icons.chevron_down}/>
    </button>
    children()
  </aside>
}
