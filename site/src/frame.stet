// What's on every screen.

pub view Frame(children: view()) {
  <div class="shell">
    <header>
      <a class="brand" href="/">
        <img src="/icon.svg" alt="" width="26" height="26"/>"Examples & Counterexamples"
      </a>
    </header>
    <main class="flow">children()</main>
  </div>
}
