// A button that shows only an icon, and gives its label as a tooltip.

pub view Tool(label: Str, on.use, children: view()) {
  <button class="ghost icon" aria-label={label} data-tip={label} on.click={on.use()}>
    children()
  </button>
}
