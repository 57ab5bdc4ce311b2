// A button that's only an icon, so its label is also its tooltip.
pub view IconButton(label: Str, children: view(), ...button) {
  <button type="button" class="ghost icon small" aria-label={label} data-tip={label} ...>
    children()
  </button>
}
