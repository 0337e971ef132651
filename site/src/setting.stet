// The controls that the panels share. Each goes in a `<div class="setting">`, with any hint.

// A heading over a row of buttons, of which one is pressed.
pub view Options<T: Copy + Owned + Equal>(
  id: HtmlName,
  heading: Str,
  items: [T],
  label: fn(T) -> Str,
  chosen: T,
  on.choose: T,
  disabled: Bool = false,
) {
  <h2 id={id}>{heading}</h2>
  <div class="segmented" role="group" aria-labelledby={id}>
    for i, item in items key i {
      <button aria-pressed={item == chosen} disabled={disabled} on.click={on.choose(item)}>
        {label(item)}
      </button>
    }
  </div>
}

// A slider, under a heading that gives its value. Other attributes go to the slider itself.
pub view Slider(
  heading: Str,
  least: Int,
  most: Int,
  amount: Int,
  on.slide: Int,
  unit: Str = "",
  ...input,
) {
  <h2>{heading} <output>"{amount}{unit}"</output></h2>
  <input
    type="range"
    aria-label={heading}
    min={least}
    max={most}
    value={amount}
    on.input={on.slide(value)}
    ...
  />
}
