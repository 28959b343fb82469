import ../studio

// `reading` is the amount in words, with its unit.
pub view Slider(label: Str, reading: Str, least: Int, most: Int, amount: Int, on.slide: Int) {
  <label class="slider">
    <span>{label}</span>
    <small>{reading}</small>
    <input
      type="range"
      aria-label={label}
      aria-valuetext={reading}
      min={least}
      max={most}
      value={amount}
      on.input={on.slide(value)}
      on.change={studio.settle()}
      on.blur={studio.settle()}
    />
  </label>
}
