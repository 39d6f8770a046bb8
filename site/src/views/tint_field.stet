// A field for the color that a piece is drawn in.
import /site/src/rules/piece { Tint }

pub view TintField(tint: Tint, on.pick: Tint) {
  <label>
    "Color of the sketch"
    <select value={tint} on.change={on.pick(value)}>
      for choice in Tint.all { <option value={choice.name}>{choice.label}</option> }
    </select>
  </label>
}
