import ./paint/art
import ./rules/expeditions { Item }

// An item's drawing, for use beside its name.
pub view Portrait(item: Item) {
  <svg
    class="portrait"
    viewBox="0 0 48 48"
    aria-hidden="true"
    stroke-linecap="round"
    stroke-linejoin="round"
  >
    for i, part in art.parts(item) key i {
      if part.width == 0.0 {
        <path d={part.path} fill={part.color}/>
      } else {
        <path d={part.path} fill="none" stroke={part.color} stroke-width={part.width}/>
      }
    }
  </svg>
}
