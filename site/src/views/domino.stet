// Tiles, drawn in a space where half a tile is one unit square.
import ../rules/tile { Pips }

// The spots of a three by three grid that have a pip, counted from its top left.
const spots: List<List<Int>> = [
  [],
  [4],
  [2, 6],
  [2, 4, 6],
  [0, 2, 6, 8],
  [0, 2, 4, 6, 8],
  [0, 1, 2, 6, 7, 8],
  [0, 1, 2, 4, 6, 7, 8],
  [0, 1, 2, 3, 5, 6, 7, 8],
  [0, 1, 2, 3, 4, 5, 6, 7, 8],
]

const pip_spacing = 0.26

pub view Domino(left: Pips, right: Pips) {
  <svg class="domino" viewBox="-1 -0.5 2 1" role="img" aria-label="{left}-{right}">
    <Face left={left} right={right}/>
  </svg>
}

// A tile that's centered on the origin of the drawing that it's in.
pub view Face(left: Pips, right: Pips) {
  <rect class="ivory" x="-0.975" y="-0.475" width="1.95" height="0.95" rx="0.14"/>
  <line class="bar" x1="0" y1="-0.36" x2="0" y2="0.36"/>
  <Half pips={left} center={-0.49}/>
  <Half pips={right} center={0.49}/>
}

view Half(pips: Pips, center: F64) {
  for spot in spots[pips] {
    <circle
      class="pip"
      cx={center + F64(spot % 3 - 1) * pip_spacing}
      cy={F64(spot / 3 - 1) * pip_spacing}
      r="0.095"
    />
  }
}
