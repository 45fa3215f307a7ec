// A percentage, over a bar in the color of whichever holder it's drawn inside.

pub view Meter(percent: Int) {
  <span class="meter" class.certain={percent == 100} style.--filled="{percent}%">"{percent}%"</span>
}
