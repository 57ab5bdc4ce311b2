// A little cap in a mushroom's color, to go before its name.
import ../drawing/surface { hue }

pub view Swatch(tint: Size) {
  <span class="swatch" style.background-color="hsl({hue(tint)} 60% 62%)"></span>
}
