import ../rules/chart { Rgb }

pub view Swatch(rgb: Rgb) {
  <span class="swatch" style.background-color="rgb({rgb.red} {rgb.green} {rgb.blue})"></span>
}
