import ../rules/dyes { Color }

pub view Swatch(color: Color) {
  rgb = color.rgb()

  <span class="swatch" style.background-color="rgb({rgb.red} {rgb.green} {rgb.blue})"></span>
}
