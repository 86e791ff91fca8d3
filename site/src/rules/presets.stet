// The ready-made paths in the Shapes menu.
import ./area { Pixel, X, Y }
import ./design { Route }

pub table Preset | label: Str {
  arch           | "Arch"
  smile          | "Smile"
  wave           | "Wave"
  climb          | "Climb"
  straight       | "Straight"
}

pub fn Preset.path(self) -> Route {
  match self {
    :arch => [at(190, 640), at(640, 170), at(1090, 640)]
    :smile => [at(60, 330), at(640, 600), at(1220, 330)]
    :wave => [at(40, 290), at(330, 170), at(640, 200), at(950, 270), at(1240, 170)]
    :climb => [at(50, 660), at(420, 250), at(1230, 150)]
    :straight => [at(40, 180), at(1240, 180)]
  }
}

fn at(x: X, y: Y) -> Pixel { Pixel { x, y } }
