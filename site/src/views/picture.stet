import browser
import ../state/painter { Scene }

// A canvas that's painted again whenever its scene changes.
pub view Picture(scene: Scene, width: Int, height: Int, ...canvas) {
  var target: HTMLCanvasElement? = none

  task repaint {
    restart on scene, @target

    painter.paint(@target else return, scene)
  }

  <canvas width={width} height={height} role="img" on.mount={@target = element} ...></canvas>
}
