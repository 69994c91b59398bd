import ../camera { Camera }
import ../canyon { Canyon }
import ./brush { Pen, through }
import ./rock
import ./water

// Paints the empty canyon from back to front. `time` is in seconds, and sways what lives there.
pub fn paint(pen: Pen, camera: Camera, canyon: Canyon, time: F64) {
  (far, nearer) = (camera.receded(0.55), camera.receded(0.78))
  through(pen, camera, () => water.paint_depths(pen, camera))
  through(pen, far, () => {
    rock.paint_distant_walls(pen, far, canyon, 0)
    water.paint_jellyfish(pen, far, time)
  })

  through(pen, nearer, () => rock.paint_distant_walls(pen, nearer, canyon, 1))
  through(pen, camera, () => {
    water.paint_daylight(pen, time)
    water.paint_current(pen, time)
    water.paint_snow(pen, camera, time)
    rock.paint_walls(pen, camera, canyon, time)
  })
}
