// The picture of a dive in progress.
import ../band { Piece }
import ../camera { Camera }
import ../dive { Dive }
import ../playback { Meal, Swimmer }
import ../swim { Flap }
import ../vector { Vector }
import ./brush { Pen }
import ./octopus
import ./preview
import ./prey
import ./ribbon
import ./scenery

// What the game has to show in one frame.
pub data Scene {
  dive: read Dive,
  swimmer: Swimmer,
  meal: Meal,
  wake: [Piece],
  preview: [Flap],
  is_playable: Bool,
  is_on_target: Bool,
  ghost: Swimmer? = none,
  ghost_wake: [Piece] = [],
}

// What the picture remembers between frames, so that things slide and don't jump.
pub type Motion {
  camera: Camera? = none,
  food_at: Vector? = none,
  catches: Int? = none,
  last_catch: Catch? = none,
  time: F64 = 0.0,
}

type Catch { at: Vector, time: F64 }

pub fn Motion.new() -> Motion { Motion {} }

// The view that holds the octopus, the food and the preview.
fn Scene.framing(self, size: Vector) -> Camera {
  var subjects = @preview.map(flap => Vector.at(flap.pose.at))
  subjects.push(@swimmer.position)
  if @meal.food is some(food) { subjects.push(Vector.at(food.at)) }
  Camera.framing(subjects, size, Vector(100.0, 125.0), Vector(480.0, 600.0))
}

pub fn Motion.follow(edit self, scene: Scene, size: Vector, seconds: F64) {
  @time += seconds
  share = 1.0 - (-3.0 * seconds).exp()
  goal = scene.framing(size)
  @camera = (@camera else goal).toward(goal, share)
  if scene.meal.food is some(food) {
    @food_at = (@food_at else Vector.at(food.at)).toward(Vector.at(food.at), share)
  }

  // Catches from before the first frame are over, and get no sparks.
  if @catches is some(seen) and scene.meal.catches > seen {
    eaten = scene.dive.strokes.filter(stroke => stroke.bite is not none)[scene.meal.catches - 1]
    @last_catch = Catch { at: Vector.at(eaten.food.at), time: @time }
    @food_at = scene.meal.food.map(food => Vector.at(food.at))
  }

  // A catch that's taken back loses its sparks, and its food is back at once.
  if @catches is some(seen) and scene.meal.catches < seen {
    @last_catch = none
    @food_at = scene.meal.food.map(food => Vector.at(food.at))
  }

  @catches = scene.meal.catches
}

// The gauges lie over the top `covered` pixels.
pub fn paint(pen: Pen, scene: Scene, motion: Motion, covered: F64) {
  camera = motion.camera else return
  scenery.paint(pen, camera, scene.dive.canyon, motion.time)
  brush.through(pen, camera, () => {
    ribbon.paint_ghost_wake(pen, scene.ghost_wake)
    if scene.ghost is some(ghost) { octopus.paint_ghost(pen, ghost, motion.time) }
    ribbon.paint_wake(pen, scene.wake)
    paint_food(pen, scene, motion)
    octopus.paint(pen, scene.swimmer, motion.time)
    preview.paint(pen, scene.preview, scene.is_playable)
    if motion.last_catch is some(caught) {
      prey.paint_sparks(pen, caught.at, motion.time - caught.time)
    }
  })

  if scene.ghost is some(ghost) and camera.marker_for(ghost.position, covered) is some(marker) {
    octopus.paint_marker(pen, marker)
  }
}

fn paint_food(pen: Pen, scene: Scene, motion: Motion) {
  food = scene.meal.food else return
  at = motion.food_at else return
  is_at_rest = scene.swimmer.flap is none
  prey.paint_reach(pen, food.prey, at, is_at_rest and scene.is_on_target)
  if is_at_rest and scene.dive.food(further_misses: 1) is some(drifted) {
    prey.paint_drift(pen, at, Vector.at(drifted.at))
  }

  prey.paint(pen, food.prey, at, motion.time)
}
