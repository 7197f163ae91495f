// Draws a round. A Scene holds only what's on the GPU or is part way through an animation, so it
// can be made again at any time.
import browser
import gpu
import graphics { Frame }
import random
import shading { black }
import ../rules/hole { hole_radius }
import ../rules/levels { Level }
import ../rules/round { Round }
import ./air
import ./caverns { Caverns }
import ./cutaways { Opening }
import ./dabs { Dab }
import ./gear
import ./land { Mouth }
import ./layout
import ./scenery
import ./stains
import ./weather { Season, Weather }
import ./wildlife

pub type Scene {
  season: Season,
  mouths: List<Mouth>,
  undergrowth: gpu.Buffer<Dab>,
  woods: gpu.Buffer<Dab>,
  caverns: Caverns,
  holes: List<Opening> = [],
  // How far from the middle the ground has turned transparent, in cells.
  transparency: F32 = 0,
  pub readonly time: F64 = 0.0,
}

pub fn Scene.new(round: Round, level: Level) -> Scene {
  (season, mouths) = (weather.season_of(level), land.mouths_of(round))
  var rng = random.new(Int(level))
  undergrowth = gpu.Buffer.of(scenery.undergrowth(round.cave, mouths, season, edit rng))
  woods = gpu.Buffer.of(scenery.woods(mouths, season, edit rng))
  Scene { season, mouths, undergrowth, woods, caverns: Caverns(round.cave) }
}

pub fn Scene.advance(edit self, seconds: F32, round: Round, is_revealed: Bool) {
  @time += seconds
  if is_revealed { @transparency += seconds * 16 }
  for k, goal in land.mouths_of(round) { @mouths[k].ease_toward(goal, seconds) }
  while round.holes.get(@holes.size) is some(bored) {
    @holes.push(Opening { at: layout.center_of(bored.center), radius: 0 })
  }

  for edit hole in @holes { hole.radius += (hole_radius - hole.radius) * seconds * 4 }
}

// `chalk` is drawn over everything but the player's gear.
pub fn Scene.draw(self, canvas: HTMLCanvasElement, round: Round, chalk: [Dab]) {
  var frame = Frame(canvas)
  camera = layout.camera_for(F32(frame.width), F32(frame.height))
  sky = Weather { season: @season, time: F32(@time), pixel: camera.size.y / F32(frame.height) }
  mouths = gpu.Buffer.of(@mouths)
  dye = stains.render(edit frame, camera, round)
  is_covered = @holes.is_empty() and @transparency == 0
  below = if is_covered { none } else { @caverns.render(edit frame, camera, round, sky) }

  frame.render_to_screen(black, (edit pass) => {
    pass.camera = camera
    pass.fill(pixel => land.color_at(pixel.position_2d(), mouths, dye, sky))
    dabs.paint(edit pass, @undergrowth, sky)
    dabs.paint(edit pass, gpu.Buffer.of(wildlife.flock(sky.time, @holes)), sky)
    dabs.paint(edit pass, @woods, sky)
    dabs.paint(edit pass, gpu.Buffer.of(air.drifters(sky, camera)), sky)
    if below is some(texture) {
      cutaways.paint_holes(edit pass, @holes, texture, sky)
      if @transparency > 0 {
        cutaways.paint_transparency(edit pass, @transparency, texture, mouths)
      }
    }

    dabs.paint(edit pass, gpu.Buffer.of(chalk + gear.in_use(round)), sky)
  })
}
