// Draws a round. A Scene holds only what's on the GPU or is part way through an animation, so it
// can be made again at any time.
import browser
import gpu
import graphics { Frame }
import shading { black }
import ./land { Mouth }
import ./layout
import ./weather { Season, Weather }
import ../rules/levels { Level }
import ../rules/round { Round }

pub type Scene { season: Season, mouths: List<Mouth>, time: F64 = 0.0 }

pub fn Scene.new(round: Round, level: Level) -> Scene {
  Scene { season: weather.season_of(level), mouths: land.mouths_of(round) }
}

pub fn Scene.advance(edit self, seconds: F32) { @time += seconds }

pub fn Scene.draw(self, canvas: HTMLCanvasElement) {
  frame = Frame(canvas)
  camera = layout.camera_for(F32(frame.width), F32(frame.height))
  sky = Weather { season: @season, time: F32(@time), pixel: camera.size.y / F32(frame.height) }
  mouths = gpu.Buffer.of(@mouths)
  frame.render_to_screen(black, (edit pass) => {
    pass.camera = camera
    pass.fill(pixel => land.color_at(pixel.position_2d(), mouths, sky))
  })
}
