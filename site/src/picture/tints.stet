// The colors of the dyes. A tint is a color multiplied by how much dye there is, with that amount
// in its alpha, so tints mix by adding them.
import shading { Rgb, Rgba, exp, srgb }
import ../rules/tracing { Dye }

const colors: List<Rgb> = Dye.all.map(dye => srgb(hex_of(dye)))

// The classes in style.css have the same colors.
table hex_of(dye: Dye) -> u32 {
  :green  => 0x62ff2e
  :pink   => 0xff3fb4
  :blue   => 0x2ee6ff
  :amber  => 0xffc21f
  :violet => 0xa070ff
  :red    => 0xff4a2e
}

pub fn color_of(dye: Dye) -> Rgb { colors[Int(dye)] }

pub fn tint(dye: Dye, amount: F32) -> Rgba { color_of(dye).opaque() * amount }

// The dyes are fluorescent, so a mixture is as bright as its parts. Most of its gray is taken out,
// or several dyes together would look like milk.
pub fn hue_of(mixture: Rgba) -> Rgb {
  pure = mixture.rgb() - min(min(mixture.r, mixture.g), mixture.b) * 0.7
  pure / max(max(pure.r, pure.g), max(pure.b, 1e-4))
}

// How much of the water's own color is hidden, from 0 to 1.
pub fn cover_of(mixture: Rgba) -> F32 { 1 - exp(-mixture.a) }
