// The things that grow or lie on the meadow. They're placed once for each round.
import math { tau }
import random { Rng }
import shading { Rgb, Vec2, direction, noise, srgb, vec2, white }
import ../rules/cave { Cave }
import ../rules/stretch
import ./dabs { Dab }
import ./land { Mouth }
import ./layout { center_of, meadow_size }
import ./weather { Season, shadow_direction }

const limestone: Rgb = srgb(0xb4b2a4)
const rush_green: Rgb = srgb(0x1f5647)
const forget_me_not: Rgb = srgb(0x86b4ff)

// A window of another shape shows this much of the country around the meadow, or more.
const margin: F32 = 14

pub fn between(edit rng: Rng, low: F32, high: F32) -> F32 { low + (high - low) * F32(rng.float()) }

pub fn scatter(edit rng: Rng, radius: F32) -> Vec2 {
  direction(between(edit rng, 0, F32(tau))) * (between(edit rng, 0, 1).sqrt() * radius)
}

// Up to `tries` places, none of which is closer than `clearance` to the water.
fn dry_places(tries: Size, clearance: F32, mouths: [Mouth], edit rng: Rng) -> List<Vec2> {
  var places = List<Vec2>()
  for _ in 0..tries {
    x = between(edit rng, -margin, meadow_size.x + margin)
    y = between(edit rng, -margin, meadow_size.y + margin)
    if land.distance_to_water(vec2(x, y), mouths) > clearance { places.push(vec2(x, y)) }
  }

  places
}

// Everything that's lower than a sheep.
pub fn undergrowth(cave: Cave, mouths: [Mouth], season: Season, edit rng: Rng) -> List<Dab> {
  var dabs = List<Dab>()
  for at in dry_places(900, 0.7, mouths, edit rng) {
    dabs += tuft(at, 0.45, season.deep_grass * 0.8, edit rng)
  }

  for at in dry_places(7000, 1.4, mouths, edit rng) {
    dabs += flower_in_drift(at, season, edit rng)
  }

  for at in dry_places(26, 2.5, mouths, edit rng) { dabs += outcrop(at, edit rng) }
  for mouth in mouths { dabs += rim_stones(mouth, mouths, edit rng) }
  dabs + rushes(cave, mouths, edit rng)
}

fn tuft(at: Vec2, height: F32, color: Rgb, edit rng: Rng) -> List<Dab> {
  List.filled_by(4, k => {
    span = direction(-2.3 + F32(k) * 0.5) * (height * between(edit rng, 0.6, 1.1))
    Dab { at, span, radius: 0.04, color, opacity: 0.8, sway: 0.06 }
  })
}

fn flower(at: Vec2, radius: F32, color: Rgb) -> List<Dab> {
  petals = Dab { at, radius, color, lobes: 5, notch: 0.45, sway: 0.14, glow: 0.12 }
  petals.with_shadow(0.1) + [Dab { at, radius: radius * 0.25, color: srgb(0xe09a20), sway: 0.14 }]
}

// Daisies grow in some patches, the season's flower in others, and nothing in the rest.
fn flower_in_drift(at: Vec2, season: Season, edit rng: Rng) -> List<Dab> {
  patch = noise(at * 0.19 + 40) + between(edit rng, -0.1, 0.1)
  if 0.16 < patch < 0.77 { return [] }
  flower(at, between(edit rng, 0.1, 0.19), if patch > 0.5 { season.petals } else { white * 0.85 })
}

// Rushes like damp ground, so they hint at where the channels run. They're no thicker over a
// shared stretch, which would give its junction away.
fn rushes(cave: Cave, mouths: [Mouth], edit rng: Rng) -> List<Dab> {
  var dabs = List<Dab>()
  for cell in stretch.all_in(cave).flat_map(part => part.cells(cave)) {
    at = center_of(cell.spot)

    // They're sparser over pools and gravel, so as not to give a channel's kind away.
    if not rng.chance(if cell.ground == :passage { 0.24 } else { 0.04 }) { continue }
    if land.distance_to_water(at, mouths) < 2 { continue }
    for _ in 0..4 {
      dabs += tuft(at + scatter(edit rng, 0.5), 0.85, rush_green, edit rng)
    }

    for _ in 0..4 {
      dabs += flower(at + scatter(edit rng, 0.7), 0.14, forget_me_not)
    }
  }

  dabs
}

fn stone(at: Vec2, radius: F32, edit rng: Rng) -> List<Dab> {
  (span, color) = (scatter(edit rng, radius * 0.8), limestone * between(edit rng, 0.7, 1.15))
  Dab { at, span, radius, color, lobes: 3, notch: 0.14, relief: 0.55 }.with_shadow(radius * 0.4)
}

fn outcrop(at: Vec2, edit rng: Rng) -> List<Dab> {
  var dabs = stone(at, between(edit rng, 0.35, 0.7), edit rng)
  for _ in 0..3 {
    dabs += stone(at + scatter(edit rng, 1.2), between(edit rng, 0.12, 0.35), edit rng)
  }

  dabs
}

fn rim_stones(mouth: Mouth, mouths: [Mouth], edit rng: Rng) -> List<Dab> {
  var dabs = List<Dab>()
  for _ in 0..60 {
    at = mouth.at + scatter(edit rng, 3.2)
    if mouth.is_spring and at.y > mouth.at.y + 0.5 { continue }
    if 0.35 < land.distance_to_water(at, mouths) < 1.1 {
      dabs += stone(
        at,
        between(edit rng, 0.18, if mouth.is_spring { 0.65 } else { 0.45 }),
        edit rng,
      )
    }
  }

  dabs
}

// The woods close in around the meadow, and leave its middle clear to draw on.
pub fn woods(mouths: [Mouth], season: Season, edit rng: Rng) -> List<Dab> {
  var dabs = List<Dab>(), trunks = List<Vec2>()
  for at in dry_places(900, 2.2, mouths, edit rng).sorted_by(place => place.y) {
    is_in_clearing = 1.2 < at.x < meadow_size.x - 1.2 and 1.6 < at.y < meadow_size.y
    if is_in_clearing or trunks.any(trunk => (trunk - at).length() < 2.8) { continue }
    trunks.push(at)
    dabs += tree(at, between(edit rng, 1.5, 2.6), season, edit rng)
  }

  dabs
}

// Clumps of leaves spiral in toward the top of the crown, and get paler on its sunny side.
fn tree(trunk: Vec2, size: F32, season: Season, edit rng: Rng) -> List<Dab> {
  crown = Dab { at: trunk, radius: size, color: season.leaves * 0.5, lobes: 7, notch: 0.2 }
  var dabs = crown.with_shadow(size * 0.5)
  tone = between(edit rng, -0.15, 0.2)
  for k in reverse 0..20 {
    outward = direction(F32(k) * 2.4 + trunk.x) * (F32(k) / 20).sqrt()
    sunniness = 0.5 + tone - outward.dot(shadow_direction) * 0.35 - outward.length() * 0.25
    dabs.push(Dab {
      ..crown,
      at: trunk + outward * (size * 0.78),
      radius: size * between(edit rng, 0.26, 0.38),
      color: season.leaves.mix(season.leaf_tips, shading.saturate(sunniness)),
      relief: 0.42,
      sway: 0.2,
    })
  }

  dabs
}
