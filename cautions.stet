// The reasons not to trust a report, and what the user can do about each.
import ./regions { Region }

pub type Caution = few_starts | not_joined | step_limit | stuck

// This isn't `Shown`, since a program that saves its reports as JSON would then no longer compile.
pub fn Caution.sentence(self) -> Text {
  match self {
    :few_starts => "A part of the graph has fewer than four starts and may be far larger than it seems, so give more starts, drawn at random."
    :not_joined => "Some starts aren't known to be joined, and if they aren't, small separate parts may count for far too much and the ranges don't allow for it, so allow more lookups, or give fewer starts if you gave many."
    :step_limit => "The walkers used up their steps on nodes that they had already seen, so raise steps_per_lookup, or give starts that lie farther apart."
    :stuck => "A walker was stuck at a node's one-way links, and the share of such nodes and the mean link count may be too low or too high, and outside their ranges, so allow more lookups, or leave dead links out of your answers."
  }
}

// The cautions for a report that has shares, and whose graph isn't explored.
pub fn of(regions: [Region], hit_step_limit: Bool, was_stuck: Bool) -> List<Caution> {
  claim result.has(:few_starts) == regions.any(region => region.has_few_starts())
  claim result.has(:not_joined) == regions.any(region => not region.is_joined())
  claim result.has(:step_limit) == hit_step_limit and result.has(:stuck) == was_stuck
  claim every at in 1..result.size { Int(result[at - 1]) < Int(result[at]) }

  var cautions = List<Caution>()
  if regions.any(region => region.has_few_starts()) { cautions.push(:few_starts) }
  if regions.any(region => not region.is_joined()) { cautions.push(:not_joined) }
  if hit_step_limit { cautions.push(:step_limit) }
  if was_stuck { cautions.push(:stuck) }
  cautions
}
