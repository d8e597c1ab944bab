// A survey in words.
import ./fronts { Front }
import ./probes { Depth, Moisture, Points }
import ./rises { Rise }
import ./sheet { time_text }
import ./survey { Layer, Survey }

pub fn text(survey: Survey) -> Text {
  paragraphs([
    [headline(survey)],
    survey.layers.map(layer => layer_line(layer, survey.roots)),
    survey.fronts.map(front => front_line(front, survey)),
    survey.unexplained.sorted_by(rise => rise.arrival.at).map(rise => unexplained_line(rise)),
  ])
}

// Puts a blank line between the sections that have any lines.
pub fn paragraphs(sections: [List<Text>]) -> Text {
  sections.filter(lines => not lines.is_empty()).map(lines => lines.join("\n") + "\n").join("\n")
}

pub fn headline(survey: Survey) -> Text {
  rains = survey.fronts.count(front => front.watering.kind == :rain)
  waterings = (survey.fronts.size - rains).with_noun("watering", "waterings")
  losses = if survey.can_see_losses() {
    lost = survey.fronts.count(front => front.loss(survey.roots) is not none)
    unchecked = survey.fronts.count(front => survey.is_unchecked(front))
    doubt = if unchecked == 0 { "" } else { ", and {unchecked} couldn't be checked" }
    "{lost} seen to sink below the roots{doubt}"
  } else {
    "No readings below the roots, so losses can't be seen"
  }

  unexplained = survey.unexplained.size.with_noun("unexplained rise", "unexplained rises")
  "{waterings} and {rains.with_noun("rain", "rains")} logged. {losses}. {unexplained}."
}

fn layer_line(layer: Layer, roots: Depth) -> Text {
  full = level_text("full", layer.levels.full?.moisture)
  thirsty = if probes.is_below_roots(layer.trace.depth, roots) {
    "below the roots"
  } else {
    level_text("thirsty", layer.levels.thirsty?.moisture)
  }

  warning = noise_warning(layer).map(words => "; {words}") else ""
  "{layer.trace.depth} cm: {full}, {thirsty}{warning}"
}

pub fn noise_warning(layer: Layer) -> Text? {
  if not layer.is_noisy { return none }
  "noisy, so rises under {tenths(layer.least_rise)} points are ignored"
}

pub fn level_text(name: Str, level: Moisture?) -> Text {
  if level is some(moisture) { "{name} {tenths(moisture)}%" } else { "{name} not revealed" }
}

pub fn front_line(front: Front, survey: Survey) -> Text {
  arrivals = front.rises.chunks_by(rise => rise.depth).map(same_probe => {
    "{same_probe[0].depth} cm {delay_text(same_probe[0].arrival.at - front.watering.start)}"
  })

  credit = if arrivals.is_empty() { "no rise credited" } else { arrivals.join(", ") }
  loss = if front.loss(survey.roots) is none { "" } else { "; water lost below the roots" }
  doubt = if survey.is_unchecked(front) { "; couldn't be checked for loss" } else { "" }
  "{front.watering.description()}: {credit}{loss}{doubt}"
}

pub fn unexplained_line(rise: Rise) -> Text {
  "{time_text(rise.arrival.at)} unexplained rise of {tenths(rise.gain)} points at {rise.depth} cm"
}

pub fn delay_text(delay: Duration) -> Text {
  minutes = delay.seconds().abs() / 60
  sign = if delay < 0s { "-" } else { "+" }
  if minutes < 120 { "{sign}{minutes} min" } else { "{sign}{(minutes + 30) / 60} h" }
}

pub fn tenths(amount: Points) -> Text { F64(amount).to_fixed(1) }

expect [0s - 10m, 119m, 150m].map(delay => delay_text(delay)) == ["-10 min", "+119 min", "+3 h"]
