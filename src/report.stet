// The text that's printed: a line for each apartment, with its path or where that stops, and
// the plan.
import unicode
import ./network { ApartmentId, Network }
import ./planning { Plan, Step }
import ./references { fiber_name, place_name }
import ./survey { Survey }
import ./tracing { Trace }

pub fn describe(survey: Survey) -> Text {
  var rows = List<List<Text>>(), served = 0
  for id: ApartmentId, apartment in survey.net.apartments {
    is_served = survey.is_served(id)
    if is_served { served += 1 }
    path = describe_trace(survey.net, most_telling(survey.traces(id)))
    rows.push([apartment.name, if is_served { "served" } else { "NOT SERVED" }, path])
  }

  unicode.format_table(rows, [:left, :left, :left]) + "{out_of_all(survey.net, served)} served\n"
}

fn out_of_all(net: Network, count: Int) -> Text {
  "{count.with_commas()} of {net.apartments.size.with_noun("apartment", "apartments")}"
}

// Returns the first trace that reaches the line, or else the one that gets furthest.
fn most_telling(traces: [Trace]) -> Trace {
  claim traces.has(result)
  claim if traces.find_where(each => each.stop == :incoming) is some(first) {
    result == traces[first]
  } else {
    every each in traces { each.path.size <= result.path.size }
  }

  if traces.first_where(each => each.stop == :incoming) is some(whole) { return whole }
  traces.min_by(each => (-each.path.size, each.stop != :broken))
    else panic("every apartment has a fiber")
}

fn describe_trace(net: Network, found: Trace) -> Text {
  path = found.path.map(end => fiber_name(net, end.fiber)).join(" < ")
  match found.stop {
    :incoming => "{path} < incoming line"
    :broken => "{path}, which is broken"
    :unspliced(place) if found.path.last()?.fiber.group is some(:outputs(_)) =>
      "{path}, whose splitter's input isn't spliced in {place_name(net, place)}"
    :unspliced(place) => "{path}, which isn't spliced in {place_name(net, place)}"
    :dead_end(place) => "{path}, which comes from {place_name(net, place)}"
    :backwards => "{path}, so that splitter is backwards"
    :circle => "{path}, and round in a circle"
  }
}

pub fn describe_plan(net: Network, named: Set<ApartmentId>, plan: Plan) -> Text {
  var text = ""
  for at, repair in plan.repairs {
    text += "Repair {at + 1} serves {names(net, repair.serves)}\n"
    for step in repair.steps { text += "  {describe_step(net, step)}\n" }
    for id in repair.puts_out {
      splitter = net.splitters[id]
      text += "  in {net.enclosures[splitter.enclosure].name}: {splitter.name} goes dark\n"
    }

    if not repair.gives_up.is_empty() {
      text += "  gives up a broken path to {names(net, repair.gives_up)}\n"
    }
  }

  left = plan.unserved.filter(id => named.has(id))
  if not left.is_empty() { text += "No repair found for {names(net, left)}\n" }
  if not plan.short_of_light.is_empty() {
    text += "Too little light for {names(net, plan.short_of_light)}\n"
  }

  text + "{out_of_all(net, net.apartments.size - plan.unserved.size)} would be served\n"
}

fn names(net: Network, apartments: [ApartmentId]) -> Text {
  apartments.map(id => net.apartments[id].name).join(", ")
}

fn describe_step(net: Network, step: Step) -> Text {
  (verb, one, word, other) = match step {
    :cut(end, mate) => ("cut", end, "from", mate)
    :splice(outlet, entry) => ("splice", outlet, "to", entry)
  }

  (first, second) = (fiber_name(net, one.fiber), fiber_name(net, other.fiber))
  "in {place_name(net, one.place)}: {verb} {first} {word} {second}"
}
