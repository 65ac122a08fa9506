// The words on a sheet.
import unicode
import unicode/wrapping
import ./naming { apartment_key }
import ./network { ApartmentId, CableId, Fiber, Network, Part, Place }
import ./references { place_name }
import ./survey { Survey, Use }

const max_label_columns = 32.0

pub data Heading { name: Text, detail: Text }

pub fn subtitle(building: Str, location: Str) -> Text {
  [building, location].filter(words => not words.is_empty()).map(kept_apart).join(" · ")
}

pub fn heading(survey: Survey, place: Place, part: Part) -> Heading {
  net = survey.net
  match part {
    :splitter(id) => Heading {
      name: net.splitters[id].name,
      detail: "splitter 1:{net.splitters[id].outputs}",
    }
    :cable(id) => Heading { name: net.cables[id].name, detail: destination(survey, id, place) }
  }
}

fn destination(survey: Survey, cable: CableId, place: Place) -> Text {
  far = survey.net.cables[cable].far_end(place)
  direction = if survey.brings_light(cable, place) { "from" } else { "to" }
  warning = if far is :apartment(id) and not survey.is_served(id) { ", NOT SERVED" } else { "" }
  "{direction} {kept_apart(place_name(survey.net, far))}{warning}"
}

pub fn fiber_tag(net: Network, fiber: Fiber) -> Text {
  match fiber.group {
    :tube(id, tube) => "{fiber.number} {net.cables[id].tubes[tube].coats[fiber.number - 1].name()}"
    :input(_) => "in"
    :outputs(_) => "out {fiber.number}"
  }
}

// Every apartment is named, since a range such as 1A-3C would hide any that aren't served.
pub fn use_lines(net: Network, use: Use) -> List<Text> {
  text: Text = match use {
    :serves(apartments) => names(net, apartments)
    :dark(apartments) => "dark, to {names(net, apartments)}"
    :broken([]) => "broken"
    :broken(apartments) => "broken, to {names(net, apartments)}"
    :cut_off(apartments) => "cut off from {names(net, apartments)}"
    :unused => "unused"
    :spare => "spare"
  }

  wrapping.at_spaces(text, max_label_columns, line => F64(unicode.display_width(line)))
}

fn names(net: Network, apartments: [ApartmentId]) -> Text {
  apartments.map(id => unmistakable(net.apartments[id].name)).join(", ")
}

// A viewer would draw what follows Hebrew or Arabic from the right too, and so shuffle it into the
// name. An invisible left-to-right mark stops that.
fn kept_apart(name: Str) -> Text {
  if name.is_ascii() { name } else { "{name}\u{200e}" }
}

const marking_words: List<Text> = ["broken", "dark", "spare", "unused"]

// The fiber to an apartment that's named Spare mustn't read as one that's free to take. The
// no-break space keeps the two words on one line.
fn unmistakable(name: Str) -> Text {
  prefix = if marking_words.has(apartment_key(name)) { "apartment\u{a0}" } else { "" }
  "{prefix}{kept_apart(name)}"
}
