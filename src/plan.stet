// Which of one model's parameters become which of another's. They're matched by name.

import ./activity { Rules }
import ./conversion { Conversion }
import ./layout { Layout }

pub type Plan {
  pub readonly source: Layout,
  pub readonly target: Layout,
  pub readonly links: List<Link>,
  pub readonly dropped: List<Size>,  // the parameters that only the source has
  pub readonly added: List<Size>,    // the parameters that only the target has
  pub readonly slots: List<Size?>,   // for each of the source's routes, the target's of that name
  pub readonly source_rules: Rules,
  pub readonly target_rules: Rules,
}

pub data Link { pair: Pair, conversion: Conversion }

// The positions of the same thing in the two layouts.
pub data Pair { source: Size, target: Size }

pub type Conflict = same_id(Int) | different_kinds(Text) | different_roles(Text)

pub fn Conflict.message(self) -> Text {
  match self {
    :same_id(id) => "the layouts differ, but both have id {id}"
    :different_kinds(name) => "{name} is a number in one layout and a choice in the other"
    :different_roles(name) => "{name} is part of a route in only one layout"
  }
}

pub fn Plan.new(take source: Layout, take target: Layout) -> Plan fails Conflict {
  if source.id == target.id and source != target { fail :same_id(source.id) }

  var links = List<Link>(), dropped = List<Size>(), added = List<Size>()
  for index, parameter in source.parameters {
    if target.positions.get(parameter.name) is some(position) {
      if (parameter.route is none) != (target.parameters[position].route is none) {
        fail :different_roles(parameter.name)
      }

      conversion = Conversion.between(parameter, target.parameters[position])
        else fail :different_kinds(parameter.name)
      links.push(Link { pair: Pair { source: index, target: position }, conversion })
    } else {
      dropped.push(index)
    }
  }

  for index, parameter in target.parameters {
    if not source.positions.has(parameter.name) { added.push(index) }
  }

  slots = source.routes.map(
    route => target.parameters[try target.positions.get("{route.name}.depth")].route
  )
  (source_rules, target_rules) = (Rules.of(source), Rules.of(target))
  Plan { source, target, links, dropped, added, slots, source_rules, target_rules }
}

pub fn Plan.is_same_model(self) -> Bool { @source.id == @target.id }
