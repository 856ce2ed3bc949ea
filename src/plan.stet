// Which of one model's parameters become which of another's. They're matched by name.

import ./activity { Rules }
import ./conversion { Conversion }
import ./layout { Layout, Route }

pub type Plan {
  pub readonly source: Layout,
  pub readonly target: Layout,
  pub readonly links: List<Link>,
  pub readonly dropped: List<Size>,  // the parameters that only the source has
  pub readonly added: List<Size>,    // the parameters that only the target has
  pub readonly slots: List<Size?>,   // for each of the source's routes, the target's of that name
  pub readonly source_rules: Rules,
  pub readonly target_rules: Rules,
}
  claim every k in 0..@links.size { @links[k].joins(@source, @target) }
  claim every k in 0..@links.size {
    every j in 0..k { @links[j].pair.source < @links[k].pair.source }
  }
  // Each parameter has a link, unless the other model has none of its name.
  claim every i in 0..@source.parameters.size {
    if @target.has_named(@source.parameters[i]) {
      any link in @links { link.pair.source == i }
    } else {
      @dropped.has(i)
    }
  }
  claim every i in 0..@target.parameters.size {
    @source.has_named(@target.parameters[i]) or @added.has(i)
  }
  claim every i in @dropped {
    i < @source.parameters.size and not @target.has_named(@source.parameters[i])
  }
  claim every i in @added {
    i < @target.parameters.size and not @source.has_named(@target.parameters[i])
  }
  claim @slots.size == @source.routes.size
  claim every r in 0..@slots.size { is_slot(@slots[r], @source.routes[r], @target) }
  claim @source_rules.are_for(@source), @target_rules.are_for(@target)
  claim @source.id != @target.id or @source == @target

pub data Link { pair: Pair, conversion: Conversion }

// Whether the link is between two parameters of the same name and role, and converts their values.
pub spec fn Link.joins(self, source: Layout, target: Layout) -> Bool {
  if @pair.source >= source.parameters.size or @pair.target >= target.parameters.size {
    return false
  }

  (from, to) = (source.parameters[@pair.source], target.parameters[@pair.target])
  from.name == to.name
    and (from.route is none) == (to.route is none)
    and @conversion.is_between(from, to)
}

// Whether this is where the target has the route's depth, which tells if a route is live.
pub spec fn is_slot(slot: Size?, route: Route, target: Layout) -> Bool {
  depth = target.positions.get("{route.name}.depth")
  if slot is some(r) {
    r < target.routes.size and depth == target.routes[r].depth
  } else {
    depth is none
  }
}

pub spec fn Link.is_inexact(self, preset: [u8]) -> Bool {
  @conversion.is_inexact(@conversion.from.code_in(preset))
}

// The positions of the same thing in the two layouts.
pub data Pair { source: Size, target: Size }

pub type Conflict = same_id(Int) | different_kinds(Text) | different_roles(Text)

pub fn Conflict.message(self) -> Text {
  match self {
    :same_id(id) => "the layouts differ, but both have id {id}"
    :different_kinds(name) => "{name} is a number in one layout and a choice in the other"
    :different_roles(name) => "{name} is part of a route in only one layout"
  }
}

pub fn Plan.new(take source: Layout, take target: Layout) -> Plan fails Conflict {
  claim if succeeds {
    identical(result.source, old source) and identical(result.target, old target)
  }

  if source.id == target.id and source != target { fail :same_id(source.id) }

  var links = List<Link>(), dropped = List<Size>(), added = List<Size>()
  for index, parameter in source.parameters {
    invariant every k in 0..links.size {
      links[k].joins(source, target) and links[k].pair.source < index
    }

    invariant every i in 0..index {
      if target.has_named(source.parameters[i]) {
        any link in links { link.pair.source == i }
      } else {
        dropped.has(i)
      }
    }

    if target.positions.get(parameter.name) is some(position) {
      if (parameter.route is none) != (target.parameters[position].route is none) {
        fail :different_roles(parameter.name)
      }

      conversion = Conversion.between(parameter, target.parameters[position])
        else fail :different_kinds(parameter.name)
      links.push(Link { pair: Pair { source: index, target: position }, conversion })
    } else {
      dropped.push(index)
    }
  }

  for index, parameter in target.parameters {
    invariant every i in 0..index { source.has_named(target.parameters[i]) or added.has(i) }

    if not source.positions.has(parameter.name) { added.push(index) }
  }

  prove every i in 0..source.parameters.size {
    if target.positions.get(source.parameters[i].name) is some(j) {
      (source.parameters[i].route is none) == (target.parameters[j].route is none)
    }
  }

  slots = source.routes.map(route => slot_of(route, target))
  (source_rules, target_rules) = (Rules.of(source), Rules.of(target))
  Plan { source, target, links, dropped, added, slots, source_rules, target_rules }
}

fn slot_of(route: Route, target: Layout) -> Size? {
  claim if target.positions.get("{route.name}.depth") is some(j) {
    target.parameters[j].route is none or is_slot(result, route, target)
  } else {
    result is none
  }

  depth = try target.positions.get("{route.name}.depth")
  target.parameters[depth].route
}

pub fn Plan.is_same_model(self) -> Bool { @source.id == @target.id }
