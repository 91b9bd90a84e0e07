// The wording of what the command prints.
import ./links { Links }
import ./script { Wanted }
import ./tally { Answer }

pub fn search_title(wanted: Wanted, origin: Str) -> Text {
  match wanted {
    :range(low, high, first) => {
      option = first.map(count => " first {count}") else ""
      "range {low else "*"} {high else "*"}{option} from {origin}"
    }
    :nearest(target) => "nearest {target} from {origin}"
  }
}

// There's no answer if the origin crashed.
pub fn verdict(answer: Answer?) -> Str {
  claim (result == "complete") == (answer is some(given) and given.unsearched.size == 0)

  match answer {
    some(given) if given.unsearched.is_empty() => "complete"
    some(_) => "incomplete"
    none => "origin crashed"
  }
}

// Programs read this, so it's in plain digits, where `with_noun` would put commas in.
pub fn time_taken(ticks: Int) -> Text {
  if ticks == 1 { "1 tick" } else { "{ticks} ticks" }
}

pub fn answer_lines(wanted: Wanted, answer: Answer) -> Text {
  var lines = ""
  for name in answer.matches { lines.add("  {label(wanted, name)} {name}\n") }
  for span in answer.unsearched { lines.add("  unsearched {span.notation()}\n") }
  lines
}

fn label(wanted: Wanted, name: Str) -> Str {
  match wanted {
    :nearest(target) if name < target => "below"
    :nearest(target) if name > target => "above"
    :nearest(_) | :range(_, _, _) => "match"
  }
}

// Lists a peer's pointers, up to the highest level at which it has any.
pub fn pointer_lines(links: Links) -> Text {
  name = links.owner.name
  levels = max(links.left.last()?.top_level else 0, links.right.last()?.top_level else 0) + 1
  bits = links.owner.bits.to_radix(2, 64)
  var lines = "peer {name}, bits {bits.first_bytes(levels)}\n"
  for level in 0..levels {
    lines.add("  level {level}: ")
    if links.pointer(:left, level) is some(left) { lines.add("{left.name} <- ") }
    lines.add(name)
    if links.pointer(:right, level) is some(right) { lines.add(" -> {right.name}") }
    lines.add("\n")
  }

  lines
}
