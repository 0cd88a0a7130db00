// Writes the sleeve section of a pattern, for all of its sizes.
import ./comparison
import ./instructions
import ./measurements { Gauge }
import ./size_chart { SleeveSize }
import ./sizing

// `problems` has a line for each size that has one. The text says the same, in that size's place.
pub data Pattern { text: Text, problems: List<Text> = [] }

pub fn write(gauge: Gauge, sizes: [SleeveSize], with_comparison: Bool) -> Pattern {
  var pattern = Pattern { text: instructions.key }
  for size in sizes { pattern.add_size(gauge, size, with_comparison) }
  pattern
}

fn Pattern.add_size(edit self, gauge: Gauge, size: SleeveSize, with_comparison: Bool) {
  @text.add("\nSize {size.name}\n")
  sleeve = sizing.size_sleeve(gauge, size.measurements) catch reason {
    return @add_problem(size, "No instructions: {reason}.")
  }

  @text.add(instructions.write(sleeve))
  if not with_comparison { return }

  @text.add("\n")
  compared = comparison.compare(sleeve) catch reason {
    return @add_problem(size, "No comparison: {reason}.")
  }

  @text.add(compared.side_by_side())
}

fn Pattern.add_problem(edit self, size: SleeveSize, message: Str) {
  @text.add("{message}\n")
  @problems.push("size {size.name}: {message}")
}
