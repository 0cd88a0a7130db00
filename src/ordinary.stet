// Lays a pattern out in the ordinary way: the key, and then each size by itself.
import io
import ./instructions
import ./pattern { Section }

// This prints a size at a time, so that a long pattern's text is never all in memory at once.
pub fn print(sections: [Section]) {
  claim if succeeds { io.printed() == full_text(sections) }

  io.with_stdout(add => {
    add(instructions.key)
    for section in sections {
      add(instructions.size_heading(section.name.text) + size_text(section))
    }
  })
}

// What goes under the size's name.
pub fn size_text(section: Section) -> Text {
  // Whatever becomes of the comparison, it comes after the whole of the instructions.
  claim match section.outcome {
    :shaped(sleeve, none) => result == instructions.write(sleeve)
    :shaped(sleeve, some(_)) => "{instructions.write(sleeve)}\n".bytes.is_prefix_of(result.bytes)
    :withheld(problem) => result == "{problem}\n"
  }

  match section.outcome {
    :shaped(sleeve, none) => instructions.write(sleeve)
    :shaped(sleeve, some(compared)) => "{instructions.write(sleeve)}\n{compared.text()}"
    :withheld(problem) => "{problem}\n"
  }
}

// The key, then every section under its size's name, and nothing else.
pub spec fn full_text(sections: [Section]) -> [u8] {
  instructions.key.bytes
    + sections.flat_map(section => "\nSize {section.name.text}\n{size_text(section)}".bytes)
}
