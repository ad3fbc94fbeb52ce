// The names of a script's programs, or of its suites. A name gets its id when it's first mentioned,
// and may be defined later, so that blocks can come in any order and programs can spawn each other.
import ./line { Line, Mistake }

type Entry<T> { first_line: Size, definition: T? = none }

// An id is a position in `entries`. `noun` is what a mistake calls one of them.
pub type Namespace<T> { noun: Text, entries: Map<Text, Entry<T>> = Map() }

pub fn Namespace.new(noun: Str) -> Namespace<T> { Namespace { noun } }

pub fn Namespace.mention(edit self, line: Line, name: Str) -> Size {
  if @entries.position(name) is some(id) { return id }

  @entries[line.name(name)] = Entry { first_line: line.number }
  @entries.size - 1
}

// Returns the id to pass to `define`, once the block that begins on this line has ended.
pub fn Namespace.begin_definition(edit self, line: Line, name: Str) -> Size {
  id = @mention(line, name)
  if @entries.value_at(id).definition is not none {
    fail line.mistake("there's already a {@noun} named '{name}'")
  }

  id
}

pub fn Namespace.define(edit self, id: Size, take definition: T) {
  @entries.value_at(id).definition = definition
}

// Only ask once the whole script is read, since a name that has no definition is a mistake.
pub fn Namespace.resolve(self, id: Size) -> read T {
  @entries.value_at(id).definition else fail @unknown(id)
}

// Returns every definition, each at its id, or fails at the first name that has none.
pub fn Namespace.resolve_all(take self) -> List<T> {
  var definitions = List<T>()
  definitions.reserve(@entries.size)
  for id in 0..@entries.size {
    definitions.push(@entries.value_at(id).definition.take() else fail @unknown(id))
  }

  definitions
}

fn Namespace.unknown(self, id: Size) -> Mistake {
  message = "there's no {@noun} named '{@entries.key_at(id)}'"
  Mistake { line: @entries.value_at(id).first_line, message }
}
