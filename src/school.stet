// The days, teachers, subjects, classes and rooms that a model declares.
import ./syntax { Declaration, Document, Number, Period, Type }

// A declared name. `index` is its place among the names of its kind, from 0.
pub data Member { kind: Type, index: Size } where kind is not :lesson

pub type School {
  pub readonly periods: Period,
  pub readonly class_sizes: List<Number> = [],
  pub readonly room_seats: List<Number> = [],
  names: Map<Type, List<Text>> = Map(),
  members: Map<List<u8>, Member> = Map(),
}

// The document must have no duplicates.
pub fn School.new(document: Document) -> School {
  var school = School { periods: document.periods }
  for declaration in document.declarations { school.add(declaration) }
  school
}

fn School.add(edit self, declaration: Declaration) {
  kind: Type = match declaration {
    :day(_) => :day
    :teacher(_) => :teacher
    :subject(_) => :subject
    :class(_, size) => {
      @class_sizes.push(size)
      :class
    }
    :room(_, seats) => {
      @room_seats.push(seats)
      :room
    }
    :define(_) | :rule(_) => return
  }

  name = declaration.name().text
  edit names = @names.get_or_insert(kind, [])
  @members[name.bytes] = Member { kind, index: names.size }
  names.push(name)
}

pub fn School.find(self, name: [u8]) -> Member? { @members.get(name) }

// The names of one kind, in declared order.
pub fn School.names_of(self, kind: Type) -> [Text] {
  if @names.get(kind) is some(names) { names } else { [] }
}
