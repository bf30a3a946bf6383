// Firmware whose variables haven't been placed. parser.stet makes it from text.
import ./isa { Address, BankSize, Instruction }

// A variable is an array, and most have one byte. One that's marked has to be shared.
pub data Variable {
  name: Text,
  size: BankSize,
  is_marked: Bool = false,
  values: List<u8> = [],  // What its first bytes start as. The rest start at zero.
  line: Size,
} where values.size <= size

// The instruction's offset counts from the start of `variable`, which is a position in
// Firmware.variables, and its target is a position in Firmware.statements.
pub data Statement { instruction: Instruction, variable: Size? = none, line: Size }
  where instruction is not :select(_), (variable is none) == (instruction.cell() is none)

pub type Firmware {
  pub readonly variables: List<Variable>,
  pub readonly statements: List<Statement>,
}
  claim keeps_control(@statements)
  claim every statement in @statements { statement.is_inside(@variables) }

pub fn Firmware.new(take variables: List<Variable>, take statements: List<Statement>) -> Firmware {
  proved require keeps_control(statements)
  proved require every statement in statements { statement.is_inside(variables) }

  Firmware { variables, statements }
}

// Control can't leave the statements, whether by a jump or by running off the end.
pub spec fn keeps_control(statements: [Statement]) -> Bool {
  statements.size > 0 and every at, statement in statements {
    match statement.instruction {
      :ret | :halt => true
      :jump(target) => target < statements.size
      :call(target) => target < statements.size and at + 1 < statements.size
      :skip(_, _) => at + 2 < statements.size
      :compute(_, _) | :update(_, _) | :select(_) | :input | :output => at + 1 < statements.size
    }
  }
}

// If the statement uses memory, its offset is inside one of the variables.
pub spec fn Statement.is_inside(self, variables: [Variable]) -> Bool {
  if @variable is some(variable) and @instruction.cell() is some(cell) {
    variable < variables.size and cell.offset < variables[variable].size
  }
}

// Returns the firmware with `opening` before its statements, where no jump or call leads. Returns
// none if a target would then be too far on to have an address.
pub fn Firmware.opening_with(self, opening: [Statement]) -> Firmware? {
  proved require every statement in opening {
    statement.instruction is :compute(_, _) | :update(_, _) and statement.is_inside(@variables)
  }

  claim if result is none {
    opening.size > 0 and opening.size + @statements.size > isa.max_words
  }

  claim if result is some(whole) {
    whole.ends_with(self)
      and whole.statements[..whole.statements.size - @statements.size] == opening
  }

  var statements = copy opening
  for statement in @statements { statements.push(try statement.moved_by(opening.size)) }

  Firmware { variables: @variables, statements }
}

// Returns the shortest firmware that has these variables. Its halt is on no line of the text.
pub fn Firmware.with_only_a_halt(self) -> Firmware {
  Firmware { variables: @variables, statements: [Statement { instruction: :halt, line: 0 }] }
}

// It has the variables of `written`, and its last statements are those of `written`.
pub spec fn Firmware.ends_with(self, written: Firmware) -> Bool {
  first = @statements.size - written.statements.size
  @variables == written.variables and first >= 0 and every at, statement in written.statements {
    @statements[first + at].is_moved(statement, first)
  }
}

// Nothing differs but a target, which is `distance` further on.
spec fn Statement.is_moved(self, original: Statement, distance: Int) -> Bool {
  @variable == original.variable and @line == original.line and match original.instruction {
    :jump(label) => @instruction is :jump(target) and target == label + distance
    :call(label) => @instruction is :call(target) and target == label + distance
    else => @instruction == original.instruction
  }
}

fn Statement.moved_by(self, distance: Size) -> Statement? {
  match @instruction {
    :jump(target) => Statement { ..self, instruction: :jump(try Address.of(target + distance)) }
    :call(target) => Statement { ..self, instruction: :call(try Address.of(target + distance)) }
    else => self
  }
}

// Returns how many skips come in an unbroken run just before the statement `at`.
pub fn skips_before(statements: [Statement], at: Size) -> Size {
  var first = at
  while first > 0 and statements[first - 1].instruction is :skip(_, _) { first -= 1 }
  at - first
}
