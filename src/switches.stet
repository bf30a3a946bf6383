// Decides where the bank switches go.
//
// Once a demand has been met, its variable's bank is selected, with or without a switch. So which
// bank is selected at any point depends only on which demand came last, and that can be worked out
// before any variable is given a bank. An access to a shared variable makes no demand.
import bitset { BitSet }
import ./firmware { Firmware, Statement }
import ./flow
import ./isa { Bank, Home }

// The bank of `variable` has to be selected when control reaches the statement `at`.
pub data Demand {
  at: Size,
  variable: Size,
  previous: BitSet,    // The variables whose demands can come just before this one.
  may_be_first: Bool,  // Whether the bank that reset selected can still be selected here.
}

// Returns the demands in order. They only depend on which of `homes` are shared.
pub fn find_demands(source: Firmware, homes: [Home]) -> List<Demand> {
  marks = demanded_variables(source.statements, homes)
  reset = source.variables.size
  code = source.statements.map(statement => statement.instruction)
  arriving = flow.analyze(code, marks, reset, reset + 1).arriving

  var demands = List<Demand>()
  for at, mark in marks {
    variable = mark else continue
    var previous = arriving[at]
    may_be_first = previous.remove(reset)
    demands.push(Demand { at, variable, previous, may_be_first })
  }

  demands
}

// Returns, for each statement, the variable whose bank it demands. If the only way to an access is
// through skips that need no bank, the first of them makes its demand, so that none is widened.
fn demanded_variables(statements: [Statement], homes: [Home]) -> List<Size?> {
  is_target = find_targets(statements)
  var demanded: List<Size?> = List.filled(statements.size, none)
  for at, statement in statements {
    if bank_needed(statement, homes) is none { continue }
    first = at - firmware.skips_before(statements, at)
    can_move = statements[first..at].all(skip => bank_needed(skip, homes) is none)
      and not is_target[first + 1..at + 1].has(true)
    demanded[if can_move { first } else { at }] = statement.variable
  }

  demanded
}

// Returns, for each statement, whether a jump or a call lands on it.
pub fn find_targets(statements: [Statement]) -> List<Bool> {
  var is_target = List.filled(statements.size, false)
  for statement in statements {
    if statement.instruction is :jump(target) | :call(target) { is_target[target] = true }
  }

  is_target
}

// Returns none if the statement uses no memory, or a shared variable.
pub fn bank_needed(statement: Statement, homes: [Home]) -> Bank? { homes[try statement.variable] }

// Returns, for each statement, the bank to select just before it, unless that's certain already.
pub fn where_needed(statements: [Statement], homes: [Home]) -> List<Bank?> {
  claim every switch in result {
    if switch is some(bank) { homes.has(bank) }
  }

  var switches = for_every_access(statements, homes)
  marks = switches.map(switch => switch.map(bank => Size(bank)))
  code = statements.map(statement => statement.instruction)
  for at, selected in flow.analyze(code, marks, isa.reset_bank, isa.max_banks).arriving {
    if selected.iter().all(bank => bank == marks[at]) { switches[at] = none }
  }

  switches
}

// Returns, for each statement, the bank that it demands.
pub fn for_every_access(statements: [Statement], homes: [Home]) -> List<Bank?> {
  claim every switch in result {
    if switch is some(bank) { homes.has(bank) }
  }

  demanded_variables(statements, homes).map(variable => homes[try variable])
}
