// Decides where the bank switches go.
import ./firmware { Statement }
import ./isa { Bank }

// The bank of `variable` has to be selected when control reaches the statement `at`.
pub data Demand { at: Size, variable: Size }

// Returns one demand for each access, in order. An access that only skips can lead to has its
// demand ahead of them if they use no memory themselves, which saves widening them.
pub fn find_demands(statements: [Statement]) -> List<Demand> {
  var is_target = List.filled(statements.size, false)
  for statement in statements {
    if statement.instruction is :jump(target) | :call(target) { is_target[target] = true }
  }

  var demands = List<Demand>()
  for at, statement in statements {
    variable = statement.variable else continue
    var first = at
    while first > 0 and statements[first - 1].instruction is :skip(_, _) { first -= 1 }
    can_move = statements[first..at].all(skip => skip.variable is none)
      and not is_target[first + 1..at + 1].has(true)
    demands.push(Demand { at: if can_move { first } else { at }, variable })
  }

  demands
}

// Returns, for each statement, the bank to select just before it, with a switch for every demand.
pub fn for_every_access(statement_count: Size, demands: [Demand], banks: [Bank]) -> List<Bank?> {
  var switches: List<Bank?> = List.filled(statement_count, none)
  for demand in demands { switches[demand.at] = banks[demand.variable] }
  switches
}
