// Takes a model through its five phases (R1).
import graph { Graph }
import ./model { Define, Model }
import ./names
import ./parser
import ./problem { Problem }
import ./typing

pub fn check(source: [u8]) -> Model {
  document = parser.parse(source)
  names.check(document)
  checked = typing.check(document)
  refuse_cycles(checked.defines)
  checked
}

// R8
fn refuse_cycles(defines: [Define]) {
  calls = Graph.of_lists(defines.map(define => define.formula.callees()))
  components = calls.strongly_connected_components()
  for index, define in defines {
    if calls.is_on_cycle(components, index) {
      fail Problem { at: define.at, code: :cycle, explanation: "this define calls itself" }
    }
  }
}
