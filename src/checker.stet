// Takes a model through its five phases (R1).
import graph { Graph }
import ./model { Define, Model }
import ./names
import ./parser
import ./problem { Problem }
import ./typing

pub fn check(source: [u8]) -> Model {
  claim if succeeds { model.has_no_cycle(result.defines) and result.hides_ranks() }

  document = parser.parse(source)
  names.check(document)
  checked = typing.check(document)
  refuse_cycles(checked.defines)
  checked
}

// R8. A call leads to a component with a lower label, unless it is part of a cycle.
fn refuse_cycles(defines: [Define]) {
  claim if succeeds { model.has_no_cycle(defines) }

  callees = defines.map(define => define.formula.callees())
  labels = Graph.of_lists(callees).strongly_connected_components().labels
  for index, define in defines {
    if callees[index].any(callee => labels[callee] >= labels[index]) {
      fail Problem { at: define.at, code: :cycle, explanation: "this define calls itself" }
    }
  }

  prove every define in 0..defines.size {
    model.chains_end_within(defines.size, define, defines)
  } by {
    chains_end(defines.size, define, defines, labels)
  }
}

spec fn calls_lower_labels(define: Int, defines: [Define], labels: [u32]) -> Bool {
  0 <= define < defines.size == labels.size and every callee in 0..defines.size {
    if defines[define].formula.calls(callee) { labels[callee] < labels[define] }
  }
}

proof fn chains_end(length: Int, define: Int, defines: [Define], labels: [u32]) {
  require 0 <= define < defines.size == labels.size
  require every each in 0..defines.size { calls_lower_labels(each, defines, labels) }
  require labels.count(label => label <= labels[define]) <= length
  decreases length
  claim model.chains_end_within(length, define, defines)

  prove every callee in 0..defines.size {
    if defines[define].formula.calls(callee) {
      model.chains_end_within(length - 1, callee, defines)
    }
  } by {
    chains_end(length - 1, callee, defines, labels)
  }
}
