// A lesson is kept as its rank. These say that a formula never uses that as a number: it only reads
// the lesson's fields, passes it on, or asks whether it is another. The types phase ensures it, and
// the search relies on it when it takes one lesson for another that looks alike.
//
// `is_lesson` says which slots hold lessons, and `signatures` says the same of each define.
part of model

pub spec fn Model.hides_ranks(self) -> Bool {
  defines_hide_ranks(@defines)
    and every rule in @rules { rule.hides_ranks(signatures_of(@defines)) }
}

pub spec fn defines_hide_ranks(defines: [Define]) -> Bool {
  every define in defines {
    define.formula.hides_ranks(define.is_lesson, signatures_of(defines))
  }
}

pub spec fn signatures_of(defines: [Define]) -> [List<Bool>] {
  defines.map(define => define.is_lesson)
}

pub spec fn Rule.is_lesson(self) -> [Bool] {
  range_list(0, @slot_count()).map(slot => @is_lesson_slot(slot))
}

pub spec fn Rule.hides_ranks(self, signatures: [List<Bool>]) -> Bool {
  @formula.hides_ranks(@is_lesson(), signatures)
}

pub spec fn Formula.hides_ranks(self, is_lesson: [Bool], signatures: [List<Bool>]) -> Bool {
  match self {
    :constant(_) => true
    :compare(left, comparison, right) => (is_rankless(left, is_lesson)
        and is_rankless(right, is_lesson))
      or (comparison is :equal | :unequal
        and is_one_lesson(left, is_lesson)
        and is_one_lesson(right, is_lesson))
    :runs(lesson, week) => lesson.is_lesson(is_lesson) and week.is_rankless(is_lesson)
    :clash(first, second) | :earlier(first, second) =>
      first.is_lesson(is_lesson) and second.is_lesson(is_lesson)
    :call(define, arguments) =>
      signatures.get(define) is some(signature) and are_arguments(arguments, signature, is_lesson)
    :negation(inner) => inner.hides_ranks(is_lesson, signatures)
    :same(left, right) =>
      left.hides_ranks(is_lesson, signatures) and right.hides_ranks(is_lesson, signatures)
    :all(operands) | :any(operands) => every operand in operands {
      operand.hides_ranks(is_lesson, signatures)
    }
  }
}

pub spec fn are_arguments(terms: [Term], signature: [Bool], is_lesson: [Bool]) -> Bool {
  terms.size == signature.size and every at, term in terms {
    if signature[at] { is_one_lesson(term, is_lesson) } else { is_rankless(term, is_lesson) }
  }
}

pub spec fn is_one_lesson(term: [Addend], is_lesson: [Bool]) -> Bool {
  term.size == 1 and not term[0].is_subtracted and term[0].operand.is_lesson(is_lesson)
}

pub spec fn is_rankless(term: [Addend], is_lesson: [Bool]) -> Bool {
  every addend in term { addend.operand.is_rankless(is_lesson) }
}

pub spec fn Operand.is_lesson(self, is_lesson: [Bool]) -> Bool {
  self is :variable(slot) and is_lesson.get(slot) == true
}

pub spec fn Operand.is_rankless(self, is_lesson: [Bool]) -> Bool {
  match self {
    :constant(_) => true
    :variable(slot) => is_lesson.get(slot) != true
    :field(owner, field) => if field.needs is :lesson {
      owner.is_lesson(is_lesson)
    } else {
      owner.is_rankless(is_lesson)
    }
  }
}
