// The checks that the scripts share.
import layered { Refusal }
import tasks

pub fn ensure(holds: Bool, what: Str) {
  if not holds { panic("expected that {what}") }
}

// The work takes a second or two at most, and would take far longer than this if it were quadratic.
pub fn ensure_quick(what: Str, work: concurrent fn()) {
  tasks.isolated(limits: tasks.Limits { cpu: :total(10s) }, () => work()) catch report {
    panic("expected that {what} is quick, but: {report}")
  }
}

pub fn must_succeed(calls: fn() fails Refusal) {
  calls() catch refusal { panic("expected no refusal, but got {refusal}") }
}
