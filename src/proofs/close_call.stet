// Why a close call that has been absorbed stays included, whatever is absorbed later.
part of close_call

pub proof fn narrowness_is_transitive(a: Margin, b: Margin, c: Margin) {
  about a.is_as_narrow(b), b.is_as_narrow(c)
  claim if a.is_as_narrow(b) and b.is_as_narrow(c) { a.is_as_narrow(c) }
}

pub proof fn includes_itself(call: CloseCall) {
  about call.includes(call)
  claim call.includes(call)
}

pub proof fn including_is_transitive(a: CloseCall, b: CloseCall, c: CloseCall) {
  about a.includes(b), b.includes(c)
  claim if a.includes(b) and b.includes(c) { a.includes(c) }
}
