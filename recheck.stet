// Stands in for a guard or a `require` that generic code could only meet with the help of claims.
//
// A caller's release proves such a guard again for its own types, along with the claims behind it,
// and builds nothing if that search fails. It leaves an explicit panic alone. Claims in turns.stet
// and gate.stet prove that this one is never reached.
internal fn recheck(fact: Bool) {
  claim fact

  if not fact { panic("a space's names, doors and visitors agree") }
}
