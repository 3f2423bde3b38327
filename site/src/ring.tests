import ./helpers { dancers, spell }

test "a ring begins with the mayor, and has nobody twice" {
  expect is_ring(dancers("mbn"))
  for initials in ["", "bnm", "mbb", "mbm"] { expect not is_ring(dancers(initials)) }
}

test "the left hand goes to the next dancer clockwise, all the way round" {
  ring = Ring(dancers("mbnp"))
  expect ring.neighbor(:mayor, :left) == Dancer.baker
  expect ring.neighbor(:mayor, :right) == Dancer.painter
  expect ring.neighbor(:painter, :left) == Dancer.mayor
  expect ring.neighbor(:tailor, :left) is none
  expect ring.joins_hands(:painter, :mayor) and not ring.joins_hands(:baker, :painter)
}

test "only an even ring has opposites" {
  expect Ring(dancers("mbnpfl")).opposite(:fisherman) == Dancer.baker
  expect Ring(dancers("mbnpf")).opposite(:mayor) is none
}

test "a step is the ring without its newcomer, and then with" {
  step = Step(Ring(dancers("mbnp")), 2)
  expect spell(step.before) == "mbp" and step.newcomer == :nurse
}
