// The modules' boxes together hold just the parts that a design needs.
part of order

proof fn boxes_add_up(part: Part, modules: [Module], legs: Finish) {
  require every module in modules { parts_for(module, legs) returns _ }
  claim modules.flat_map(module => parts_for(module, legs)).count(other => other == part)
    == modules.sum(module => number_in_box(part, module, legs))
}

proof fn boxes_hold_what_is_needed(part: Part, modules: [Module], design: Design) {
  require design.sofa.is_finished()
  require modules == modules_needed(design)
  claim modules.sum(module => number_in_box(part, module, design.legs))
      == number_needed(part, design) by {
    each_joint_has_a_hook_and_a_pin(design.sofa, design.legs)
    cases part
  }
}

proof fn each_joint_has_a_hook_and_a_pin(sofa: Sofa, legs: Finish) {
  require sofa.is_finished()

  spec chain = chain_of(sofa.pieces)
  claim chain.sum(module => number_in_box(:hook, module, legs)) == chain.size - 1
  claim chain.sum(module => number_in_box(:pin, module, legs)) == chain.size - 1
}

proof fn halves_add_up(
  module: Module,
  chain: [Module],
  spare_arms: [Module],
  first: [Module],
  second: [Module],
) {
  require spare_arms.size == 2 and 1 <= first.size <= chain.size
  require first == chain[..first.size - 1] + [spare_arms[0]]
    and second == [spare_arms[1]] + chain[first.size - 1..]
  claim (first + second).count(other => other == module)
    == (chain + spare_arms).count(other => other == module)
}
