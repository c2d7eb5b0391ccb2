// Why the tracer keeps in step with any run that takes its path.
part of tracer

spec fn takes(script: Script, constants: [Number], path: [Number]) -> Bool {
  constants.size == script.constants.size and shapes_along(script, constants, path) is not none
}

proof fn path_only_grows(script: Script, constants: [Number], path: [Number], steps: Int) {
  require shapes_along(script, constants, path) is not none,
    run.given(script, constants).reaches(steps)
  decreases run.given(script, constants).passes() - steps
  claim run.given(script, constants).after(steps).path.is_prefix_of(path)

  if steps < run.given(script, constants).passes() {
    path_only_grows(script, constants, path, steps + 1)
  }
}

spec fn come_to(traced: [Traced], numbers: [Number], nodes: [Node], constants: [Number]) -> Bool {
  traced.size == numbers.size
    and every i, each in traced { each.value(nodes, constants) == numbers[i] }
}

spec fn are_labels_of(labels: [u32], shapes: [Shape]) -> Bool {
  labels.size == shapes.size and every i, shape in shapes { shape.label == labels[i] }
}
