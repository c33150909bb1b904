import ./samples { of_sequence }

fn spacing(steps: [F64]) -> Spacing { spacing_of(of_sequence(steps, steps)) }

test spacing {
  [1.0, 0.5, 0.33333, 0.25] => :even
  [0.1, 0.05, 0.025]        => :scaled
  [9.0, 6.0, 4.0]           => :scaled
  [0.1, 0.05, 0.025, 0.02]  => :uneven
  [1e300, 1e-10, 1e-300]    => :uneven
}

test "the order is found for any three steps" {
  order = each(0.1, 1.0, 2.5, 8.0)
  steps = [1.0, each(0.9, 0.5), each(0.45, 0.01)]
  values = steps.map(step => step.pow(order))
  ratio = (values[2] - values[1]) / (values[1] - values[0])
  found = observed_order(of_sequence(values, steps), ratio)
  expect found is some(observed) and (observed - order).abs() < 1e-9
}

test "changes that don't shrink as the step halves have no order" {
  steps = [4.0, 2.0, 1.0]
  expect observed_order(of_sequence(steps, steps), each(1.0, 2.0)) is none
}
