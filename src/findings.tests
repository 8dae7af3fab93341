// Compares the checker with the model, on random programs.
import ./lower
import ./model { Event, Violation }
import ./paths
import ./program
import ./random_programs

fn violation(finding: Finding) -> Violation {
  call_line = if finding.kind == :illegal_call { some(finding.at.line) } else { none }
  Violation { call_line, origin: finding.origin.line }
}

// Returns whether a path's creation, calls and conditions all happen in that order to the object.
fn is_followed(path: [paths.Step], events: [Event], object: Int) -> Bool {
  var left = events
  for step in path {
    is_event = step.text.contains("creates it")
      or step.text.contains("condition")
      or (step.text.contains(".m") and step.text.contains(" it "))

    if not is_event { continue }
    at = left.find_where(event => {
      event.line == step.at.line
        and step.text.ends_with(" {event.result}")
        and (event.object else object) == object
    }) else return false

    left = left[at + 1..]
  }

  true
}

// Returns whether the model tried every run, so that false reports could be looked for too.
fn compare(seed: Int, has_cycles: Bool, is_uniform: Bool, max_aliasings: Int) -> Bool {
  sample = random_programs.generate(seed, has_cycles, is_uniform)
  verdict = model.judge(sample)
  graph = lower.build(program.parse([sample.text]))
  analyzed = analysis.run(graph, max_aliasings)
  found = collect(analyzed)

  reported = Set.of(found.filter(each => each.kind != :uncertain_cleanup).map(violation))
  for run in verdict.runs {
    for (real, _) in run.violations {
      if not reported.has(real) {
        panic("a fault of the object from line {real.origin} is missed in:\n{sample.text}")
      }
    }
  }

  is_exact = verdict.is_complete and is_uniform
  for finding in found {
    path = paths.path_to(analyzed, finding)
    expect path[0].text.contains("creates it") and path[path.size - 1].at == finding.at
    is_doubt = finding.kind == :uncertain_cleanup
    if finding.is_approximate(analyzed) { continue }
    expect is_doubt == path.any(step => step.text.contains("doesn't count"))
    if is_doubt or not is_exact { continue }
    is_real = verdict.runs.any(run => run.violations.any(((real, object)) => {
      real == violation(finding) and is_followed(path, run.events, object)
    }))

    if not is_real {
      panic("no run has the path to line {finding.at.line} in:\n{sample.text}")
    }
  }

  is_exact
}

test "no violation is missed" (seed: Int, has_cycles: Bool, is_uniform: Bool) {
  _ = compare(seed, has_cycles, is_uniform, 32)
}

test "each report's path is that of a real run" {
  set_time_limit(120s)
  var exact_count = 0
  for seed in 0..3000 {
    if compare(seed, has_cycles: seed % 2 == 0, is_uniform: true, max_aliasings: 32) {
      exact_count += 1
    }
  }

  expect exact_count >= 1000
}

test "no violation is missed when paths are merged at the first chance" {
  set_time_limit(120s)
  for seed in 0..1500 {
    _ = compare(seed, has_cycles: seed % 2 == 0, is_uniform: seed % 3 > 0, max_aliasings: 1)
  }
}
