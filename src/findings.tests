// Compares the checker with the model, on random programs.
import ./lower
import ./model { Event, Incident, Violation }
import ./paths { Step }
import ./program
import ./random_programs

fn violation(finding: Finding) -> Violation {
  kind: model.Kind = if finding.kind == :illegal_call { :illegal_call } else { :abandoned }
  Violation { kind, at: finding.at, origin: finding.origin }
}

fn is_event(step: Step) -> Bool {
  step.text.contains("creates it")
    or step.text.contains("condition")
    or (step.text.contains(".m") and step.text.contains(" it "))
}

// Returns whether a path's creation, calls and conditions are those that led to an incident.
fn is_followed(path: [Step], run: model.Run, incident: Incident) -> Bool {
  events = run.events[..incident.event_count].filter(
    event => (event.object else incident.object) == incident.object
  )

  creation = events.find_where(event => event.object is not none) else return false
  tells(path.filter(is_event), events[creation..], events[creation].frame)
}

// The steps may only leave out what happened in helpers that were called after the object was made.
fn tells(steps: [Step], events: [Event], creating_frame: Int) -> Bool {
  event = events.first() else return steps.is_empty()
  is_told =
    steps.first() is some(step) and step.at == event.at and step.text.ends_with(" {event.result}")

  (is_told and tells(steps[1..], events[1..], creating_frame))
    or (event.frame > creating_frame and tells(steps, events[1..], creating_frame))
}

// Returns whether the model tried every run, so that false reports could be looked for too.
fn compare(seed: Int, has_cycles: Bool, is_uniform: Bool, max_aliasings: Int) -> Bool {
  sample = random_programs.generate(seed, has_cycles, is_uniform)
  verdict = model.judge(sample)
  graph = lower.build(program.parse(sample.texts))
  analyzed = analysis.run(graph, max_aliasings)
  found = collect(analyzed)

  reported = Set.of(found.filter(each => each.kind != :uncertain_cleanup).map(violation))
  for run in verdict.runs {
    for incident in run.incidents {
      if not reported.has(incident.violation) {
        panic("{incident.violation} is missed in:\n{sample.listing()}")
      }
    }
  }

  is_exact = verdict.is_complete and is_uniform
  for finding in found {
    path = paths.path_to(analyzed, finding)
    expect path[0].text.contains("creates it") and path[path.size - 1].at == finding.at
    is_doubt = finding.kind == :uncertain_cleanup
    if finding.is_approximate(analyzed) { continue }
    expect is_doubt == path.any(step => step.text.contains("doesn't count"))
    if is_doubt or not is_exact { continue }
    is_real = verdict.runs.any(run => run.incidents.any(incident => {
      incident.violation == violation(finding) and is_followed(path, run, incident)
    }))

    if not is_real {
      panic("no run has the path to {violation(finding)} in:\n{sample.listing()}")
    }
  }

  is_exact
}

test "no violation is missed" (seed: Int, has_cycles: Bool, is_uniform: Bool) {
  _ = compare(seed, has_cycles, is_uniform, 32)
}

test "each report's path is that of a real run" {
  set_time_limit(120s)
  first = each(0, 1000, 2000)
  var exact_count = 0
  for seed in first..first + 1000 {
    if compare(seed, has_cycles: seed % 2 == 0, is_uniform: true, max_aliasings: 32) {
      exact_count += 1
    }
  }

  expect exact_count >= 334
}

test "no violation is missed when paths are merged at the first chance" {
  set_time_limit(120s)
  for seed in 0..1500 {
    _ = compare(seed, has_cycles: seed % 2 == 0, is_uniform: seed % 3 > 0, max_aliasings: 1)
  }
}
