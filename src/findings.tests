// Compares the checker with the model, on random programs.
import ./limits { Limits }
import ./lower
import ./model { Event, Incident, Violation }
import ./paths { Step }
import ./program
import ./random_programs { Style }
import ./samples { scaled_limits }

fn violation(finding: Finding) -> Violation {
  kind = model.Kind.from_name(finding.kind.name) else panic("the model knows every kind of report")
  Violation { kind, at: finding.at, origin: finding.origin }
}

fn is_event(step: Step) -> Bool {
  step.text.contains("creates it")
    or step.text.contains("condition")
    or step.text.contains("doesn't count")
    or (step.text.contains(".m") and step.text.contains(" it "))
}

// Returns whether a path's creation, calls and conditions are those that led to an incident.
fn is_followed(path: [Step], run: model.Run, incident: Incident) -> Bool {
  events = run.events[..incident.event_count].filter(
    event => (event.object else incident.object) == incident.object
  )

  creation = events.find_where(event => event.object is not none) else return false
  tells(path.filter(is_event), events[creation..], events[creation].frame, is_doubted: false)
}

// The steps may only leave out what happened in helpers that were called after the object was made.
// After a call that doesn't count, their states are no longer the real ones.
fn tells(steps: [Step], events: [Event], creating_frame: Int, is_doubted: Bool) -> Bool {
  event = events.first() else return steps.is_empty()
  if steps.first() is some(step) and step.at == event.at {
    is_uncounted = step.text.contains("doesn't count")
    agrees = if is_uncounted {
      event.is_ambiguous
    } else {
      step.text.ends_with(" {event.result}") or (is_doubted and event.object is not none)
    }

    if agrees and tells(steps[1..], events[1..], creating_frame, is_doubted or is_uncounted) {
      return true
    }
  }

  event.frame > creating_frame and tells(steps, events[1..], creating_frame, is_doubted)
}

// What a comparison was able to judge. If the model tried every run, false reports show too.
data Coverage { is_exact: Bool, has_uncertain_cleanup: Bool, has_forgotten_flag: Bool }

fn compare(seed: Int, style: Style, limits: Limits = Limits {}) -> Coverage {
  sample = random_programs.generate(seed, style)
  verdict = model.judge(sample)
  graph = lower.build(program.parse(sample.texts))
  analyzed = analysis.run(graph, limits)
  found = collect(analyzed)

  reported = Set.of(found.map(violation))
  for run in verdict.runs {
    for Incident { violation: real, .. } in run.incidents {
      is_outdone =
        real.kind == :uncertain_cleanup and reported.has(Violation { ..real, kind: :abandoned })
      if not reported.has(real) and not is_outdone {
        panic("{real} is missed for seed {seed} in:\n{sample.listing()}")
      }
    }
  }

  is_exact = verdict.is_complete and style.is_uniform
  for finding in found {
    path = paths.path_to(analyzed, finding)
    expect path[0].text.contains("creates it") and path[path.size - 1].at == finding.at
    if finding.caveats(analyzed) != Caveats {} { continue }
    is_doubted = path.any(step => step.text.contains("doesn't count"))
    if finding.kind != :illegal_call { expect is_doubted == (finding.kind == :uncertain_cleanup) }
    if not is_exact { continue }
    is_real = verdict.runs.any(run => run.incidents.any(incident => {
      incident.violation == violation(finding)
        and incident.is_doubted == is_doubted
        and is_followed(path, run, incident)
    }))

    if not is_real {
      panic("no run has the path to {violation(finding)} for seed {seed} in:\n{sample.listing()}")
    }

    // A call that's illegal even if every call counts is shown with such a path.
    expect not is_doubted or verdict.runs.all(run => run.incidents.all(incident => {
      incident.is_doubted or incident.violation != violation(finding)
    }))
  }

  Coverage {
    is_exact,
    has_uncertain_cleanup: found.any(each => each.kind == :uncertain_cleanup),
    has_forgotten_flag: found.any(each => each.caveats(analyzed).has_forgotten_flag),
  }
}

test "no violation is missed" (seed: Int, style: Style) {
  set_time_limit(120s)
  _ = compare(seed, style)
}

test "each report's path is that of a real run" {
  set_time_limit(960s)
  first = each(0, 1000, 2000)
  var exact_count = 0
  for seed in first..first + 1000 {
    style = Style { has_cycles: seed % 2 == 0, is_uniform: true }
    if compare(seed, style).is_exact { exact_count += 1 }
  }

  expect exact_count >= 334
}

test "a cleanup is uncertain just when a run finishes it through an ambiguous reference" {
  set_time_limit(240s)
  first = each(0, 750)
  var judged_count = 0
  for seed in first..first + 750 {
    style = Style { has_cycles: seed % 2 == 0, is_uniform: seed % 5 > 0, is_tidy: true }
    coverage = compare(seed, style)
    if coverage.is_exact and coverage.has_uncertain_cleanup { judged_count += 1 }
  }

  expect judged_count >= 40
}

test "no violation is missed when paths are merged at the first chance" {
  set_time_limit(240s)
  first = each(0, 750)
  for seed in first..first + 750 {
    style = Style { has_cycles: seed % 2 == 0, is_uniform: seed % 3 > 0, is_tidy: seed % 5 == 0 }
    _ = compare(seed, style, scaled_limits(aliasings: 1))
  }
}

fn style_with_flags(seed: Int) -> Style {
  Style {
    has_cycles: seed % 2 == 0,
    is_uniform: seed % 7 > 0,
    is_tidy: seed % 3 == 0,
    has_flags: true,
  }
}

test "flags hide no violation, and no path needs one to be both true and false" {
  set_time_limit(240s)
  first = each(0, 500, 1000)
  var exact_count = 0
  for seed in first..first + 500 {
    coverage = compare(seed, style_with_flags(seed))
    expect not coverage.has_forgotten_flag
    if coverage.is_exact { exact_count += 1 }
  }

  expect exact_count >= 125
}

test "forgetting flags at the first chance hides no violation, and any false report says so" {
  set_time_limit(960s)
  (first, aliasings, combinations) = each((2000, 32, 1), (2500, 32, 2), (3000, 1, 2))
  var forgetful_count = 0
  for seed in first..first + 500 {
    if compare(
      seed,
      style_with_flags(seed),
      scaled_limits(aliasings, combinations),
    ).has_forgotten_flag {
      forgetful_count += 1
    }
  }

  expect forgetful_count >= 10
}

test "following flags adds no report, and ignoring them hides none" {
  set_time_limit(120s)
  for seed in 4000..4500 {
    declared = program.parse(random_programs.generate(seed, style_with_flags(seed)).texts)
    (graph, plain_graph) = (lower.build(declared), lower.build(declared, follows_flags: false))
    reported = Set.of(collect(analysis.run(plain_graph)).map(violation))
    for found in collect(analysis.run(graph)).map(violation) {
      expect reported.has(found)
        or (found.kind == :uncertain_cleanup
          and reported.has(Violation { ..found, kind: :abandoned }))
    }
  }
}
