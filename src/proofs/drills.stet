// Proofs about several steps together. Nothing calls these functions. They're code, and not lemmas,
// because a claim can't call `record`, which edits the drills.
part of drills

// One good dart never ends a drill, and two always do.
pub fn lasts_two_darts(
  take drills: Drills,
  stumble: Finding,
  first: Finding,
  second: Finding,
) -> Bool {
  proved require is_stumble(stumble)
  require first.is_fluent() and first.dart.aim.position == stumble.dart.aim.position
  require second.is_fluent() and second.dart.aim.position == stumble.dart.aim.position
  claim result

  position = stumble.dart.aim.position
  drills.record(stumble)
  drills.record(first)
  drilled = Position { ..position, is_under_pressure: position.is_pressure_dart() }
  is_kept = drills.queue.any(drill => drill.position == drilled)
  drills.record(second)
  is_kept
    and drills.queue.all(
      drill => (drill.position.score, drill.position.darts, drill.position.is_pressure_dart())
        != (drilled.score, drilled.darts, drilled.is_under_pressure)
    )
}

// A dart aimed at a bust never brings its drill nearer its end, and starts one only if she also
// stumbled. Here a stumble is spelled out from the dart itself, so that this checks `is_stumble`.
pub fn after_aiming_at_bust(
  take drills: Drills,
  dart: Dart,
  coach: Coach,
  time_limit: Duration,
) -> Drills {
  proved require rules.is_bust(dart.aim.position.score, dart.target)
  spec is_slow = dart.aim.time > time_limit or dart.count_time > time_limit
  spec has_stumbled = is_slow or dart.aim.used_hint or dart.answer?.is_right == false
  claim darts_owed(result.queue, dart.aim.position)
    == if has_stumbled { 2 } else { darts_owed(old drills.queue, dart.aim.position) }

  drills.record(review.examine(dart, coach, time_limit))
  drills
}
