// Proofs that compare two ways through a week, by running the real code on both. The game never
// calls them.
part of app

import json

// Reading an evening's save and pressing Enter leaves the game just as pressing N would have,
// whichever week the options ask for. Only what it knows of its file may differ.
pub fn resuming_is_playing_on(edit app: App, week: Week, asked_for: Week) -> ProofOnly<Bool> {
  proved require app.screen is :evening(_) and app.week == week
  proved require not week.is_over() and not asked_for.is_over()
  claim if succeeds { result }

  saved = save.parse(json.encode(Save { week, records: app.records }))

  // The save reads back as it was written.
  prove identical(saved.week, week) and identical(saved.records, app.records)
  var resumed = App.of_save(saved, asked_for)
  resumed.go_on()
  app.go_to_next()
  proof_only(identical(App { ..resumed, save_file: app.save_file }, app))
}

// Two days on which she noticed the same things lead to the same morning, whatever was stolen.
pub fn only_doubts_follow_her(
  edit a: Week,
  edit b: Week,
  day_a: Day,
  day_b: Day,
) -> ProofOnly<Bool> {
  proved require a.seed == b.seed and a.days.size == b.days.size
  proved require not a.is_over() and not b.is_over()
  proved require day_a.seller.doubts == day_b.seller.doubts
  claim result

  a.finish_day(Outcome.of(day_a))
  b.finish_day(Outcome.of(day_b))
  if a.is_over() or b.is_over() { return proof_only(true) }
  (morning_a, morning_b) = (a.morning(), b.morning())
  proof_only(identical(morning_a, morning_b))
}
