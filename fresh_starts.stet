// Which scenes may have a fresh start, and when they get it back.
//
// A fresh start calls back a scene's blocks and those of the later due scenes, so that they can be
// placed again, largest first. `Helper.start_afresh`, in clearing.stet, decides to make one.
part of schedule

type FreshStart =
  // The scene's blocks have never been called back.
  | unused
  // They have, but it may still have a fresh start of its own. From here on, its needs are stocked
  // largest first, and it takes what fits.
  | called_back
  // It has used its own, in an answer whose lead ended in this period.
  | used(Int)

fn Cue.was_called_back(self) -> Bool { @fresh_start is not :unused }

fn Cue.has_started_afresh(self) -> Bool { @fresh_start is :used(_) }

fn Cue.renew_fresh_start(edit self) {
  if @has_started_afresh() { @fresh_start = :called_back }
}

// The first of these scenes that has yet to start afresh, and whose blocks could be restocked in
// time.
internal fn Schedule.next_to_start_afresh(
  self,
  ids: Set<SceneId>,
  restock_period: Int,
  lead_end: Int,
) -> SceneId? {
  claim if result is some(id) {
    ids.has(id) and not @has_started_afresh(id) and @is_no_sooner_than(id, restock_period)
  }

  @cues[..@count_until(lead_end)].first_where(cue => {
    ids.has(cue.id)
      and not cue.has_started_afresh()
      and cue.scene(@bookings).period >= restock_period
  })?.id
}

// Uses up a due scene's fresh start, which calls back the later due scenes with it.
internal fn Schedule.start_afresh(edit self, id: SceneId, lead_end: Int, plan: Plan) {
  claim @has_same_scenes(old self) and @bookings.has_only_reordered_needs(old @bookings)
  claim every other: SceneId {
    @has_started_afresh(other) == (other == id or (old self).has_started_afresh(other))
  }

  first = @position_of(id) else panic("the scene is due")
  @cues[first].fresh_start = :used(lead_end)
  for at in first..@count_until(lead_end) {
    edit cue = @cues[at]
    if not cue.was_called_back() { cue.fresh_start = :called_back }
    match edit cue.source {
      :announced(scene) => scene.put_largest_first(plan)
      :booked(number) => @bookings.put_largest_first(number, plan)
    }
  }
}

// A fresh start doesn't count if a full lead comes after it, since the heap can be scattered again
// by then. That's so if the scene is moved beyond the lead that it was made in, or to the very end
// of this one.
fn Cue.renew_if_moved_far(edit self, period: Size, lead_end: Int) {
  if @fresh_start is :used(old_lead_end) and (period > old_lead_end or period == lead_end) {
    @renew_fresh_start()
  }
}

// The scenes at the end of the lead may have a full one still to come. A fresh start that they've
// had spared the blocks of the scene at `leaving`, which is leaving its place, so they get another.
fn Schedule.renew_behind(edit self, leaving: Size, lead_end: Int) {
  claim identical(self, Schedule { ..old self, cues: @cues }) and @cues.size == old @cues.size
  claim every at, was in old @cues {
    @cues[at]
      == if at > leaving and was.scene_in(@bookings).period == lead_end {
        was.renewed()
      } else {
        was
      }
  }

  for at in max(leaving + 1, @count_until(lead_end - 1))..@count_until(lead_end) {
    @cues[at].renew_fresh_start()
  }
}
