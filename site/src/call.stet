// The coach's call for a contest's last dive, as the sheet and the picture give it.
import ./rules/contest { Contest, call_bonus, difficulty_text, repeat_warning }

pub view CallNotice(contest: Contest, suggests_spin: Bool = false) {
  live words = "+{difficulty_text(call_bonus)} for {contest.call.name.title()}"

  <span class="call">
    // A repeat earns no bonus, so the player mustn't be sent after it.
    if contest.is_repeat(contest.call.name) {
      <s>{@words}</s>
      <span class="hint">{repeat_warning}</span>
    } else {
      <span>{@words}</span>
      if suggests_spin { <span class="hint">"Try spin {contest.call.spin}"</span> }
    }
  </span>
}
