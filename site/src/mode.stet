// Whether the player is choosing a ledge, competing or practicing. It's changed from game.stet,
// which also stops any dive and sets the stage.
import ./rules/contest { Contest }
import ./rules/judging { Award }
import ./rules/ledge { Ledge }
import ./rules/naming { Name }

pub type Mode = choosing | competing(Contest) | practicing

pub var current = Mode.choosing

pub live contest = if @current is :competing(contest) { some(contest) } else { none }
pub live is_practice = @current is :practicing

pub fn choose() { @current = :choosing }

pub fn compete_at(ledge: Ledge) { @current = :competing(Contest(ledge)) }

pub fn practice() { @current = :practicing }

pub fn record(name: Name, award: Award) {
  if edit @current is :competing(contest) { contest.record(name, award) }
}
