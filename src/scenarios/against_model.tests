// Plays scenes against both the server and the model, which have to agree on every message.
import server/scenarios
import ../lockstep { Action, DrainSeconds, Lockstep, Reads }
import ../model { Operator, Pipe }
import ../setup { with_server }

with scenarios

type Count = Int where 1 <= it <= 13

// Single actions would seldom keep a shutoff going for long, so the other scenes each make several.
type Scene =
  | just(Action)
  | accepts(Operator, Pipe)
  | closes(Operator, Pipe)
  | keeps_reporting(Pipe, Reads, Count)
  | keeps_flowing(Pipe, Count)
  | reconnects_closed(Pipe)
  | idles(Count)
  | confirms(Pipe)
  | rests(Count)

type Scenes = List<Scene> where it.size <= 12

fn actions_in(scene: Scene) -> List<Action> {
  match scene {
    :just(action) => [action]
    :accepts(operator, pipe) => [:shut_off(operator, pipe), :accept(pipe, :newest)]
    :closes(operator, pipe) =>
      actions_in(:accepts(operator, pipe)) + [Action.report(pipe, :newest, 1, :closed)]
    :keeps_reporting(pipe, reads, count) => repeated(:report(pipe, :newest, 1, reads), count)
    :keeps_flowing(pipe, count) => repeated(:measure(pipe, :newest, 2), count)
    :reconnects_closed(pipe) => [
      :connect(:valve(pipe)),
      :accept(pipe, :newest),
      :report(pipe, :newest, 1, :closed),
    ]
    :idles(count) => List.filled(count, Action.nothing)
    :confirms(pipe) => [
      :accept(pipe, :newest),
      :report(pipe, :newest, 1, :closed),
      :measure(pipe, :newest, 0),
    ]
    :rests(count) => repeated(:nothing, count)
  }
}

// Takes the action about every five seconds.
fn repeated(action: Action, count: Count) -> List<Action> {
  List.filled_by(count * 6, turn => if turn % 6 == 0 { action } else { Action.nothing })
}

// Plays the scenes until every shutoff has ended, and expects ann to be told these endings.
fn play_in_lockstep(scenes: [Scene], endings: Str? = none, riser_seconds: DrainSeconds? = none) {
  with_server(() => {
    var lockstep = Lockstep(riser_seconds)
    for action in scenes.flat_map(scene => actions_in(scene)) { lockstep.play(action) }
    while lockstep.is_running() { lockstep.play(:nothing) }
    if endings is some(expected) { expect lockstep.endings.join(", ") == expected }
  })
}

test "each client is told just what the model says, and when" (scenes: Scenes) {
  play_in_lockstep([Scene.closes(:ann, :riser), :accepts(:bo, :garden)] + scenes)
}

test "with holds too, each client is told just what the model says" (scenes: Scenes) {
  opening: List<Scene> = [
    :just(:keep_off(:ann, :riser)),
    :confirms(:riser),
    :just(:keep_off(:bo, :garden)),
  ]
  play_in_lockstep(opening + scenes + [Scene.rests(12)])
}

test "with a draining time too, each client is told just what the model says" (
  riser_seconds: DrainSeconds,
  closes_after: Count,
  flows_for: Count,
  scenes: Scenes,
) {
  opening: List<Scene> = [
    :just(:keep_off(:ann, :riser)),
    :just(:accept(:riser, :newest)),
    :keeps_reporting(:riser, :closing, closes_after),
    :just(:report(:riser, :newest, 1, :closed)),
    :closes(:bo, :garden),
    :keeps_flowing(:riser, flows_for),
  ]
  play_in_lockstep(opening + scenes, riser_seconds: riser_seconds)
}

test "the model and the server agree on each way for a draining time to end" {
  closes = Scene.closes(:ann, :riser)
  closes_late: List<Scene> = [
    :accepts(:ann, :riser),
    :keeps_reporting(:riser, :closing, 8),
    :just(:report(:riser, :newest, 1, :closed)),
  ]
  zero = Scene.just(:measure(:riser, :newest, 0))
  stories: List<(DrainSeconds, List<Scene>, Text)> = [
    (5, [closes, :keeps_flowing(:riser, 1), zero], "still_flowing 2!"),
    (5, [closes, :idles(8), zero], "confirmed 0!"),
    (5, [closes], "meter_silent!"),
    (5, [closes, :keeps_reporting(:riser, :open, 2)], "valve_not_closed!"),
    (5, [:closes(:ann, :garden), :keeps_flowing(:garden, 6)], "still_flowing 2!"),
    (80, [closes, :keeps_flowing(:riser, 13), zero], "confirmed 0!"),
    (80, closes_late + [Scene.keeps_flowing(:riser, 8), zero], "confirmed 0!"),
    (80, closes_late + [Scene.keeps_flowing(:riser, 9), zero], "still_flowing 2!"),
    (80, closes_late + [Scene.keeps_reporting(:riser, :open, 9)], "valve_not_closed!"),
  ]
  (riser_seconds, scenes, endings) = each(stories)
  play_in_lockstep(scenes, endings, riser_seconds)
}

test "the model and the server agree on each way for a hold to ask again" {
  stories: List<(List<Scene>, Text)> = [
    ([:rests(12)], ", valve_silent!"),
    ([:rests(12), :rests(7), :confirms(:riser)], ", valve_silent!, confirmed 0!"),
    ([:just(:connect(:valve(:riser))), :idles(1)], ", valve_silent!"),
    ([:just(:connect(:meter(:riser))), :idles(1), :confirms(:riser)], ", confirmed 0!"),
    ([:keeps_reporting(:riser, :open, 1)], ", valve_silent!"),
    ([:keeps_reporting(:riser, :closed, 2)], ""),
    ([:just(:restart), :just(:holds(:bo)), :just(:watch(:ann, :riser))], ", valve_silent!"),
    ([:just(:release(:bo, :riser)), :just(:connect(:valve(:riser))), :rests(12)], ""),
  ]
  (scenes, endings) = each(stories)
  opening: List<Scene> = [:just(:keep_off(:ann, :riser)), :confirms(:riser)]
  play_in_lockstep(opening + scenes, "confirmed 0!{endings}")
}

test "the model and the server agree on each way for a shutoff to end" {
  closes = Scene.closes(:ann, :riser)
  cut_off = Scene.just(:offend(:valve(:riser), :odd_position))
  reconnects: List<Scene> = [:idles(6), :reconnects_closed(:riser)]
  closes_late: List<Scene> = [
    closes,
    :keeps_reporting(:riser, :open, 5),
    :reconnects_closed(:riser),
    :idles(4),
  ]
  closes_very_late: List<Scene> = [
    :accepts(:ann, :riser),
    :keeps_reporting(:riser, :closing, 10),
    :just(:report(:riser, :newest, 1, :closed)),
    :keeps_reporting(:riser, :open, 5),
    :keeps_reporting(:riser, :closed, 1),
  ]
  stories: List<(List<Scene>, Text)> = [
    ([closes, :keeps_flowing(:riser, 2), :just(:measure(:riser, :newest, 0))], "confirmed 0!"),
    ([closes, :just(:refuse(:riser, :newest))], "refused!"),
    ([:accepts(:ann, :riser)], "valve_silent!"),
    ([:accepts(:ann, :riser), :keeps_reporting(:riser, :closing, 13)], "valve_not_closed!"),
    ([closes, :keeps_reporting(:riser, :open, 6)], "valve_not_closed!"),
    ([closes], "meter_silent!"),
    ([closes, cut_off, :just(:measure(:riser, :newest, 0))], "valve_silent!"),
    ([closes, cut_off] + reconnects + [Scene.just(:measure(:riser, :newest, 0))], "confirmed 0!"),
    ([closes, :keeps_flowing(:riser, 5), cut_off], "valve_not_closed 2!"),
    ([:accepts(:ann, :riser), :idles(5), cut_off], "valve_silent!"),
    ([closes, :just(:offend(:meter(:riser), :long_frame))], "meter_silent!"),
    ([closes, :keeps_flowing(:riser, 6)], "still_flowing 2!"),
    (
      [closes, :keeps_flowing(:riser, 1)] + reconnects[1..] + reconnects + reconnects,
      "meter_silent 2!",
    ),
    (closes_late + [Scene.just(:measure(:riser, :newest, 0))], "confirmed 0!"),
    (closes_late + [Scene.just(:measure(:riser, :newest, 2))], "still_flowing 2!"),
    (closes_late + reconnects[1..], "valve_not_closed!"),
    (closes_very_late + [Scene.just(:measure(:riser, :newest, 0))], "confirmed 0!"),
    (closes_very_late + [Scene.idles(1), :just(:measure(:riser, :newest, 0))], "valve_not_closed!"),
    (closes_very_late, "valve_not_closed!"),
    ([:closes(:bo, :garden), :just(:watch(:ann, :garden))], "meter_silent!"),
    ([closes, :just(:restart), closes, :just(:measure(:riser, :older, 0))], "meter_silent!"),
  ]
  (scenes, endings) = each(stories)
  play_in_lockstep(scenes, endings)
}
