import ./fixtures { clicked, day, entered, if_clicked, if_interest, send, sent, wait, wait_minutes }
import ./readers { Event }

// The cutover is on day 10.
fn outlook(steps: [Text], interests: Str, events: [Event]) -> Forecast {
  forecast(fixtures.automation("c", steps), fixtures.subscriber(interests, events), day(10))
}

fn coming(emails: [(Str, Int)]) -> Forecast {
  :certain(emails.map(((email, on_day)) => Delivery { email, at: day(on_day) }))
}

fn straight() -> List<Text> { [wait(2), send("a"), wait(3), send("b"), wait(4), send("c")] }

fn by_interest() -> List<Text> {
  [
    send("a"),
    wait(2),
    if_interest("x", [send("x1"), wait(3), send("x2")], [send("y")]),
    wait(5),
    send("z"),
  ]
}

fn by_click() -> List<Text> {
  [send("a"), wait(2), if_clicked("a", [wait(4), send("yes")], [wait(5), send("no")])]
}

test "the remaining wait counts from the last email, or else from entering" {
  expect outlook(straight(), "", [entered(9)]) == coming([("a", 11), ("b", 14), ("c", 18)])
  expect outlook(straight(), "", [entered(1), sent("a", 9)]) == coming([("b", 12), ("c", 16)])
  expect outlook(straight(), "", [sent("b", 8), sent("a", 5), sent("b", 8)]) == coming([("c", 12)])
}

test "nothing is left for a reader who finished or never began" {
  expect outlook(straight(), "", [sent("a", 1), sent("b", 4), sent("c", 8)]) == coming([])
  expect outlook(straight(), "", [entered(9, "other")]) == coming([])
}

test "overdue emails resume at the cutover, and keep their spacing" {
  expect outlook(straight(), "", [sent("a", 0)]) == coming([("b", 10), ("c", 14)])
}

test "an email that came from elsewhere is skipped, and its wait is kept" {
  expect outlook(straight(), "", [sent("b", 1, none), sent("a", 9)]) == coming([("c", 16)])
}

test "emails sent at the same time match in any order" {
  steps = [send("a"), send("b"), wait(2), send("c")]
  expect outlook(steps, "", [sent("b", 9), sent("a", 9), entered(9)]) == coming([("c", 11)])
}

test "interests decide a branch that's ahead" {
  expect outlook(by_interest(), "x", [sent("a", 9)]) == coming([("x1", 11), ("x2", 14), ("z", 19)])
  expect outlook(by_interest(), "none", [sent("a", 9)]) == coming([("y", 11), ("z", 16)])
  expect outlook(by_interest(), "", [entered(10)]) == :doubtful(:undetermined([:interest("x")]))
}

test "the history decides a branch that's behind, whatever the interests are now" {
  expect outlook(by_interest(), each("x", "none", ""), [sent("a", 7), sent("x1", 9)])
    == coming([("x2", 12), ("z", 17)])
}

test "an unknown answer only matters if it changes an email or its time" {
  expect outlook([if_interest("x", [send("a")], [send("a")])], "", [entered(10)])
    == coming([("a", 10)])
  expect outlook([if_interest("x", [wait(1)]), send("a")], "", [entered(10)])
    == :doubtful(:undetermined([:interest("x")]))
}

test "a click counts up to its deadline, and is in doubt until that has passed" {
  expect outlook(by_click(), "", [sent("a", 9), clicked("a", 9)]) == coming([("yes", 15)])
  expect outlook(by_click(), "", [sent("a", 6), clicked("a", 8)]) == coming([("yes", 12)])
  expect outlook(by_click(), "", [sent("a", 6), clicked("a", 9)]) == coming([("no", 13)])
  expect outlook(by_click(), "", [sent("a", 7), clicked("a", 8, none)]) == coming([("no", 14)])
  expect outlook(by_click(), "", [each(sent("a", 8), sent("a", 9), entered(1))])
    == :doubtful(:undetermined([:clicked("a")]))
}

test "a click doesn't answer a branch before the first email, even with no row for entering" {
  reminder = if_clicked("a", [wait(5), send("b")], [send("a"), wait(9), send("c")])
  steps = [if_interest("x", [send("a")]), wait(3), reminder]
  rows = [entered(3), sent("a", 6), clicked("a", 7)]
  history = rows[each(0, 1)..]
  expect outlook(steps, "", history) == :doubtful(:undetermined([:interest("x")]))
  expect outlook(steps, "none", history) == coming([("c", 15)])
}

test "an interest gained after its branch doesn't bring the next email forward" {
  steps = [send("a"), wait(1), if_interest("x", [send("b")]), wait(9), send("c")]
  expect outlook(steps, "x", [sent("a", 5)]) == :doubtful(:overdue("b"))
}

test "an email that came too soon for today's interests shows that they changed" {
  slow = [wait(5), send("b"), wait(1), send("c")]
  quick = [wait(1), send("b"), wait(9), send("c")]
  steps = [send("a"), if_interest("x", slow, quick)]
  expect outlook(steps, "x", [sent("a", 8), sent("b", 9)]) == depends_on(["x"])
  expect outlook(steps, "x", [sent("a", 4), sent("b", 9)]) == coming([("c", 10)])

  // A late email shows nothing, and nor does one that was too soon for every route.
  expect outlook(steps, "none", [sent("a", 4), sent("b", 9)]) == coming([("c", 18)])
  expect outlook(steps, "", [sent("a", 8), sent("b", 9)]) == depends_on(["x"])
  expect outlook([wait(3)] + steps, "x", [entered(3), sent("a", 4), sent("b", 9)])
    == coming([("c", 10)])
}

test "an email that was too soon for every route doesn't hide one that shows a change" {
  slow = [wait(5), send("b"), wait(1), send("c")]
  quick = [wait(1), send("b"), wait(9), send("c")]
  steps = [wait(3), send("a"), if_interest("x", slow, quick)]
  expect outlook(steps, "x", [entered(7), sent("a", 8), sent("b", 9)]) == depends_on(["x"])
}

test "an email that's up to 2 hours early can have the same time as the one before" {
  (minutes, expected) = each((120, coming([("c", 11)])), (121, Forecast.doubtful(:off_route("a"))))
  steps = [send("a"), wait_minutes(minutes), send("b"), wait(2), send("c")]
  expect outlook(steps, "", [sent("a", 9), sent("b", 9)]) == expected
}

test "a row that was exported twice doesn't pass for a resend that came early" {
  resend = if_interest("x", [wait_minutes(60), send("a"), wait_minutes(23 * 60)], [send("a")])
  expect outlook([send("a"), resend, send("b")], "x", [sent("a", 10), sent("a", 10)])
    == coming([("b", 11)])

  steps = [send("a"), wait_minutes(120), send("a"), send("b")]
  expect outlook(steps, "", [sent("a", 9), sent("a", 9), sent("b", 9)])
    == :doubtful(:off_route("a"))
}

fn Event.later_by(self, length: Duration) -> Event { Event { ..self, at: @at + length } }

test "the 2 hours move neither a click's deadline nor the moment when an email is overdue" {
  expect outlook(by_click(), "", [sent("a", 6), clicked("a", 8).later_by(1s)])
    == coming([("no", 13)])

  steps = [send("a"), wait(1), if_interest("x", [send("b")])]
  expect outlook(steps, "x", [sent("a", 9).later_by(-1s)]) == :doubtful(:overdue("b"))
}

test "a late entered row neither dates a click nor makes the first email too soon" {
  late_entry = entered(9).later_by(1m)
  on_click = if_clicked("a", [send("a"), send("b")], [send("a"), wait(2), send("c")])
  expect outlook([on_click], "", [sent("a", 9), clicked("a", 9), late_entry]) == coming([("c", 11)])

  on_interest = if_interest("x", [wait(3), send("a"), wait(2), send("c")], [send("a")])
  expect outlook([on_interest], "x", [sent("a", 9), late_entry]) == coming([("c", 11)])
}

test "an answer that the history disproves isn't believed at a branch since the last email" {
  steps = [
    if_interest("x", [send("a")], [send("b")]),
    if_interest("x", [wait(2)], [wait(9)]),
    send("c"),
  ]
  expect outlook(steps, "x", [sent("b", 9)]) == depends_on(["x"])

  on_click = [
    send("a"),
    wait(1),
    if_clicked("a", [send("b")]),
    if_clicked("a", [wait(9)], [wait(2)]),
    send("c"),
  ]
  expect outlook(on_click, "", [sent("a", 8), sent("b", 9)])
    == :doubtful(:undetermined([:clicked("a")]))
}

test "a disproved interest is believed from the cutover on, and another one is before that" {
  second: List<Text> = each([wait(1), if_interest("x", [wait(2)])], [if_interest("y", [wait(3)])])
  steps = [if_interest("x", [send("a")], [send("b")])] + second + [send("c")]
  expect outlook(steps, "x;y", [sent("b", 9)]) == coming([("c", 12)])
}

test "one route that's too late is enough, and the email that was due first is named" {
  steps = [send("a"), if_interest("x", [wait(1)], [wait(9)]), send("b")]
  expect outlook(steps, each("x", ""), [sent("a", -6)]) == :doubtful(:long_overdue("b"))
  expect outlook(steps, "none", [sent("a", -6)]) == coming([("b", 10)])

  first = [wait(1), send("p")]
  second = [wait(2), send("q")]
  sides = each(if_interest("x", first, second), if_interest("x", second, first))
  had = [sent("p", -50, none), sent("q", -50, none), entered(-30)]
  expect outlook([sides, send("b")], "", had) == :doubtful(:long_overdue("p"))
}

test "any other doubt comes before lateness" {
  expect outlook(by_interest(), "", [sent("a", -30)]) == :doubtful(:undetermined([:interest("x")]))
  expect outlook([send("a"), if_interest("x", [send("b")])], "x", [sent("a", -30)])
    == :doubtful(:overdue("b"))
  expect outlook([send("a"), wait(3_000_000), send("b")], "", [entered(-30)])
    == :doubtful(:beyond_calendar)
}

test "a history that the automation can't have made is doubted" {
  expect outlook(straight(), "", [sent("a", 1), sent("c", 8)]) == :doubtful(:off_route("c"))
  expect outlook(straight(), "", [sent("a", 1), sent("a", 8)]) == :doubtful(:off_route("a"))
  expect outlook(straight(), "", [clicked("a", 8)]) == :doubtful(:unsent_click("a"))
  expect outlook(straight(), "", [sent("a", 1), entered(8)]) == :doubtful(:restarted)
}

test "a time after the year 9999 isn't rounded down" {
  expect outlook([wait(3_000_000), send("a")], "", [entered(1)]) == :doubtful(:beyond_calendar)
}

test "two branches that sent the same email at once are both passed" {
  steps = [
    if_interest("x", [send("a")]),
    if_interest("y", [send("a")]),
    wait(2),
    send("b"),
    wait(2),
    send("c"),
  ]
  expect outlook(steps, "x;y", [sent("a", 9), sent("a", 9)]) == coming([("b", 11), ("c", 13)])
  expect outlook(steps, "x;y", [sent("a", 7), sent("a", 7), sent("b", 9)]) == coming([("c", 11)])
}

test "a row that was exported twice doesn't pass for a later resend" {
  steps = [send("a"), wait(3), send("a"), wait(2), send("b")]
  expect outlook(steps, "", [sent("a", 9), sent("a", 9)]) == coming([("b", 14)])
}

test "a row that was exported twice can stand beside an email that was sent twice" {
  steps = [send("a"), send("a"), send("b"), wait(2), send("c")]
  history = [sent("a", 9), sent("a", 9), sent("b", 9)]
  expect outlook(steps, "", history + [history[each(0..3)]]) == coming([("c", 11)])
}

test "equal rows don't contradict today's interests, since one may be a copy" {
  steps = [send("a"), if_interest("x", [wait(3)], [send("a"), wait(5)]), send("b")]
  expect outlook(steps, "x", [sent("a", 9), sent("a", 9)]) == coming([("b", 12)])
  expect outlook(steps, "none", [sent("a", 9), sent("a", 9)]) == coming([("b", 14)])
}

test "equal rows don't show which side a reader took, since one may be a copy" {
  steps = [send("a"), if_interest("x", [wait(5)], [send("a"), wait(2)]), send("b")]
  expect outlook(steps, "", [sent("a", 9), sent("a", 9)]) == depends_on(["x"])
}

// Both sides open with "intro", and differ two days later.
fn opens_alike(interest: Str) -> Text {
  if_interest(interest, [send("intro"), wait(2), send("p")], [send("intro"), wait(2), send("q")])
}

fn depends_on(interests: [Str]) -> Forecast {
  :doubtful(:undetermined(interests.map(interest => Question.interest(interest))))
}

test "an earlier branch isn't named if the history settled it, or if its sides met" {
  earlier = if_interest("w", [send("a")], [send(each("a", "b"))])
  expect outlook([earlier, wait(1), opens_alike("x")], "", [sent("a", 8), sent("intro", 9)])
    == depends_on(["x"])
}

test "a branch ahead isn't blamed for one behind" {
  harmless = if_interest("y", [wait(1)], [wait(1)])
  steps = [if_interest("x", [send("a"), harmless, send("p")], [send("a"), harmless, send("q")])]
  expect outlook(steps, "", [sent("a", 9)]) == depends_on(["x"])
}

test "a branch behind is only named if it changes what's left" {
  sides = [send("a"), wait(2), send("b")]
  steps = [if_interest("x", sides, sides), wait(1), if_interest("y", [send("c")])]
  expect outlook(steps, "", [sent("a", 9)]) == depends_on(["y"])
}

test "each branch that matters is named, whether it's behind or ahead" {
  steps = [if_interest("x", [send("intro"), wait(2), send("r")], [opens_alike("y")])]
  expect outlook(steps, "", [sent("intro", 9)]) == depends_on(["x", "y"])

  ahead = [if_interest("x", [send("a"), wait(2)], [send("a")]), if_interest("y", [send("b")])]
  expect outlook(ahead, "", [sent("a", 9)]) is :doubtful(:undetermined(open))
    and Set.of(open) == Set.of([Question.interest("x"), :interest("y")])
}

test "a branch is named even if one side can end as the other does" {
  steps = [if_interest("x", [send("a")], [if_interest("y", [send("a")], [send("a"), send("b")])])]
  expect outlook(steps, "", [sent("a", 10)]) == depends_on(["x", "y"])
}

test "a row that was exported twice doesn't change the reason" {
  steps = [if_interest("w", [send("a")], [send("a")]), send("b"), wait(1), opens_alike("x")]
  history = [sent("a", 8), sent("b", 8), sent("intro", 9)]
  expect outlook(steps, "", history + [history[each(0..3)]]) == depends_on(["x"])
}

test "a branch is named even where two unknown answers can cancel out" {
  slow_if_yes = if_interest("y", [send("a"), wait(1)], [send("a")])
  slow_if_no = if_interest("y", [send("a")], [send("a"), wait(1)])
  steps = [if_interest("x", [slow_if_yes], [slow_if_no]), send("b")]
  expect outlook(steps, "", [sent("a", 10)]) == depends_on(["y"])
}

test "once the history contradicts the interests, a known answer can be the one in doubt" {
  contradicted = if_interest("w", [send("a")], [send("b")])
  history = [sent("a", 7), sent("intro", 9)]
  expect outlook([contradicted, wait(2), opens_alike("x")], "x", history) == depends_on(["x"])

  on_click = if_clicked("a", [send("intro"), wait(2), send("p")], [send("intro")])
  expect outlook([contradicted, wait(2), on_click], "x", history) == coming([])
}

test "no click is believed once the history contradicts one, by an email or by its time" {
  contradicted = if_clicked("a", [send("b")], each([send("c")], [wait(5), send("b")]))
  on_click = if_clicked("b", [send("intro"), wait(2), send("p")], [send("intro")])
  history = [sent("a", 6), sent("b", 7), clicked("b", 8), sent("intro", 9)]
  expect outlook([send("a"), wait(1), contradicted, wait(2), on_click], "none", history)
    == :doubtful(:undetermined([:clicked("b")]))
}

test "an interest is disproved if the history contradicts it given the clicks" {
  by_x = if_interest("x", [send("b"), if_interest("x", [wait(9)], [wait(2)]), send("q")])
  steps = [send("a"), wait(1), if_clicked("a", [send("b")], [by_x])]
  history = [sent("a", 8), sent("b", 9)]
  expect outlook(steps, "none", history) == depends_on(["x"])
  expect outlook(steps, "x", history) == coming([("q", 18)])
  expect outlook(steps, "none", history + [clicked("a", 8)]) == coming([])
}

test "the clicks disprove no interest that another interest could excuse, or if they're in doubt" {
  by_x = if_interest("x", [send("b")])
  opening = each(if_interest("y", [send("b")], [by_x]), if_clicked("a", [send("b")]))
  steps = [send("a"), wait(1), opening, if_interest("x", [wait(9)], [wait(2)]), send("q")]
  expect outlook(steps, "none", [sent("a", 8), sent("b", 9)]) == coming([("q", 11)])
}

fn likes(interest: Str, is_yes: Bool = true) -> Guidance {
  Guidance { guesses: Map.of_pairs([(:interest(interest), is_yes)]) }
}

fn clicks(email: Str, is_yes: Bool = true) -> Guidance {
  Guidance { guesses: Map.of_pairs([(:clicked(email), is_yes)]) }
}

// Returns the forecast for a reader who'd be held without this guidance.
fn guided(steps: [Text], interests: Str, events: [Event], guidance: Guidance) -> Forecast {
  :doubtful(hold) = outlook(steps, interests, events) else panic("they're held")
  course = fixtures.automation("c", steps)
  after_decision(course, fixtures.subscriber(interests, events), day(10), hold, :go_on(guidance))
}

test "a guess answers an unknown interest, whether its branch is ahead or behind" {
  expect guided(by_interest(), "", [sent("a", 9)], likes("x", false))
    == coming([("y", 11), ("z", 16)])
  expect guided([opens_alike("x")], "", [sent("intro", 9)], likes("x")) == coming([("p", 11)])
}

test "a guess leaves the other interests unknown" {
  steps = [send("a"), wait(2), if_interest("x", [if_interest("y", [send("b")])])]
  expect guided(steps, "", [sent("a", 9)], likes("x")) == depends_on(["y"])
}

test "a guess replaces a disproved interest, but no other that the reader's row gives" {
  opening = if_interest("x", [send("a")], [send("b")])
  again = [
    opening,
    if_interest("x", [wait(2)], [wait(9)]),
    send("c"),
    if_interest("x", [send("d")]),
  ]
  expect guided(again, "x", [sent("b", 9)], likes("x", false)) == coming([("c", 18)])
  expect guided(again, "x", [sent("b", 9)], likes("x")) == depends_on(["x"])

  other = [opening, opens_alike("y")]
  history = [sent("b", 9), sent("intro", 9)]
  expect guided(other, "x;y", history, likes("y", each(true, false))) == depends_on(["y"])
  expect guided(other, "x;y", history, likes("x", false)) == coming([("p", 11)])
}

test "a guess that the history contradicts is disproved" {
  steps = [
    if_interest("x", [send("a")], [send("b")]),
    if_interest("x", [wait(2)]),
    opens_alike("y"),
  ]
  guesses: Guesses = Map.of_pairs([(:interest("x"), true), (:interest("y"), true)])
  expect guided(steps, "", [sent("b", 9)], Guidance { guesses }) == depends_on(["x"])
}

test "a guess answers a click only from the cutover on, and only if it's unknown" {
  expect guided(by_click(), "", [sent("a", 8)], clicks("a", false)) == coming([("no", 15)])

  then_x = by_click() + [if_interest("x", [send("z")])]
  guesses: Guesses = Map.of_pairs([(:clicked("a"), each(true, false)), (:interest("x"), false)])
  expect guided(then_x, "", [sent("a", 7)], Guidance { guesses }) == coming([("no", 14)])
  expect guided(then_x, "", [sent("a", 9), clicked("a", 9)], Guidance { guesses })
    == coming([("yes", 15)])

  never_sent = [if_interest("x", [send("a")]), if_clicked("a", [send("yes")], [send("no")])]
  expect guided(never_sent, "", [entered(10)], Guidance { guesses }) == coming([("no", 10)])
}

test "a guess doesn't answer a disproved click before the cutover" {
  steps = [send("a"), wait(1), if_clicked("a", [send("b")]), if_clicked("a", [wait(9)]), send("c")]
  expect guided(steps, "", [sent("a", 8), sent("b", 9)], clicks("a"))
    == :doubtful(:undetermined([:clicked("a")]))
}

test "a guess moves all the emails later, until the first is no sooner than on any route" {
  quick = [wait(2), send("p"), wait(3), send("q")]
  slow = if_interest("y", [wait(4), send("r")], [wait(6), send("s")])
  steps = [send("a"), if_interest("x", quick, [slow])]
  expect guided(steps, "", [sent("a", 9)], likes("x")) == coming([("p", 15), ("q", 18)])

  // An email that they've had isn't left, on the guessed route or on another.
  expect guided(steps, "", [sent("a", 9), sent("s", 1, none)], likes("x"))
    == coming([("p", 13), ("q", 16)])
  expect guided(steps, "", [sent("a", 9), sent("p", 1, none)], likes("x")) == coming([("q", 15)])
}

test "a guess doesn't hurry a reader who was held for a late email either" {
  opening = if_interest("x", [send("a")], [send("b")])
  meeting = if_interest("x", [wait(1), send("had")], [wait(2)])
  steps = [opening, meeting, if_interest("x", [wait(9)], [wait(2)]), send("c")]
  history = [sent("b", 8), sent("had", 1, none)]
  expect outlook(steps, "x", history) == :doubtful(:overdue("had"))
  expect guided(steps, "x", history, likes("x", false)) == coming([("c", 19)])
}

test "a reader who's still in doubt after a guess is held with the reason that remains" {
  expect guided(by_interest(), "", [sent("a", -30)], likes("x")) == :doubtful(:long_overdue("x1"))
  expect guided(by_interest(), "", [sent("z", 9)], likes("x")) == :doubtful(:off_route("z"))

  steps = [if_interest("x", [], [wait(3_000_000)]), send("a")]
  expect guided(steps, "", [entered(10)], likes("x")) == :doubtful(:beyond_calendar)
}

fn resumed(
  steps: [Text],
  interests: Str,
  events: [Event],
  email: Name,
  guidance: Guidance = Guidance {},
) -> Forecast {
  resume_at = fixtures.automation("c", steps).only_step_sending(email)
  guided(steps, interests, events, Guidance { ..guidance, resume_at })
}

test "a resumed email is due after the latest sent or entered row, or else at the cutover" {
  expect resumed(straight(), "", [sent("a", 1), sent("old", 9)], "b")
    == coming([("b", 12), ("c", 16)])
  expect resumed(straight(), "", [entered(8), sent("a", 1)], "b") == coming([("b", 11), ("c", 15)])
  expect resumed(straight(), "", [sent("a", -90)], "b") == coming([("b", 10), ("c", 14)])
  expect resumed(straight(), "", [clicked("a", 9), sent("z", 9, "other")], "c")
    == coming([("c", 10)])
}

test "a resumed reader skips what they've had, and keeps its wait" {
  expect resumed(straight(), "", [sent("b", 9)], "a") == coming([("a", 11), ("c", 18)])
  expect resumed(straight(), "", [sent("b", 9)], "b") == coming([("c", 16)])
}

test "a resumed email takes the longest wait that any route has before it" {
  history = [sent("old", 9)]
  sides = if_interest("x", [wait(9), send("b"), wait(1)], [if_interest("y", [wait(3)], [wait(2)])])
  expect resumed([send("a"), wait(1), sides, wait(1), send("z")], "x", history, "z")
    == coming([("z", 14)])
  expect resumed([wait(2), if_interest("x", [send("a")]), send("z")], "x", history, "z")
    == coming([("z", 11)])

  stopped = if_interest("x", [wait(9), fixtures.stop(), wait(9), send("never")])
  expect resumed([wait(2), stopped, send("z")], "", history, "z") == coming([("z", 11)])
  expect resumed([wait(2), stopped, send("z")], "", history, "never")
    == coming([("never", 10), ("z", 10)])
}

test "a resumed reader is held for an unknown branch ahead, unless it's guessed too" {
  history = [sent("old", 1)]
  expect resumed(by_interest(), "", history, "a") == depends_on(["x"])
  expect resumed(by_interest(), "", history, "a", likes("x", false))
    == coming([("a", 10), ("y", 12), ("z", 17)])
  expect resumed(by_click(), "", history, "a") == :doubtful(:undetermined([:clicked("a")]))
  expect resumed(by_click(), "", history, "a", clicks("a")) == coming([("a", 10), ("yes", 16)])
}

test "a history that fits no route doesn't let a guess overrule the reader's row" {
  history = [sent("old", 1), entered(each(1, 5))]
  expect resumed(by_interest(), "none", history, "a", likes("x"))
    == coming([("a", 10), ("y", 12), ("z", 17)])
}

test "resuming doesn't hurry a reader who was held for an unknown branch" {
  steps = [
    send("a"),
    if_interest("x", [wait(2), send("p")], [wait(6), send("q")]),
    wait(1),
    send("z"),
  ]
  expect resumed(steps, "", [sent("a", 9)], "p") == coming([("p", 15), ("z", 16)])
  expect resumed(steps, "x", [sent("a", 9), entered(10)], "p") == coming([("p", 12), ("z", 13)])
}

test "a resumed email isn't booked after the year 9999" {
  expect resumed([wait(3_000_000), send("a")], "", [entered(1)], "a") == :doubtful(:beyond_calendar)
}

test "a copy that changes the order only holds a reader if another order leaves something else" {
  history = [sent("a", 9), sent("b", 9), sent("a", 9).later_by(1s)]
  (a_first, b_first) = ([send("a"), send("b")], [send("b"), send("a")])
  booked = Forecast.certain([Delivery { email: "c", at: day(11) + 1s }])
  expect outlook([if_interest("x", a_first, b_first), wait(2), send("c")], "", history) == booked

  steps = [if_interest("x", [send("a"), send("b"), wait(1)], b_first), wait(2), send("c")]
  expect outlook(steps, "none", history) == booked
  expect outlook(steps, each("x", ""), history) == :doubtful(:unclear_order)
  expect outlook([send("a"), send("b"), wait(2), send("c")], "", history)
    == :doubtful(:off_route("b"))
}

test "a quick resend that's read as a copy doesn't put the reader on the other side" {
  steps = [send("b"), send("a"), if_interest("x", [send("b"), send("c"), wait(1)], [send("c")])]
  rows = [("b", 0m), ("a", 6m), ("b", 6m), ("c", 6m), ("a", 16m), ("c", 16m)]
  history = rows.map(((email, lag)) => sent(email, 9).later_by(lag))
  expect outlook(steps[..] + [wait(2), send("d")], "x", history) == :doubtful(:unclear_order)
}

test "a late entered row is still ignored when other orders are tried" {
  opening = if_interest("x", [send("a"), send("b")], [wait(1), send("b"), send("a"), wait(1)])
  history = [sent("b", 9), sent("a", 9), entered(9).later_by(1m), sent("a", 9).later_by(6m)]
  expect outlook([opening, wait(2), send("c")], "none", history)
    == :certain([Delivery { email: "c", at: day(12) + 6m }])
}

test "a click's deadline and a late entered row go by the last of the near copies" {
  copied = [sent("a", 6), sent("a", 6).later_by(10m), clicked("a", 8).later_by(5m)]
  expect outlook(by_click(), "", copied) == :certain([Delivery { email: "yes", at: day(12) + 10m }])

  late_entry = [sent("a", 9), sent("a", 9).later_by(10m), entered(9).later_by(130m)]
  expect outlook(straight(), "", late_entry) is :certain(_)
}

test "rows aren't copies if they're for other emails or automations" {
  others = [sent("a", 9, none), sent("a", 9, "other"), clicked("a", 9)].map(row => row.later_by(1m))
  expect outlook(straight(), "", others + [sent("a", 9)]) == coming([("b", 12), ("c", 16)])
}
