// Odd spellings and stray marks, which mustn't repeat an email or lose an unsubscribe.
import server/scenarios { read_file, run_command, write_file }
import ../fixtures { if_clicked, if_interest, named, send, wait }
import ../main { with_empty_disk }
import ./helpers {
  active, command, decide, deciding, expect_refusal, first_sends, hello, hello_then_tips,
  move_welcome, ninth, write_decisions, write_exports,
}

// Returns the rows of a reader who got hello on the 9th, and this email by an earlier broadcast.
fn hello_and_broadcast(name: Str, email: Str) -> List<Text> {
  [hello(name, ninth), "{name}@example.com,sent,,{email},2027-01-01T09:00:00Z"]
}

test "an address with a stray mark is refused in any file, and not taken for another reader"
    with scenarios {
  address = each(
    "“ann@example.com”",
    "«ann@example.com»",
    "ann@example.com’",
    "•ann@example.com",
    ".ann@example.com",
    "'ann@example.com",
    "'ann1@example.com",
  )
  (courses, listed) = ([hello_then_tips()], active(["ann", "zoë", "o'neil"]))
  history = [hello("ann", ninth), hello("ann1", ninth)]
  problem = "the address must look like ann@example.com"
  with_empty_disk(() => {
    write_exports(courses, listed + ["{address},unsubscribed,"], history)
    expect_refusal(run_command(command), "s.csv: line 5: {problem}")

    write_exports(courses, listed, history + ["{address},sent,,tips,2027-01-01T09:00:00Z"])
    expect_refusal(run_command(command), "h.csv: line 4: {problem}")

    result = decide(courses, listed, history, ["{address},welcome,,hold"])
    expect_refusal(result, "d.csv: line 2: {problem}")
  })
}

test "an unsubscribe counts from either file and either form of a domain, but not a + address"
    with scenarios {
  subscribers = ["ann@bücher.de,active,none", "ann@xn--bcher-kva.de,complained,"]
    + active(["bo", "cy"])
    + ["cy+news@example.com,bounced,"]
  with_empty_disk(() => {
    counts = move_welcome([send("hello"), wait(2), send("tips")], subscribers, [
      "bo@example.com,unsubscribed,,,2027-01-01T09:00:00Z",
      "ann@bücher.de,sent,welcome,hello,{ninth}",
      hello("bo", ninth),
      hello("cy", ninth),
    ])

    expect counts == "- Readers: 1 enrolled, 0 held, 0 finished, 3 unsubscribed"
    expect first_sends() == ["cy@example.com tips 2027-01-11T09:00:00.000Z"]
  })
}

test "a Turkish capital loses no unsubscribe, but dotless ı is another letter" with scenarios {
  subscribers = active(["ipek", "ilgin"]) + [
    "İpek@example.com,unsubscribed,",
    "ann@mail.example.com,active,none",
    "ANN@MAİL.EXAMPLE.COM,unsubscribed,",
    "ılgın@example.com,bounced,",
  ]
  history: List<Text> = [
    hello("ipek", ninth),
    hello("ilgin", ninth),
    "ann@mail.example.com,sent,welcome,hello,{ninth}",
  ]
  with_empty_disk(() => {
    expect move_welcome([send("hello"), wait(2), send("tips")], subscribers, history)
      == "- Readers: 1 enrolled, 0 held, 0 finished, 3 unsubscribed"
    expect first_sends() == ["ilgin@example.com tips 2027-01-11T09:00:00.000Z"]
  })
}

test "a Turkish capital in a name repeats no email, and picks no wrong side" with scenarios {
  steps = [send("hello"), wait(2), if_interest("İş", [send("Yazı")], [send("İlk ders")])]
  subscribers = ["ann@example.com,active,iş", "cy@example.com,active,IŞ"] + active(["bo"])
  history = hello_and_broadcast("ann", "YAZI")
    + hello_and_broadcast("bo", "ilk ders")
    + hello_and_broadcast("cy", "İlk ders")
  with_empty_disk(() => {
    expect move_welcome(steps, subscribers, history)
      == "- Readers: 1 enrolled, 0 held, 2 finished, 0 unsubscribed"
    expect first_sends() == ["cy@example.com yazi 2027-01-11T09:00:00.000Z"]
  })
}

test "an odd space in a name repeats no email, and picks no wrong side" with scenarios {
  sides = if_interest("science fiction", [send("reading list")], [send("essays")])
  subscribers = ["ann", "cy", "dee"].map(name => "{name}@example.com,active,science fiction")
    + ["bo@example.com,active,science\u{a0}fiction"]
  history = hello_and_broadcast("ann", "reading\u{a0}list")
    + hello_and_broadcast("bo", "reading list")
    + hello_and_broadcast("cy", "reading \tlist")
    + hello_and_broadcast("dee", "readinglist")
  with_empty_disk(() => {
    expect move_welcome([send("hello"), wait(2), sides], subscribers, history)
      == "- Readers: 1 enrolled, 0 held, 3 finished, 0 unsubscribed"
    expect first_sends() == ["dee@example.com reading list 2027-01-11T09:00:00.000Z"]
  })
}

test "a decision with a spreadsheet's curly apostrophes releases the reader" with scenarios {
  sides = if_clicked("what's new", [send("offer")], [send("nudge")])
  reason = "their branch isn’t known: it depends on a click on what’s new"
  with_empty_disk(() => {
    result = decide(
      [named("welcome", [send("what's new"), wait(2), sides])],
      active(["ann"]),
      ["ann@example.com,sent,welcome,what's new,{ninth}"],
      [",welcome,{reason},hadn’t clicked on what’s new"],
    )
    expect result.stdout.lines() == [
      "- Sequences: 3",
      "- Routes that stop at a future click: 1",
      "- Readers: 1 enrolled, 0 held, 0 finished, 0 unsubscribed",
      "- Released by decisions: 1",
    ]
    expect first_sends() == ["ann@example.com nudge 2027-01-11T09:00:00.000Z"]
  })
}

test "a stray quote in any file's header is refused with its line, and hides no row"
    with scenarios {
  (file, header, hidden) = each(
    ("h.csv", "address,event,automation,email,at", "ann@example.com,unsubscribed,,,{ninth}"),
    ("s.csv", "address,status,interests", "ann@example.com,unsubscribed,"),
    ("d.csv", "address,automation,reason,decision", "ann@example.com,welcome,,hold"),
  )
  (start, line) = each(("", 1), ("\u{feff}\r\n\n", 3))
  with_empty_disk(() => {
    write_exports([hello_then_tips()], active(["ann"]), [hello("ann", ninth)])
    write_decisions([",welcome,,finish"])
    rows = (read_file(file) else panic("it was written")).lines()
    write_file(file, "{start}{header},\"note\n{hidden},bye\"\n{rows[1]},\n")
    expect_refusal(
      run_command(deciding),
      "{file}: line {line}: a cell runs on to the next line, so look for a stray quote",
    )
  })
}
